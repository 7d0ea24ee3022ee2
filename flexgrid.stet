// Checks flexible-grid channel plans that are kept in records of your own design.
//
// Mark the fields that hold centres, widths and guards, in whole megahertz, and call `check`:
//
//     data Channel { frequency: Int, slot: Int }
//     Channel is flexgrid.Plan { frequency as :centre, slot as :width }
//
// To check a whole network, mark a collection of separate fibres `:fibres`, or a route `:link`.

pub module

must be proved
must only panic explicitly

import ./src/judge
import ./src/problems
import ./src/rules
import ./src/slots
import ./src/walk

pub trait Plan = walk.Plan
pub type Mark = walk.Mark
pub type Problem = problems.Problem
pub type Field = slots.Field
pub type Link = slots.Link
pub type Slot = slots.Slot

// Returns everything that's wrong with a plan, or an empty list. Its slots are compared with each
// other, unless they're in separate fibres or on separate links.
//
// `default_width` is in whole megahertz, and is the width of each centre that gets none from the
// plan. It's checked as the plan's own widths are.
pub fn check<T: Plan>(plan: T, default_width: Int? = none) -> List<Problem> {
  claim rules.is_report_on(result, walk.findings_of(plan).with_default_width(default_width))
  claim if default_width is none { rules.is_report_on(result, walk.findings_of(plan)) }

  judge.problems_in(walk.findings_of(plan).with_default_width(default_width))
}

// What can be wrong with a plan, and the message for each problem.

import ./paths { printed }
import ./slots { Field, Link, Slot }

pub type Problem =
  // The centre misses the 6.25 GHz grid that's anchored at 193.1 THz.
  | off_grid(centre: Field)
  // The width isn't a whole multiple of 12.5 GHz.
  | bad_width(width: Field)
  // The slots aren't apart, and their guarded intervals share more than a boundary point. `first`
  // comes first in the plan.
  | overlap(first: Slot, second: Slot)
  // No width applies to the centre, so it can't be checked for overlaps.
  | no_width(centre: Field)
  // A width or a guard is below zero, which shrinks its slots and could hide an overlap.
  | negative(field: Field)
  // A centre or a width is 0, as a blank cell often becomes. It hides the real value's overlaps.
  | zero(field: Field)
  // A link's name is empty or all white space, so it names no link.
  | blank_link(link: Link)
  // A name that isn't blank begins or ends with white space, so it won't match the one that's
  // meant.
  | padded_link(link: Link)
  // A centre other than 0 is outside 100 to 400 THz. It hides the real value's overlaps.
  | out_of_range(centre: Field)
  // A width or a guard is kept for a centre that's absent, while a centre beside it goes without.
  | stranded(field: Field)

Problem is Shown {
  fn text(self) -> Text {
    match self {
      :off_grid(centre) => "centre is off the 6.25 GHz grid: {centre}"
      :bad_width(width) => "width isn't a multiple of 12.5 GHz: {width}"
      :overlap(first, second) =>
        "slots overlap: ({first}) and ({second}){ending_for(first, second)}"
      :no_width(centre) => "centre has no width: {centre}"
      :negative(field) => "width or guard is negative: {field}"
      :zero(field) => "centre or width is zero: {field}"
      :blank_link(link) => "link is blank: {link}"
      :padded_link(link) => "link has white space at an end: {link}"
      :out_of_range(centre) => "centre is outside 100 to 400 THz: {centre}"
      :stranded(field) => "width or guard reaches no centre: {field}"
    }
  }
}

fn ending_for(first: Slot, second: Slot) -> Text {
  shared = first.links_shared_with(second)
  if shared.is_empty() { "" } else { " on {shared.map(name => printed(name)).join(", ")}" }
}

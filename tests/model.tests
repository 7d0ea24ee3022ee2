// Compares whole checks of generated plans with a slow model that's written from the spec's words.

import flexgrid { Field, Plan, Problem, Slot, check }
import json { Json }

// Half steps in a narrow range, so that slots are often off the grid, and often touch or overlap.
const unit = 3_125
type Units = Int where 0 <= it <= 16
type SignedUnits = Int where -8 <= it <= 16

data Channel { centre: Int, width: Int?, guard: Int? }
Channel is Plan { centre as :centre, width as :width, guard as :guard }

data Band { channels: List<Channel>, width: Int?, guard: Int? }
Band is Plan { width as :width, guard as :guard }

data Node { degrees: List<List<Band>> }
Node is Json

// A band takes the channels that came before it, and a degree takes the bands. A centre that's none
// was left blank, and becomes 0.
type Step =
  | channel(centre: Units?, width: SignedUnits?, guard: SignedUnits?)
  | band(width: SignedUnits?, guard: SignedUnits?)
  | degree

fn node_from(steps: [Step]) -> Node {
  var degrees = List<List<Band>>(), bands = List<Band>(), channels = List<Channel>()
  for step in steps.list() + [:band(none, none), :degree] {
    match step {
      :channel(centre, width, guard) => channels.push(Channel {
        centre: centre.map(n => 193_100_000 + (n - 8) * unit) else 0,
        width: width.map(n => n * unit),
        guard: guard.map(n => n / 4 * unit),
      })
      :band(width, guard) => bands.push(Band {
        channels: replace(edit channels, []),
        width: width.map(n => n * unit),
        guard: guard.map(n => n / 4 * unit),
      })
      :degree => degrees.push(replace(edit bands, []))
    }
  }

  Node { degrees }
}

// A slot, and a frequency from each sliver of spectrum that it covers.
data Cover { slot: Slot, slivers: Set<Int> }

// Edges are at least 1,562.5 MHz apart, so each sliver between two has a probe. None is on an edge.
fn slivers(centre: Int, width: Int, guard: Int) -> Set<Int> {
  var covered = Set<Int>()
  for middle in [0, 193_100_000] {
    for probe in middle - 99_900..middle + 100_000 by 1_250 {
      if 2 * (probe - centre).abs() < width + 2 * guard { covered.add(probe) }
    }
  }

  covered
}

fn optional_field(path: Str, mhz: Int?) -> Field? { Field { path, mhz: try mhz } }

fn model(node: Node, default_mhz: Int? = none) -> List<Problem> {
  default_width = optional_field("", default_mhz)
  var off_grid = List<Problem>(), no_width = List<Problem>(), covers = List<Cover>()
  var centres = List<Field?>(), widths = List<Field?>(), guards = List<Field?>()
  for d, bands in node.degrees {
    for b, band in bands {
      band_width = optional_field("degrees[{d}][{b}].width", band.width)
      band_guard = optional_field("degrees[{d}][{b}].guard", band.guard)
      for c, channel in band.channels {
        path = "degrees[{d}][{b}].channels[{c}]"
        centre = Field { path: "{path}.centre", mhz: channel.centre }
        own_width = optional_field("{path}.width", channel.width)
        own_guard = optional_field("{path}.guard", channel.guard)
        centres.push(centre)
        widths.push(own_width)
        guards.push(own_guard)
        if (centre.mhz - 193_100_000) % 6_250 != 0 { off_grid.push(:off_grid(centre)) }

        guard = own_guard else band_guard
        if (own_width else band_width else default_width) is some(width) {
          covers.push(Cover {
            slot: Slot { centre, width, guard },
            slivers: slivers(centre.mhz, width.mhz, guard?.mhz else 0),
          })
        } else {
          no_width.push(:no_width(centre))
        }
      }

      widths.push(band_width)
      guards.push(band_guard)
    }
  }

  widths.push(default_width)
  bad_widths = widths.filter_map(width => width).filter(width => width.mhz % 12_500 != 0)
  negative = (widths + guards).filter_map(size => size).filter(size => size.mhz < 0)
  zeros = (centres + widths).filter_map(field => field).filter(field => field.mhz == 0)
  outside = centres.filter_map(centre => centre).filter(centre => is_outside(centre.mhz))
  off_grid
    + bad_widths.map(width => Problem.bad_width(width))
    + no_width
    + negative.map(size => Problem.negative(size))
    + zeros.map(field => Problem.zero(field))
    + outside.map(centre => Problem.out_of_range(centre))
    + overlaps(covers)
}

fn is_outside(mhz: Int) -> Bool { mhz != 0 and (mhz < 100_000_000 or mhz > 400_000_000) }

// Goes up the spectrum, and pairs each slot with those that start after it.
fn overlaps(covers: [Cover]) -> List<Problem> {
  upward =
    List.filled_by(covers.size, at => at).sorted_by(at => covers[at].slivers.keys().min() else 0)
  var problems = List<Problem>()
  for rank, lower in upward {
    for higher in upward[rank + 1..] {
      if covers[lower].slivers.has_any(covers[higher].slivers) {
        problems.push(:overlap(covers[min(lower, higher)].slot, covers[max(lower, higher)].slot))
      }
    }
  }

  problems
}

fn summary(problem: Problem) -> Text {
  match problem {
    :off_grid(field)
      | :bad_width(field)
      | :no_width(field)
      | :negative(field)
      | :zero(field)
      | :out_of_range(field)
      | :stranded(field) => "{problem.name} {field.path}"
    :blank_link(link) | :padded_link(link) => "{problem.name} {link.path}"
    :overlap(a, b) => "overlap {a.centre.path} {b.centre.path}"
  }
}

test "a check reports just what the model does, in the same order" (steps: List<Step>) {
  node = node_from(steps)
  expect check(node) == model(node)
}

test "every small plan of two channels in a band gets the model's report" {
  first = Step.channel(8, each(none, some(-4), some(3), some(4)), each(none, some(-4), some(4)))
  second = Step.channel(each(4, 7, 8, 12), each(none, some(0), some(4)), each(none, some(0)))
  node = node_from([first, second, :band(each(none, some(-3), some(8)), each(none, some(-4)))])
  expect check(node) == model(node)
}

test "every way to leave two channels' fields at 0 gets the model's report" {
  sizes: List<SignedUnits?> = [none, 0, 4]
  first = Step.channel(each(none, some(8)), each(sizes), none)
  second = Step.channel(each(none, some(8)), each(sizes), each(sizes))
  node = node_from([first, second, :band(each(sizes), each(none, some(4)))])
  expect check(node) == model(node)
}

test "a check with a default width matches the model" (steps: List<Step>, units: SignedUnits) {
  node = node_from(steps)
  expect check(node, units * unit) == model(node, units * unit)
}

test "every way to give two channels a width or the default gets the model's report" {
  sizes: List<SignedUnits?> = [none, -4, 0, 4]
  first = Step.channel(8, each(sizes), none)
  second = Step.channel(each(8, 12), each(sizes), none)
  node = node_from([first, :band(each(sizes), each(none, some(4))), second])
  default_width = each(-4, 0, 4, 5) * unit
  expect check(node, default_width) == model(node, default_width)
}

fn is_not_overlap(problem: Problem) -> Bool { problem is not :overlap(_, _) }

// The model only looks for overlaps near 0 and 193.1 THz.
test "a plan of any centres gets the model's report, apart from overlaps" (centres: List<i32>) {
  channels = centres.map(centre => Channel { centre, width: none, guard: none })
  node = Node { degrees: [[Band { channels, width: 50_000, guard: none }]] }
  expect check(node).filter(is_not_overlap) == model(node).filter(is_not_overlap)
}

// Writes a width on each channel that gets none from the plan.
fn with_width_written(take node: Node, mhz: Int) -> Node {
  for edit bands in node.degrees {
    for edit band in bands {
      for edit channel in band.channels {
        if channel.width is none and band.width is none { channel.width = mhz }
      }
    }
  }

  node
}

fn overlaps_among(problems: [Problem]) -> List<Text> {
  problems.filter(problem => problem is :overlap(_, _)).map(summary)
}

test "a default of any size overlaps just as it would if it were written" (node: Node, mhz: Int) {
  expect overlaps_among(check(node, mhz)) == overlaps_among(check(with_width_written(node, mhz)))
}

fn fields_in(problem: Problem) -> List<Field?> {
  match problem {
    :off_grid(field)
      | :bad_width(field)
      | :no_width(field)
      | :negative(field)
      | :zero(field)
      | :out_of_range(field)
      | :stranded(field) => [field]
    :blank_link(_) | :padded_link(_) => []
    :overlap(a, b) => [a.centre, a.width, a.guard, b.centre, b.width, b.guard]
  }
}

// Follows a path through the plan's JSON, which is written by other code than the walk.
fn value_at(tree: json.Tree, steps: [Str]) -> Int? {
  [step, ..] = steps else return tree.as_int()
  if tree is :list(items) {
    return value_at(try items.get(try step.to_int()), steps[1..])
  }

  value_at(try tree.get(step), steps[1..])
}

// These plans have any numbers at all, including negative and huge ones.
test "every reported path leads to the reported value" (node: Node) {
  tree = json.decode<json.Tree>(json.encode(node))
  for field in check(node).flat_map(fields_in).filter_map(field => field) {
    dotted = field.path.replace("[", ".").replace("]", "")
    expect value_at(tree, dotted.split('.').list()) == field.mhz
  }
}

test "with a default width, only that is reported with no path" (node: Node, mhz: Int) {
  tree = json.decode<json.Tree>(json.encode(node))
  for field in check(node, mhz).flat_map(fields_in).filter_map(field => field) {
    dotted = field.path.replace("[", ".").replace("]", "")
    expected = if field.path == "" { some(mhz) } else { value_at(tree, dotted.split('.').list()) }
    expect expected == field.mhz
  }
}

test "a plan of 20,000 slots has just the one overlap that was put in it" {
  var channels = List.filled_by(20_000, at => Channel {
    centre: 193_100_000 + at * 7_919 % 20_000 * 62_500,
    width: none,
    guard: none,
  })

  channels[0].guard = 6_251
  problems = check(Band { channels, width: 50_000, guard: 6_250 })
  too_high = List.filled_by(20_000, at => at).filter(at => channels[at].centre > 400_000_000)
  expect problems.map(summary)
    == too_high.map(at => "out_of_range channels[{at}].centre")
      + ["overlap channels[0].centre channels[17679].centre"]
}

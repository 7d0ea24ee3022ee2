// Compares whole checks of generated plans with a slow model that's written from the spec's words.

import flexgrid { Field, Plan, Problem, check }
import json { Json }

// Half steps in a narrow range, so that slots are often off the grid, and often touch or overlap.
const unit = 3_125
type Units = Int where 0 <= it <= 16

data Channel { centre: Int, width: Int?, guard: Int? }
Channel is Plan { centre as :centre, width as :width, guard as :guard }

data Band { channels: List<Channel>, width: Int, guard: Int? }
Band is Plan { width as :width, guard as :guard }

data Node { degrees: List<List<Band>> }
Node is Json

// A band takes the channels that came before it, and a degree takes the bands.
type Step =
  | channel(centre: Units, width: Units?, guard: Units?)
  | band(width: Units, guard: Units?)
  | degree

fn node_from(steps: [Step]) -> Node {
  var degrees = List<List<Band>>(), bands = List<Band>(), channels = List<Channel>()
  for step in steps.list() + [:band(4, none), :degree] {
    match step {
      :channel(centre, width, guard) => channels.push(Channel {
        centre: 193_100_000 + (centre - 8) * unit,
        width: width.map(n => n * unit),
        guard: guard.map(n => n / 4 * unit),
      })
      :band(width, guard) => bands.push(Band {
        channels: replace(edit channels, []),
        width: width * unit,
        guard: guard.map(n => n / 4 * unit),
      })
      :degree => degrees.push(replace(edit bands, []))
    }
  }

  Node { degrees }
}

// A slot's centre's path, and a frequency from each sliver of spectrum that the slot covers.
data Cover { path: Text, slivers: Set<Int> }

// Edges are at least 1,562.5 MHz apart, so each sliver between two has a probe. None is on an edge.
fn slivers(centre: Int, width: Int, guard: Int) -> Set<Int> {
  var covered = Set<Int>()
  for probe in 193_000_100..193_200_000 by 1_250 {
    if 2 * (probe - centre).abs() < width + 2 * guard { covered.add(probe) }
  }

  covered
}

fn model(node: Node) -> List<Text> {
  var lines = List<Text>(), covers = List<Cover>()
  for d, bands in node.degrees {
    for b, band in bands {
      if band.width % 12_500 != 0 { lines.push("bad_width degrees[{d}][{b}].width") }
      for c, channel in band.channels {
        path = "degrees[{d}][{b}].channels[{c}]"
        if (channel.centre - 193_100_000) % 6_250 != 0 { lines.push("off_grid {path}.centre") }
        if channel.width is some(width) and width % 12_500 != 0 {
          lines.push("bad_width {path}.width")
        }

        own = slivers(
          channel.centre,
          channel.width else band.width,
          channel.guard else band.guard else 0,
        )
        for earlier in covers {
          if earlier.slivers.has_any(own) { lines.push("overlap {earlier.path} {path}.centre") }
        }

        covers.push(Cover { path: "{path}.centre", slivers: own })
      }
    }
  }

  lines
}

fn summary(problem: Problem) -> Text {
  match problem {
    :off_grid(field) | :bad_width(field) | :no_width(field) | :negative(field) =>
      "{problem.name} {field.path}"
    :overlap(a, b) => "overlap {a.centre.path} {b.centre.path}"
  }
}

test "a check reports just what the model does, and as often" (steps: List<Step>) {
  node = node_from(steps)
  expect check(node).map(summary).sorted() == model(node).sorted()
}

fn fields_in(problem: Problem) -> List<Field?> {
  match problem {
    :off_grid(field) | :bad_width(field) | :no_width(field) | :negative(field) => [field]
    :overlap(a, b) => [a.centre, a.width, a.guard, b.centre, b.width, b.guard]
  }
}

// Follows a path through the plan's JSON, which is written by other code than the walk.
fn value_at(tree: json.Tree, steps: [Str]) -> Int? {
  [step, ..] = steps else return tree.as_int()
  if tree is :list(items) {
    return value_at(try items.get(try step.to_int()), steps[1..])
  }

  value_at(try tree.get(step), steps[1..])
}

// These plans have any numbers at all, including negative and huge ones.
test "every reported path leads to the reported value" (node: Node) {
  tree = json.decode<json.Tree>(json.encode(node))
  for field in check(node).flat_map(fields_in).filter_map(field => field) {
    dotted = field.path.replace("[", ".").replace("]", "")
    expect value_at(tree, dotted.split('.').list()) == field.mhz
  }
}

test "a plan of 20,000 slots has just the one overlap that was put in it" {
  var channels = List.filled_by(20_000, at => Channel {
    centre: 193_100_000 + at * 7_919 % 20_000 * 62_500,
    width: none,
    guard: none,
  })

  channels[0].guard = 6_251
  problems = check(Band { channels, width: 50_000, guard: 6_250 })
  expect problems.map(summary) == ["overlap channels[0].centre channels[17679].centre"]
}

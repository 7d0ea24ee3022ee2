// The two kinds of plan that the spec describes, checked as a user of the package would.

import flexgrid { Field, Plan, Problem, Slot, check }
import ./helpers { field }

data Channel { name: Text = "", id: Int = 1, centre: Int, width: Int? = 50_000, guard: Int? = none }
Channel is Plan { centre as :centre, width as :width, guard as :guard }

data Flat { channels: List<Channel> }

// The guard comes after the channels that it applies to.
data Band { channels: List<Channel>, guard: Int? = none, usual_width: Int? = none }
Band is Plan { guard as :guard, usual_width as :width }

data Degree { bands: List<Band> }

data Node { guard: Int? = none, degrees: List<Degree> }
Node is Plan { guard as :guard }

fn guards_of(problem: Problem) -> (Field?, Field?) {
  :overlap(a, b) = problem else panic("expected an overlap")
  (a.guard, b.guard)
}

test "a flat plan reports each problem with its paths and values" {
  plan = Flat {
    channels: [
      Channel { centre: 193_100_000 },
      Channel { centre: 193_203_000, width: 40_000 },
      Channel { centre: 193_137_500, width: 37_500 },
    ],
  }

  expect check(plan) == [
    :off_grid(field("channels[1].centre", 193_203_000)),
    :bad_width(field("channels[1].width", 40_000)),
    :overlap(
      Slot {
        centre: field("channels[0].centre", 193_100_000),
        width: field("channels[0].width", 50_000),
        guard: none,
      },
      Slot {
        centre: field("channels[2].centre", 193_137_500),
        width: field("channels[2].width", 37_500),
        guard: none,
      },
    ),
  ]
}

test "a plan may be empty, a list or a single record" {
  expect check(Flat { channels: [] }).is_empty()
  expect check([Channel { centre: 1 }].list())
    == [:off_grid(field("[0].centre", 1)), :out_of_range(field("[0].centre", 1))]
  expect check(Channel { centre: 1 })
    == [:off_grid(field("centre", 1)), :out_of_range(field("centre", 1))]
}

test "a band's guard makes slots that only touched overlap" {
  channels: List<Channel> = [Channel { centre: 193_100_000 }, Channel { centre: 193_150_000 }]
  expect check(Band { channels, guard: each(none, some(0)) }).is_empty()
  expect check(Band { channels, guard: 1 }).map(guards_of)
    == [(field("guard", 1), field("guard", 1))]
}

test "the nearest guard applies, and never a neighbouring band's" {
  plain = Channel { centre: 193_100_000 }
  special = Channel { ..plain, guard: 0 }
  node = Node {
    guard: 3,
    degrees: [
      Degree { bands: [Band { channels: [plain] }, Band { channels: [plain, special], guard: 7 }] },
    ],
  }

  nodes = field("guard", 3)
  bands = field("degrees[0].bands[1].guard", 7)
  own = field("degrees[0].bands[1].channels[1].guard", 0)
  expect check(node).map(guards_of) == [(nodes, bands), (bands, own), (nodes, own)]
}

test "slots on unmarked degrees are compared, unless each degree is checked by itself" {
  degree = Degree { bands: [Band { channels: [Channel { centre: 193_100_000 }] }] }
  node = Node { degrees: [degree, degree] }
  expect check(node).size == 1
  expect node.degrees.all(each_degree => check(each_degree).is_empty())
}

test "a band's width is reported once, however many channels use it" {
  count = each(0..3)
  channels = List.filled_by(count, at => Channel { centre: 193_100_000 + 50_000 * at, width: none })
  expect check(Band { channels, usual_width: 40_000 }) == [:bad_width(field("usual_width", 40_000))]
}

test "a centre that has no width anywhere around it is reported" {
  band = Band { channels: [Channel { centre: 193_100_000, width: none }] }
  expect check(band) == [:no_width(field("channels[0].centre", 193_100_000))]
}

data Comb { carriers: List<Int>, pilot: Int?, spacing: Int }
Comb is Plan { carriers as :centre, pilot as :centre, spacing as :width }

test "each centre in a record or a marked list is a slot of its own" {
  comb = Comb { carriers: [193_100_000, 193_150_000], pilot: 193_175_000, spacing: 50_000 }
  [:overlap(a, b)] = check(comb) else panic("expected one overlap")
  expect a.centre.path == "carriers[1]" and b.centre.path == "pilot"
  expect a.width == field("spacing", 50_000) and b.width == a.width
}

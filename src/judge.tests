import ./findings { Findings }
import ./slots { Field, Slot }

fn slot(name: Str, centre: Int, width: Int, guard: Int? = none) -> Slot {
  Slot {
    centre: Field { path: "{name}.centre", mhz: centre },
    width: Field { path: "{name}.width", mhz: width },
    guard: guard.map(mhz => Field { path: "{name}.guard", mhz }),
  }
}

fn problems_with(slots: [Slot]) -> List<Problem> {
  var found = Findings.new()
  for at, each_slot in slots {
    found.add_centre(each_slot.centre)
    found.add_width(each_slot.width, at)
    if each_slot.guard is some(guard) { found.add_guard(guard, at) }
  }

  problems_in(found)
}

test "slots that are on the grid and only touch have no problems" {
  expect problems_with([]).is_empty()
  expect problems_with([slot("a", 193_100_000, 50_000), slot("b", 193_150_000, 50_000)]).is_empty()
}

test "a slot that's off the grid still takes part in overlaps" {
  a = slot("a", 193_100_001, 40_000)
  b = slot("b", 193_075_000, 12_500)
  expect problems_with([a, b]) == [:off_grid(a.centre), :bad_width(a.width), :overlap(a, b)]
}

test "a negative width or guard can't make a clash look clean" {
  a = slot("a", 193_100_000, 50_000)
  b = slot("b", 193_100_000, -12_500)
  c = slot("c", 193_125_000, 50_000, -25_000)
  expect problems_with([a, b, c])
    == [:negative(b.width), :negative(Field { path: "c.guard", mhz: -25_000 })]
}

test "a centre with no width is reported, and still checked against the grid" {
  centre = Field { path: "centre", mhz: 1 }
  var found = Findings.new()
  found.add_centre(centre)
  expect problems_in(found) == [:off_grid(centre), :no_width(centre), :out_of_range(centre)]
}

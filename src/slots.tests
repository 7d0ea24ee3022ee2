fn span(centre: Int, width: Int, guard: Int? = none) -> Span {
  Slot {
    centre: Field { path: "centre", mhz: centre },
    width: Field { path: "width", mhz: width },
    guard: guard.map(mhz => Field { path: "guard", mhz }),
  }.guarded_span()
}

test "slots may touch, but not share a megahertz" {
  expect not span(193_100_000, 50_000).overlaps(span(193_150_000, 50_000))
  expect span(193_100_000, 50_000).overlaps(span(193_149_999, 50_000))
}

test "neighbours need both of their guards between them" {
  expect not span(193_100_000, 50_000, 2_000).overlaps(span(193_155_000, 50_000, 3_000))
  expect span(193_100_000, 50_000, 2_001).overlaps(span(193_155_000, 50_000, 3_000))
  expect span(193_100_000, 50_000, 2_000).overlaps(span(193_155_000, 50_000, 3_001))
}

test "half of an odd width isn't rounded" {
  expect not span(0, 1).overlaps(span(1, 1))
  expect span(0, 1).overlaps(span(1, 2))
}

test "a slot overlaps one that it holds, unless that's a point or less" {
  expect span(0, 50_000).overlaps(span(0, each(1, 12_500, 50_000)))
  expect not span(0, 50_000).overlaps(span(0, each(0, -12_500)))
  expect span(0, 50_000).overlaps(span(0, 0, 1))
}

test "the largest numbers don't overflow" {
  most = Int.max_value()
  expect span(most, most, most).overlaps(span(Int.min_value(), most, most))
}

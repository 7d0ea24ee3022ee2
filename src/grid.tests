test "centres are on the grid at every 6.25 GHz, on both sides of 193.1 THz" {
  expect is_on_grid(each(193_100_000, 193_106_250, 193_093_750, 191_325_000, 196_125_000))
  expect not is_on_grid(each(193_100_001, 193_099_999, 193_103_125, 193_096_875))
}

test "a width is a whole number of 12.5 GHz steps" {
  expect is_whole_width(each(0, 12_500, 37_500, 50_000, 4_800_000))
  expect not is_whole_width(each(1, 6_250, 12_499, 12_501, 43_750))
}

test "the largest numbers don't overflow" {
  extreme = each(Int.min_value(), Int.max_value())
  expect not is_on_grid(extreme) and not is_whole_width(extreme)
}

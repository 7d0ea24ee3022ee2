test "a problem prints with its paths and values" {
  a = Slot {
    centre: Field { path: "a.centre", mhz: 1 },
    width: Field { path: "a.width", mhz: 2 },
    guard: none,
  }

  b = Slot {
    centre: Field { path: "b.centre", mhz: 3 },
    width: Field { path: "b.width", mhz: -4 },
    guard: Field { path: "b.guard", mhz: 5 },
  }

  zero = Field { path: "c.width", mhz: 0 }
  expect "{Problem.off_grid(a.centre)}" == "centre is off the 6.25 GHz grid: a.centre = 1 MHz"
  expect "{Problem.bad_width(a.width)}" == "width isn't a multiple of 12.5 GHz: a.width = 2 MHz"
  expect "{Problem.no_width(a.centre)}" == "centre has no width: a.centre = 1 MHz"
  expect "{Problem.negative(b.width)}" == "width or guard is negative: b.width = -4 MHz"
  expect "{Problem.zero(zero)}" == "centre or width is zero: c.width = 0 MHz"
  expect "{Problem.overlap(a, b)}"
    == "slots overlap: (a.centre = 1 MHz, a.width = 2 MHz) and (b.centre = 3 MHz, b.width = -4 MHz, b.guard = 5 MHz)"
}

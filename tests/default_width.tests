// Plans with channels from the fixed grid, whose records don't say how wide they are.

import flexgrid { Plan, check }
import ./helpers { report_on }

data Fixed { frequency: Int }
Fixed is Plan { frequency as :centre }

data FixedGrid { channels: List<Fixed> }

fn fixed_grid(frequencies: [Int]) -> FixedGrid {
  FixedGrid { channels: frequencies.map(frequency => Fixed { frequency }) }
}

data Channel { frequency: Int, slot: Int? }
Channel is Plan { frequency as :centre, slot as :width }

data Band { channels: List<Channel>, width: Int? = none, guard: Int? = none }
Band is Plan { width as :width, guard as :guard }

data Bands { bands: List<Band> }

fn channel(frequency: Int, slot: Int? = none) -> Channel { Channel { frequency, slot } }

test "a plan's type needn't have a width, if the check has a default" {
  plan = fixed_grid([193_100_000, 193_150_000, 193_200_000])
  expect check(plan, default_width: 50_000).is_empty()
  expect check(plan) == check(plan, default_width: none)
  expect report_on(plan) == [
    "centre has no width: channels[0].frequency = 193100000 MHz",
    "centre has no width: channels[1].frequency = 193150000 MHz",
    "centre has no width: channels[2].frequency = 193200000 MHz",
  ]
}

test "an overlap's message has the default where a slot's width would be" {
  expect report_on(fixed_grid([193_100_000, 193_150_000, 193_175_000]), default_width: 50_000) == [
    "slots overlap: (channels[1].frequency = 193150000 MHz, default width 50000 MHz) and (channels[2].frequency = 193175000 MHz, default width 50000 MHz)",
  ]
}

test "a guard is added to the default width" {
  channels: List<Channel> = [channel(193_100_000), channel(193_150_000, 37_500)]
  expect report_on(Band { channels }, default_width: 50_000).is_empty()
  expect report_on(Band { channels, guard: 6_250 }, default_width: 50_000) == [
    "slots overlap: (channels[0].frequency = 193100000 MHz, default width 50000 MHz, guard = 6250 MHz) and (channels[1].frequency = 193150000 MHz, channels[1].slot = 37500 MHz, guard = 6250 MHz)",
  ]
}

test "a band's width wins over the default, but only in that band" {
  bands: List<Band> = [
    Band { width: 25_000, channels: [channel(193_100_000), channel(193_125_000)] },
    Band { channels: [channel(193_162_500)] },
  ]

  expect report_on(Bands { bands }, default_width: 50_000).is_empty()
  expect report_on(Bands { bands }, default_width: 75_000) == [
    "slots overlap: (bands[0].channels[1].frequency = 193125000 MHz, bands[0].width = 25000 MHz) and (bands[1].channels[0].frequency = 193162500 MHz, default width 75000 MHz)",
  ]
}

test "a width of 0 wins over the default" {
  band = Band { channels: [channel(193_100_000, 0), channel(193_103_000)] }
  expect report_on(band, default_width: 50_000) == [
    "centre is off the 6.25 GHz grid: channels[1].frequency = 193103000 MHz",
    "centre or width is zero: channels[0].slot = 0 MHz",
  ]
}

data Service { frequency: Int = 193_100_000, slot: Int? = none, route: List<Text> }
Service is Plan { frequency as :centre, slot as :width, route as :link }

data Mesh { services: List<Service> }

test "links set apart slots that take the default" {
  routes: List<List<Text>> = [["A-B"], ["B-C"], ["B-C", "C-D"]]
  mesh = Mesh { services: routes.map(route => Service { route }) }
  expect report_on(mesh, default_width: 50_000) == [
    `slots overlap: (services[1].frequency = 193100000 MHz, default width 50000 MHz) and (services[2].frequency = 193100000 MHz, default width 50000 MHz) on "B-C"`,
  ]
}

test "a default that could hide an overlap is reported, once" {
  plan = fixed_grid([193_100_000, 193_100_000])
  expect report_on(plan, default_width: 0) == ["centre or width is zero: default width 0 MHz"]
  expect report_on(plan, default_width: -50_000)
    == ["width or guard is negative: default width -50000 MHz"]
}

test "a default that isn't a whole multiple is reported after the plan's widths, and still used" {
  band = Band { channels: [channel(193_100_000), channel(193_100_000, 40_000)] }
  expect report_on(band, default_width: 50) == [
    "width isn't a multiple of 12.5 GHz: channels[1].slot = 40000 MHz",
    "width isn't a multiple of 12.5 GHz: default width 50 MHz",
    "slots overlap: (channels[0].frequency = 193100000 MHz, default width 50 MHz) and (channels[1].frequency = 193100000 MHz, channels[1].slot = 40000 MHz)",
  ]
}

test "a default is checked even if no centre takes it" {
  band = Band { channels: List.filled(each(0, 1), channel(193_100_000, 50_000)) }
  expect report_on(band, default_width: 50_000).is_empty()
  expect report_on(band, default_width: 0) == ["centre or width is zero: default width 0 MHz"]
}

test "a caller can tell the default from a width in the plan, since it has no path" {
  band = Band { channels: [channel(193_100_000), channel(193_100_000, 50_000)] }
  [:overlap(first, second)] = check(band, 50_000) else panic("expected one overlap")
  expect first.width.is_default_width() and first.width.path == "" and first.width.mhz == 50_000
  expect not second.width.is_default_width()
}

data Checker { run: fn(FixedGrid) -> List<flexgrid.Problem> }

test "`check` can still be passed or stored as a function of just the plan" {
  plan = fixed_grid([193_100_000])
  expect [plan].map(check) == [check(plan)]
  expect Checker { run: check }.run(plan) == check(plan)
}

// Plans with a centre that has an extra zero, a minus sign or the wrong unit.

import flexgrid { Plan, check }
import ./helpers { report_on }

data Service { frequency: Int, slot: Int = 50_000, route: List<Text> = [] }
Service is Plan { frequency as :centre, slot as :width, route as :link }

data Network { services: List<Service> }
data Band { channels: List<Service> }

fn band(frequencies: [Int]) -> Band {
  Band { channels: frequencies.map(frequency => Service { frequency }) }
}

fn outside(at: Int, mhz: Int) -> Text {
  "centre is outside 100 to 400 THz: channels[{at}].frequency = {mhz} MHz"
}

test "a mistyped centre can't hide its overlap behind a clean report" {
  mistyped = each(1_931_000_000, -193_100_000, 193_100_000_000)
  expect report_on(band([193_100_000, mistyped])) == [outside(1, mistyped)]
}

test "centres out of range come after padded names, and a centre of 0 is only reported as zero" {
  services: List<Service> = [
    Service { frequency: 193_100_000 },
    Service { frequency: 1_931_000_000 },
    Service { frequency: -193_100_000 },
    Service { frequency: 0, route: ["A-B "] },
  ]

  expect report_on(Network { services }) == [
    "centre or width is zero: services[3].frequency = 0 MHz",
    `link has white space at an end: services[3].route[0] = "A-B "`,
    "centre is outside 100 to 400 THz: services[1].frequency = 1931000000 MHz",
    "centre is outside 100 to 400 THz: services[2].frequency = -193100000 MHz",
  ]
}

test "the range includes both of its ends" {
  expect check(band([100_000_000, 400_000_000])).is_empty()
  expect report_on(band([99_993_750, 400_006_250]))
    == [outside(0, 99_993_750), outside(1, 400_006_250)]
}

test "a centre that's out of range is still checked against the grid and for overlaps" {
  expect report_on(band([1_931_000_000, 1_931_000_000])) == [
    outside(0, 1_931_000_000),
    outside(1, 1_931_000_000),
    "slots overlap: (channels[0].frequency = 1931000000 MHz, channels[0].slot = 50000 MHz) and (channels[1].frequency = 1931000000 MHz, channels[1].slot = 50000 MHz)",
  ]

  expect report_on(band([193_100]))
    == ["centre is off the 6.25 GHz grid: channels[0].frequency = 193100 MHz", outside(0, 193_100)]
}

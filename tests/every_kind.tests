// A plan that has one problem of each kind.

import flexgrid { Plan }
import ./helpers { report_on }

data Channel { frequency: Int?, slot: Int? = 50_000, guard: Int? = none, route: List<Text> = [] }

Channel is Plan {
  frequency as :centre, slot as :width, guard as :guard, route as :link
}

data Band { spare: Channel, channels: List<Channel> }

test "each kind of problem has its own message, and its own place in a report" {
  band = Band {
    spare: Channel { frequency: none, slot: none, guard: -1 },
    channels: [
      Channel { frequency: 193_100_000, route: ["A-B", " ", "B-C "] },
      Channel { frequency: 193_103_000, slot: 40_000, route: ["A-B"] },
      Channel { frequency: 0, slot: none },
      Channel { frequency: 1_931_000_000 },
    ],
  }

  expect report_on(band) == [
    "centre is off the 6.25 GHz grid: channels[1].frequency = 193103000 MHz",
    "width isn't a multiple of 12.5 GHz: channels[1].slot = 40000 MHz",
    "centre has no width: channels[2].frequency = 0 MHz",
    "width or guard is negative: spare.guard = -1 MHz",
    "centre or width is zero: channels[2].frequency = 0 MHz",
    `link is blank: channels[0].route[1] = " "`,
    `link has white space at an end: channels[0].route[2] = "B-C "`,
    "centre is outside 100 to 400 THz: channels[3].frequency = 1931000000 MHz",
    "width or guard reaches no centre: spare.guard = -1 MHz",
    `slots overlap: (channels[0].frequency = 193100000 MHz, channels[0].slot = 50000 MHz) and (channels[1].frequency = 193103000 MHz, channels[1].slot = 40000 MHz) on "A-B"`,
  ]
}

// Plans that keep a width or a guard in a record of its own, beside the centres that it's for.

import flexgrid { Plan, check }
import ./helpers { report_on }

// Lists the paths of the width and the guard of each slot, in each overlap.
fn sizes_in<T: Plan>(plan: T) -> List<Text> {
  check(plan).flat_map(problem => {
    :overlap(a, b) = problem else panic("expected only overlaps")
    [a, b].map(slot => "{slot.width.path} {slot.guard?.path else "-"}")
  })
}

data Tuning { mhz: Int = 193_100_000 }
Tuning is Plan { mhz as :centre }

data Filter { mhz: Int = 50_000 }
Filter is Plan { mhz as :width }

data Channel { tuning: Tuning = Tuning {}, filter: Filter = Filter {} }

type Guarding = off | custom(Int)
Guarding is Plan { custom as :guard }

data Settings { guarding: Guarding }
data Band { settings: Settings?, channels: List<Channel> }

test "a width or a guard reaches the centres beside its record" {
  band = Band { settings: Settings { guarding: :custom(5) }, channels: [Channel {}, Channel {}] }
  expect sizes_in(band) == [
    "channels[0].filter.mhz settings.guarding.custom",
    "channels[1].filter.mhz settings.guarding.custom",
  ]
}

data Degree { c: Band, l: Band }

test "an empty band's guard stays in that band" {
  degree = Degree {
    c: Band {
      settings: each(none, some(Settings { guarding: :off })),
      channels: [Channel {}, Channel {}],
    },
    l: Band { settings: Settings { guarding: :custom(5) }, channels: [] },
  }

  expect sizes_in(degree) == ["c.channels[0].filter.mhz -", "c.channels[1].filter.mhz -"]
}

type Port = dark | lit(Tuning, Filter)

test "a case or a tuple joins a centre to the width beside it" {
  ports: List<Port> = [:lit(Tuning {}, Filter {}), :dark, :lit(Tuning {}, Filter {})]
  expect sizes_in(ports) == ["[0].lit.1.mhz -", "[2].lit.1.mhz -"]

  nested = ((1, 2), (Tuning {}, Filter {}), (Filter {}, Tuning {}))
  expect sizes_in(nested) == ["1.1.mhz -", "2.0.mhz -"]
}

// A Link only holds centres by way of the type that holds it.
data Hop { channel: Channel, link: Link? }
data Link { guard: Int, next: Hop? }
Link is Plan { guard as :guard }

test "a guard stays in its record when two types contain each other" {
  route = Hop {
    channel: Channel {},
    link: Link { guard: 5, next: Hop { channel: Channel {}, link: none } },
  }

  expect sizes_in(route) == ["channel.filter.mhz -", "link.next.channel.filter.mhz link.guard"]
}

data Carrier { frequency: Int, slot: Int = 50_000 }
Carrier is Plan { frequency as :centre, slot as :width }

data PilotSettings { guard: Int = 6_250, slot: Int = 12_500, pilot: Int }
PilotSettings is Plan { guard as :guard, slot as :width, pilot as :centre }

data Piloted { settings: PilotSettings, channels: List<Carrier> }

fn piloted(pilot: Int) -> Piloted {
  channels = [193_100_000, 193_150_000].map(frequency => Carrier { frequency })
  Piloted { settings: PilotSettings { pilot }, channels }
}

test "settings that hold a pilot give their width and guard to the pilot alone" {
  expect report_on(piloted(195_000_000)).is_empty()
  expect report_on(piloted(193_181_250)) == [
    "slots overlap: (settings.pilot = 193181250 MHz, settings.slot = 12500 MHz, settings.guard = 6250 MHz) and (channels[1].frequency = 193150000 MHz, channels[1].slot = 50000 MHz)",
  ]
}

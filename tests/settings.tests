// Plans that keep a width or a guard in a record of its own, beside the centres that it's for.

import flexgrid { Plan, check }

// Lists the paths of the width and the guard of each slot, in each overlap.
fn sizes_in<T: Plan>(plan: T) -> List<Text> {
  check(plan).flat_map(problem => {
    :overlap(a, b) = problem else panic("expected only overlaps")
    [a, b].map(slot => "{slot.width.path} {slot.guard?.path else "-"}")
  })
}

data Tuning { mhz: Int = 193_100_000 }
Tuning is Plan { mhz as :centre }

data Filter { mhz: Int = 50_000 }
Filter is Plan { mhz as :width }

data Channel { tuning: Tuning = Tuning {}, filter: Filter = Filter {} }

type Guarding = off | custom(Int)
Guarding is Plan { custom as :guard }

data Settings { guarding: Guarding }
data Band { settings: Settings?, channels: List<Channel> }

test "a width or a guard reaches the centres beside its record" {
  band = Band { settings: Settings { guarding: :custom(5) }, channels: [Channel {}, Channel {}] }
  expect sizes_in(band) == [
    "channels[0].filter.mhz settings.guarding.custom",
    "channels[1].filter.mhz settings.guarding.custom",
  ]
}

data Degree { c: Band, l: Band }

test "an empty band's guard stays in that band" {
  degree = Degree {
    c: Band {
      settings: each(none, some(Settings { guarding: :off })),
      channels: [Channel {}, Channel {}],
    },
    l: Band { settings: Settings { guarding: :custom(5) }, channels: [] },
  }

  expect sizes_in(degree) == ["c.channels[0].filter.mhz -", "c.channels[1].filter.mhz -"]
}

type Port = dark | lit(Tuning, Filter)

test "a case or a tuple joins a centre to the width beside it" {
  ports: List<Port> = [:lit(Tuning {}, Filter {}), :dark, :lit(Tuning {}, Filter {})]
  expect sizes_in(ports) == ["[0].lit.1.mhz -", "[2].lit.1.mhz -"]

  nested = ((1, 2), (Tuning {}, Filter {}), (Filter {}, Tuning {}))
  expect sizes_in(nested) == ["1.1.mhz -", "2.0.mhz -"]
}

// A Link only holds centres by way of the type that holds it.
data Hop { channel: Channel, link: Link? }
data Link { guard: Int, next: Hop? }
Link is Plan { guard as :guard }

test "a guard stays in its record when two types contain each other" {
  route = Hop {
    channel: Channel {},
    link: Link { guard: 5, next: Hop { channel: Channel {}, link: none } },
  }

  expect sizes_in(route) == ["channel.filter.mhz -", "link.next.channel.filter.mhz link.guard"]
}

// Plans with a width or a guard beside a centre that's absent.

import flexgrid { Plan, check }
import ./helpers { report_on }

fn stranded(field: Str) -> Text { "width or guard reaches no centre: {field} MHz" }

data Optics { slot: Int = 100_000, monitor: Int? = none }
Optics is Plan { slot as :width, monitor as :centre }

data Monitored { frequency: Int, optics: Optics = Optics {} }
Monitored is Plan { frequency as :centre }

data Line { channels: List<Monitored> }

test "a width beside an absent monitor isn't silently replaced by the default" {
  line = Line { channels: [193_100_000, 193_150_000].map(frequency => Monitored { frequency }) }
  lost: List<Text> = [
    "width or guard reaches no centre: channels[0].optics.slot = 100000 MHz",
    "width or guard reaches no centre: channels[1].optics.slot = 100000 MHz",
  ]

  expect report_on(line, default_width: 50_000) == lost
  expect report_on(line)[..2] == [
    "centre has no width: channels[0].frequency = 193100000 MHz",
    "centre has no width: channels[1].frequency = 193150000 MHz",
  ]
  expect report_on(line)[2..] == lost
}

data Channel { frequency: Int? = none, slot: Int? = none, guard: Int? = none }
Channel is Plan { frequency as :centre, slot as :width, guard as :guard }

data Settings { guard: Int = 6_250, pilot: Int? = none }
Settings is Plan { guard as :guard, pilot as :centre }

data Piloted { settings: Settings = Settings {}, channels: List<Channel> }
data Config { settings: Settings = Settings {} }
data Configured { config: Config = Config {}, channels: List<Channel> }

fn touching(guard: Int? = none) -> List<Channel> {
  [193_100_000, 193_150_000].map(frequency => Channel { frequency, slot: 50_000, guard })
}

test "a guard beside an absent pilot is reported, unless every channel has its own" {
  default_width = each(none, some(50_000))
  expect report_on(Piloted { channels: touching() }, default_width)
    == [stranded("settings.guard = 6250")]
  expect report_on(Configured { channels: touching() }, default_width)
    == [stranded("config.settings.guard = 6250")]
  expect report_on(Piloted { channels: touching(0) }, default_width).is_empty()
  expect report_on(Configured { channels: touching(0) }, default_width).is_empty()
}

test "a spare channel in a list strands nothing" {
  channels = [Channel { slot: 100_000, guard: 6_250 }, Channel { frequency: 193_100_000 }].list()
  expect report_on(channels, default_width: 50_000).is_empty()
}

data Service { working: Channel, protection: Channel }

test "an unused protection channel strands nothing, if the working one has its own width" {
  working = Channel { frequency: 193_100_000, slot: 50_000 }
  expect report_on(Service { working, protection: Channel { slot: 50_000 } }, default_width: 50_000)
    .is_empty()
}

data Band { guard: Int? = none, channels: List<Channel> }
Band is Plan { guard as :guard }

data Degree { l: Band, c: Band }

test "an empty band strands nothing" {
  c = Band { channels: [Channel { frequency: 193_100_000 }] }
  expect report_on(Degree { l: Band { guard: 6_250, channels: [] }, c }, default_width: 50_000)
    .is_empty()
}

test "a stranded field isn't applied, and a width from further out doesn't make up for it" {
  channels = [193_100_000, 193_150_000].map(frequency => Monitored { frequency })
  expect report_on(Shelf { width: 50_000, channels })
    == [stranded("channels[0].optics.slot = 100000"), stranded("channels[1].optics.slot = 100000")]
}

data Shelf { spare: Channel = Channel {}, width: Int? = none, channels: List<Monitored> }
Shelf is Plan { width as :width }

test "stranded fields come between centres out of range and overlaps, with widths before guards" {
  spare = Channel { slot: 50_000, guard: 0 }
  shelf = Shelf { spare, channels: List.filled(2, Monitored { frequency: 6_250 }) }
  problems = report_on(shelf, default_width: 50_000)
  expect problems[1..] == [
    "centre is outside 100 to 400 THz: channels[1].frequency = 6250 MHz",
    stranded("spare.slot = 50000"),
    stranded("channels[0].optics.slot = 100000"),
    stranded("channels[1].optics.slot = 100000"),
    stranded("spare.guard = 0"),
    "slots overlap: (channels[0].frequency = 6250 MHz, default width 50000 MHz) and (channels[1].frequency = 6250 MHz, default width 50000 MHz)",
  ]
}

type Port = dark | lit(Channel, Optics)

test "a tuple or a variant's case is a record that can hold the centre" {
  channel = Channel { frequency: 193_100_000 }
  expect report_on([(channel, Optics {})].list(), default_width: 50_000)
    == [stranded("[0].1.slot = 100000")]
  expect report_on([Port.dark, :lit(channel, Optics {})].list(), default_width: 50_000)
    == [stranded("[1].lit.1.slot = 100000")]
  expect report_on(Port.lit(Channel { ..channel, slot: 50_000 }, Optics {}), default_width: 50_000)
    .is_empty()
}

data Monitor { frequency: Int }
Monitor is Plan { frequency as :centre }

data NestedOptics { slot: Int = 100_000, monitor: Monitor? = none }
NestedOptics is Plan { slot as :width }

data Nested { frequency: Int, optics: NestedOptics = NestedOptics {} }
Nested is Plan { frequency as :centre }

test "an absent centre that's marked further in strands nothing" {
  channels = [193_100_000, 193_150_000].map(frequency => Nested { frequency })
  expect report_on(channels, default_width: 50_000).is_empty()
  expect report_on(channels) == [
    "centre has no width: [0].frequency = 193100000 MHz",
    "centre has no width: [1].frequency = 193150000 MHz",
  ]
}

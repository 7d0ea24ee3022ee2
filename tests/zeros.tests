// Plans that were loaded with blank cells, which became 0.

import flexgrid { Plan, check }
import ./helpers { report_on }

data Channel { frequency: Int, slot: Int? }
Channel is Plan { frequency as :centre, slot as :width }

data Band { channels: List<Channel>, slot: Int? = none, guard: Int? = none }
Band is Plan { slot as :width, guard as :guard }

fn channel(frequency: Int, slot: Int? = none) -> Channel { Channel { frequency, slot } }

fn zero_at(path: Str) -> Text { "centre or width is zero: {path} = 0 MHz" }

test "a width of 0 is reported, even inside another channel" {
  expect report_on(Band { channels: [channel(193_100_000, 50_000), channel(193_100_000, 0)] })
    == ["centre or width is zero: channels[1].slot = 0 MHz"]
}

test "a centre of 0 is reported, but not as off the grid" {
  expect report_on(Band { channels: [channel(193_100_000, 50_000), channel(0, 50_000)] })
    == ["centre or width is zero: channels[1].frequency = 0 MHz"]
}

test "96 channels on one frequency aren't clean just because their widths are 0" {
  expect report_on(Band { channels: List.filled(96, channel(193_100_000, 0)) })
    == List.filled_by(96, at => zero_at("channels[{at}].slot"))
}

test "a band's width of 0 is reported once, however many channels use it" {
  channels = List.filled(each(0..=3), channel(193_100_000))
  expect report_on(Band { channels, slot: 0 }) == [zero_at("slot")]
}

test "a guard of 0 is fine, and so is an optional that holds nothing" {
  channels: List<Channel> = [channel(193_100_000), channel(193_150_000)]
  expect check(Band { channels, slot: 50_000, guard: 0 }).is_empty()
}

test "a channel's own width of 0 isn't replaced by its band's" {
  channels: List<Channel> = [channel(193_100_000), channel(193_100_000, 0)]
  expect report_on(Band { channels, slot: 50_000 }) == [zero_at("channels[1].slot")]
}

test "a channel whose width is 0 can still overlap by its guard" {
  channels: List<Channel> = [channel(193_100_000, 50_000), channel(193_125_000, 0)]
  expect report_on(Band { channels, guard: 6_250 }) == [
    zero_at("channels[1].slot"),
    "slots overlap: (channels[0].frequency = 193100000 MHz, channels[0].slot = 50000 MHz, guard = 6250 MHz) and (channels[1].frequency = 193125000 MHz, channels[1].slot = 0 MHz, guard = 6250 MHz)",
  ]
}

test "zeros come between negative fields and overlaps, with centres before widths" {
  channels: List<Channel> = [
    channel(193_103_000, 0),
    channel(0, 40_000),
    channel(193_300_000, -12_500),
    channel(0, 50_000),
  ]

  expect report_on(Band { channels }) == [
    "centre is off the 6.25 GHz grid: channels[0].frequency = 193103000 MHz",
    "width isn't a multiple of 12.5 GHz: channels[1].slot = 40000 MHz",
    "width or guard is negative: channels[2].slot = -12500 MHz",
    zero_at("channels[1].frequency"),
    zero_at("channels[3].frequency"),
    zero_at("channels[0].slot"),
    "slots overlap: (channels[1].frequency = 0 MHz, channels[1].slot = 40000 MHz) and (channels[3].frequency = 0 MHz, channels[3].slot = 50000 MHz)",
  ]
}

test "a centre of 0 that has no width gets both reports" {
  expect report_on(channel(0)) == ["centre has no width: frequency = 0 MHz", zero_at("frequency")]
}

type Mhz = distinct u16

type Filter = open | fixed(Mhz)
Filter is Plan { fixed as :width }

data Comb { filter: Filter, carriers: List<u32?>, unmarked: Int = 0 }
Comb is Plan { carriers as :centre }

test "zeros are found in cases, wrappers and collections, but only where there's a mark" {
  comb = Comb { filter: :fixed(0), carriers: [none, 0, 193_100_000] }
  expect report_on(Map.of_pairs([(0, comb)]))
    == [zero_at("[0].carriers[1]"), zero_at("[0].filter.fixed")]
}

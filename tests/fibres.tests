// Plans whose separate fibres reuse a frequency.

import flexgrid { Plan, check }
import ./helpers { report_on, short_report_on }

data Channel { frequency: Int = 193_100_000, slot: Int = 50_000 }
Channel is Plan { frequency as :centre, slot as :width }

data Degree { channels: List<Channel> }

data Node { guard: Int = 6_250, degrees: List<Degree>, monitor: Channel? = none }
Node is Plan { guard as :guard, degrees as :fibres }

data UnmarkedNode { guard: Int = 6_250, degrees: List<Degree> }
UnmarkedNode is Plan { guard as :guard }

fn degree(second: Int = 193_162_500) -> Degree {
  Degree { channels: [Channel {}, Channel { frequency: second }] }
}

test "degrees may reuse a frequency only if they're marked as fibres" {
  expect check(Node { degrees: [degree(), degree()] }).is_empty()
  expect short_report_on(UnmarkedNode { degrees: [degree(), degree()] }) == [
    "degrees[0].channels[0] and degrees[1].channels[0]",
    "degrees[0].channels[1] and degrees[1].channels[1]",
  ]
}

test "an overlap inside a fibre has its whole path, and the node's guard" {
  expect report_on(Node { degrees: [degree(), degree(193_150_000)] }) == [
    "slots overlap: (degrees[1].channels[0].frequency = 193100000 MHz, degrees[1].channels[0].slot = 50000 MHz, guard = 6250 MHz) and (degrees[1].channels[1].frequency = 193150000 MHz, degrees[1].channels[1].slot = 50000 MHz, guard = 6250 MHz)",
  ]
}

test "a channel that's outside every fibre is compared with them all" {
  expect short_report_on(Node { degrees: [degree(), degree()], monitor: Channel { slot: 12_500 } })
    == ["degrees[0].channels[0] and monitor", "degrees[1].channels[0] and monitor"]
}

test "overlaps go up the spectrum, and not fibre by fibre" {
  high = Degree { channels: List.filled(2, Channel { frequency: 194_000_000 }) }
  expect short_report_on(Node { degrees: [high, degree(193_100_000)] }) == [
    "degrees[1].channels[0] and degrees[1].channels[1]",
    "degrees[0].channels[0] and degrees[0].channels[1]",
  ]
}

data Cable<T> { cores: T }
Cable<T: Plan> is Plan { cores as :fibres }

test "a channel in an outer fibre is compared with the fibres inside that, and no others" {
  nodes: List<Node> = [
    Node { degrees: [degree(), degree()] },
    Node { degrees: [degree()], monitor: Channel {} },
  ]
  expect short_report_on(Cable { cores: nodes })
    == ["cores[1].degrees[0].channels[0] and cores[1].monitor"]
}

test "the items of two collections are all separate fibres" {
  cable = Cable { cores: [[Channel {}].list()] }
  expect check((cable, cable)).is_empty()
}

type Bundle<T> = distinct T

// Each pair is a collection, whose own items aren't fibres.
test "every kind of collection makes its outer items fibres, even if it's optional or wrapped" {
  pair: List<Channel> = [Channel {}, Channel {}]
  other: List<Channel> = [Channel {}, Channel { slot: 12_500 }]
  both: List<List<Channel>> = [pair, other]
  var queue = Deque<List<Channel>>()
  for item in both { queue.push_back(item) }

  expected: List<Text> = ["cores[0][0] and cores[0][1]", "cores[1][0] and cores[1][1]"]
  expect short_report_on(Cable { cores: both }) == expected
  expect short_report_on(Cable { cores: [pair, other] }) == expected
  expect short_report_on(Cable { cores: queue }) == expected
  expect short_report_on(Cable { cores: Set.of(both) }) == expected
  expect short_report_on(Cable { cores: Map.of_pairs([(0, pair), (1, other)]) }) == expected
  expect short_report_on(Cable { cores: some(both) }) == expected
  expect short_report_on(Cable { cores: Box.of(both) }) == expected
  expect short_report_on(Cable { cores: Frozen.of(both) }) == expected
  expect short_report_on(Cable { cores: Bundle(both) }) == expected
}

type Duct = shared(List<Channel>) | split(List<List<Channel>>)
Duct is Plan { split as :fibres }

test "a variant's case can be marked as fibres" {
  expect check(Duct.split([[Channel {}], [Channel {}]])).is_empty()
  expect short_report_on(Duct.shared([Channel {}, Channel {}])) == ["shared[0] and shared[1]"]
}

data Named { name: Text, channels: List<Channel> }
Named is Plan { name as :link }

test "a fibre that's listed twice is two fibres" {
  cores = List.filled(2, Named { name: "A-B", channels: [Channel {}] })
  expect check(Cable { cores }).is_empty()
  expect short_report_on(cores) == [`[0].channels[0] and [1].channels[0] on "A-B"`]
}

data Monitored { frequency: Int = 193_100_000, slot: Int = 50_000, monitor: Int? = none }
Monitored is Plan { frequency as :centre, slot as :width, monitor as :centre }

test "channels that could each hold a second centre are accepted as fibres" {
  expect check(Cable { cores: List.filled(2, Monitored {}) }).is_empty()
}

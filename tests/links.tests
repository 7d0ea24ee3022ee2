// Plans that say which links each slot is on.

import flexgrid { Plan, check }
import ./helpers { short_report_on }

data Service<T> { frequency: Int = 193_100_000, slot: Int = 50_000, route: T }
Service<T: Plan> is Plan { frequency as :centre, slot as :width, route as :link }

data Network { services: List<Service<List<Text>>> }

fn network(routes: [List<Text>]) -> Network {
  Network { services: routes.map(route => Service { route }) }
}

test "an overlap names each shared link once, in the first slot's order" {
  problems = check(network([["C-D", "B-C", "A-B", "B-C"], ["B-C", "C-D"], ["B-A"]]))
  expect problems.map(problem => "{problem}") == [
    `slots overlap: (services[0].frequency = 193100000 MHz, services[0].slot = 50000 MHz) and (services[1].frequency = 193100000 MHz, services[1].slot = 50000 MHz) on "C-D", "B-C"`,
  ]

  [:overlap(first, second)] = problems else panic("expected one overlap")
  expect first.links_shared_with(second) == ["C-D", "B-C"]
  expect second.links == ["B-C", "C-D"]
}

test "a slot that's on no link is compared with every other" {
  expect short_report_on(network([["A-B"], ["B-C"], [], [" ", "D-E"]])) == [
    `link is blank: services[3].route[0] = " "`,
    "services[0] and services[2]",
    "services[1] and services[2]",
    "services[2] and services[3]",
  ]
}

test "a blank name neither sets a slot apart nor is shared" {
  expect short_report_on(network([[" "], ["A-B"]]))[1..] == ["services[0] and services[1]"]
  expect short_report_on(network([[" "], [" "]]))[2..] == ["services[0] and services[1]"]
  expect short_report_on(network([[" ", "A-B"], [" ", "B-C"]])).size == 2
}

test "names match only if they're exactly equal" {
  expect short_report_on(network([["A-B"], ["a-b"], ["B-A"], ["A-B "], ["7"], ["07"]]))
    == [`link has white space at an end: services[3].route[0] = "A-B "`]
}

test "a placeholder or an unsplit route is a link of its own" {
  expect check(network([["A-B"], ["N/A"]])).is_empty()
  expect check(network([["B-C"], ["A-B,B-C"]])).is_empty()
}

test "each byte of an address is a link of its own" {
  addresses: List<[u8; 4]> = [[10, 0, 0, 1], [10, 0, 0, 2]]
  expect short_report_on(addresses.map(route => Service { route })) == [`[0] and [1] on "10", "0"`]
}

test "shared names are quoted as a map's keys are" {
  expect short_report_on(network([[`a"], "b`], [`a"], "b`]]))
    == [`services[0] and services[1] on "a\"], \"b"`]
}

data Hop { name: Text }
Hop is Plan { name as :link }

data Routed { frequency: Int = 193_100_000, slot: Int = 50_000, route: List<Hop> }
Routed is Plan { frequency as :centre, slot as :width }

data Span { id: Int, services: List<Routed>, duct: Text? = none }
Span is Plan { id as :link, duct as :link }

data Spans { spans: List<Span> }

fn routed(names: [Text]) -> Routed { Routed { route: names.map(name => Hop { name }) } }

test "a slot is on its hops' links, and on those of the records around it" {
  spans: List<Span> = [
    Span { id: 7, services: [routed(["X"]), routed(["Y"])] },
    Span { id: 8, services: [routed(["7"])] },
  ]

  expect short_report_on(Spans { spans }) == [
    `spans[0].services[0] and spans[0].services[1] on "7"`,
    `spans[0].services[0] and spans[1].services[0] on "7"`,
    `spans[0].services[1] and spans[1].services[0] on "7"`,
  ]
}

test "shared links go by where they're written, and not by how near they are" {
  span = Span { id: 0, services: [routed(["X", "Y"]), routed(["duct", "Y", "X"])], duct: "duct" }
  expect short_report_on(span) == [`services[0] and services[1] on "0", "X", "Y", "duct"`]
}

test "an empty span's link stays in that span" {
  spans: List<Span> = [
    Span { id: 1, services: [routed([])] },
    Span { id: 2, services: [] },
    Span { id: 3, services: [routed([])] },
  ]

  expect check(Spans { spans }).is_empty()
}

data Tabled { links: List<Hop>, services: List<Routed> }

data SkippedTable { links: List<Hop>, services: List<Routed> }
SkippedTable is Plan { skip links }

test "a table of hops puts every service on all of its links, unless it's skipped" {
  links: List<Hop> = [Hop { name: "A-B" }, Hop { name: "C-D" }]
  services: List<Routed> = [routed(["A-B"]), routed(["C-D"])]
  expect short_report_on(Tabled { links, services })
    == [`services[0] and services[1] on "A-B", "C-D"`]
  expect check(SkippedTable { links, services }).is_empty()
}

data Mapped { frequency: Int = 193_100_000, slot: Int = 50_000, route: Map<Int, Hop> }
Mapped is Plan { frequency as :centre, slot as :width }

test "a map of hops gives the links that its hops mark" {
  services = [80, 81].map(port => Mapped { route: Map.of_pairs([(port, Hop { name: "A-B" })]) })
  expect short_report_on(services) == [`[0] and [1] on "A-B"`]
}

data Regenerated { name: Text, regenerator: Int? = none }
Regenerated is Plan { name as :link, regenerator as :centre }

data LongHaul { frequency: Int = 193_100_000, slot: Int = 50_000, access: Text, hop: Regenerated }
LongHaul is Plan { frequency as :centre, slot as :width, access as :link }

test "a hop that can hold a centre keeps its link for its own centres, even if it has none" {
  plain = Regenerated { name: "B-C" }
  expect check([LongHaul { access: "A", hop: plain }, LongHaul { access: "D", hop: plain }])
    .is_empty()

  hop = Regenerated { name: "B-C", regenerator: 194_000_000 }
  expect short_report_on([LongHaul { access: "A", hop }, LongHaul { access: "D", hop }])
    == [`[0].hop.regenerator and [1].hop.regenerator on "B-C"`]
}

test "a slot is on every link in a list of routes" {
  expect links_of<List<List<Text>>>([["A-B", "B-C"], [], ["A-C"]]) == ["A-B", "B-C", "A-C"]
}

data Protected { frequency: Int = 193_100_000, slot: Int = 50_000, working: Text, protection: Text }

Protected is Plan {
  frequency as :centre, slot as :width, working as :link, protection as :link
}

test "a record's links add up" {
  plan = [Protected { working: "A", protection: "B" }, Protected { working: "B", protection: "C" }]
  expect short_report_on(plan) == [`[0] and [1] on "B"`]
}

data Planes { planes: List<Network> }
Planes is Plan { planes as :fibres }

test "separate fibres are apart even on the same link" {
  expect short_report_on(Planes {
    planes: [network([["A-B"], ["B-C"]]), network([["A-B"], ["A-B"]])],
  }) == [`planes[1].services[0] and planes[1].services[1] on "A-B"`]
}

fn links_of<T: Plan + Copy>(route: T) -> List<Text> {
  [:overlap(first, _)] = check([Service { route }, Service { route }]) else panic("no overlap")
  first.links
}

// The first two print in their own way, which has no bearing on the link's name.
type SpanNumber = distinct Int
type Small = u8 where it < 9
type ShortName = Text where it.size < 9

SpanNumber is Shown {
  fn text(self) -> Text { "span" }
}

Small is Shown {
  fn text(self) -> Text { "small" }
}

type Graph { edges: List<Text> }
type EdgeId = index of Graph.edges

test "any text or whole number names a link, even if it's optional, wrapped or in a collection" {
  expect links_of(Int.min_value()) == ["-9223372036854775808"]
  expect links_of(u64.max_value()) == ["18446744073709551615"]
  expect links_of(i128(-7)) == ["-7"]
  expect [
    links_of(i8(7)),
    links_of(u8(7)),
    links_of(i16(7)),
    links_of(u16(7)),
    links_of(i32(7)),
    links_of(u32(7)),
    links_of(EdgeId(7)),
    links_of(SpanNumber(7)),
    links_of(Small(7)),
    links_of<Str>("7"),
    links_of(ShortName.of("7")),
    links_of(Box.of(7)),
    links_of(Frozen.of(7)),
    links_of([none, some(7)]),
    links_of(Set.of([7])),
    links_of([[7]]),
  ].all(links => links == ["7"])
}

// Plans with a link whose name was left blank.

import flexgrid { Link, Plan, check }
import ./helpers { report_on }

data Service<T> { frequency: Int = 193_100_000, slot: Int = 50_000, route: T }
Service<T: Plan> is Plan { frequency as :centre, slot as :width, route as :link }

test "a name that's empty or all white space is reported, with its path and value" {
  name: Text = each("", " ", " \t\r\n", "\u{a0}", "\u{3000}\u{200b}")
  expect check(Service { route: ["A-B", name] }) == [:blank_link(Link { path: "route[1]", name })]
}

data Hop { name: Text }
Hop is Plan { name as :link }

data Mapped { frequency: Int = 193_100_000, slot: Int = 50_000, route: Map<Text, Hop> }
Mapped is Plan { frequency as :centre, slot as :width }

test "a blank name is quoted as a map's key is" {
  route: Map<Text, Hop> = Map.of_pairs([("\t", Hop { name: "\t" }), ("spare", Hop { name: "" })])
  expect report_on(Mapped { route })
    == [`link is blank: route["\x09"].name = "\x09"`, `link is blank: route["spare"].name = ""`]
}

test "0, a name with spaces around it and an optional that holds nothing aren't blank" {
  expect check(Service { route: 0 }).is_empty()
  expect check(Service { route: " A-B " }).map(problem => problem.name) == ["padded_link"]
  expect check(Service<Text?> { route: none }).is_empty()
}

data Span { before: Text = "", services: List<Service<Text>>, after: Text = "", note: Text = "" }
Span is Plan { before as :link, after as :link }

test "each blank name is reported once, in the plan's order, even if no slot would use it" {
  expect report_on(Span { services: [] })
    == [`link is blank: before = ""`, `link is blank: after = ""`]

  services: List<Service<Text>> = [
    Service { route: "" },
    Service { frequency: 194_000_000, route: "A-B" },
  ]
  expect report_on(Span { services }) == [
    `link is blank: before = ""`,
    `link is blank: services[0].route = ""`,
    `link is blank: after = ""`,
  ]
}

test "blank names come between zeros and overlaps" {
  blank = Service<Text> { route: "" }
  zero = Service<Text> { frequency: 0, route: "A-B" }
  expect check([blank, blank, zero]).map(problem => problem.name)
    == ["zero", "blank_link", "blank_link", "overlap"]
}

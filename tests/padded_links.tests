// Plans with a link whose name has stray white space at an end.

import flexgrid { Link, Plan, Problem, check }
import ./helpers { report_on }

data Service { frequency: Int = 193_100_000, slot: Int = 50_000, route: List<Text> }
Service is Plan { frequency as :centre, slot as :width, route as :link }

data Network { services: List<Service> }

fn network(routes: [List<Text>]) -> Network {
  Network { services: routes.map(route => Service { route }) }
}

test "a stray space can't hide a shared link behind a clean report" {
  expect report_on(network([["A-B"], ["A-B "]]))
    == [`link has white space at an end: services[1].route[0] = "A-B "`]
}

test "padded names come after blank ones, and a space inside a name is fine" {
  expect report_on(network([["A-B"], ["A-B "], [" B-C", " ", "C D"]])) == [
    `link is blank: services[2].route[1] = " "`,
    `link has white space at an end: services[1].route[0] = "A-B "`,
    `link has white space at an end: services[2].route[0] = " B-C"`,
  ]
}

test "a carriage return or a byte order mark is white space too" {
  plan = network([["A-B"], [each("A-B\r", "\u{feff}A-B")], [" B-C", " ", "C D"]])
  expect report_on(plan).map(message => copy message.cut_text(" = ").0) == [
    "link is blank: services[2].route[1]",
    "link has white space at an end: services[1].route[0]",
    "link has white space at an end: services[2].route[0]",
  ]
}

test "white space is the same as for blank names, and is only reported at an end" (char: Char) {
  expect_reports_for("{char}")
}

test "white space of any byte length pads a name, and a character that only looks blank doesn't" {
  expect_reports_for(each("\t", "\u{85}", "\u{a0}", "\u{200b}", "\u{2060}", "\u{3000}"))
  expect_reports_for(each("\u{0}", "à", "\u{ad}", "\u{200e}", "\u{1f600}"))
}

fn expect_reports_for(char: Str) {
  names: List<Text> = ["{char}é", "é{char}", "{char}é{char}", "é{char}é"]
  padded = if char.is_blank() { names[..3] } else { names[..0] }
  expect check(Service { route: names }) == List.filled_by(padded.size, at => {
    Problem.padded_link(Link { path: "route[{at}]", name: padded[at] })
  })
}

data Span { duct: Text = "X ", services: List<Service> }
Span is Plan { duct as :link }

test "a padded name is reported once, used or not, and still names a link" {
  expect check(Span { services: [] }) == [:padded_link(Link { path: "duct", name: "X " })]
  [:padded_link(_), :overlap(a, b)] =
    check(Span { services: network([["A"], ["B"]]).services }) else panic("expected two problems")
  expect a.links_shared_with(b) == ["X "]
}

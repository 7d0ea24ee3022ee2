// Plans with a link whose name has stray white space at an end.

import flexgrid { Plan, check }

data Service { frequency: Int = 193_100_000, slot: Int = 50_000, route: List<Text> }
Service is Plan { frequency as :centre, slot as :width, route as :link }

data Network { services: List<Service> }

fn network(routes: [List<Text>]) -> Network {
  Network { services: routes.map(route => Service { route }) }
}

fn report_on<T: Plan>(plan: T) -> List<Text> { check(plan).map(problem => "{problem}") }

test "a stray space can't hide a shared link behind a clean report" {
  expect report_on(network([["A-B"], ["A-B "]]))
    == [`link has white space at an end: services[1].route[0] = "A-B "`]
}

test "padded names come after blank ones, and a space inside a name is fine" {
  expect report_on(network([["A-B"], ["A-B "], [" B-C", " ", "C D"]])) == [
    `link is blank: services[2].route[1] = " "`,
    `link has white space at an end: services[1].route[0] = "A-B "`,
    `link has white space at an end: services[2].route[0] = " B-C"`,
  ]
}

test "a carriage return or a byte order mark is white space too" {
  plan = network([["A-B"], [each("A-B\r", "\u{feff}A-B")], [" B-C", " ", "C D"]])
  expect report_on(plan).map(message => copy message.cut_text(" = ").0) == [
    "link is blank: services[2].route[1]",
    "link has white space at an end: services[1].route[0]",
    "link has white space at an end: services[2].route[0]",
  ]
}

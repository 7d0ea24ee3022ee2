// Compares checks of generated networks with a slow model that's written from README.md's rules.

import flexgrid { Field, Link, Plan, Problem, Slot, check }

// There are few names and frequencies, so that slots often share them.
table Name | text: Str {
  east     | "A-B"
  west     | "B-A"
  seven    | "7"
  zero     | "0"
  empty    | ""
  space    | " "
  trailing | "A-B "
  leading  | " 7"
}

type Number = Int where it == 0 or it == 7 or it == 8
type Steps = Int where 0 <= it <= 3

data Hop { name: Text }
Hop is Plan { name as :link }

data Service { route: List<Hop>, frequency: Int, slot: Int? }
Service is Plan { frequency as :centre, slot as :width }

// Links are written before and after the slots that they're for.
data Span { id: Int?, parts: List<Part>, ducts: List<Text> }
Span is Plan { id as :link, ducts as :link }

type Part = service(Service) | span(Span) | cable(List<List<Part>>)
Part is Plan { cable as :fibres }

// A span or a fibre takes the last few parts that came before it. A fibre joins the cable that's
// just before those, if there is one.
type Step =
  | service(centre: Steps, width: Steps, route: [Name?; 2])
  | span(parts: Steps, id: Number?, duct: Name?)
  | fibre(parts: Steps)

fn mhz_of(width: Steps) -> Int { (width + 1) * 12_500 }

// A service that's as wide as the default leaves its width out.
fn network_from(steps: [Step], default_width: Int?) -> List<Part> {
  var parts = List<Part>()
  for step in steps {
    match step {
      :service(centre, width, route) => parts.push(:service(Service {
        route: route.filter_map(name => Hop { name: (try name).text }),
        frequency: 193_100_000 + centre * 12_500,
        slot: if mhz_of(width) == default_width { none } else { mhz_of(width) },
      }))
      :span(count, id, duct) => {
        inner = parts.split_off(max(parts.size - count, 0))
        ducts: List<Text> = if duct is some(name) { [name.text] } else { [] }
        parts.push(:span(Span { id, parts: inner, ducts }))
      }
      :fibre(count) => {
        inner = parts.split_off(max(parts.size - count, 0))
        if edit parts.last() is some(:cable(fibres)) {
          fibres.push(inner)
        } else {
          parts.push(:cable([inner]))
        }
      }
    }
  }

  parts
}

// The model hands fibres and links down to each part, and knows a fibre by its path.
data Around { fibres: List<Text> = [], before: List<Text> = [], after: List<Text> = [] }
data Lit { slot: Slot, fibres: List<Text> }
data Model { default_width: Int?, lit: List<Lit> = [], links: List<Link> = [] }

fn is_blank(name: Str) -> Bool { name == "" or name == " " }

fn is_padded(name: Str) -> Bool { name == "A-B " or name == " 7" }

fn Model.add_parts(edit self, parts: [Part], path: Str, around: Around) {
  for at, part in parts {
    match part {
      :service(service) => @add_service(service, "{path}[{at}].service", around)
      :span(span) => @add_span(span, "{path}[{at}].span", around)
      :cable(fibres) => for number, inner in fibres {
        fibre = "{path}[{at}].cable[{number}]"
        @add_parts(inner, fibre, Around { ..around, fibres: around.fibres + [fibre] })
      }
    }
  }
}

fn Model.add_span(edit self, span: Span, path: Str, around: Around) {
  own: List<Text> = if span.id is some(id) { ["{id}"] } else { [] }
  @links += own.map(name => Link { path: "{path}.id", name })
  inside = Around { ..around, before: around.before + own, after: span.ducts + around.after }
  @add_parts(span.parts, "{path}.parts", inside)
  for at, name in span.ducts { @links.push(Link { path: "{path}.ducts[{at}]", name }) }
}

fn Model.add_service(edit self, service: Service, path: Str, around: Around) {
  for at, hop in service.route {
    @links.push(Link { path: "{path}.route[{at}].name", name: hop.name })
  }

  names = around.before + service.route.map(hop => hop.name) + around.after
  slot = Slot {
    centre: Field { path: "{path}.frequency", mhz: service.frequency },
    width: if service.slot is some(mhz) {
      Field { path: "{path}.slot", mhz }
    } else {
      Field { path: "", mhz: @default_width else panic("only a default's width is left out") }
    },
    guard: none,
    links: names.filter(name => not is_blank(name)),
  }

  @lit.push(Lit { slot, fibres: around.fibres })
}

fn shared_links(a: Slot, b: Slot) -> List<Text> {
  var shared = List<Text>()
  for name in a.links {
    if b.links.has(name) { shared.push_unique(name) }
  }

  shared
}

fn are_apart(a: Lit, b: Lit) -> Bool {
  by_fibres = a.fibres.any(fibre => not b.fibres.has(fibre))
    and b.fibres.any(fibre => not a.fibres.has(fibre))
  by_links =
    a.slot.links.size > 0 and b.slot.links.size > 0 and shared_links(a.slot, b.slot).is_empty()
  by_fibres or by_links
}

fn model(network: [Part], default_width: Int?) -> List<Problem> {
  var found = Model { default_width }
  found.add_parts(network, "", Around {})
  lit = found.lit

  var problems = found.links.filter(link => is_blank(link.name)).map(Problem.blank_link)
  problems += found.links.filter(link => is_padded(link.name)).map(Problem.padded_link)
  upward = List
    .filled_by(lit.size, at => at)
    .sorted_by(at => { 2 * lit[at].slot.centre.mhz - lit[at].slot.width.mhz })

  for rank, lower in upward {
    for higher in upward[rank + 1..] {
      (a, b) = (lit[min(lower, higher)], lit[max(lower, higher)])
      distance = (a.slot.centre.mhz - b.slot.centre.mhz).abs()
      if 2 * distance < a.slot.width.mhz + b.slot.width.mhz and not are_apart(a, b) {
        problems.push(:overlap(a.slot, b.slot))
      }
    }
  }

  problems
}

fn expect_the_models_report(steps: [Step], default_width: Int? = none) {
  network = network_from(steps, default_width)
  problems = check(network, default_width)
  expect problems == model(network, default_width)
  for problem in problems {
    if problem is :overlap(a, b) { expect a.links_shared_with(b) == shared_links(a, b) }
  }
}

test "a network's report is just what the model gives, in the same order" (steps: List<Step>) {
  expect_the_models_report(steps)
}

// Generated lists are often too short to nest deeply.
test "a network of 40 steps gets the model's report" (steps: [Step; 40]) {
  expect_the_models_report(steps)
}

test "a network with a default width gets the model's report" (steps: [Step; 40], width: Steps) {
  expect_the_models_report(steps, mhz_of(width))
}

test "every way to put three slots in nested fibres, on a link or none, gets the model's report" {
  var steps = List<Step>()
  for _ in 0..3 {
    steps.push(:service(1, 1, [each(none, some(Name.east), some(Name.west)), none]))
    steps += each<List<Step>>([], [:fibre(1)], [:fibre(2)], [:fibre(1), :fibre(2)])
  }

  expect_the_models_report(steps)
}

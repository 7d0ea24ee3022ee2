#!/bin/sh
# Checks large networks that reuse their frequencies, in a project that has added the package. Each
# takes about a second, and would take many minutes if slots that are apart were compared.
set -e

. test/support/projects.sh
enter_project_with_flexgrid
mkdir src

cat >src/main.stet <<'END'
import optics/flexgrid { Plan, check }

data Service { frequency: Int, slot: Int = 50_000, route: List<Text> = [] }
Service is Plan { frequency as :centre, slot as :width, route as :link }

data Network { fibres: List<List<Service>> = [], others: List<Service> = [] }
Network is Plan { fibres as :fibres }

data Optics { guard: Int = 6_250, monitor: Int? = none }
Optics is Plan { guard as :guard, monitor as :centre }

data Monitored { fibres: List<List<(Service, Optics)>> }
Monitored is Plan { fibres as :fibres }

fn frequency(step: Int) -> Int { 191_350_000 + step * 50_000 }

fn route(number: Int) -> List<Text> { List.filled_by(5, hop => "link {5 * number + hop}") }

fn report(name: Str, network: any Plan) {
  start = Clock.monotonic()
  problems = check(network)
  if Clock.monotonic() - start > 20s { Console.print("too slow") }
  too_high = problems.count(problem => problem is :out_of_range(_))
  Console.print("{name}: {too_high} out of range, {problems.size - too_high} more")
  for problem in problems {
    if problem is :overlap(a, b) {
      Console.print("{a.centre.path} {b.centre.path} {a.links_shared_with(b)}")
    }
  }
}

fn main() {
  fibres = List.filled(10_000, List.filled_by(96, at => Service { frequency: frequency(at) }))
  services = List.filled_by(200_000, at => {
    Service { frequency: frequency(at % 96), route: route(at / 96) }
  })

  report("fibres", Network { fibres })
  report("services", Network { others: services })

  // These are outside every fibre and on no link, so nothing sets them apart. Only 4,078 of them
  // fit below 400 THz.
  loose = List.filled_by(100_000, at => Service { frequency: frequency(96 + at) })
  report("fibres and loose slots", Network { fibres, others: loose })

  // Every plane uses the same names for its links.
  planes = List.filled(10_000, services[..20].list())
  report("planes", Network { fibres: planes })

  stray = Service { frequency: frequency(1), route: ["link 7", "elsewhere", "link 5"] }
  report("services, loose slots and a stray", Network { others: services + loose + [stray] })

  // Each of these guards is stranded, and each of these names is padded.
  monitored = fibres.map(fibre => fibre.map(service => (service, Optics {})))
  report("stranded guards", Monitored { fibres: monitored })
  padded = services.map(service => Service { ..service, route: service.route.map(name => "{name} ") })
  report("padded names", Network { others: padded })
}
END

quietly stet build

cat >expected <<'END'
fibres: 0 out of range, 0 more
services: 0 out of range, 0 more
fibres and loose slots: 95922 out of range, 0 more
planes: 0 out of range, 0 more
services, loose slots and a stray: 95922 out of range, 1 more
others[97].frequency others[300000].frequency ["link 5", "link 7"]
stranded guards: 0 out of range, 960000 more
padded names: 0 out of range, 1000000 more
END

timeout 120 tmp/main >reported
diff expected reported

// Checks three operators' plans, which are kept in quite different records.

import flexgrid { Plan }

// One shop stores a centre frequency and a slot width for each channel.
data Channel { service: Text, frequency: Int, slot: Int }
Channel is Plan { frequency as :centre, slot as :width }

data Link { channels: List<Channel> }

fn metro_link() -> Link {
  Link {
    channels: [
      Channel { service: "bank", frequency: 193_100_000, slot: 50_000 },
      Channel { service: "campus", frequency: 193_137_500, slot: 37_500 },
      Channel { service: "video", frequency: 193_303_000, slot: 40_000 },
    ],
  }
}

// Another nests its carriers in bands and degrees, with a guard on each band.
data Carrier { centre_mhz: u32, width_mhz: u32 = 75_000 }
Carrier is Plan { centre_mhz as :centre, width_mhz as :width }

data Band { guard_mhz: u32, carriers: List<Carrier> }
Band is Plan { guard_mhz as :guard }

data Degree { name: Text, bands: Map<Text, Band> }

// Each degree is a fibre of its own, and may reuse the others' frequencies.
data Node { degrees: List<Degree> }
Node is Plan { degrees as :fibres }

fn core_node() -> Node {
  carriers: List<Carrier> = [
    Carrier { centre_mhz: 194_000_000 },
    Carrier { centre_mhz: 194_087_500 },
  ]
  degrees: List<Degree> = [
    Degree { name: "east", bands: Map.of_pairs([("C", Band { guard_mhz: 6_250, carriers })]) },
    Degree { name: "west", bands: Map.of_pairs([("C", Band { guard_mhz: 12_500, carriers })]) },
  ]
  Node { degrees }
}

// A third lists each service's route. Services may share a frequency unless they share a link.
data Service { name: Text, frequency: Int, slot: Int = 50_000, route: List<Text> }
Service is Plan { frequency as :centre, slot as :width, route as :link }

data Mesh { services: List<Service> }

fn regional_mesh() -> Mesh {
  Mesh {
    services: [
      Service { name: "bank", frequency: 193_100_000, route: ["A-B", "B-C"] },
      Service { name: "campus", frequency: 193_100_000, route: ["C-D", " "] },
      Service { name: "video", frequency: 193_125_000, route: ["B-C", "C-E"] },
    ],
  }
}

fn report(name: Str, plan: any Plan) {
  problems = flexgrid.check(plan)
  Console.print("{name}: {problems.size.with_noun("problem", "problems")}")
  for problem in problems { Console.print("  {problem}") }
}

fn main() {
  report("metro link", metro_link())
  report("core node", core_node())
  report("regional mesh", regional_mesh())
}

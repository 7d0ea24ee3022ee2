// Checks two operators' plans, which are kept in quite different records.

import flexgrid { Plan }

// One shop stores a centre frequency and a slot width for each channel.
data Channel { service: Text, frequency: Int, slot: Int }
Channel is Plan { frequency as :centre, slot as :width }

data Link { channels: List<Channel> }

fn metro_link() -> Link {
  Link {
    channels: [
      Channel { service: "bank", frequency: 193_100_000, slot: 50_000 },
      Channel { service: "campus", frequency: 193_137_500, slot: 37_500 },
      Channel { service: "video", frequency: 193_303_000, slot: 40_000 },
    ],
  }
}

// Another nests its carriers in bands and degrees, with a guard on each band.
data Carrier { centre_mhz: u32, width_mhz: u32 = 75_000 }
Carrier is Plan { centre_mhz as :centre, width_mhz as :width }

data Band { guard_mhz: u32, carriers: List<Carrier> }
Band is Plan { guard_mhz as :guard }

data Degree { name: Text, bands: Map<Text, Band> }

fn core_degrees() -> List<Degree> {
  carriers: List<Carrier> = [
    Carrier { centre_mhz: 194_000_000 },
    Carrier { centre_mhz: 194_087_500 },
  ]
  [
    Degree { name: "east", bands: Map.of_pairs([("C", Band { guard_mhz: 6_250, carriers })]) },
    Degree { name: "west", bands: Map.of_pairs([("C", Band { guard_mhz: 12_500, carriers })]) },
  ]
}

fn report(name: Str, plan: any Plan) {
  problems = flexgrid.check(plan)
  Console.print("{name}: {problems.size.with_noun("problem", "problems")}")
  for problem in problems { Console.print("  {problem}") }
}

fn main() {
  report("metro link", metro_link())

  // Each degree is a fibre of its own, and may reuse the others' frequencies.
  for degree in core_degrees() { report("core node, {degree.name}", degree) }
}

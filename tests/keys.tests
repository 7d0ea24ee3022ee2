// Maps whose keys print in ways that would give two fields the same path.

import flexgrid { Plan, check }
import ./helpers { short_report_on }

data Channel { f: Int = 193_100_000, w: Int = 50_000 }
Channel is Plan { f as :centre, w as :width }

data Port { shelf: Int, slot: Int }

Port is Shown {
  fn text(self) -> Text { "shelf {@shelf}" }
}

data Rack { ports: Map<Port, Channel> }

fn rack(ports: [(Int, Int)]) -> Rack {
  Rack { ports: Map.of(ports, ((shelf, slot)) => (Port { shelf, slot }, Channel {})) }
}

test "keys that print alike are told apart by their positions" {
  expect short_report_on(rack([(1, 1), (1, 2), (1, 3)])) == [
    "ports[#0: shelf 1].f and ports[#1: shelf 1].f",
    "ports[#0: shelf 1].f and ports[#2: shelf 1].f",
    "ports[#1: shelf 1].f and ports[#2: shelf 1].f",
  ]
}

test "keys of the same type need no positions when they print differently" {
  expect short_report_on(rack([(1, 1), (2, 1)])) == ["ports[shelf 1].f and ports[shelf 2].f"]
}

data Unquoted { name: Text }

Unquoted is Shown {
  fn text(self) -> Text { @name }
}

test "a key can't pass for a path through two maps" {
  inner = Map.of_pairs([(Unquoted { name: "b][c" }, Channel {})])
  other = Map.of_pairs([(Unquoted { name: "c" }, Channel {})])
  plan = Map.of_pairs([(Unquoted { name: "a" }, inner), (Unquoted { name: "a][b" }, other)])
  expect short_report_on(plan) == ["[#0: a][b][c].f and [#1: a][b][c].f"]
}

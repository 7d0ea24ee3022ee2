// Plans that keep a lot of other data beside their channels.

import flexgrid { Field, Plan, Problem, check }

data Channel { f: Int = 193_100_001, w: Int = 50_000 }
Channel is Plan { f as :centre, w as :width }

fn off_grid_at(path: Str) -> List<Problem> { [:off_grid(Field { path, mhz: 193_100_001 })] }

data Revision { parents: List<Frozen<Revision>> = [] }
data Link { channel: Channel = Channel {}, history: Frozen<Revision> }

test "a history of merged revisions doesn't hold up a check" {
  var history = Frozen.of(Revision {})
  for _ in 0..40 {
    branch = Frozen.of(Revision { parents: [history] })
    history = Frozen.of(Revision { parents: [history, branch] })
  }

  expect check(Link { history }) == off_grid_at("channel.f")
}

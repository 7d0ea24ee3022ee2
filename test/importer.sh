#!/bin/sh
# Adds the package to an empty project with a wide record, and checks a million slots there, and
# then half of them with a default width that's read when it runs. That project has to prove too,
# since some kinds of claim are proved again for each user's types.
set -e

. test/support/projects.sh
enter_project_with_flexgrid
mkdir src

cat >src/main.stet <<END
must only panic explicitly

import optics/flexgrid { Plan, Problem, check }

data Channel { centre: Int }
Channel is Plan { centre as :centre }

data Link {
$(seq 100 | sed 's/.*/  note_&: Int = 0,/')
  width: Int = 50_000,
  listed: List<Channel>,
  keyed: Map<Int, Channel>,
}

Link is Plan { width as :width }

// The slots touch, and are out of order.
fn channel(at: Size) -> Channel { Channel { centre: 193_100_000 + at % 1_000_000 * 7_919 % 1_000_000 * 50_000 } }

// Only the lowest 4,139 of them fit below 400 THz, so the rest are counted.
fn report(problems: [Problem]) {
  Console.print("{problems.count(problem => problem is :out_of_range(_))} out of range")
  for problem in problems {
    if problem is not :out_of_range(_) { Console.print("{problem}") }
  }
}

fn main() {
  listed = List.filled_by(500_000, at => channel(at))
  var keyed = Map<Int, Channel>()
  for at in 500_000..=1_000_000 { keyed[at] = channel(at) }
  report(check(Link { listed, keyed }))

  default_width = Env.args().first()?.to_int()
  report(check(listed + [channel(0)], default_width))
}
END

quietly stet prove
quietly stet build

echo "995861 out of range" >expected
slot='centre = 193100000 MHz, width = 50000 MHz'
echo "slots overlap: (listed[0].$slot) and (keyed[1000000].$slot)" >>expected
echo "497926 out of range" >>expected
slot='centre = 193100000 MHz, default width 37500 MHz'
echo "slots overlap: ([0].$slot) and ([500000].$slot)" >>expected
tmp/main 37500 >reported
diff expected reported

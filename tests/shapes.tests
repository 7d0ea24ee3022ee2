// The other kinds of type that a plan may be made of, and the paths through them.

import flexgrid { Plan, check }
import time

// Every centre in this file is off the grid, so this lists all that the walk finds.
fn centres_in<T: Plan>(plan: T) -> List<Text> {
  check(plan).filter_map(problem => {
    :off_grid(centre) = problem else return none
    "{centre.path}={centre.mhz}"
  })
}

data Tone { mhz: Int }
Tone is Plan { mhz as :centre }

fn tone(mhz: Int) -> Tone { Tone { mhz } }

data Collections { array: [Tone; 2], queue: Deque<Tone>, set: Set<Int>, grid: List<List<Int>> }
Collections is Plan { set as :centre, grid as :centre }

test "a collection's items go by position" {
  var queue = Deque<Tone>()
  queue.push_back(tone(4))
  queue.push_front(tone(3))
  plan = Collections { array: [tone(1), tone(2)], queue, set: Set.of([6, 5]), grid: [[], [7]] }
  expect centres_in(plan) == [
    "array[0].mhz=1", "array[1].mhz=2", "queue[0].mhz=3", "queue[1].mhz=4", "set[0]=6", "set[1]=5",
    "grid[1][0]=7",
  ]
  expect centres_in(plan.array[1..]) == ["[0].mhz=2"]
}

type Side = east | west
data Maps { named: Map<Text, Tone>, numbered: Map<Int, Int>, sides: Map<Side, Tone> }
Maps is Plan { numbered as :centre }

test "a map's values go by key, and a text key can't pass for more of the path" {
  plan = Maps {
    named: Map.of_pairs([("Zürich", tone(1)), (`a"].b`, tone(2))]),
    numbered: Map.of_pairs([(-7, 3)]),
    sides: Map.of_pairs([(Side.west, tone(4))]),
  }

  expect centres_in(plan)
    == [`named["Zürich"].mhz=1`, `named["a\"].b"].mhz=2`, "numbered[-7]=3", "sides[west].mhz=4"]
}

type Port = dark | fixed(Int) | tuned(Tone) | labelled(label: Text, tone: Tone) | duplex(Tone, Tone)
Port is Plan { fixed as :centre }

test "a variant goes by its case, and a tuple by position" {
  ports: List<Port> = [
    :dark,
    :fixed(1),
    :tuned(tone(2)),
    :labelled("x", tone(3)),
    :duplex(tone(4), tone(5)),
  ]
  expect centres_in(ports) == [
    "[1].fixed=1", "[2].tuned.mhz=2", "[3].labelled.tone.mhz=3", "[4].duplex.0.mhz=4",
    "[4].duplex.1.mhz=5",
  ]
  expect centres_in((7, (tone(1), true))) == ["1.0.mhz=1"]
}

type Mhz = distinct Int
type Positive = Int where it > 0

data Numbers {
  a: Mhz,
  b: Positive,
  c: u32,
  d: i32,
  e: u16,
  f: i16,
  boxed: Box<Tone>,
  frozen: Frozen<Tone>,
}

Numbers is Plan {
  a as :centre, b as :centre, c as :centre, d as :centre, e as :centre, f as :centre
}

test "a mark reaches through wrappers, to integers of several sizes" {
  plan = Numbers {
    a: 1,
    b: 2,
    c: 4_294_967_295,
    d: -4,
    e: 5,
    f: -6,
    boxed: Box.of(tone(7)),
    frozen: Frozen.of(tone(8)),
  }

  expect centres_in(plan)
    == ["a=1", "b=2", "c=4294967295", "d=-4", "e=5", "f=-6", "boxed.mhz=7", "frozen.mhz=8"]
}

type Usd = Decimal(2)

data Cluttered {
  others: (Int, u8, i8, u64, i128, F32, F64, Bool, Char, Text, Duration, Usd) =
    (1, 2, 3, 4, 5, 6.0, 7.0, true, 'x', "x", 1s, 9),
  note: Str = "x",
  lit: Moment? = none,
  due: time.Date? = none,
  retired: Tone,
  live: Tone,
}

Cluttered is Plan { skip due, retired }

test "unmarked and skipped fields are left alone" {
  expect centres_in(Cluttered { retired: tone(1), live: tone(2) }) == ["live.mhz=2"]
}

type Private { mhz: Int }

Private is Plan {
  may read
  mhz as :centre
}

test "a record can lend its private fields" { expect centres_in(Private { mhz: 1 }) == ["mhz=1"] }

data Group { tone: Tone?, groups: List<Group> = [] }

test "a plan may contain its own type" {
  plan = Group { tone: tone(1), groups: [Group { tone: none, groups: [Group { tone: tone(2) }] }] }
  expect centres_in(plan) == ["tone.mhz=1", "groups[0].groups[0].tone.mhz=2"]
}

data View { tone: read Tone }

test "a plan may borrow its parts" {
  owned = tone(1)
  expect centres_in(View { tone: owned }) == ["tone.mhz=1"]
}

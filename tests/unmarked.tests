// Plans that keep a lot of other data beside their channels.

import flexgrid { Field, Plan, Problem, check }

data Channel { f: Int = 193_100_001, w: Int = 50_000 }
Channel is Plan { f as :centre, w as :width }

fn off_grid_at(path: Str) -> List<Problem> { [:off_grid(Field { path, mhz: 193_100_001 })] }

data Revision { parents: List<Frozen<Revision>> = [] }
data Link { channel: Channel = Channel {}, history: Frozen<Revision> }

test "a history of merged revisions doesn't hold up a check" {
  var history = Frozen.of(Revision {})
  for _ in 0..40 {
    branch = Frozen.of(Revision { parents: [history] })
    history = Frozen.of(Revision { parents: [history, branch] })
  }

  expect check(Link { history }) == off_grid_at("channel.f")
}

test "a long history of revisions doesn't hold up a check" {
  var history = Frozen.of(Revision {})
  for _ in 0..100_000 { history = Frozen.of(Revision { parents: [history] }) }
  expect check(Link { history }) == off_grid_at("channel.f")
}

// A million million numbers in a few kilobytes, so a check that goes through them never ends.
type Thousand<T> = Frozen<List<T>>
type Samples = Thousand<Thousand<Thousand<Thousand<Int>>>>

fn thousand<T: Copy + Owned>(item: T) -> Thousand<T> { Frozen.of(List.filled(1_000, item)) }

data Record<T> { channel: Channel = Channel {}, other: T }
type Case<T> = channel(Channel) | other(T) | both(other: T, channel: Channel)

fn expect_no_owner_looks_into<T: Plan + Copy + Owned>(other: T) {
  expect check(Record { other }) == off_grid_at("channel.f")
  expect check((other, Channel {})) == off_grid_at("1.f")
  expect check(Case.both(other, Channel {})) == off_grid_at("both.channel.f")
  expect check(Case.other(other)).is_empty()
}

data Borrower { channel: Channel = Channel {}, whole: read Samples, slice: [Samples] }
data Holder<T> { value: T }
type Wrapper<T> = distinct T

test "no kind of unmarked data is looked into, in any kind of owner" {
  samples = thousand(thousand(thousand(thousand(0))))
  var queue = Deque<Samples>()
  queue.push_back(samples)

  expect_no_owner_looks_into(samples)
  expect_no_owner_looks_into(Holder { value: samples })
  expect_no_owner_looks_into((1, samples))
  expect_no_owner_looks_into(Wrapper(samples))
  expect_no_owner_looks_into(some(samples))
  expect_no_owner_looks_into(Box.of(samples))
  expect_no_owner_looks_into([samples, samples])
  expect_no_owner_looks_into([samples].list())
  expect_no_owner_looks_into(queue)
  expect_no_owner_looks_into(Map.of_pairs([(1, samples)]))
  expect check(Borrower { whole: samples, slice: [samples] }) == off_grid_at("channel.f")
}

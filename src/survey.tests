// These tests put each kind of type around others, since a walk only looks for a width or a
// guard where the survey says that one can be.

import type_parts { Read, Slice }
import ./sample_types {
  BoxLoop, Case, DequeLoop, Distinct, Filter, FrozenLoop, Guarding, Label, ListLoop, MapLoop,
  MarkedLoop, Ping, Record, RecordLoop, Tone, Unmarked, VariantLoop,
}

fn marks_of<T: Plan>() -> Set<Mark> { contents_of<T>().marks }

fn marks_around<T: Plan + Key + Copy + Owned>() -> List<Set<Mark>> {
  [
    marks_of<Record<T>>(),
    marks_of<(Int, T)>(),
    marks_of<Case<T>>(),
    marks_of<T?>(),
    marks_of<Box<T>>(),
    marks_of<Frozen<T>>(),
    marks_of<Distinct<T>>(),
    marks_of<Read<T>>(),
    marks_of<List<T>>(),
    marks_of<Slice<T>>(),
    marks_of<[T; 2]>(),
    marks_of<Deque<T>>(),
    marks_of<Set<T>>(),
    marks_of<Map<Int, T>>(),
  ]
}

test "no kind of type hides a mark, or makes one up" {
  expect marks_around<Unmarked>().all(marks => marks.is_empty())
  expect marks_around<Tone>().all(marks => marks.keys() == [:centre])
  expect marks_around<Filter>().all(marks => marks.keys() == [:width])
  expect marks_around<Guarding>().all(marks => marks.keys() == [:guard])
  expect marks_around<Label<Text>>().all(marks => marks.keys() == [:link])
}

test "a type that's met twice, or with other arguments, still shows its marks" {
  expect marks_of<(Record<Int>, Record<Tone>, Record<Tone>, Case<Int>, Case<Filter>)>().keys()
    == [:centre, :width]
}

fn expect_just_the_marks_beside<Loop: Plan + Owned>() {
  expect marks_of<Loop>().is_empty()
  expect marks_of<(Loop, Loop, Tone)>().keys() == [:centre]
}

test "the survey ends on every kind of type that contains itself" {
  expect_just_the_marks_beside<RecordLoop>()
  expect_just_the_marks_beside<VariantLoop>()
  expect_just_the_marks_beside<ListLoop>()
  expect_just_the_marks_beside<DequeLoop>()
  expect_just_the_marks_beside<MapLoop>()
  expect_just_the_marks_beside<BoxLoop>()
  expect_just_the_marks_beside<FrozenLoop>()
  expect_just_the_marks_beside<Ping>()
  expect marks_of<MarkedLoop>().keys() == [:centre]
}

test "a wrapper that's met twice, or with other arguments, still shows its marks" {
  expect marks_of<(Distinct<Int>, Distinct<Tone>, Distinct<Tone>, Box<Int>, Box<Filter>)>().keys()
    == [:centre, :width]
}

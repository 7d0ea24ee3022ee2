// The sweep for a plan that has fibres or links. Most of its overlapping spans may be apart, so
// each span is only swept past the groups that it looks in.

part of sweep

// The positions of the spans in each group, from the lowest up.
type Members = Map<Group, List<Size>>

fn sweep_groups(spans: [Span], places: [Place]) -> List<Pair> {
  proved require places.size == spans.size, go_upward(spans)
  claim is_each_clash_once(result, spans, places)
  claim is_sorted_by_first(result)

  members = members_by_group(places)
  var pairs = List<Pair>()
  for first in 0..spans.size {
    invariant has_clashes_before(first, pairs, spans, places) and is_sorted_by_first(pairs)

    pairs += partners_of(first, members, spans, places).map(second => Pair { first, second })
  }

  pairs
}

fn members_by_group(places: [Place]) -> Members {
  claim lists_members_before(places.size, result, places)

  var members = Members()
  for at, place in places {
    invariant lists_members_before(at, members, places)

    groups = groups_of(place)
    for done, group in groups {
      invariant are_rising_below(at + 1, members)
      invariant every earlier in 0..at { is_listed_in_its_groups(earlier, members, places) }
      invariant every joined in groups[..done] { is_listed(at, joined, members) }

      edit positions = members.get_or_insert(group, [])
      if positions.last() != at { positions.push(at) }
    }
  }

  members
}

// Returns the later spans that clash with this one, in order.
fn partners_of(first: Size, members: Members, spans: [Span], places: [Place]) -> List<Size> {
  proved require first < spans.size, places.size == spans.size, go_upward(spans)
  proved require lists_members_before(places.size, members, places)
  claim is_rising(result)
  claim every second in result {
    first < second < spans.size and spans_clash(first, second, spans, places)
  }

  claim every second in first + 1..spans.size {
    if spans_clash(first, second, spans, places) { result.has(second) }
  }

  var nearby = List<Size>()
  groups = groups_to_look_in(places[first])
  for done, group in groups {
    invariant every second in nearby { first < second < spans.size }
    invariant every seen in groups[..done] {
      every second in first + 1..spans.size {
        if is_listed(second, seen, members) and spans[second].low < spans[first].high {
          nearby.has(second)
        }
      }
    }

    if members.get(group) is some(positions) {
      nearby.extend(starting_inside(first, positions, spans))
    }
  }

  prove every second in first + 1..spans.size {
    if spans_clash(first, second, spans, places) { nearby.has(second) }
  } by {
    spec group = meeting_group(places[first], places[second])
    prove groups.has(group) and is_listed(second, group, members)
  }

  spec unsorted = nearby
  nearby.sort()
  prove every second in unsorted { nearby.has(second) }
  nearby.dedup()
  prove every second in unsorted { nearby.has(second) }
  prove every second in first + 1..spans.size {
    if spans_clash(first, second, spans, places) { nearby.has(second) }
  }

  nearby.filter(second => {
    spans[first].overlaps(spans[second]) and not places[first].is_apart_from(places[second])
  })
}

// Returns those of the positions after `first` whose spans start before its span ends.
fn starting_inside(first: Size, positions: [Size], spans: [Span]) -> [Size] {
  from positions
  proved require first < spans.size, go_upward(spans), is_rising(positions)
  proved require every at in positions { at < spans.size }
  claim every at in result { first < at < spans.size }
  claim every at in positions {
    if first < at and spans[at].low < spans[first].high { result.has(at) }
  }

  start = positions.partition_point(at => at <= first)
  var end = start
  while end < positions.size and spans[positions[end]].low < spans[first].high { end += 1 }
  positions[start..end]
}

spec fn is_rising(positions: [Size]) -> Bool {
  every j in 0..positions.size {
    every i in 0..j { positions[i] < positions[j] }
  }
}

spec fn lists_members_before(end: Int, members: Members, places: [Place]) -> Bool {
  are_rising_below(end, members)
    and every at in 0..end { is_listed_in_its_groups(at, members, places) }
}

spec fn are_rising_below(end: Int, members: Members) -> Bool {
  every _, positions in members {
    is_rising(positions) and every at in positions { at < end }
  }
}

spec fn is_listed_in_its_groups(at: Int, members: Members, places: [Place]) -> Bool {
  0 <= at < places.size and every group: Group {
    if is_in(places[at], group) { is_listed(at, group, members) }
  }
}

spec fn is_listed(at: Int, group: Group, members: Members) -> Bool {
  members.get(group) is some(positions) and any listed in positions { listed == at }
}

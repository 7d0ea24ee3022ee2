// The sweep for a plan that has fibres or links. Most of its overlapping spans may be apart, so
// each span is only swept past the groups that it looks in.
//
// A span's rank is its position once they're sorted by their low edges.

part of sweep

// Returns the pairs that overlap and aren't apart, in the order of `overlapping_pairs`.
pub fn clashing_pairs(spans: [Span], places: [Place]) -> List<Pair> {
  proved require places.size == spans.size

  order = order_by_low_edge(spans)
  sorted = order.map(at => spans[at])
  members = members_by_group(order, places)
  var pairs = List<Pair>()
  for rank, at in order {
    for later in candidates(rank, groups_to_look_in(places[at]), members, sorted) {
      other = order[later]
      if spans[at].overlaps(spans[other]) and not places[at].is_apart_from(places[other]) {
        pairs.push(pair_of(at, other))
      }
    }
  }

  pairs
}

// Lists the ranks in each group, from the lowest up.
fn members_by_group(order: [Size], places: [Place]) -> Map<Group, List<Size>> {
  var members = Map<Group, List<Size>>()
  for rank, at in order {
    for group in groups_of(places[at]) {
      edit ranks = members.get_or_insert(group, [])
      if ranks.last() != rank { ranks.push(rank) }
    }
  }

  members
}

// Returns the later ranks in these groups whose spans start before this one ends, in order.
fn candidates(
  rank: Size,
  groups: [Group],
  members: Map<Group, List<Size>>,
  spans: [Span],
) -> List<Size> {
  var found = List<Size>()
  for group in groups {
    ranks = members.get(group) else continue
    for later in ranks[ranks.partition_point(other => other <= rank)..] {
      if spans[later].low >= spans[rank].high { break }
      found.push(later)
    }
  }

  found.sort()
  found.dedup()
  found
}

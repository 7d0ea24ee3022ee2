// Finds every overlap among many spans, without comparing every pair.

part grouped_sweep

import ./groups { Group, groups_of, groups_to_look_in, is_in, meeting_group }
import ./places { Place, places_are_apart }
import ./slots { Span }

// The positions of two items in a list.
pub data Pair { first: Size, second: Size }

// Returns the pairs that overlap and aren't apart, from the low end of the spectrum up. If there
// are no places, no spans are apart.
pub fn clashing_pairs(spans: [Span], places: [Place]?) -> List<Pair> {
  proved require if places is some(all) { all.size == spans.size }
  claim is_each_clash_once(result, spans, places)
  claim every j in 0..result.size {
    every i in 0..j { result[i].low_edge(spans) <= result[j].low_edge(spans) }
  }

  order = order_by_low_edge(spans)
  sorted_spans = order.map(at => spans[at])
  sorted_places = places.map(all => order.map(at => all[at]))
  ranked = match sorted_places {
    some(all) => sweep_groups(sorted_spans, all)
    none => sweep(sorted_spans)
  }

  pairs = ranked.map(ranks => pair_of(order[ranks.first], order[ranks.second]))
  prove every j in 0..order.size {
    every i in 0..j {
      if spans_clash(order[i], order[j], spans, places)
          or spans_clash(order[j], order[i], spans, places) {
        pairs.has(pair_of(order[i], order[j]))
      }
    }
  } by {
    prove spans_clash(i, j, sorted_spans, sorted_places)
  }

  pairs
}

fn pair_of(a: Size, b: Size) -> Pair { Pair { first: min(a, b), second: max(a, b) } }

fn order_by_low_edge(spans: [Span]) -> List<Size> {
  claim result.size == spans.size and result.all_distinct(at => at)
  claim every at in result { at < spans.size }
  claim every at in 0..spans.size { result.has(at) }
  claim every j in 0..result.size {
    every i in 0..j { spans[result[i]].low <= spans[result[j]].low }
  }

  var edges = List<(i128, Size)>.filled_by(spans.size, at => (spans[at].low, at))
  edges.sort_by(((low, _)) => low)
  edges.map(((_, at)) => at)
}

// Compares each span with those that start before it ends, which come straight after it.
fn sweep(spans: [Span]) -> List<Pair> {
  proved require go_upward(spans)
  claim is_each_clash_once(result, spans, none)
  claim is_sorted_by_first(result)

  var pairs = List<Pair>()
  for first, span in spans {
    for second in first + 1..spans.size {
      invariant is_done_before(first, second, pairs, spans)

      if spans[second].low >= span.high { break }
      if span.overlaps(spans[second]) { pairs.push(Pair { first, second }) }
    }
  }

  pairs
}

// The list has every pair that clashes, once, with its earlier position first, and has no others.
pub spec fn is_each_clash_once(pairs: [Pair], spans: [Span], places: [Place]?) -> Bool {
  has_clashes_before(spans.size, pairs, spans, places)
}

spec fn has_clashes_before(end: Int, pairs: [Pair], spans: [Span], places: [Place]?) -> Bool {
  (every pair in pairs {
    pair.first < end
      and pair.first < pair.second < spans.size
      and spans_clash(pair.first, pair.second, spans, places)
  })
    and (every second in 0..spans.size {
      every first in 0..second {
        if first < end and spans_clash(first, second, spans, places) {
          pairs.has(Pair { first, second })
        }
      }
    })
    and pairs.all_distinct(pair => pair)
}

pub spec fn spans_clash(i: Int, j: Int, spans: [Span], places: [Place]?) -> Bool {
  0 <= i < spans.size
    and 0 <= j < spans.size
    and spans[i].overlaps(spans[j])
    and if places is some(all) {
      all.size == spans.size and not places_are_apart(all[i], all[j])
    }
}

spec fn go_upward(spans: [Span]) -> Bool {
  every j in 0..spans.size {
    every i in 0..j { spans[i].low <= spans[j].low }
  }
}

spec fn Pair.low_edge(self, spans: [Span]) -> Int {
  require @first < spans.size, @second < spans.size

  min(spans[@first].low, spans[@second].low)
}

// The sweep has dealt with the pairs that come before this one, and with no others.
spec fn is_done_before(first: Int, second: Int, pairs: [Pair], spans: [Span]) -> Bool {
  (every pair in pairs {
    pair.first < pair.second < spans.size
      and spans[pair.first].overlaps(spans[pair.second])
      and (pair.first < first or (pair.first == first and pair.second < second))
  })
    and (every j in 0..spans.size {
      every i in 0..j {
        if (i < first or (i == first and j < second)) and spans[i].overlaps(spans[j]) {
          pairs.has(Pair { first: i, second: j })
        }
      }
    })
    and pairs.all_distinct(pair => pair)
}

spec fn is_sorted_by_first(pairs: [Pair]) -> Bool {
  every j in 0..pairs.size {
    every i in 0..j { pairs[i].first <= pairs[j].first }
  }
}

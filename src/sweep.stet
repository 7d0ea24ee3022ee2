// Finds every overlap among many spans, without comparing every pair.

part grouped_sweep

import ./groups { Group, groups_of, groups_to_look_in, is_in, meeting_group }
import ./places { Place, places_are_apart }
import ./slots { Span }

// The positions of two items in a list.
pub data Pair { first: Size, second: Size }

// The list has every pair that overlaps, once, with its earlier position first, and has no others.
pub spec fn is_each_overlap_once(pairs: [Pair], spans: [Span]) -> Bool {
  (every pair in pairs {
    pair.first < pair.second < spans.size and spans[pair.first].overlaps(spans[pair.second])
  })
    and (every second in 0..spans.size {
      every first in 0..second {
        if spans[first].overlaps(spans[second]) { pairs.has(Pair { first, second }) }
      }
    })
    and pairs.all_distinct(pair => pair)
}

spec fn Pair.low_edge(self, spans: [Span]) -> Int {
  require @first < spans.size, @second < spans.size

  min(spans[@first].low, spans[@second].low)
}

// Returns the pairs that overlap, from the low end of the spectrum up.
pub fn overlapping_pairs(spans: [Span]) -> List<Pair> {
  claim is_each_overlap_once(result, spans)
  claim every j in 0..result.size {
    every i in 0..j { result[i].low_edge(spans) <= result[j].low_edge(spans) }
  }

  order = order_by_low_edge(spans)
  sweep(order.map(at => spans[at])).map(ranks => pair_of(order[ranks.first], order[ranks.second]))
}

fn pair_of(a: Size, b: Size) -> Pair { Pair { first: min(a, b), second: max(a, b) } }

fn order_by_low_edge(spans: [Span]) -> List<Size> {
  claim result.size == spans.size and result.all_distinct(at => at)
  claim every at in result { at < spans.size }
  claim every at in 0..spans.size { result.has(at) }
  claim every j in 0..result.size {
    every i in 0..j { spans[result[i]].low <= spans[result[j]].low }
  }

  var edges = List<(i128, Size)>.filled_by(spans.size, at => (spans[at].low, at))
  edges.sort_by(((low, _)) => low)
  edges.map(((_, at)) => at)
}

// Compares each span with those that start before it ends, which come straight after it.
fn sweep(spans: [Span]) -> List<Pair> {
  proved require every j in 0..spans.size {
    every i in 0..j { spans[i].low <= spans[j].low }
  }

  claim is_each_overlap_once(result, spans)
  claim is_sorted_by_first(result)

  var pairs = List<Pair>()
  for first, span in spans {
    for second in first + 1..spans.size {
      invariant is_done_before(first, second, pairs, spans)

      if spans[second].low >= span.high { break }
      if span.overlaps(spans[second]) { pairs.push(Pair { first, second }) }
    }
  }

  pairs
}

// The sweep has dealt with the pairs that come before this one, and with no others.
spec fn is_done_before(first: Int, second: Int, pairs: [Pair], spans: [Span]) -> Bool {
  (every pair in pairs {
    pair.first < pair.second < spans.size
      and spans[pair.first].overlaps(spans[pair.second])
      and (pair.first < first or (pair.first == first and pair.second < second))
  })
    and (every j in 0..spans.size {
      every i in 0..j {
        if (i < first or (i == first and j < second)) and spans[i].overlaps(spans[j]) {
          pairs.has(Pair { first: i, second: j })
        }
      }
    })
    and pairs.all_distinct(pair => pair)
}

spec fn is_sorted_by_first(pairs: [Pair]) -> Bool {
  every j in 0..pairs.size {
    every i in 0..j { pairs[i].first <= pairs[j].first }
  }
}

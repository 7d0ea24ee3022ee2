import ./slots { Span }

fn pairs_among(edges: [(Int, Int)]) -> List<(Size, Size)> {
  spans = edges.map(((low, high)) => Span { low, high })
  clashing_pairs(spans, none).map(pair => (pair.first, pair.second))
}

test "there's no pair among fewer than two spans" {
  expect pairs_among([]).is_empty() and pairs_among([(0, 9)]).is_empty()
}

test "a wide span overlaps more than its neighbour" {
  expect pairs_among([(6, 8), (0, 9), (9, 12), (2, 4)]) == [(1, 3), (0, 1)]
}

test "identical spans give each pair once" {
  expect pairs_among([(0, 2), (0, 2), (0, 2)]) == [(0, 1), (0, 2), (1, 2)]
}

test "an empty or inverted span hides nothing behind it" {
  expect pairs_among([(0, 9), (1, 1), (5, 2), (6, 7)]) == [(0, 3)]
}

// There are few of these, so that spans often tie and touch.
type Edge = Int where 0 <= it <= 12

test "the pairs are those that cover a unit in common" (edges: List<(Edge, Edge)>) {
  var expected = List<(Size, Size)>()
  for first, a in edges {
    for second in first + 1..edges.size {
      b = edges[second]
      if any unit in 0..12 { a.0 <= unit < a.1 and b.0 <= unit < b.1 } {
        expected.push((first, second))
      }
    }
  }

  expect pairs_among(edges.map(((low, high)) => (Int(low), Int(high)))).sorted() == expected
}

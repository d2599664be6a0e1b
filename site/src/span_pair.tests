fn pair(here: (Int, Int), there: (Int, Int)) -> SpanPair {
  SpanPair { here: Span { from: here.0, to: here.1 }, there: Span { from: there.0, to: there.1 } }
}

test "a direction names the same end, for the shots outside it and for those inside it" {
  spans = pair((10, 20), (30, 35))
  expect spans.beside(:earlier, 1, 2) == pair((9, 10), (28, 30))
  expect spans.end(:earlier, 1, 2) == pair((10, 11), (30, 32))
  expect spans.without(spans.end(:earlier, 1, 2), :earlier) == pair((11, 20), (32, 35))
  expect spans.beside(:later, 1, 2) == pair((20, 21), (35, 37))
  expect spans.end(:later, 1, 2) == pair((19, 20), (33, 35))
  expect spans.without(spans.end(:later, 1, 2), :later) == pair((10, 19), (30, 33))
}

test "two pairs have the same shots between them and around them, whichever is asked" {
  (first, last) = (pair((10, 12), (30, 31)), pair((15, 20), (33, 35)))
  (a, b) = each((first, last), (last, first))
  expect a.between(b) == pair((12, 15), (31, 33)) and a.joined(b) == pair((10, 20), (30, 35))
  expect a.joined(b).around(a.between(b)) == [first, last]
}

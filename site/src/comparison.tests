import ./shot_list

fn unpaired() -> Comparison {
  Comparison(shot_list.read("4 2 4 4"), shot_list.read("3.84 1 0.9 9"))
}

test "a repeat needs an original of about its length that isn't a repeat" {
  var comparison = unpaired()
  expect not comparison.repeat(:theirs, Span.single(0), Span.single(0))
  expect not comparison.repeat(:theirs, Span.single(1), Span.single(0))
  expect comparison.repeat(:theirs, Span.single(2), Span.single(0))
  expect not comparison.repeat(:theirs, Span.single(3), Span.single(2))
  expect not comparison.repeat(:theirs, Span.single(0), Span.single(3))
  twin = SpanPair { here: Span.single(2), there: Span.single(0) }
  expect comparison.theirs.classes == [:unmatched, :unmatched, :repeated(twin), :unmatched]
}

test "a repeat and its original may be cut differently, but can't overlap" {
  var comparison = Comparison(shot_list.read("4 5 4 6 3.25 10.331"), shot_list.read("1"))
  original = Span { from: 0, to: 2 }
  expect not comparison.repeat(:theirs, Span { from: 1, to: 3 }, original)
  expect not comparison.repeat(:theirs, Span.single(5), original)
  expect comparison.repeat(:theirs, Span { from: 3, to: 5 }, original)
  expect comparison.theirs.classes[4]
    == :repeated(SpanPair { here: Span { from: 3, to: 5 }, there: original })
}

test "a repeat may be 12% and a quarter of a second longer or shorter than its original" {
  for (shot, source) in [(0, 1), (1, 0)] {
    for (length, is_sound) in [("11.45", true), ("11.451", false)] {
      var comparison = Comparison(shot_list.read("10 {length}"), shot_list.read("1"))
      expect comparison.repeat(:theirs, Span.single(shot), Span.single(source)) == is_sound
    }
  }
}

test "a shot is paired once, and only with footage of about its length" {
  var comparison = unpaired()
  expect not comparison.pair(Span.single(0), Span.single(3))
  expect comparison.pair(Span.single(0), Span.single(0))
  expect not comparison.pair(Span.single(2), Span.single(0))
  expect not comparison.pair(Span.single(4), Span.single(1))
}

test "a shot can be paired with its two halves" {
  var comparison = unpaired()
  halves = Span { from: 1, to: 3 }
  expect comparison.pair(Span.single(1), halves)
  expect comparison.mine.classes[2] == :matched(SpanPair { here: halves, there: Span.single(1) })
}

expect could_be_same(10_000, 11_450) and not could_be_same(11_451, 10_000)

test "a repeat of several shots is paired as a whole, or not at all" {
  var comparison = Comparison(shot_list.read("9 4 5"), shot_list.read("4 5"))
  pieces = Span { from: 1, to: 3 }
  expect comparison.repeat(:theirs, pieces, Span.single(0))
  expect not comparison.pair(Span.single(1), Span.single(0))
  expect not comparison.pair(Span.single(2), Span.single(1))
  expect comparison.pair(pieces, Span { from: 0, to: 2 })
}

test "a piece of a shot can be an original, but not a repeat" {
  var comparison = Comparison(shot_list.read("9 4"), shot_list.read("1")).in_pieces([5000], [])
  expect not comparison.repeat(:theirs, Span.single(1), Span.single(2))
  expect comparison.repeat(:theirs, Span.single(2), Span.single(1))
}

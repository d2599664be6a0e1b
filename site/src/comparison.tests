import ./shot_list

fn unpaired() -> Comparison {
  Comparison(shot_list.read("4 2 4 4"), shot_list.read("3.84 1 0.9 9"))
}

test "a repeat needs an original of its own length that isn't a repeat" {
  var comparison = unpaired()
  expect not comparison.repeat(:theirs, 0, 0)
  expect not comparison.repeat(:theirs, 1, 0)
  expect comparison.repeat(:theirs, 2, 0)
  expect not comparison.repeat(:theirs, 3, 2)
  expect not comparison.repeat(:theirs, 0, 3)
  expect comparison.theirs.classes == [:unmatched, :unmatched, :repeated(0), :unmatched]
}

test "a shot is paired once, and only with footage of about its length" {
  var comparison = unpaired()
  expect not comparison.pair(Span.single(0), Span.single(3))
  expect comparison.pair(Span.single(0), Span.single(0))
  expect not comparison.pair(Span.single(2), Span.single(0))
  expect not comparison.pair(Span.single(4), Span.single(1))
}

test "a shot can be paired with its two halves" {
  var comparison = unpaired()
  halves = Span { from: 1, to: 3 }
  expect comparison.pair(Span.single(1), halves)
  expect comparison.mine.classes[2] == :matched(Twin { here: halves, there: Span.single(1) })
}

expect could_be_same(10_000, 11_450) and not could_be_same(11_451, 10_000)

import ./comparison { Comparison }
import ./edition { Span }
import ./shot_list

test "a recap of a missing scene doesn't add to what's missing" {
  var comparison = Comparison(shot_list.read("10 6 1 6"), shot_list.read("10"))
  comparison.pair(Span.single(0), Span.single(0))
  comparison.repeat(:theirs, Span.single(3), Span.single(1))
  expect of(comparison.theirs) == Tally {
    matched: Amount { shots: 1, time: 10_000 },
    repeated: Amount { shots: 1, time: 6000 },
    unmatched: Amount { shots: 2, time: 7000 },
  }
}

test "a shot that's partly shared counts once, as matched, and its remainder's time is unmatched" {
  var comparison =
    Comparison(shot_list.read("10 6"), shot_list.read("3")).in_pieces([7000, 12_000], [])
  comparison.pair(Span.single(1), Span.single(0))
  expect of(comparison.theirs) == Tally {
    matched: Amount { shots: 1, time: 3000 },
    repeated: Amount {},
    unmatched: Amount { shots: 1, time: 13_000 },
  }
}

import ./comparison { Comparison }
import ./edition { Span }
import ./shot_list

test "a recap of a missing scene doesn't add to what's missing" {
  var comparison = Comparison(shot_list.read("10 6 1 6"), shot_list.read("10"))
  comparison.pair(Span.single(0), Span.single(0))
  comparison.repeat(:theirs, Span.single(3), Span.single(1))
  expect of(comparison.theirs) == Tally {
    matched: Amount { shots: 1, time: 10_000 },
    repeated: Amount { shots: 1, time: 6000 },
    unmatched: Amount { shots: 2, time: 7000 },
  }
}

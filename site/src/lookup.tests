import ./shot_list

// Theirs is A B C D E and a recap of C. Mine is B D, 4% shorter, and a recap of B.
fn example() -> Comparison {
  var comparison = Comparison(shot_list.read("3 10 6 5 2 6"), shot_list.read("9.6 4.8 9.6"))
  comparison.pair(Span.single(1), Span.single(0))
  comparison.pair(Span.single(3), Span.single(1))
  comparison.repeat(:theirs, Span.single(5), Span.single(2))
  comparison.repeat(:mine, Span.single(2), Span.single(0))
  comparison
}

const around_c = Neighbors {
  before: Link { here: 12_999, there: 9599 },
  after: Link { here: 19_000, there: 9600 },
}

test "a shared moment is as far through its shot in both editions" {
  expect translate(example(), :theirs, 8000) == Answer { repeat_of: none, outcome: :found(4800) }
  expect translate(example(), :mine, 4800).outcome == :found(8000)
  expect translate(example(), :theirs, 12_999).outcome == :found(9599)
}

test "a missing moment has its neighbors, if there are any" {
  expect translate(example(), :theirs, 13_000).outcome == :missing(around_c)
  expect translate(example(), :theirs, 0).outcome
    == :missing(Neighbors { before: none, after: Link { here: 3000, there: 0 } })
  expect translate(example(), :theirs, 25_000).outcome
    == :missing(Neighbors { before: Link { here: 23_999, there: 14_399 }, after: none })
}

test "a recap is looked up by its original" {
  expect translate(example(), :mine, 19_200) == Answer { repeat_of: 4800, outcome: :found(8000) }
  expect translate(example(), :theirs, 27_000)
    == Answer { repeat_of: 14_000, outcome: :missing(around_c) }
}

test "one shot of a recap can lead to several, each with its own answer" {
  var comparison = Comparison(shot_list.read("4 6 10.2"), shot_list.read("4"))
  comparison.pair(Span.single(0), Span.single(0))
  comparison.repeat(:theirs, Span.single(2), Span { from: 0, to: 2 })
  expect translate(comparison, :theirs, 12_040) == Answer { repeat_of: 2000, outcome: :found(2000) }
  expect translate(comparison, :theirs, 15_100) == Answer {
    repeat_of: 5000,
    outcome: :missing(Neighbors { before: Link { here: 3999, there: 3999 }, after: none }),
  }
}

test "translating there and back comes home, to within two milliseconds" (offset: u16) {
  time = 3000 + Int(offset) % 10_000
  :found(there) = translate(example(), :theirs, time).outcome else panic("B is shared")
  :found(back) = translate(example(), :mine, there).outcome else panic("B is shared")
  expect time - 2 <= back <= time
}

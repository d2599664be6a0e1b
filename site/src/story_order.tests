import ./edition { Span }
import ./shot_list

expect longest_rise([]).is_empty()
expect longest_rise([5, none, 1, 2, 2, 6]) == [false, false, true, true, true, true]

// Tries every earlier number as the one before each.
fn slow_longest_rise(numbers: [u8]) -> Int {
  var best = List<Int>()
  for i, number in numbers {
    var length = 1
    for j in 0..i {
      if numbers[j] <= number { length = max(length, best[j] + 1) }
    }

    best.push(length)
  }

  best.max() else 0
}

test "the numbers that are picked rise, and no more could be" (numbers: List<u8>) {
  var rise = List<u8>()
  for i, is_picked in longest_rise(numbers.map(number => some(Int(number)))) {
    if is_picked { rise.push(numbers[i]) }
  }

  expect rise.is_sorted() and rise.size == slow_longest_rise(numbers)
}

test "one shot has moved past two, however many pieces it's in" {
  var comparison =
    Comparison(shot_list.read("2 3 9"), shot_list.read("9 2 3")).in_pieces([], [3000, 6000])
  comparison.pair(Span.single(2), Span { from: 0, to: 3 })
  comparison.pair(Span.single(0), Span.single(3))
  comparison.pair(Span.single(1), Span.single(4))
  expect shots_in_order(comparison, :mine) == [false, false, false, true, true]
  expect shots_in_order(comparison, :theirs) == [true, true, false]
}

expect longest_rise([]).is_empty()
expect longest_rise([5, none, 1, 2, 2, 6]) == [false, false, true, true, true, true]

// Tries every earlier number as the one before each.
fn slow_longest_rise(numbers: [u8]) -> Int {
  var best = List<Int>()
  for i, number in numbers {
    var length = 1
    for j in 0..i {
      if numbers[j] <= number { length = max(length, best[j] + 1) }
    }

    best.push(length)
  }

  best.max() else 0
}

test "the numbers that are picked rise, and no more could be" (numbers: List<u8>) {
  var rise = List<u8>()
  for i, is_picked in longest_rise(numbers.map(number => some(Int(number)))) {
    if is_picked { rise.push(numbers[i]) }
  }

  expect rise.is_sorted() and rise.size == slow_longest_rise(numbers)
}

// Finds the footage that's evenly cut, such as a montage or a fast action scene. Its shots fit one
// another, and those of any scene with the same tempo, so a fit says little or nothing about them.

// So many `shots` in a row are even if they have no more `lengths` than this between them. Those
// that are `within` so many milliseconds of one another count as one.
table Pattern | shots: Int | lengths: Int | within: Int {
  steady      | 3          | 1            | 100
  loose       | 6          | 1            | 350
  fast        | 8          | 1            | 500
  two_beats   | 8          | 2            | 100
  four_beats  | 12         | 4            | 100
}

const most_lengths = 4

// A length that comes less often than this in a pattern is likely to be from the footage beside it.
const fewest_alike = 3

// A scene is nearly even if this many shots in a row are within `widest_spread` of one another.
const sample_size = 12
const widest_spread = 1500

// Those figures suit a series that spends half its time in shots of this length or more. In a
// faster one, chance would meet them too often, so they shrink to suit its pace.
const usual_pace = 5000

pub fn pace_of(sorted_lengths: [Int]) -> Int {
  var rest = sorted_lengths.sum() / 2
  for length in sorted_lengths {
    rest -= length
    if rest <= 0 { return min(length, usual_pace) }
  }

  panic("an edition has shots")
}

// For each shot, whether it's too evenly cut to be told by its length.
pub fn even_shots(lengths: [Int], pace: Int) -> List<Bool> {
  var is_even = List.filled(lengths.size, false)
  for pattern in Pattern.all {
    mark(edit is_even, lengths, pattern.shots, pattern.lengths, pattern.within * pace / usual_pace)

    // Twice as many shots are no chance at any pace.
    if pace < usual_pace {
      mark(edit is_even, lengths, 2 * pattern.shots, pattern.lengths, pattern.within)
    }
  }

  is_even
}

fn mark(edit is_even: [Bool], lengths: [Int], shots: Int, most_groups: Int, within: Int) {
  for from in 0..=lengths.size - shots {
    row = lengths[from..from + shots]
    if not fall_into_groups(row, most_groups, within) { continue }
    for i, length in row {
      if is_even[from + i] { continue }
      is_even[from + i] = row.count(it => (it - length).abs() <= within) >= fewest_alike
    }
  }
}

// Each length joins the first group that it doesn't spread too far, or else starts one.
fn fall_into_groups(lengths: [Int], most_groups: Int, within: Int) -> Bool {
  var lows = [Int.max_value(); most_lengths], highs = [0; most_lengths]
  for length in lengths {
    var group = 0
    while max(highs[group], length) - min(lows[group], length) > within {
      group += 1
      if group == most_groups { return false }
    }

    (lows[group], highs[group]) = (min(lows[group], length), max(highs[group], length))
  }

  true
}

// For each shot of a scene that's nearly even, how far apart the lengths around it are.
pub fn spreads(lengths: [Int], pace: Int) -> List<Int?> {
  var found = List<Int?>.filled(lengths.size, none)
  for from in 0..=lengths.size - sample_size {
    sample = lengths[from..from + sample_size]
    if not fall_into_groups(sample, 1, widest_spread * pace / usual_pace) { continue }
    (some(shortest), some(longest)) = (sample.min(), sample.max()) else panic("it isn't empty")
    spread = longest - shortest
    for edit narrowest in found[from..from + sample_size] {
      narrowest = min(spread, narrowest else spread)
    }
  }

  found
}

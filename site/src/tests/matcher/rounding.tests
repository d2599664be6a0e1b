// Draws recuts whose lists are timed to a tenth of a second, and marks every answer.
import random

import ../../sample/studio { Shot }
import ../helpers/footage { Listing, again, shoot }
import ../helpers/lists { Rounded }
import ../helpers/marking { Mistake, wrong_answers }

fn play(scenes: [List<Shot>], numbers: [Int]) -> List<Shot> { numbers.flat_map(it => scenes[it]) }

// Draws a recut, with one or both lists timed to a tenth. Any twelve seeds in a row cover every way
// of rounding them, with and without a trim.
fn wrong_when_rounded(seed: Int) -> List<Mistake> {
  var rng = random.new(seed)
  their_rounding = [none, some(Rounded.cuts), some(Rounded.lengths)][seed % 3]
  (my_rounding, is_trimmed) = (Rounded.all[seed / 3 % 2], seed / 6 % 2 == 0)
  scenes = shoot(edit rng, 12)
  theirs = [play(scenes, [0, 1, 2, 3, 4, 5]), again(scenes[3]) + play(scenes, [6, 7, 8, 9, 10, 11])]
  mine = [
    play(scenes, [0, 2, 3]),
    again(scenes[3]) + play(scenes, [4, 5, 6, 7, 1]),
    again(scenes[5]) + play(scenes, if is_trimmed { [8, 10] } else { [8, 9, 10, 11] }),
  ]
  wrong_answers(
    Listing { episodes: theirs, rounded: their_rounding },
    Listing { episodes: mine, frame_rate: 21.6 + 5.0 * rng.float(), rounded: my_rounding },
  )
}

// These draws never change, so if one fails, the matcher has got worse.
test "lists that are timed to a tenth lack only what was cut, at any speed" {
  set_time_limit(120s)
  expect wrong_when_rounded(each(0..6000)) == []
}

// In each of these, what was left of a chance run took the first shots of a scene from its own run.
test "a scene keeps its first shots, though they look like others at another speed" {
  expect wrong_when_rounded(each(8473, 13_600, 14_586, 34_083, 59_344, 79_959, 81_925, 94_432))
    == []
}

// Of the first 1,000,000 draws, 29 meet one of the limits in README.md. So chance would spoil two
// of ten about once in 26 million runs, and a failure here is real.
test "no two of any ten such recuts have a wrong answer" (batch: u32) {
  seeds = List.filled_by(10, i => 10 * Int(batch) + i)
  expect seeds.filter(seed => not wrong_when_rounded(seed).is_empty()).size < 2
}

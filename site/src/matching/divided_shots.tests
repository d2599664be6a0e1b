// Draws lists that divide the same footage into different shots, and marks the answers.
//
// The seeds are fixed. In about one draw in a thousand, some pieces happen to last as long as other
// footage, and then no matcher could know the answer.
import random { Rng }

import ../comparison { Side }
import ../lookup
import ../sample/studio { Shot }
import ../tests/helpers/editions { compared }
import ../tests/helpers/footage { Listing, again, is_look_alike, pieces_of, shoot }
import ../tests/helpers/lists { scaled }
import ../tests/helpers/marking { wrong_answers }

fn lengths_of(shots: [Shot]) -> List<Int> { shots.map(shot => shot.frames * 40) }

// In lists this short, three shots that look like three earlier ones are a repeat.
fn new_pocket(edit rng: Rng, earlier: [Int], length: Int, count: Int) -> List<Int> {
  loop {
    pieces = pieces_of(edit rng, length, count)
    frames = (earlier + pieces).map(it => it / 40)
    later = List.filled_by(count - 1, i => earlier.size + 1 + i)
    if not later.any(i => is_look_alike(frames[..i], frames[i])) { return pieces }
  }
}

test "a pocket between the same matches is the same footage if it's short and lasts as long" {
  (their_count, my_count) = (each(1..=8), each(1..=8))
  var rng = random.stream(each(0..5), 8 * their_count + my_count)
  scenes = shoot(edit rng, 2).map(scene => lengths_of(scene))
  length = 100 * rng.between(150, 600)
  excess = [-1000, -200, 0, 200, 1000][rng.below(5)]
  their_pocket = new_pocket(edit rng, scenes[0], length, their_count)
  my_pocket = new_pocket(edit rng, scenes[0], length + excess, my_count)
  thousandths = rng.between(900, 1110)
  comparison = compared(
    [scenes[0] + their_pocket + scenes[1]],
    [scaled(scenes[0] + my_pocket + scenes[1], thousandths)],
  )
  is_all_matched = Side.all.all(side => not comparison.classed(side).classes.has(:unmatched))
  if excess.abs() > 250 { expect not is_all_matched }
  if excess.abs() > 250 { return }

  expect is_all_matched
  elapsed = rng.below(length)
  :found(time) = lookup.translate(comparison, :theirs, scenes[0].sum() + elapsed).outcome
    else panic("it's matched")
  expected = (scenes[0].sum() + elapsed * (length + excess) / length) * thousandths / 1000

  // Where the two lists happen to share a cut, the answer goes by that cut.
  expect (time - expected).abs() <= 350
}

// In frames. Scenes begin and end with longer shots, so that no piece looks like one of those.
const longest_piece = 300

// Divides a shot in two or three, if its pieces can each last half a second.
fn divide(edit rng: Rng, edit shots: List<Shot>, place: Int) {
  shot = shots[place]
  count = min(rng.between(2, 3), shot.frames / 12)
  frames = pieces_of(
    edit rng,
    shot.frames,
    count,
    least: max(12, (shot.frames - longest_piece) / max(1, count - 1)),
    step: 1,
  )
  shots = shots[..place] + frames.map(it => Shot { ..shot, frames: it }) + shots[place + 1..]
}

test "a repeat points to its scene, whichever of its shots a list divides, in whichever showing" {
  var rng = random.new(each(0..120))
  (side, is_pair) = (each(Side.theirs, Side.mine), rng.chance(0.5))
  var scenes = shoot(edit rng, 15, shortest_edge: longest_piece + 20)

  // The first episode may be slower. Its shot before the titles could then look like another
  // scene's last, so it gets one that's longer than any.
  speeds = [each(1.0, 0.96), 1.0, 1.0].list()
  if speeds[0] != 1.0 { scenes[14].push(Shot { footage: 999, frames: 900 }) }

  // Scene 0 is the titles. The first episode ends with a preview, and the last has a flashback.
  plan: List<List<Int>> = [
    [14, 0, 1, 2, 3, 8, 10],
    [0, 2, 4, 5, 6, 7, 8, 9, 10, 11],
    [0, 11, 12, 5, 13],
  ]
  repeats = [(0, 5), (0, 6), (1, 0), (1, 1), (2, 0), (2, 1), (2, 3)]
  originals = [(0, 1), (0, 3), (1, 3), (1, 6), (1, 8), (1, 9)]
  var showings = plan.map(numbers => numbers.map(number => scenes[number]))
  for (episode, place) in repeats { showings[episode][place] = again(showings[episode][place]) }

  (episode, place) = rng.choice(repeats.list() + originals.list()) else panic("there are some")
  shot = rng.below(12)
  divide(edit rng, edit showings[episode][place], shot)
  if is_pair and shot > 0 { divide(edit rng, edit showings[episode][place], shot - 1) }

  recut = Listing { episodes: showings.map(it => it.flatten()), frame_rate: 30.0, speeds }
  plain = Listing { episodes: [scenes[14] + scenes[..14].flatten()], frame_rate: 28.8 }
  expect (if side == :mine { wrong_answers(plain, recut) } else { wrong_answers(recut, plain) })
    == []
}

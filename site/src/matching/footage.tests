// Draws editions whose footage is known, lists them as people would, and marks the answers.
import random { Rng }

import ../comparison { Class, Comparison, Side }
import ../lookup
import ../sample/studio { Shot }
import ../shot_list
import ../tests/helpers/editions { compared }
import ../tests/helpers/lists { Rounded, list_of, stretched, to_tenths }
import ./matcher

// An edition, and how it was timed. One that isn't rounded is timed to the millisecond.
pub data Listing {
  episodes: List<List<Shot>>,
  frame_rate: F64 = 24.0,
  rounded: Rounded? = none,

  // How many times as fast each episode plays, if they differ.
  speeds: List<F64>? = none,
}

pub fn Listing.text(self) -> Text {
  list_of(List.filled_by(@episodes.size, i => {
    rate = if @speeds is some(speeds) { @frame_rate * speeds[i] } else { @frame_rate }
    lengths = @episodes[i].map(it => (F64(it.frames) * 1000.0 / rate).to_int() else panic("finite"))
    if @rounded is some(rounded) { to_tenths(lengths, rounded) } else { lengths }
  }))
}

pub data Mistake { side: Side, place: Int, shot: Shot, class: Class }

pub fn wrong_answers(theirs: Listing, mine: Listing) -> List<Mistake> {
  comparison = matcher.compare(shot_list.read(theirs.text()), shot_list.read(mine.text()))
  mistakes_in(comparison, theirs.episodes.flatten(), mine.episodes.flatten())
}

// Asks about the middle of every shot, and names those whose answer isn't the truth.
pub fn mistakes_in(comparison: Comparison, theirs: [Shot], mine: [Shot]) -> List<Mistake> {
  var wrong = List<Mistake>()
  for side in Side.all {
    (here, there) = if side == :theirs { (theirs, mine) } else { (mine, theirs) }
    (edition, other) = (comparison.cut(side).listed, comparison.cut(side.other()).listed)
    shared = Set.of(there.map(shot => shot.footage))
    for i, shot in here {
      answer = lookup.translate(comparison, side, (edition.cuts[i] + edition.cuts[i + 1]) / 2)
      is_original_right = match answer.repeat_of {
        some(time) => shot.is_repeat and is_scene_of(here[edition.shot_at(time)], shot)
        none => not shot.is_repeat
      }

      is_outcome_right = match answer.outcome {
        :found(time) => is_scene_of(there[other.shot_at(time)], shot)
        :missing(_) => not shared.has(shot.footage)
      }

      if is_original_right and is_outcome_right { continue }
      wrong.push(Mistake { side, place: i, shot, class: comparison.cut(side).class_of(i) })
    }
  }

  wrong
}

fn is_scene_of(found: Shot, asked: Shot) -> Bool {
  found.footage == asked.footage and not found.is_repeat
}

// Scenes of `size` shots. Lengths can't tell a look-alike from the footage itself, so no two scenes
// begin alike or end alike, and no two shots in a row are like an earlier two.
pub fn shoot(
  edit rng: Rng,
  count: Int,
  shortest_edge: Int = 12,
  size: Int = 12,
) -> List<List<Shot>> {
  edges = List.filled_by(count, i => shortest_edge + 16 * i)
  (firsts, lasts) = (rng.sample(edges, count), rng.sample(edges, count))
  var frames = List<Int>()
  for i in 0..count {
    frames.push(firsts[i])
    while frames.size < size * (i + 1) - 1 {
      next = rng.between(12, 300)
      if not is_look_alike(frames, next) { frames.push(next) }
    }

    frames.push(lasts[i])
  }

  shots = List.filled_by(frames.size, footage => Shot { footage, frames: frames[footage] })
  shots.chunks(size).list().map(scene => scene.list())
}

fn is_look_alike(frames: [Int], next: Int) -> Bool {
  last = frames[frames.size - 1]
  for i in 1..frames.size {
    if (frames[i - 1] - last).abs() <= 7 and (frames[i] - next).abs() <= 7 { return true }
  }

  (last - next).abs() <= 7
}

fn play(scenes: [List<Shot>], numbers: [Int]) -> List<Shot> { numbers.flat_map(it => scenes[it]) }

pub fn again(shots: [Shot]) -> List<Shot> { shots.map(shot => Shot { ..shot, is_repeat: true }) }

// Draws a recut, with one or both lists timed to a tenth. Any twelve seeds in a row cover every way
// of rounding them, with and without a trim.
fn wrong_in_recut(seed: Int) -> List<Mistake> {
  var rng = random.new(seed)
  their_rounding = [none, some(Rounded.cuts), some(Rounded.lengths)][seed % 3]
  (my_rounding, is_trimmed) = (Rounded.all[seed / 3 % 2], seed / 6 % 2 == 0)
  scenes = shoot(edit rng, 12)
  theirs = [play(scenes, [0, 1, 2, 3, 4, 5]), again(scenes[3]) + play(scenes, [6, 7, 8, 9, 10, 11])]
  mine = [
    play(scenes, [0, 2, 3]),
    again(scenes[3]) + play(scenes, [4, 5, 6, 7, 1]),
    again(scenes[5]) + play(scenes, if is_trimmed { [8, 10] } else { [8, 9, 10, 11] }),
  ]
  wrong_answers(
    Listing { episodes: theirs, rounded: their_rounding },
    Listing { episodes: mine, frame_rate: 21.6 + 5.0 * rng.float(), rounded: my_rounding },
  )
}

// These draws never change, so if one fails, the matcher has got worse.
test "lists that are timed to a tenth lack only what was cut, at any speed" {
  set_time_limit(120s)
  expect wrong_in_recut(each(0..6000)) == []
}

// In each of these, what was left of a chance run took the first shots of a scene from its own run.
test "a scene keeps its first shots, though they look like others at another speed" {
  expect wrong_in_recut(each(8473, 13_600, 14_586, 34_083, 59_344, 79_959, 81_925, 94_432)) == []
}

// Of the first 1,000,000 draws, 29 meet one of the limits in README.md. So chance would spoil two
// of ten about once in 26 million runs, and a failure here is real.
test "no two of any ten such recuts have a wrong answer" (batch: u32) {
  seeds = List.filled_by(10, i => 10 * Int(batch) + i)
  expect seeds.filter(seed => not wrong_in_recut(seed).is_empty()).size < 2
}

// The tests below fix their seeds. In about one draw in a thousand, some pieces happen to last as
// long as other footage, and then no matcher could know the answer.

// Cuts a length at random, on multiples of `step`, into pieces that last at least `least`.
pub fn pieces_of(
  edit rng: Rng,
  length: Int,
  count: Int,
  least: Int = 1000,
  step: Int = 100,
) -> List<Int> {
  spare = length - least * count
  marks =
    [0] + List.filled_by(count - 1, _ => rng.between(0, spare / step) * step).sorted() + [spare]
  List.filled_by(count, i => least + marks[i + 1] - marks[i])
}

fn lengths_of(shots: [Shot]) -> List<Int> { shots.map(shot => shot.frames * 40) }

// In lists this short, three shots that look like three earlier ones are a repeat.
fn new_stretch(edit rng: Rng, earlier: [Int], length: Int, count: Int) -> List<Int> {
  loop {
    pieces = pieces_of(edit rng, length, count)
    frames = (earlier + pieces).map(it => it / 40)
    later = List.filled_by(count - 1, i => earlier.size + 1 + i)
    if not later.any(i => is_look_alike(frames[..i], frames[i])) { return pieces }
  }
}

test "a stretch between the same matches is the same footage if it's short and lasts as long" {
  (their_count, my_count) = (each(1..=8), each(1..=8))
  var rng = random.stream(each(0..5), 8 * their_count + my_count)
  scenes = shoot(edit rng, 2).map(scene => lengths_of(scene))
  length = 100 * rng.between(150, 600)
  excess = [-1000, -200, 0, 200, 1000][rng.below(5)]
  their_stretch = new_stretch(edit rng, scenes[0], length, their_count)
  my_stretch = new_stretch(edit rng, scenes[0], length + excess, my_count)
  thousandths = rng.between(900, 1110)
  comparison = compared(
    [scenes[0] + their_stretch + scenes[1]],
    [stretched(scenes[0] + my_stretch + scenes[1], thousandths)],
  )
  is_all_matched = Side.all.all(side => not comparison.cut(side).classes.has(:unmatched))
  if excess.abs() > 250 { expect not is_all_matched }
  if excess.abs() > 250 { return }

  expect is_all_matched
  elapsed = rng.below(length)
  :found(time) = lookup.translate(comparison, :theirs, scenes[0].sum() + elapsed).outcome
    else panic("it's matched")
  expected = (scenes[0].sum() + elapsed * (length + excess) / length) * thousandths / 1000

  // Where the two lists happen to share a cut, the answer goes by that cut.
  expect (time - expected).abs() <= 350
}

// In frames. Scenes begin and end with longer shots, so that no piece looks like one of those.
const longest_piece = 300

// Divides a shot in two or three, if its pieces can each last half a second.
fn divide(edit rng: Rng, edit shots: List<Shot>, place: Int) {
  shot = shots[place]
  count = min(rng.between(2, 3), shot.frames / 12)
  frames = pieces_of(
    edit rng,
    shot.frames,
    count,
    least: max(12, (shot.frames - longest_piece) / max(1, count - 1)),
    step: 1,
  )
  shots = shots[..place] + frames.map(it => Shot { ..shot, frames: it }) + shots[place + 1..]
}

test "a repeat points to its scene, whichever of its shots a list divides, in whichever showing" {
  var rng = random.new(each(0..120))
  (side, is_pair) = (each(Side.theirs, Side.mine), rng.chance(0.5))
  var scenes = shoot(edit rng, 15, shortest_edge: longest_piece + 20)

  // The first episode may be slower. Its shot before the titles could then look like another
  // scene's last, so it gets one that's longer than any.
  speeds = [each(1.0, 0.96), 1.0, 1.0].list()
  if speeds[0] != 1.0 { scenes[14].push(Shot { footage: 999, frames: 900 }) }

  // Scene 0 is the titles. The first episode ends with a preview, and the last has a flashback.
  plan: List<List<Int>> = [
    [14, 0, 1, 2, 3, 8, 10],
    [0, 2, 4, 5, 6, 7, 8, 9, 10, 11],
    [0, 11, 12, 5, 13],
  ]
  repeats = [(0, 5), (0, 6), (1, 0), (1, 1), (2, 0), (2, 1), (2, 3)]
  originals = [(0, 1), (0, 3), (1, 3), (1, 6), (1, 8), (1, 9)]
  var showings = plan.map(numbers => numbers.map(number => scenes[number]))
  for (episode, place) in repeats { showings[episode][place] = again(showings[episode][place]) }

  (episode, place) = rng.choice(repeats.list() + originals.list()) else panic("there are some")
  shot = rng.below(12)
  divide(edit rng, edit showings[episode][place], shot)
  if is_pair and shot > 0 { divide(edit rng, edit showings[episode][place], shot - 1) }

  recut = Listing { episodes: showings.map(it => it.flatten()), frame_rate: 30.0, speeds }
  plain = Listing { episodes: [scenes[14] + scenes[..14].flatten()], frame_rate: 28.8 }
  expect (if side == :mine { wrong_answers(plain, recut) } else { wrong_answers(recut, plain) })
    == []
}

// Draws shots that remember which footage they are, and lists them as people would. marking.tests
// checks the answers for them.
import random { Rng }

import ../../sample/studio { Shot }
import ./lists { Rounded, list_of, to_tenths }

// An edition, and how it was timed. One that isn't rounded is timed to the millisecond.
pub data Listing {
  episodes: List<List<Shot>>,
  frame_rate: F64 = 24.0,
  rounded: Rounded? = none,

  // How many times as fast each episode plays, if they differ.
  speeds: List<F64>? = none,
}

pub fn Listing.text(self) -> Text {
  list_of(List.filled_by(@episodes.size, i => {
    rate = if @speeds is some(speeds) { @frame_rate * speeds[i] } else { @frame_rate }
    lengths = @episodes[i].map(it => (F64(it.frames) * 1000.0 / rate).to_int() else panic("finite"))
    if @rounded is some(rounded) { to_tenths(lengths, rounded) } else { lengths }
  }))
}

// Scenes of `size` shots. Lengths can't tell a look-alike from the footage itself, so no two scenes
// begin alike or end alike, and no two shots in a row are like an earlier two.
pub fn shoot(
  edit rng: Rng,
  count: Int,
  shortest_edge: Int = 12,
  size: Int = 12,
) -> List<List<Shot>> {
  edges = List.filled_by(count, i => shortest_edge + 16 * i)
  (firsts, lasts) = (rng.sample(edges, count), rng.sample(edges, count))
  var frames = List<Int>()
  for i in 0..count {
    frames.push(firsts[i])
    while frames.size < size * (i + 1) - 1 {
      next = rng.between(12, 300)
      if not is_look_alike(frames, next) { frames.push(next) }
    }

    frames.push(lasts[i])
  }

  shots = List.filled_by(frames.size, footage => Shot { footage, frames: frames[footage] })
  shots.chunks(size).list().map(scene => scene.list())
}

// Whether the last shot and this next one would be like two earlier shots, or like each other.
pub fn is_look_alike(frames: [Int], next: Int) -> Bool {
  last = frames[frames.size - 1]
  for i in 1..frames.size {
    if (frames[i - 1] - last).abs() <= 7 and (frames[i] - next).abs() <= 7 { return true }
  }

  (last - next).abs() <= 7
}

pub fn again(shots: [Shot]) -> List<Shot> { shots.map(shot => Shot { ..shot, is_repeat: true }) }

// Divides a length at random, on multiples of `step`, into pieces that last at least `least`.
pub fn pieces_of(
  edit rng: Rng,
  length: Int,
  count: Int,
  least: Int = 1000,
  step: Int = 100,
) -> List<Int> {
  spare = length - least * count
  marks =
    [0] + List.filled_by(count - 1, _ => rng.between(0, spare / step) * step).sorted() + [spare]
  List.filled_by(count, i => least + marks[i + 1] - marks[i])
}

// Helpers for tests that need lists of shots.
import random

// A scene's shot lengths, in milliseconds. Scenes with different numbers are unrelated.
pub fn scene(number: Int, shots: Int) -> List<Int> {
  var rng = random.new(number)
  List.filled_by(shots, _ => rng.between(8, 120) * 100)
}

// The same shots, played so that they last this many thousandths as long.
pub fn stretched(lengths: [Int], thousandths: Int) -> List<Int> {
  lengths.map(length => length * thousandths / 1000)
}

pub fn list_of(episodes: [List<Int>]) -> Text {
  var text = ""
  for i, lengths in episodes {
    words = lengths.map(length => (F64(length) / 1000.0).to_fixed(3))
    text.add("Episode {i + 1}\n{words.join(" ")}\n")
  }

  text
}

// What someone rounded when they timed a list: each length, or the time of each cut.
pub type Rounded = lengths | cuts

pub fn to_tenths(lengths: [Int], rounded: Rounded) -> List<Int> {
  if rounded == :lengths { return lengths.map(nearest_tenth) }
  var time = 0
  lengths.map(length => {
    time += length
    nearest_tenth(time) - nearest_tenth(time - length)
  })
}

fn nearest_tenth(time: Int) -> Int { (time + 50) / 100 * 100 }

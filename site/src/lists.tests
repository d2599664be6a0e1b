// Helpers for tests that need lists of shots.
import random

// A scene's shot lengths, in milliseconds. Scenes with different numbers are unrelated.
pub fn scene(number: Int, shots: Int) -> List<Int> {
  var rng = random.new(number)
  List.filled_by(shots, _ => rng.between(8, 120) * 100)
}

// The same shots, played so that they last this many thousandths as long.
pub fn stretched(lengths: [Int], thousandths: Int) -> List<Int> {
  lengths.map(length => length * thousandths / 1000)
}

pub fn list_of(episodes: [List<Int>]) -> Text {
  var text = ""
  for i, lengths in episodes {
    words = lengths.map(length => (F64(length) / 1000.0).to_fixed(3))
    text.add("Episode {i + 1}\n{words.join(" ")}\n")
  }

  text
}

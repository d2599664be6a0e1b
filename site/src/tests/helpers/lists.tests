// Makes up shots' lengths, and writes them as the lists that a person would paste.
import random

// A scene's shot lengths, in milliseconds. Scenes with different numbers are unrelated.
pub fn scene(number: Int, shots: Int) -> List<Int> {
  var rng = random.new(number)
  List.filled_by(shots, _ => rng.between(8, 120) * 100)
}

// The same shots, played so that they last this many thousandths as long.
pub fn scaled(lengths: [Int], thousandths: Int) -> List<Int> {
  lengths.map(length => length * thousandths / 1000)
}

pub fn list_of(episodes: [List<Int>]) -> Text {
  var text = ""
  for i, lengths in episodes {
    words = lengths.map(length => (F64(length) / 1000.0).to_fixed(3))
    text.add("Episode {i + 1}\n{words.join(" ")}\n")
  }

  text
}

// A list of numbered shots, which last the same in every list. "1-100" is those shots in order,
// "41-60×0.95" has each length multiplied by 0.95, "18=3.00" is one shot of 3 s that was made from
// shot 18, and "|" begins the next episode. "[30×2]" is thirty shots of 2 s, and "fast" is a scene
// of sixty that last from 0.4 to 0.8 s.
pub fn numbered(plan: Str) -> Text {
  lengths = numbered_lengths(1000)
  list_of(plan.split('|').list().map(episode => episode.words().list().flat_map(word => {
    if word == "fast" {
      return lengths[..60].map(it => 400 + 40 * ((it / 40 - 12) % 11))
    }

    (range, factor) = word.cut_text("×")
    if range.strip_prefix("[") is some(count) and factor?.strip_suffix("]") is some(seconds) {
      return List.filled(read_scaled(count, 1), read_scaled(seconds, 1000))
    }

    (first, last) = range.cut('-')
    shots = if range.cut('=').1 is some(seconds) {
      [read_scaled(seconds, 1000)].list()
    } else {
      lengths[read_scaled(first, 1) - 1..read_scaled(last else first, 1)].list()
    }

    scaled(shots, read_scaled(factor else "1", 1000))
  })))
}

pub fn numbered_lengths(count: Int) -> List<Int> {
  var x = 1
  List.filled_by(count, _ => {
    x = x * 48_271 % 2_147_483_647
    (12 + x % 200) * 40
  })
}

fn read_scaled(number: Str, scale: Int) -> Int {
  (F64(scale) * (number.to_float() else panic("it's a number"))).round().to_int()
    else panic("it's finite")
}

expect numbered("1-2 | 3=2.5 4×0.5") == "Episode 1\n3.320 8.240\nEpisode 2\n2.500 0.980\n"
expect numbered("[2×1.5] fast").starts_with("Episode 1\n1.500 1.500 0.600 0.680 0.760 ")

// A plan for `numbered`. Its episodes open with titles, and then have runs of the story from
// anywhere, each at its own speed and some with a shortened shot. So there are dropped and
// moved scenes, repeats and trims.
pub fn draw_plan(edit rng: random.Rng) -> Text {
  episodes = List.filled_by(rng.between(1, 5), _ => {
    runs = List.filled_by(rng.between(1, 4), _ => {
      first = rng.between(1, 120)
      (middle, last, speed) =
        (first + rng.between(5, 15), first + rng.between(20, 30), "0.9{rng.between(5, 9)}")
      kept = if rng.below(3) == 0 { "0.5" } else { speed }
      "{first}-{middle - 1}×{speed} {middle}×{kept} {middle + 1}-{last}×{speed}"
    })

    "201-208 {runs.join(" ")}"
  })

  episodes.join(" | ")
}

// What someone rounded when they timed a list: each length, or the time of each cut.
pub type Rounded = lengths | cuts

pub fn to_tenths(lengths: [Int], rounded: Rounded) -> List<Int> {
  if rounded == :lengths { return lengths.map(nearest_tenth) }
  var time = 0
  lengths.map(length => {
    time += length
    nearest_tenth(time) - nearest_tenth(time - length)
  })
}

fn nearest_tenth(time: Int) -> Int { (time + 50) / 100 * 100 }

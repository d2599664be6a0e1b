// Draws evenly cut scenes of every kind, puts them in a story, and marks every answer.
import random { Rng }

import ../sample/studio { Shot }
import ../tests/helpers/footage { Listing, again, shoot }
import ../tests/helpers/lists { Rounded }
import ../tests/helpers/marking { Mistake, wrong_answers }
import ../tests/helpers/outlines { kind_outline }

type Style =
  | metronome  // Every shot is the same length.
  | loose      // They're up to four frames from it, either way.
  | fast       // They last from 0.4 s to at most 1.2 s.
  | bars       // A pattern of two to four lengths comes round and round.
  | beats      // Each lasts one, two or four beats, in no order.

// Two scenes with the same tempo, and no footage in common.
fn even_scenes(edit rng: Rng, style: Style) -> List<List<Shot>> {
  (beat, spread) = (rng.between(12, 60), rng.between(1, 4))
  bar = List.filled_by(rng.between(2, 4), i => beat * (1 + i % 3))
  fewest = match style {
    :metronome => 3
    :loose => 6
    :fast => 8
    :bars | :beats => 12
  }

  List.filled_by(2, scene => List.filled_by(rng.between(fewest, rng.between(fewest, 80)), i => {
    frames = match style {
      :metronome => spread * beat
      :loose => beat + rng.between(-spread, spread)
      :fast => rng.between(10, 17 + 3 * spread)
      :bars => bar[i % bar.size]
      :beats => beat << rng.below(3)
    }

    Shot { footage: 1000 * (scene + 1) + i, frames }
  }))
}

// A plan numbers the story's scenes from 0, and calls the even ones A and B. "+3" shows scene 3
// again, and "|" begins the next episode.
fn episodes_of(plan: Str, story: [List<Shot>], even: [List<Shot>]) -> List<List<Shot>> {
  plan.split('|').list().map(episode => episode.words().list().flat_map(word => {
    shots = match word.strip_prefix("+") else word {
      "A" => even[0]
      "B" => even[1]
      number => story[number.to_int() else panic("it's a scene's number")]
    }

    if word.starts_with("+") { again(shots) } else { shots }
  }))
}

// Either plan may be either edition's, at any speed, and timed finely or to a tenth. The story's
// scenes begin and end with long shots, so that none of those looks like part of an even scene.
fn wrong_in(plans: (Str, Str), style: Style, seed: Int) -> List<Mistake> {
  var rng = random.new(seed)
  (story, even) = (shoot(edit rng, 8, shortest_edge: 320), even_scenes(edit rng, style))
  one = Listing { episodes: episodes_of(plans.0, story, even), frame_rate: 25.0 }
  other = Listing {
    episodes: episodes_of(plans.1, story, even),
    frame_rate: [25.0, 24.0, 26.0][seed % 3],
    rounded: if seed / 3 % 2 == 0 { none } else { Rounded.cuts },
  }

  if seed / 6 % 2 == 0 { wrong_answers(one, other) } else { wrong_answers(other, one) }
}

// The seeds are fixed, so if one of these fails, the matcher has got worse.
test "an even scene that only one edition has is missing, whatever else is cut like it" {
  set_time_limit(120s)
  plans = each(
    ("0 1 A 2 3 4 5 6 7", "0 1 2 3 4 5 6 7"),
    ("0 1 A 2 3 | 4 5 B 6 7", "0 1 A 2 3 | 4 5 6 7"),
    ("0 1 A 2 3 | 4 5 6 7", "0 1 2 3 | 4 5 B 6 7"),
    ("0 1 2 3 A | B 4 5 6 7", "0 1 2 3 4 5 6 7"),
    ("0 1 A 2 3 | B 4 5 6 7", "0 1 2 3 4 5 6 7"),
    ("0 2 A 4 6 7", "0 3 B 5 6 7"),
  )
  expect wrong_in(plans, each(Style.all), each(0..24)) == []
}

test "one that both editions have in the same place is matched, whatever is beside it" {
  set_time_limit(120s)
  plans = each(
    ("0 1 A 2 3 | 4 5 B 6 7", "0 1 A 2 3 | 4 5 B 6 7"),
    ("A 0 1 2 3 4 5 6 7 B", "A 1 2 3 4 5 6 B"),
    ("0 1 2 A 3 4 5 6 7", "0 1 A 4 5 6 7"),
    ("0 1 2 A 4 5 6 7", "0 1 A 3 4 5 6 7"),
    ("0 1 2 3 A 4 5 6 7", "0 1 2 3 | +1 A | +2 4 5 6 7"),
  )
  expect wrong_in(plans, each(Style.all), each(0..24)) == []
}

test "one in a recap or a moved scene goes with the shots beside it" {
  set_time_limit(120s)
  plans = each(
    ("0 1 A 2 3 | +1 +A +2 4 5 6 7", "0 1 A 2 3 4 5 6 7"),
    ("0 B 1 A 2 3 | +A +2 4 5 6 7", "0 B 1 A 2 3 4 5 6 7"),
    ("0 B 1 A 2 3 | +1 +A 4 5 6 7", "0 B 1 A 2 3 4 5 6 7"),
    ("0 1 A 2 3 4 B 5 6 7", "0 2 3 4 B 5 6 1 A 7"),
    ("0 A 1 2 3 4 B 5 6 7", "0 2 3 4 B 5 6 A 1 7"),
  )
  expect wrong_in(plans, each(Style.all), each(0..24)) == []
}

test "a montage that one edition shortens lacks just what was dropped, however long it is" {
  expect kind_outline("1-20 [40×2] 21-100", "1-20 [60×2] 21-100")
    == "20 shared, 20 unique, 120 shared"
}

test "divided shots don't cut a montage off from its place, or from its recap" {
  divided = "[10×2] [1×0.8] [1×1.2] [9×2] [1×0.8] [1×1.2] [9×2]"
  expect kind_outline("1-50 [30×2] 51-100", "1-50 {divided} 51-100") == "132 shared"
  expect kind_outline("1-50 [30×2] 51-200", "1-50 [30×2] 51-100 | 41-50 {divided} 101-200")
    == "130 shared, 42 recap, 100 shared"
}

test "a few shots are enough to recognize a recap or a moved scene that's mostly a montage" {
  expect kind_outline("1-50 [30×2] 51-200", "1-50 [30×2] 51-100 | 48-50 [30×2] 51-53 101-200")
    == "130 shared, 36 recap, 100 shared"
  expect kind_outline("1-50 [30×2] 51-200", "1-47 54-200 48-50 [30×2] 51-53")
    == "194 shared, 36 moved"
}

test "two montages aren't the same because the shots before them are alike" {
  expect kind_outline("1-50 [30×2] 51-200", "1-50 [30×2] 51-100 | 50 [30×2] 101-200")
    == "130 shared, 31 unique, 100 shared"
}

test "a montage is in its place between two long cuts, and so is all of a long one" {
  expect kind_outline("1-100 [30×2] 501-600", "1-300 [30×2] 301-600")
    == "100 shared, 200 unique, 30 shared, 200 unique, 100 shared"
  expect kind_outline("1-40 [300×2] 61-100", "1-50 [300×2] 51-100")
    == "40 shared, 10 unique, 300 shared, 10 unique, 40 shared"
}

test "a montage isn't matched to a shot or two of the scene that replaces it" {
  expect kind_outline("1-50 801-810 [2×2] 811-820 51-100", "1-50 [30×2] 51-100")
    == "50 shared, 30 unique, 50 shared"
}

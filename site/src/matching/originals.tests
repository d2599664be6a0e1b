import random { Rng }

import ../sample/studio { Shot }
import ../tests/helpers/footage { Listing, again, shoot }
import ../tests/helpers/marking { Mistake, wrong_answers }
import ../tests/helpers/outlines { kind_outline }

// The scene is 301-312. One edition shows it after 50 shots and after 150, and the other only once.
test "a later showing is the original just if it stands where the other edition has the scene" {
  place = each(20, 100, 140, 149, 150, 151, 160, 240)
  expected = if place == 150 {
    "50 shared, 12 preview, 262 shared"
  } else {
    "50 shared, 12 moved, 100 shared, 12 recap, 150 shared"
  }

  expect kind_outline(
    "1-{place} 301-312 {place + 1}-300",
    "1-50 301-312 51-100 | 101-150 301-312 151-300",
  ) == expected
}

// No shots, or three to eight. They're too many and too short to be taken for the end of a clip,
// since every scene begins and ends with a long shot.
fn cards(edit rng: Rng) -> List<Shot> {
  count = if rng.chance(0.2) { 0 } else { rng.between(3, 8) }
  List.filled_by(count, _ => Shot { footage: -1, frames: rng.between(12, 100) })
}

// One or two clips are shown early, at the start or the end of the first of three episodes, among
// cards that the other edition lacks. Each comes after at least one scene of its own episode.
fn wrong_with_previews(seed: Int) -> List<Mistake> {
  var rng = random.new(seed)
  scenes = shoot(edit rng, 36, shortest_edge: 320, size: 10)
  story = scenes.chunks(12).list().map(episode => episode.flatten())
  (clip_count, is_opening) = (rng.between(1, 2), rng.chance(0.5))
  var previews: List<Shot> = cards(edit rng)
  for place in rng.sample([13, 16, 20, 25, 28, 32], clip_count) {
    clip = scenes[place..place + rng.between(1, 3 - clip_count)].flatten()
    previews += again(clip) + cards(edit rng)
  }

  first = if is_opening { previews + story[0] } else { story[0] + previews }
  previewing = Listing { episodes: [first] + story[1..], frame_rate: 50.0 }
  plain = Listing {
    episodes: if rng.chance(0.5) { story } else { [story.flatten()] },
    frame_rate: 48.0,
  }

  if seed % 2 == 0 { wrong_answers(previewing, plain) } else { wrong_answers(plain, previewing) }
}

// The seeds are fixed, so if this fails, the matcher has got worse.
test "footage that's shown early points to its scene, whatever is unmatched beside it" {
  set_time_limit(120s)
  expect wrong_with_previews(each(0..400)) == []
}

test "in the middle of an episode, the same shots are a scene that was cut and is recalled later" {
  expect kind_outline("1-300", "1-60 801-803 241-250 804-806 61-120 | 121-300")
    == "60 shared, 3 unique, 10 moved, 3 unique, 180 shared, 10 recap, 50 shared"
}

test "so they are if the later showing opens its episode, or isn't where the other edition has it" {
  expect kind_outline("1-200", "1-100 801-803 104-113 804-806 | 101-200").contains("10 recap")
  expect kind_outline("1-140 151-200 141-150", "1-100 801-803 141-150 804-806 | 101-200")
    == "100 shared, 3 unique, 10 moved, 3 unique, 40 shared, 10 recap, 50 shared"
}

test "a preview stays one, though it has more shots than the story that comes before its scene" {
  opening = each("", "801-803")
  clips = each("111-125 804-806 128-145", "128-145 804-806 111-125")
  expect kind_outline("1-200", "1-100 {opening} 111-130 | 101-200")
    .ends_with("20 preview, 100 shared")
  expect kind_outline("1-200", "1-100 {opening} {clips} | 101-200").ends_with("preview, 100 shared")
}

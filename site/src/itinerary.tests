import random

import ./sample/plot
import ./sample/studio
import ./tests/helpers/editions { analyzed_numbered, analyzed_series }
import ./tests/helpers/example { analyzed_example }
import ./tests/helpers/lists { draw_plan }

// Gives the parts, and then the gaps, in milliseconds.
fn planned(analysis: Analysis, side: Side, start: Int, end: Int) -> List<Text> {
  plan = of(analysis, side, Period { start, end })
  plan.parts.map(part => "{part.kind.name} {part.there.start}-{part.there.end}")
    + plan.gaps.map(gap => "missing {gap.here.start}-{gap.here.end}")
}

test "a shared stretch runs between its two ends' answers, at the other edition's speed" {
  expect planned(analyzed_example(), :theirs, 130_000, 170_000) == ["shared 67200-105600"]
  expect planned(analyzed_example(), :mine, 67_200, 105_600) == ["shared 130000-170000"]
  expect planned(analyzed_example(), :theirs, 130_000, 130_001) == ["shared 67200-67201"]
}

test "a cut is missing, with its neighbors, and doesn't divide the part" {
  expect planned(analyzed_example(), :theirs, 30_000, 150_000)
    == ["shared 28800-86400", "missing 60000-120000"]
  plan = of(analyzed_example(), :theirs, Period { start: 30_000, end: 150_000 })
  expect (plan.gaps[0].around.before?.there, plan.gaps[0].around.after?.there) == (57_599, 57_600)
  expect plan.length() == 57_600
}

test "a stretch may start in a cut, end in one or lie in one" {
  expect planned(analyzed_example(), :theirs, 90_000, 150_000)
    == ["shared 57600-86400", "missing 90000-120000"]
  expect planned(analyzed_example(), :theirs, 30_000, 90_000)
    == ["shared 28800-57600", "missing 60000-90000"]
  expect planned(analyzed_example(), :theirs, 60_000, 120_000) == ["missing 60000-120000"]
  expect planned(analyzed_example(), :theirs, 0, 60_000) == ["shared 0-57600"]
}

test "a scene that only the other edition has is skipped" {
  expect planned(analyzed_example(), :mine, 28_800, 86_400)
    == ["shared 30000-60000", "shared 120000-150000"]
}

test "a moved scene is a part of its own, where the stretch has it" {
  expect planned(analyzed_example(), :theirs, 150_000, 210_000)
    == ["shared 86400-115200", "moved 345600-374400"]
  expect planned(analyzed_example(), :mine, 316_800, 374_400)
    == ["shared 450000-480000", "moved 180000-210000"]
}

// Shots 1 to 50 last 244.36 s, and shot 51 lasts 1 + 4 s here.
test "a part ends with its episode, even in mid-shot, and the next one's recap is skipped" {
  recapped = analyzed_numbered("1-100", "1-50 | 31-40 51-100")
  resumed = recapped.edition(:mine).cuts[60]
  expect planned(recapped, :theirs, 240_000, 250_000)
    == ["shared 240000-244360", "shared {resumed}-{resumed + 5640}"]
  expect planned(
    analyzed_numbered("1-50 51=5.00 52-100", "1-50 51=1.00 | 51=4.00 52-100"),
    :theirs,
    240_000,
    250_000,
  ) == ["shared 240000-245360", "shared 245360-250000"]
}

test "a trim is missing from one edition, and played through in the other" {
  trimmed = analyzed_numbered("1-50 51=9.00 52-100", "1-50 51=3.00 52-100")
  expect planned(trimmed, :theirs, 240_000, 260_000)
    == ["shared 240000-254000", "missing 247360-253360"]
  expect planned(trimmed, :mine, 240_000, 254_000) == ["shared 240000-260000"]
  expect planned(trimmed, :mine, 240_000, 247_360) == ["shared 240000-247360"]
}

test "a recap is answered by its original, whether that's shared or missing" {
  expect planned(analyzed_example(), :mine, 144_000, 201_600)
    == ["recap 150000-180000", "shared 300000-330000"]
  expect planned(analyzed_example(), :theirs, 250_000, 270_000) == ["missing 70000-90000"]
  expect of(analyzed_example(), :theirs, Period { start: 250_000, end: 330_000 }).repeats == [
    Repeat {
      here: Period { start: 250_000, end: 300_000 },
      original: Period { start: 70_000, end: 120_000 },
      kind: :recap,
    },
  ]
}

// Shots 21 to 30 are from 93.88 to 151.52 s, and their first flashback is from 289.6 s.
test "footage that a stretch shows twice is given once, whether it's shared or missing" {
  theirs = "1-60 21-30 61-80 21-30 81-100"
  (whole, dropped) = (analyzed_numbered(theirs, "1-100"), analyzed_numbered(theirs, "1-20 31-100"))
  expect planned(whole, :theirs, 60_000, 357_240) == ["shared 60000-299600"]
  expect planned(whole, :theirs, 120_000, 357_240)
    == ["shared 120000-289600", "recap 93880-120000", "shared 289600-299600"]
  expect planned(whole, :theirs, 289_600, 512_720) == ["recap 93880-151520", "shared 289600-397440"]
  expect planned(dropped, :theirs, 60_000, 357_240)
    == ["shared 60000-241960", "missing 93880-151520"]
}

// Checks a stretch against the single answers for moments a tenth of a second apart.
fn check(analysis: Analysis, side: Side, stretch: Period) {
  (plan, far) = (of(analysis, side, stretch), analysis.edition(side.other()))
  var found = List<Int>(), missing = List<Int>()
  times = List.filled_by(stretch.length().ceil_div(100), i => stretch.start + 100 * i)
  for time in times + [stretch.end - 1] {
    answer = analysis.translate(Spot { side, time })
    original = answer.repeat_of else time
    expect plan.repeats.any(it => it.here.has(time) and it.original.has(original))
      == (answer.repeat_of is not none)
    match answer.outcome {
      :found(there) => {
        expect plan.parts.any(part => part.there.has(there))
        found.push(there)
      }
      :missing(around) => {
        expect plan.gaps.filter(gap => gap.here.has(original)).map(gap => gap.around) == [around]
        missing.push(original)
      }
    }
  }

  // Nothing else is given, apart from trims, and nothing is given twice.
  (found, missing) = (found.sorted(), missing.sorted())
  for part in plan.parts {
    expect part.there.start < part.there.end <= far.episode_at(part.there.start).end
    expect plan.parts.count(other => other.there.within(part.there).length() > 2) <= 1
    for time in part.there.start + 150..part.there.end - 150 by 100 {
      expect is_near(found, time)
        or analysis.passage_at(Spot { side: side.other(), time }).kind == :trim
    }
  }

  for gap in plan.gaps {
    for time in gap.here.start + 150..gap.here.end - 150 by 100 { expect is_near(missing, time) }
  }
}

fn is_near(sorted: [Int], time: Int) -> Bool {
  sorted.get(sorted.partition_point(it => it < time - 150)) is some(next) and next <= time + 150
}

test "a stretch is answered as its moments are, one by one" (seed: u32, side: Side) {
  var rng = random.new(seed)
  analysis = analyzed_numbered(draw_plan(edit rng), draw_plan(edit rng))
  episodes = analysis.edition(side).episodes
  episode = episodes[rng.below(episodes.size)]
  start = episode.start + rng.below(episode.end - episode.start)
  check(analysis, side, Period { start, end: start + 1 + rng.below(episode.end - start) })
  check(analysis, side, Period { start: episode.start, end: episode.end })
}

test "so is each whole episode of the invented series" {
  series = studio.produce(plot.seed)
  analysis = analyzed_series(series)
  for side in Side.all {
    for episode in analysis.edition(side).episodes {
      check(analysis, side, Period { start: episode.start, end: episode.end })
    }
  }
}

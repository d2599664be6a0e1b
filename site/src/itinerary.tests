import ./example { analyzed }
import ./lists { numbered }
import ./shot_list

fn compared(theirs: Str, mine: Str) -> Analysis {
  Analysis(shot_list.read(numbered(theirs)), shot_list.read(numbered(mine)))
}

// Gives the parts, and then the gaps, in milliseconds.
fn planned(analysis: Analysis, side: Side, start: Int, end: Int) -> List<Text> {
  plan = of(analysis, side, Period { start, end })
  plan.parts.map(part => "{part.kind.name} {part.there.start}-{part.there.end}")
    + plan.gaps.map(gap => "missing {gap.here.start}-{gap.here.end}")
}

test "a shared stretch runs between its two ends' answers, at the other edition's speed" {
  expect planned(analyzed(), :theirs, 130_000, 170_000) == ["shared 67200-105600"]
  expect planned(analyzed(), :mine, 67_200, 105_600) == ["shared 130000-170000"]
  expect planned(analyzed(), :theirs, 130_000, 130_001) == ["shared 67200-67201"]
}

test "a cut is missing, with its neighbors, and doesn't divide the part" {
  expect planned(analyzed(), :theirs, 30_000, 150_000)
    == ["shared 28800-86400", "missing 60000-120000"]
  plan = of(analyzed(), :theirs, Period { start: 30_000, end: 150_000 })
  expect (plan.gaps[0].around.before?.there, plan.gaps[0].around.after?.there) == (57_599, 57_600)
  expect plan.length() == 57_600
}

test "a stretch may start in a cut, end in one or lie in one" {
  expect planned(analyzed(), :theirs, 90_000, 150_000)
    == ["shared 57600-86400", "missing 90000-120000"]
  expect planned(analyzed(), :theirs, 30_000, 90_000)
    == ["shared 28800-57600", "missing 60000-90000"]
  expect planned(analyzed(), :theirs, 60_000, 120_000) == ["missing 60000-120000"]
  expect planned(analyzed(), :theirs, 0, 60_000) == ["shared 0-57600"]
}

test "a scene that only the other edition has is skipped" {
  expect planned(analyzed(), :mine, 28_800, 86_400)
    == ["shared 30000-60000", "shared 120000-150000"]
}

test "a moved scene is a part of its own, where the stretch has it" {
  expect planned(analyzed(), :theirs, 150_000, 210_000)
    == ["shared 86400-115200", "moved 345600-374400"]
  expect planned(analyzed(), :mine, 316_800, 374_400)
    == ["shared 450000-480000", "moved 180000-210000"]
}

// Shots 1 to 50 last 244.36 s, and shot 51 lasts 1 + 4 s here.
test "a part ends with its episode, even in mid-shot, and the next one's recap is skipped" {
  recapped = compared("1-100", "1-50 | 31-40 51-100")
  resumed = recapped.edition(:mine).cuts[60]
  expect planned(recapped, :theirs, 240_000, 250_000)
    == ["shared 240000-244360", "shared {resumed}-{resumed + 5640}"]
  expect planned(
    compared("1-50 51=5.00 52-100", "1-50 51=1.00 | 51=4.00 52-100"),
    :theirs,
    240_000,
    250_000,
  ) == ["shared 240000-245360", "shared 245360-250000"]
}

test "a trim is missing from one edition, and played through in the other" {
  trimmed = compared("1-50 51=9.00 52-100", "1-50 51=3.00 52-100")
  expect planned(trimmed, :theirs, 240_000, 260_000)
    == ["shared 240000-254000", "missing 247360-253360"]
  expect planned(trimmed, :mine, 240_000, 254_000) == ["shared 240000-260000"]
  expect planned(trimmed, :mine, 240_000, 247_360) == ["shared 240000-247360"]
}

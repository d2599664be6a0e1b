// What the page says when two lists describe the same footage differently, and when they only
// seem to.
import test_tabs

import ../helpers/lists { list_of, to_tenths }
import ../helpers/page { answer, cells, counts, lack, lacks_nothing, open_with }

with test_tabs

const a = "6.0 6.9 7.4 8.5 3.9 8.4 1.2 4.7 2.5 6.2"
const b = "8.2 1.9 4.8 3.0 5.4 5.6 1.1 2.7 3.2 8.3"
const c = "7.1 2.3 7.7 2.1 5.9 2.0 1.0 8.0 3.6 4.4"

test "twenty shots whose cuts were timed to a tenth are all matched" {
  tab = open_with(
    "6.6 6.7 5.2 6.3 7.6 8.6 1.4 4.5 7.6 8.3 8.0 4.1 6.2 1.7 5.9 8.0 3.6 6.6 1.1 2.6",
    "6.4 6.4 5.0 6.0 7.3 8.2 1.4 4.3 7.4 7.8 7.7 4.0 5.9 1.6 5.7 7.7 3.5 6.3 1.0 2.6",
  )
  expect answer(tab, 1, "0:58") == ["Episode 1 at 0:56"]
  expect counts(tab) == "20 0 0 20 0 0" and lack(tab) == lacks_nothing
}

fn long_series(frame_rate: Int) -> List<Int> {
  var x = 1, frames = 0
  lengths = List.filled_by(13_000, _ => {
    x = x * 48_271 % 2_147_483_647
    start = frames * 1000 / frame_rate
    frames += 12 + x % 200
    frames * 1000 / frame_rate - start
  })

  to_tenths(lengths, :cuts)
}

test "so are 13,000" {
  (theirs, mine) = (long_series(24), long_series(25))
  expect theirs[..4] == [3500, 8500, 4100, 2100] and mine[..4] == [3300, 8300, 3900, 1900]
  tab = open_with(list_of([theirs]), list_of([mine]))
  expect counts(tab) == "13,000 0 0 13,000 0 0" and lack(tab) == lacks_nothing
  tab.click("Moved")
  expect tab.is_visible("No scene was moved.")
}

test "a shot that was cut is missing, however short it is" {
  (length, end) = each(("0.5", "0:56"), ("0.2", "0:55"), ("0.04", "0:55"))
  tab = open_with("{a} {length} {b}", "{a} {b}")
  expect counts(tab) == "20 0 1 20 0 0"
  expect cells(tab)[..2] == ["1 shot", "Ep 1 · 0:55–{end}"]
}

test "a shot that was shortened by more than a quarter of a second is matched only in part" {
  (whole, shortened, time) = each(("9.0", "8.74", "1:04.5"), ("60.0", "59.7", "1:55.5"))
  tab = open_with("{a} {whole} {b}", "{a} {shortened} {b}")
  expect counts(tab) == "21 0 0 21 0 0" and answer(tab, 1, time)[0] == "This moment is missing"
}

test "divided shots that are side by side are matched" {
  (whole, divided) = ("{a} 9.0 7.0 {b}", "{a} 4.0 5.0 3.0 4.0 {b}")
  tab = open_with(whole, divided)
  expect answer(tab, 1, "1:02") == ["Episode 1 at 1:02"]
  expect counts(tab) == "22 0 0 24 0 0" and lack(tab) == lacks_nothing
  expect counts(open_with(divided, whole)) == "24 0 0 22 0 0"
}

test "so are two that have one shot between them" {
  tab = open_with("{a} 9.0 2.0 7.0 {b}", "{a} 4.0 5.0 2.0 3.0 4.0 {b}")
  expect counts(tab) == "23 0 0 25 0 0"
}

test "pockets that don't last as long are different footage" {
  tab = open_with("{a} 9.0 7.0 {b}", "{a} 4.0 5.0 3.0 2.5 {b}")
  expect answer(tab, 1, "1:02")[0] == "This moment is missing"
  expect lack(tab) == "Your edition lacks 16 s, in 1 place." and counts(tab) == "20 0 2 20 0 4"
}

test "so are pockets that last as long, if one has more than eight shots" {
  tab = open_with("{a} {c} {b}", "{a} 20.0 24.1 {b}")
  expect lack(tab) == "Your edition lacks 44 s, in 1 place." and counts(tab) == "20 0 10 20 0 2"
}

fn episodes(lists: [Text]) -> Text {
  List.filled_by(lists.size, i => "Episode {i + 1}\n{lists[i]}\n").join("")
}

test "a shot that's divided in my recap isn't new" {
  tab = open_with("{a} 9.0 {b} {c}", episodes(["{a} 9.0 {b}", "{a} 4.0 5.0 {b} {c}"]))
  tab.click("Swap the editions")
  expect answer(tab, 2, "1:00") == ["Episode 1 at 1:00", "You asked about a recap of Ep 1 · 1:00."]
  expect counts(tab) == "31 0 0 31 22 0"
  tab.click("Only in yours")
  expect tab.is_visible("Their edition has everything that yours has.")
  tab.click("Your recaps")
  expect cells(tab) == ["22 shots", "Ep 2 · 0:00–1:48", "1 min 49 s", "Recap of Ep 1 · 0:00–1:48"]
}

test "a shot that's divided in their scene, and not in its recap, isn't missing" {
  tab = open_with(episodes(["{a} 4.0 5.0 {b}", "{a} 9.0 {b} {c}"]), "{a} 4.0 5.0 {b} {c}")
  expect answer(tab, 2, "1:00") == ["Episode 1 at 1:00", "You asked about a recap of Ep 1 · 1:00."]
  expect counts(tab) == "32 21 0 32 0 0" and lack(tab) == lacks_nothing
}

test "shots inside a recap are new if they're too many, or don't last as long as the original's" {
  (original, recalled, expected) = each(
    ("9.0 7.0", "4.0 5.0 3.0 2.5", "22 20 4 22 0 0"),
    ("9.0", "4.0 3.0 2.3", "21 20 3 21 0 0"),
    ("20.0 24.1", c, "22 20 10 22 0 0"),
    ("", "9.2", "20 20 1 20 0 0"),
  )
  scene = "{a} {original} {b}"
  expect counts(open_with(episodes([scene, "{a} {recalled} {b}"]), scene)) == expected
}

test "unless they're one or two shots that are shorter than the original's, which join its clips" {
  (original, recalled, expected) =
    each(("9.0", "4.0 5.3", "21 22 0 21 0 0"), ("", "0.2", "20 21 0 20 0 0"))
  scene = "{a} {original} {b}"
  expect counts(open_with(episodes([scene, "{a} {recalled} {b}"]), scene)) == expected
}

// What the page says of scenes that are evenly cut, such as a montage or a fast action scene.
import test_tabs
import ../helpers/page { answer, catching_up, cells, counts, lack, lacks_nothing, open_numbered }

with test_tabs

test "a montage that was cut is missing in full, and isn't a recap of itself" {
  tab = open_numbered("1-50 [30×2] 51-100", "1-100")
  expect lack(tab) == "Your edition lacks 1 min, in 1 place."
  expect cells(tab)[1] == "Ep 1 · 4:04–5:04" and counts(tab) == "100 0 30 100 0 0"
}

test "so is a fast action scene" {
  tab = open_numbered("1-50 fast 51-1000", "1-1000")
  expect lack(tab) == "Your edition lacks 37 s, in 1 place."
  expect counts(tab) == "1,000 0 60 1,000 0 0"
}

test "a montage that both editions have in the same place is matched" {
  tab = open_numbered("1-50 [30×2] 51-100", "1-50 [30×2] 51-100")
  expect counts(tab) == "130 0 0 130 0 0"
  expect answer(tab, 1, "4:30") == ["Episode 1 at 4:30"]
  expect answer(tab, 1, "4:00-5:30") == ["Episode 1 at 4:00–5:30", "It takes 1 min 30 s."]
}

test "a recap keeps the montage that's in it" {
  tab = open_numbered("1-50 [8×2] 51-100 | 41-50 [8×2] 51-60 101-200", "1-50 [8×2] 51-200")
  expect lack(tab) == lacks_nothing
  tab.click("Their recaps")
  expect cells(tab) == ["28 shots", "Ep 2 · 0:00–1:49", "1 min 49 s", "Recap of Ep 1 · 3:16–5:05"]
}

test "a montage isn't a recap of another" {
  tab = open_numbered("1-50 [8×2] 51-200 | 201-280 [8×2] 281-400", "1-50 [8×2] 51-200 | 201-400")
  expect lack(tab) == "Your edition lacks 16 s, in 1 place."
  expect answer(tab, 2, "5:45")[0] == "This moment is missing"
}

test "nor is it matched to another, somewhere else in the other edition" {
  tab = open_numbered(
    "1-50 [8×2] 51-100 | 101-200 | 201-400",
    "1-100 | 101-200 | 201-350 [8×2] 351-400",
  )
  expect lack(tab) == "Your edition lacks 16 s, in 1 place."
  expect answer(tab, 1, "4:10")[0] == "This moment is missing"
  expect catching_up(tab)[0] == "Episode 1"
}

test "a montage that moves all alone is missing from one place, and new in the other" {
  tab = open_numbered("1-90 [30×2] 91-200", "1-150 [30×2] 151-200")
  expect counts(tab) == "200 0 30 200 0 30"
  expect lack(tab) == "Your edition lacks 1 min, in 1 place."
  tab.click("Only in yours")
  expect cells(tab)[..3] == ["30 shots", "Ep 1 · 12:12–13:12", "1 min"]
}

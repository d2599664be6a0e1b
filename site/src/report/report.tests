import test_tabs { css, open_tab }

import ../sample/plot
import ../tests/helpers/example { their_list }
import ../tests/helpers/lists { list_of, scene }
import ../tests/helpers/page { answer, cells, lack, open_example, open_numbered, open_with }

with test_tabs

test "the totals count each shot once, and the recap of a cut scene isn't counted as missing" {
  tab = open_example()
  expect tab.texts(css(".ledger h2")) == ["Your edition lacks 1 min, in 1 place."]
  expect tab.texts(css(".ledger hgroup p"))[0].starts_with("It plays 4.2% faster")
  expect tab.texts(css(".classes.theirs dd")) == ["72", "6 min", "12", "1 min", "12", "1 min"]
  expect tab.texts(css(".classes.mine dd")) == ["72", "5 min 46 s", "12", "58 s", "12", "58 s"]
}

test "each list says what changed, and where" {
  tab = open_example()
  expect cells(tab) == ["Pier", "Ep 1 · 1:00–2:00", "1 min", "After Ep 1 · 0:57"]
  tab.click("Moved")
  expect cells(tab) == ["Storm", "Ep 1 · 3:00–4:00", "1 min", "Later, at Ep 3 · 0:57–1:55"]
  tab.click("Only in yours")
  expect cells(tab) == ["Dream", "Ep 3 · 1:55–2:52", "58 s", "After Ep 2 · 3:59"]
  tab.click("Your recaps")
  expect cells(tab) == ["Market", "Ep 2 · 0:00–0:57", "58 s", "Recap of Ep 1 · 0:57–1:55"]
  tab.click("Their recaps")
  expect cells(tab) == ["Pier", "Ep 2 · 0:00–1:00", "1 min", "Recap of Ep 1 · 1:00–2:00"]
}

test "the guide has you watch as far as a moved scene, before you join the talk about its episode" {
  tab = open_example()
  tab.click("Episode guide")
  expect cells(tab) == [
    "Episode 1", "Ep 1 · 0:00–1:55", "Episode 3", "1 min",
    "Episode 2", "Ep 2 · 0:57 to Ep 3 · 0:57", "Episode 3", "Nothing",
  ]
  tab.click("Episode 2")
  expect tab.value("Episode") == "2" and tab.value("Time") == "2:00"
}

test "choosing a row asks about it" {
  tab = open_example()
  tab.click("Only in yours")
  tab.click("Dream")
  expect tab.texts(css(".question .eyebrow")) == ["In your edition"]
  expect tab.value("Episode") == "3" and tab.value("Time") == "2:24"
}

test "a list can be downloaded" {
  tab = open_example()
  tab.click("Download this list")
  file = tab.downloads()[0]
  expect file.name == "Missing from yours.csv"
  expect file.text().ends_with(
    "Scene,In theirs,Seconds,The gap in yours\r\nPier,Ep 1 · 1:00–2:00,60.0,After Ep 1 · 0:57\r\n"
  )
}

test "the invented series lacks just the scenes that its plot cuts, and its credits" {
  tab = open_tab("/")
  listed = tab.texts(css("tbody .row-link"))
  planned = plot.beats.filter(beat => beat.fate is :cut | :trimmed).map(beat => beat.name)
  expect listed.sorted() == (planned + ["Closing credits"]).sorted()
  tab.click("Moved")
  expect tab.texts(css("tbody .row-link"))
    == plot.beats.filter(beat => beat.fate is :delayed(_)).map(beat => beat.name)
}

test "an edition lacks nothing of itself" {
  tab = open_with(their_list(), their_list())
  expect tab.texts(css(".ledger h2")) == ["Your edition lacks nothing."]
  expect tab.texts(css(".ledger hgroup p"))[0].starts_with("The two play at the same speed.")
  expect tab.is_visible("Your edition has everything that theirs has.")
}

test "lists with nothing in common say so" {
  tab = open_with("4 9 2", "7.5 1")
  expect tab.texts(css(".ledger h2")) == ["These lists have no rhythm in common."]
  expect cells(tab) == ["3 shots", "Ep 1 · 0:00–0:15", "15 s", "Nothing is shared"]
}

test "each class fills its share of the meter" {
  set_time_limit(120s)
  tab = open_example()
  whole = tab.bounding_box(css(".mine .meter")).width
  shares = tab.bounding_boxes(css(".mine .meter span")).map(box => (box.width / whole).to_fixed(3))
  expect shares == ["0.750", "0.125", "0.125"]
}

test "a gap at the very start is placed by what follows it" {
  tab = open_with(list_of([[5000] + scene(1, 20)]), list_of([scene(1, 20)]))
  expect cells(tab) == ["1 shot", "Ep 1 · 0:00–0:05", "5 s", "Before Ep 1 · 0:00"]
}

test "the guide follows divided shots across the end of an episode" {
  (before, after) =
    (List.filled_by(10, i => 1500 + 1000 * i), List.filled_by(10, i => 10_500 - 1000 * i))
  mine = list_of([before + [4000, 5000], [3000, 4000] + after])
  (theirs, expected) = each(
    (
      list_of([before + [9000, 7000] + after]),
      "Episode 1, Ep 1 · 0:00 to Ep 2 · 1:07, Episode 2, Nothing",
    ),
    (
      list_of([before + [9000], [7000] + after]),
      "Episode 1, Ep 1 · 0:00–1:09, Episode 1, Nothing, Episode 2, Ep 2 · 0:00–1:07, Episode 2, Nothing",
    ),
  )
  tab = open_with(theirs, mine)
  tab.click("Episode guide")
  expect cells(tab).join(", ") == expected
}

test "a gap that follows their credits is placed where the story skips" {
  tab = open_numbered(
    "1-100 901-912 | 101-200 901-912",
    "1-40 901-912 | 41-80 901-912 | 81-100 121-200 901-912",
  )
  expect cells(tab)[3..] == ["After Ep 3 · 1:31"]
}

test "so is one that follows a moved scene, in either edition's list and in its download" {
  (whole, recut) = ("1-100 | 101-200 | 201-300", "1-50 | 71-100 | 101-200 | 201-300 51-60")
  is_swapped = each(false, true)
  tab = if is_swapped { open_numbered(recut, whole) } else { open_numbered(whole, recut) }
  if is_swapped { tab.click("Only in yours") }
  expect cells(tab)[3..] == ["After Ep 1 · 4:04"]
  tab.click("Download this list")
  expect tab.downloads()[0].text().ends_with(",After Ep 1 · 4:04\r\n")

  // The answer still gives the nearest neighbors, wherever they went.
  tab.click("10 shots")
  expect tab.texts(css(".survivor strong")) == ["Ep 4 · 7:58", "Ep 2 · 0:00"]
}

test "a cut inside a moved scene stays there" {
  expect cells(open_numbered("1-300", "1-40 101-300 41-60 71-100"))[3..] == ["After Ep 1 · 20:22"]
}

test "episodes keep their own numbers, and a scene's name may have a comma in it" {
  ferry = "6.0 6.9 7.4 8.5 3.9 8.4 1.2 4.7 2.5 6.2"
  rain = "7.1 2.3 7.7 2.1 5.9 2.0 1.0 8.0 3.6 4.4"
  letter = "8.2 1.9 4.8 3.0 5.4 5.6 1.1 2.7 3.2 8.3"
  tab = open_with(
    "Episode 3\n# The ferry\n{ferry}\n# Rain, at last\n{rain}\n# The letter\n{letter}",
    "Episode 7\n{ferry}\nEpisode 9\n{letter}",
  )
  expect answer(tab, 3, "2:00") == ["Episode 9 at 0:20", "The letter"]
  expect lack(tab) == "Your edition lacks 44 s, in 1 place."
  tab.click("Download this list")
  expect tab.downloads()[0].text().lines()[1..]
    == [`"Rain, at last",Ep 3 · 0:55–1:39,44.1,After Ep 7 · 0:55`]
  tab.click("Episode guide")
  expect cells(tab) == ["Episode 3", "Ep 7 · 0:00 to Ep 9 · 0:44", "Episode 9", "44 s"]
}

test "an edition that's only slower says so, and has nothing else to try or to list" {
  tab = open_numbered("1-100", "1-100×1.04")
  expect answer(tab, 1, "5:00") == ["Episode 1 at 5:12"]
  expect tab.texts(css(".ledger hgroup p"))[0]
    .starts_with("It plays 3.8% slower than your friends'.")
  expect tab.texts(css(".examples button")) == ["a shared scene"]
  tab.click("Your recaps")
  expect tab.is_visible("No recaps were found.")
}

test "a scene that comes earlier in my edition is listed and downloaded as that" {
  tab = open_numbered("1-100", "1-20 61-80 21-60 81-100")
  tab.click("Moved")
  expect cells(tab)
    == ["20 shots", "Ep 1 · 4:49–6:27", "1 min 38 s", "Earlier, at Ep 1 · 1:33–3:11"]
  tab.click("Download this list")
  file = tab.downloads()[0]
  expect file.name == "Moved.csv"
  expect file.text().ends_with(
    "Scene,In theirs,Seconds,In yours\r\n20 shots,Ep 1 · 4:49–6:27,97.8,\"Earlier, at Ep 1 · 1:33–3:11\"\r\n"
  )
}

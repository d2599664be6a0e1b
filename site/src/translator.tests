import test_tabs { BrowserTab, css }

import ./tests/helpers/lists { list_of, scene }
import ./tests/helpers/page { ask, open_example, open_with }

with test_tabs

fn verdict(tab: BrowserTab) -> List<Text> { tab.texts(css(".verdict p")) }

fn survivors(tab: BrowserTab) -> List<Text> { tab.texts(css(".survivor > *")) }

fn question(tab: BrowserTab) -> Text {
  "{tab.texts(css(".question .eyebrow"))[0]}: {tab.value("Episode")}, {tab.value("Time")}"
}

test "a friend's time is translated, allowing for the speed" {
  tab = open_example()

  // This is 50.5 s into Wedding, which mine has after two scenes: (120 + 50.5) × 0.96 = 163.7 s.
  ask(tab, 2, "2:50")
  expect verdict(tab) == ["In your edition", "Episode 2 at 2:43", "Wedding"]
}

test "a missing moment is reported with its neighbors, which can be visited" {
  tab = open_example()
  ask(tab, 1, "1:30")
  expect verdict(tab) == [
    "In your edition",
    "This moment is missing",
    "Pier",
    "Only your friends' edition has Ep 1 · 1:00–2:00 (1 min).",
  ]
  expect survivors(tab) == [
    "Just before the gap", "Ep 1 · 0:57", "Ep 1 · 0:59 in theirs",
    "Just after the gap", "Ep 1 · 0:57", "Ep 1 · 2:00 in theirs",
  ]
  tab.click(css(".survivor:last-child"))
  expect verdict(tab) == ["In your edition", "Episode 1 at 0:57", "Market"]
}

test "a moved scene says which way it went, from either side" {
  tab = open_example()
  ask(tab, 1, "3:30")
  expect verdict(tab)[1..]
    == ["Episode 3 at 1:26", "Storm", "This scene was moved. It comes later in your edition."]
  tab.click("Swap the editions")
  expect question(tab) == "In your edition: 3, 1:26"
  expect verdict(tab)[1] == "Episode 1 at 3:30"
  expect verdict(tab)[3] == "This scene was moved. It comes earlier in your friends' edition."
}

test "a recap points back to its original scene" {
  tab = open_example()
  tab.click("a recap")
  ask(tab, 2, "0:25")

  // The original is at 57.6 + 25.5 = 83.1 s in mine, and at 120 + 25.5 / 0.96 = 146.6 s in theirs.
  expect verdict(tab) == [
    "In your friends' edition",
    "Episode 1 at 2:26",
    "Market",
    "You asked about a recap of Ep 1 · 1:23.",
  ]
  tab.click("Ep 1 · 1:23")
  expect question(tab) == "In your edition: 1, 1:23" and verdict(tab).size == 3
}

test "a recap of a cut scene is missing, with the neighbors of the scene itself" {
  tab = open_example()
  ask(tab, 2, "0:10")
  expect verdict(tab)[1..4]
    == ["This moment is missing", "Pier", "You asked about a recap of Ep 1 · 1:10."]
  expect survivors(tab)[2] == "Ep 1 · 0:59 in theirs"
}

test "a scene at the very end has a neighbor on one side only" {
  tab = open_example()
  tab.click("Swap the editions")
  ask(tab, 3, "2:30")
  expect verdict(tab)[1..]
    == ["This moment is missing", "Dream", "Only your edition has Ep 3 · 1:55–2:52 (58 s)."]
  expect survivors(tab)
    == ["Just before the gap", "Ep 1 · 3:59", "Ep 3 · 1:55 in yours", "Nothing later is shared"]
}

test "a time that can't be read, or is past the end, leaves no stale answer" {
  tab = open_example()
  ask(tab, 1, "1:5")
  expect tab.texts(css(".problem")) == ["Type a time such as 23:14 or 1:02:30, or just the minute."]
  expect verdict(tab).is_empty() and tab.value("Time") == "1:5"
  tab.type("Time", "4:00")
  expect tab.texts(css(".problem")) == ["Episode 1 ends at 4:00."]
  tab.type("Time", " 2 ")
  expect tab.count(css(".problem")) == 0 and verdict(tab)[1] == "Episode 1 at 0:58"
}

test "editions with nothing in common have no neighbors" {
  tab = open_with("4 9 2", "7.5 1")
  expect survivors(tab) == ["Nothing earlier is shared", "Nothing later is shared"]
  tab.click("Swap the editions")
  expect question(tab) == "In your edition: 1, 0:00"
}

test "swapping from a missing moment goes to where the other edition resumes" {
  tab = open_example()
  ask(tab, 1, "1:30")
  tab.click("Swap the editions")
  expect question(tab) == "In your edition: 1, 0:57"
  expect verdict(tab)[1..] == ["Episode 1 at 2:00", "Market"]
}

test "a preview and the titles each say what they are" {
  (titles, second) = (scene(8, 8), scene(2, 200))
  preview = second[60..68] + second[120..128]
  theirs = [preview, titles + second, titles + scene(4, 9), titles + scene(5, 9), titles]
  tab = open_with(list_of(theirs), list_of([second]))
  ask(tab, 1, "0:00")
  expect tab.texts(css(".repeat"))[0].starts_with("You asked about a preview of Ep 2")
  ask(tab, 3, "0:05")
  expect tab.texts(css(".repeat"))
    == ["You asked about titles or credits, also shown at Ep 2 · 0:05."]
}

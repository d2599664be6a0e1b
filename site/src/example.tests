// A small pair of editions for tests, in which every scene lasts a minute. Mine runs 4% fast, so
// its minutes last 57.6 seconds.
//
//     theirs  Ep 1: Ferry, Pier, Market, Storm     Ep 2: a recap of Pier, Letter, Wedding, Goat
//     mine    Ep 1: Ferry, Market     Ep 2: a recap of Market, Letter, Wedding     Ep 3: Goat, Storm, Dream
import json
import test_tabs { BrowserTab, css, open_blank_tab }

import ./analysis { Analysis }
import ./lists { numbered, scene, stretched }
import ./shot_list

// Twelve shots that add up to a minute.
fn minute(number: Int) -> List<Int> {
  raw = scene(number, 12)
  lengths = raw[1..].map(length => length * 60_000 / raw.sum() / 25 * 25)
  [60_000 - lengths.sum()] + lengths
}

fn episode(number: Int, scenes: [(Str, Int)], thousandths: Int) -> Text {
  var text = "Episode {number}\n"
  for (name, footage) in scenes {
    lengths = stretched(minute(footage), thousandths).map(it => (F64(it) / 1000.0).to_fixed(3))
    text.add("# {name}\n{lengths.join(" ")}\n")
  }

  text
}

pub fn their_list() -> Text {
  episode(1, [("Ferry", 1), ("Pier", 2), ("Market", 3), ("Storm", 4)], 1000)
    + episode(2, [("", 2), ("Letter", 5), ("Wedding", 6), ("Goat", 7)], 1000)
}

pub fn my_list() -> Text {
  episode(1, [("", 1), ("", 3)], 960)
    + episode(2, [("", 3), ("", 5), ("", 6)], 960)
    + episode(3, [("", 7), ("", 4), ("Dream", 8)], 960)
}

pub fn analyzed() -> Analysis {
  Analysis(shot_list.read(their_list()), shot_list.read(my_list()))
}

// Opens the page with these lists already saved. Few frames a second keep the tests quick.
pub fn open_with(theirs: Str, mine: Str) -> BrowserTab {
  tab = open_blank_tab()
  tab.set_frame_rate(5)
  tab.store(
    :local,
    "lists",
    json.fill(`{"lists": {"theirs": ?, "mine": ?}, "is_open": true}`, theirs, mine),
  )
  tab.visit("/")
  tab
}

pub fn open_numbered(theirs: Str, mine: Str) -> BrowserTab {
  open_with(numbered(theirs), numbered(mine))
}

pub fn open_example() -> BrowserTab { open_with(their_list(), my_list()) }

pub fn ask(tab: BrowserTab, episode: Int, time: Str) {
  tab.type("Episode", "{episode}")
  tab.type("Time", time)
}

pub const lacks_nothing = "Your edition lacks nothing."

pub fn lack(tab: BrowserTab) -> Text { tab.texts(css(".ledger h2"))[0] }

// How many shots are matched, repeated and unmatched, in theirs and then in mine.
pub fn counts(tab: BrowserTab) -> Text { tab.texts(css(".classes .count")).join(" ") }

pub fn cells(tab: BrowserTab) -> List<Text> { tab.texts(css("tbody td")) }

// For each of their episodes, which of mine the guide says to finish.
pub fn catching_up(tab: BrowserTab) -> List<Text> {
  tab.click("Episode guide")
  cells(tab).chunks(4).list().map(row => row[2])
}

pub fn answer(tab: BrowserTab, episode: Int, time: Str) -> List<Text> {
  ask(tab, episode, time)
  tab.texts(css(".verdict p"))[1..].list()
}

test "the example is matched as its plan says" {
  expect analyzed().passages(:theirs).map(it => "{it.shots.size()} {it.kind.name}").join(", ")
    == "12 shared, 12 unique, 12 shared, 12 moved, 12 recap, 24 shared, 12 shared"
  expect analyzed().passages(:mine).map(it => "{it.shots.size()} {it.kind.name}").join(", ")
    == "12 shared, 12 shared, 12 recap, 24 shared, 12 shared, 12 moved, 12 unique"
}

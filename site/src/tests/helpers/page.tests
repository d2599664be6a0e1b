// Opens the page on a pair of lists, asks it questions, and reads back what it shows.
import json
import test_tabs { BrowserTab, css, open_blank_tab }

import ./example { my_list, their_list }
import ./lists { numbered }

// Opens the page with these lists already saved. Few frames a second keep the tests quick.
pub fn open_with(theirs: Str, mine: Str) -> BrowserTab {
  tab = open_blank_tab()
  tab.set_frame_rate(5)
  tab.store(
    :local,
    "lists",
    json.fill(`{"lists": {"theirs": ?, "mine": ?}, "is_open": true}`, theirs, mine),
  )
  tab.visit("/")
  tab
}

pub fn open_numbered(theirs: Str, mine: Str) -> BrowserTab {
  open_with(numbered(theirs), numbered(mine))
}

pub fn open_example() -> BrowserTab { open_with(their_list(), my_list()) }

pub fn ask(tab: BrowserTab, episode: Int, time: Str) {
  tab.type("Episode", "{episode}")
  tab.type("Time", time)
}

// The lines of the answer, without its heading.
pub fn answer(tab: BrowserTab, episode: Int, time: Str) -> List<Text> {
  ask(tab, episode, time)
  tab.texts(css(".verdict p"))[1..].list()
}

pub const lacks_nothing = "Your edition lacks nothing."

pub fn lack(tab: BrowserTab) -> Text { tab.texts(css(".ledger h2"))[0] }

// How many shots are matched, repeated and unmatched, in theirs and then in mine.
pub fn counts(tab: BrowserTab) -> Text { tab.texts(css(".classes .count")).join(" ") }

pub fn cells(tab: BrowserTab) -> List<Text> { tab.texts(css("tbody td")) }

// The same cells, row by row. Every table has four columns.
pub fn table_rows(tab: BrowserTab) -> List<List<Text>> {
  cells(tab).chunks(4).list().map(row => row.list())
}

// Opens one of the lists, such as "Moved", and gives its rows.
pub fn rows_of(tab: BrowserTab, list: Str) -> List<List<Text>> {
  tab.click(list)
  table_rows(tab)
}

// For each of their episodes, which of mine the guide says to finish.
pub fn catching_up(tab: BrowserTab) -> List<Text> {
  rows_of(tab, "Episode guide").map(row => row[2])
}

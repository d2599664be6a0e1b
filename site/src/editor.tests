import random
import test_tabs { BrowserTab, css, open_tab, role }

import ./tests/helpers/example { my_list, their_list }
import ./tests/helpers/page { open_with }

with test_tabs

fn enter_example() -> BrowserTab {
  tab = open_tab("/")
  tab.click("Use your own lists")
  tab.paste("Your friends' edition", their_list())
  tab.paste("Your edition", my_list())
  tab.click("Match them")
  tab
}

test "each list is summed up as it's typed" {
  set_time_limit(120s)
  tab = open_tab("/")
  tab.click("Use your own lists")
  tab.paste("Your friends' edition", their_list())
  tab.type("Your edition", "4.5")
  expect tab.texts(css(".under p")) == ["2 episodes, 96 shots, 8 min", "1 episode, 1 shot, 5 s"]
}

test "a list with a mistake is refused, and the open series stays" {
  set_time_limit(120s)
  tab = open_tab("/")
  tab.click("Use your own lists")
  tab.type("Your friends' edition", "4.5\n3 oops")
  tab.click("Match them")
  expect tab.texts(css(".under .danger")) == [
    "Line 2: “oops” isn't a shot length in seconds, such as 4.2.",
    "There are no shot lengths here yet.",
  ]
  tab.click("Close")
  expect tab.texts(css("cite")) == ["The Salt Letters"]
}

test "closing the dialog keeps what was typed" {
  set_time_limit(120s)
  tab = open_tab("/")
  tab.click("Use your own lists")
  tab.type("Your edition", "4.5 3")
  tab.press("escape")
  expect tab.count(role(:dialog)) == 0
  tab.click("Use your own lists")
  expect tab.value("Your edition") == "4.5 3"
}

test "a list outlasts a reload, though the other isn't ready yet" {
  set_time_limit(120s)
  tab = open_tab("/")
  tab.click("Use your own lists")
  tab.type("Your edition", "4.5 3")
  tab.click("Close")
  tab.reload()
  tab.click("Use your own lists")
  expect tab.value("Your edition") == "4.5 3"
}

test "a tab that was opened earlier doesn't put back the lists that it began with" {
  set_time_limit(120s)
  first = open_with("4 9 2", "7.5 1")
  second = open_tab("/")
  second.click("Edit your lists")
  second.type("Your edition", "7.5 1 6 2.5")
  second.click("Match them")
  first.click("Edit your lists")
  first.type("Title", "Cartas de sal")
  first.click("Match them")
  second.reload()
  second.click("Edit your lists")
  expect second.value("Your edition") == "7.5 1 6 2.5"
}

test "changes can be discarded, back to the lists that were last matched" {
  set_time_limit(120s)
  tab = open_with("4 9 2", "7.5 1")
  tab.click("Edit your lists")
  expect not tab.is_visible("Discard your changes")
  tab.type("Your edition", "oops")
  tab.reload()
  expect tab.texts(css(".classes h3 small")) == ["3 shots", "2 shots"]
  tab.click("Edit your lists")
  tab.click("Discard your changes")
  expect tab.value("Your edition") == "7.5 1"
}

const field_names: List<Text> = ["Title", "Your friends' edition", "Your edition"]

fn open_editor(tab: BrowserTab) {
  if tab.count(role(:dialog)) == 0 { tab.click("Edit your lists") }
}

test "every tab shows what was last typed in each field, whatever has happened since" {
  set_time_limit(120s)
  var rng = random.new(each(0..12)), expected: List<Text> = ["", "4 9 2", "7.5 1"]
  tabs = [open_with(expected[1], expected[2]), open_tab("/")]
  for step in 1..=12 {
    tab = tabs[rng.below(2)]
    open_editor(tab)
    expect field_names.map(name => tab.value(name)) == expected
    field = rng.below(3)
    expected[field] = if rng.chance(0.8) { "{step} 3.5" } else { "{step} oops" }
    tab.type(field_names[field], expected[field])
    match rng.below(4) {
      0 => tab.click("Match them")
      1 => tab.click("Close")
      2 => tab.reload()
      else => {}
    }
  }
}

test "a file fills the list that it's dropped on, unless it isn't text" {
  set_time_limit(120s)
  tab = open_tab("/")
  tab.click("Use your own lists")
  tab.add_file("recut.txt", "text/plain", my_list().bytes)
  tab.add_file("film.mp4", "video/mp4", [0xff, 0xfe, 0x80])
  tab.drop_files("Your edition", ["recut.txt"])
  expect tab.value("Your edition") == my_list() and tab.value("Your friends' edition") == ""
  tab.drop_files("Your edition", ["film.mp4"])
  expect tab.texts(css(".under .danger")) == ["film.mp4 isn't a text file."]
  expect tab.value("Your edition") == my_list()
}

test "your lists outlast a reload, and a look at the invented series" {
  set_time_limit(120s)
  tab = enter_example()
  tab.reload()
  expect tab.texts(css("cite")) == ["Your series"] and tab.count(css("form option")) == 2
  tab.click("Show the invented series")
  tab.reload()
  expect tab.texts(css("cite")) == ["The Salt Letters"] and tab.count(css("form option")) == 16
  tab.click("Use your own lists")
  expect tab.value("Your edition") == my_list()
}

test "lists that can't be saved are matched anyway" {
  set_time_limit(120s)
  tab = open_tab("/")
  tab.set_storage_full(true)
  tab.click("Use your own lists")
  tab.click("Fill in the invented series")
  tab.type("Title", "Cartas de sal")
  tab.click("Match them")
  expect tab.texts(css("cite")) == ["Cartas de sal"] and tab.count(role(:alert)) > 0
}

test "saved lists that can't be read give way to the invented series" {
  tab = open_tab("/")
  tab.store(:local, "lists", `{"lists":{"theirs":"oops","mine":"4"},"is_open":true}`)
  tab.reload()
  expect tab.texts(css("cite")) == ["The Salt Letters"]
}

test "lists that are saved in another tab don't disturb this one" {
  set_time_limit(120s)
  first = open_tab("/")
  before = first.texts(css(".answer"))
  _ = enter_example()
  expect first.texts(css(".answer")) == before
}

test "Tab leaves a list, so that the keyboard isn't trapped in it" {
  set_time_limit(120s)
  tab = open_tab("/")
  tab.click("Use your own lists")
  tab.type("Your edition", "4")
  tab.press("tab")
  expect tab.is_focused(css(".mine .under button")) and tab.value("Your edition") == "4"
  tab.press_in("Your friends' edition", "shift+tab")
  expect tab.is_focused("Title")
}

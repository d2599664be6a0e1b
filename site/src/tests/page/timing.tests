// The warning that a list is timed too coarsely to be matched well.
import random
import test_tabs { BrowserTab, css, open_tab }

import ../helpers/lists { list_of, numbered, numbered_lengths }
import ../helpers/page { open_with }

with test_tabs

const advice = "is timed in whole seconds, so the answers may be far off. It needs timing to a tenth of a second."
const of_theirs = "Your friends' edition {advice}"
const of_mine = "Your edition {advice}"

// Rounds the time of each cut, and keeps each shot at least a second long.
fn in_whole_seconds(lengths: [Int]) -> Text {
  var time = 0, last_cut = 0
  list_of([
    lengths.map(length => {
      time += length
      rounded = max(1000, (time + 500) / 1000 * 1000 - last_cut)
      last_cut += rounded
      rounded
    }),
  ])
}

fn entered(theirs: Str, mine: Str) -> BrowserTab {
  tab = open_tab("/")
  tab.set_frame_rate(5)
  tab.click("Use your own lists")
  tab.paste("Your friends' edition", theirs)
  tab.paste("Your edition", mine)
  tab
}

fn under_lists(tab: BrowserTab) -> List<Text> { tab.texts(css(".shot-list .warning")) }

fn above_answers(tab: BrowserTab) -> List<Text> { tab.texts(css(".timing .warning")) }

test "a list in whole seconds is warned of as it's entered, once it's matched, and after a reload" {
  set_time_limit(120s)
  story = numbered_lengths(200)
  (theirs, expected) = each(
    (in_whole_seconds(story), [of_theirs, of_mine].list()),
    (numbered("1-200"), [of_mine].list()),
  )
  tab = entered(theirs, in_whole_seconds(story[..20] + story[40..]))
  expect under_lists(tab) == expected and above_answers(tab) == []
  expect tab.texts(css(".mine.shot-list .warning")) == [of_mine]
  tab.click("Match them")
  expect above_answers(tab) == expected and tab.texts(css("cite")) == ["Your series"]
  tab.reload()
  expect above_answers(tab) == expected
  tab.click("Show the invented series")
  expect above_answers(tab) == []
}

// Lengths that are whole, however they're written, with up to two that aren't somewhere among them.
fn drawn(edit rng: random.Rng, fractions: Int) -> Text {
  var words = List.filled_by(rng.between(1, 9), _ => ["4", "9.0", "2.000", "1:05"][rng.below(4)])
  for _ in 0..fractions {
    words.insert(rng.below(words.size + 1), ["2.5", "4.001"][rng.below(2)])
  }

  var text = ""
  for i, episode in words.chunks(4).list() { text.add("Episode {i + 1}\n{episode.join(" ")}\n") }
  text
}

test "just the lists whose every length is whole are named, in the dialog and above the answers" {
  set_time_limit(120s)
  (their_fractions, my_fractions) = (each(0..=2), each(0..=2))
  var rng = random.stream(each(0..3), 3 * their_fractions + my_fractions)
  tab = open_with(drawn(edit rng, their_fractions), drawn(edit rng, my_fractions))
  expected = [(their_fractions, of_theirs), (my_fractions, of_mine)]
    .filter(it => it.0 == 0)
    .map(it => Text(it.1))
  expect above_answers(tab) == expected
  tab.click("Edit your lists")
  expect under_lists(tab) == expected
}

test "the warning above the answers is about the lists that were matched, and not the changes since" {
  set_time_limit(120s)
  tab = open_with("4.0 9.0 2.0", "4 9 2.5")
  tab.click("Edit your lists")
  tab.type("Your friends' edition", "4.0 9.0 oops")
  tab.type("Your edition", "4 9 2")
  expect under_lists(tab) == [of_mine] and above_answers(tab) == [of_theirs]
}

test "a list stays warned of, though the matcher divides one of its shots" {
  whole = "4 9 2 7 3 12 5 8 1 6 10 3 11"
  tab = open_with("{whole} 20 13 2 14 6 15 1 9 16 4", "{whole} 7.5 13 2 14 6 15 1 9 16 4")
  expect tab.texts(css(".ledger h2")) == ["Your edition lacks 13 s, in 1 trim."]
  expect above_answers(tab) == [of_theirs]
}

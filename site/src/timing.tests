// The warning that a list is timed too coarsely to be matched well.
import test_tabs { BrowserTab, css, open_tab }

import ./lists { list_of, numbered, numbered_lengths }

with test_tabs

const advice = "is timed in whole seconds, so the answers may be far off. It needs timing to a tenth of a second."
const of_theirs = "Your friends' edition {advice}"
const of_mine = "Your edition {advice}"

// Rounds the time of each cut, and keeps each shot at least a second long.
fn in_whole_seconds(lengths: [Int]) -> Text {
  var time = 0, last_cut = 0
  list_of([
    lengths.map(length => {
      time += length
      rounded = max(1000, (time + 500) / 1000 * 1000 - last_cut)
      last_cut += rounded
      rounded
    }),
  ])
}

fn entered(theirs: Str, mine: Str) -> BrowserTab {
  tab = open_tab("/")
  tab.set_frame_rate(5)
  tab.click("Use your own lists")
  tab.paste("Your friends' edition", theirs)
  tab.paste("Your edition", mine)
  tab
}

fn under_lists(tab: BrowserTab) -> List<Text> { tab.texts(css(".shot-list .warning")) }

fn above_answers(tab: BrowserTab) -> List<Text> { tab.texts(css(".timing .warning")) }

test "a list in whole seconds is warned of as it's entered, once it's matched, and after a reload" {
  set_time_limit(120s)
  story = numbered_lengths(200)
  (theirs, expected) = each(
    (in_whole_seconds(story), [of_theirs, of_mine].list()),
    (numbered("1-200"), [of_mine].list()),
  )
  tab = entered(theirs, in_whole_seconds(story[..20] + story[40..]))
  expect under_lists(tab) == expected and above_answers(tab) == []
  expect tab.texts(css(".mine.shot-list .warning")) == [of_mine]
  tab.click("Match them")
  expect above_answers(tab) == expected and tab.texts(css("cite")) == ["Your series"]
  tab.reload()
  expect above_answers(tab) == expected
  tab.click("Show the invented series")
  expect above_answers(tab) == []
}

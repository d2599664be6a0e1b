import random
import test_tabs { BrowserTab, css, open_tab }

import ./example { ask, cells, open_numbered }
import ./itinerary { draw }

// The episode and the two times of each row in a list.
fn rows_in(tab: BrowserTab, list: Str) -> List<(Int, Text)> {
  tab.click(list)
  cells(tab).chunks(4).list().map(row => {
    [_, episode, _, times] = row[1].words().list() else panic("it's in one episode")
    (episode.to_int() else panic("it's a number"), Text(times))
  })
}

fn check_missing_rows(tab: BrowserTab, lists: [Text]) {
  for (episode, times) in lists.flat_map(list => rows_in(tab, list)) {
    said = answer_to(tab, episode, times)
    expect said == ["This stretch is missing"] or tab.count(css(".problem")) == 1
  }
}

fn answer_to(tab: BrowserTab, episode: Int, times: Str) -> List<Text> {
  ask(tab, episode, times)
  tab.texts(css(".verdict p:not(.eyebrow)"))
}

test "whenever a missing row's two times are accepted, the stretch is missing" with test_tabs {
  set_time_limit(120s)
  seed = each(0..8)
  var rng = random.new(seed)
  tab = if seed == 0 { open_tab("/") } else { open_numbered(draw(edit rng), draw(edit rng)) }
  tab.set_frame_rate(5)
  check_missing_rows(tab, ["Missing from yours", "Trimmed from yours"])
  tab.type("Time", "0")
  tab.click("Swap the editions")
  check_missing_rows(tab, ["Only in yours", "Trims only in yours"])
}

import random
import test_tabs { BrowserTab, css, open_tab }

import ./tests/helpers/editions { analyzed_numbered }
import ./tests/helpers/lists { draw_plan }
import ./tests/helpers/page { ask, cells, open_numbered, rows_of }

// The episode and the two times of each row in a list.
fn times_in_rows(tab: BrowserTab, list: Str) -> List<(Int, Text)> {
  rows_of(tab, list).map(row => {
    [_, episode, _, times] = row[1].words().list() else panic("it's in one episode")
    (episode.to_int() else panic("it's a number"), Text(times))
  })
}

fn check_missing_rows(tab: BrowserTab, lists: [Text]) {
  for (episode, times) in lists.flat_map(list => times_in_rows(tab, list)) {
    said = answer_to(tab, episode, times)
    expect said == ["This stretch is missing"] or tab.count(css(".problem")) == 1
  }
}

fn answer_to(tab: BrowserTab, episode: Int, times: Str) -> List<Text> {
  ask(tab, episode, times)
  tab.texts(css(".verdict p:not(.eyebrow)"))
}

test "whenever a missing row's two times are accepted, the stretch is missing" with test_tabs {
  set_time_limit(120s)
  seed = each(0..8)
  var rng = random.new(seed)
  tab = if seed == 0 {
    open_tab("/")
  } else {
    open_numbered(draw_plan(edit rng), draw_plan(edit rng))
  }

  tab.set_frame_rate(5)
  check_missing_rows(tab, ["Missing from yours", "Trimmed from yours"])
  tab.type("Time", "0")
  tab.click("Swap the editions")
  check_missing_rows(tab, ["Only in yours", "Trims only in yours"])
}

const loose = Leeway { start: 500, end: 500 }

fn kept(analysis: Analysis, start: Int, end: Int, leeway: Leeway = loose) -> (Int, Int) {
  period = drawn_in(analysis, :theirs, Period { start, end }, leeway)
  (period.start, period.end)
}

// Shots 1 to 50 last 244.36 s.
test "each kind of edge draws in the end that it's near, unless that's exact" {
  (theirs, mine) = each(
    ("1-100", "1-50 61-100"),
    ("1-50 61-100", "1-100"),
    ("1-49 50=2.88 51-100", "1-49 50=1.00 51-100"),
    ("1-100", "1-50 61-100 51-60"),
    ("1-50 21-30 51-100", "1-100"),
    ("1-100", "1-50 | 51-100"),
    ("1-49 [1×4] [1×5] 52-100", "1-49 [1×2.88] | [1×3] [1×3.12] 52-100"),
  )
  analysis = analyzed_numbered(theirs, mine)
  expect kept(analysis, 180_500, 244_500) == (180_500, 244_360)
  expect kept(analysis, 244_000, 246_500) == (244_360, 246_500)
  expect kept(analysis, 180_500, 244_500, leeway: Leeway { start: 500 }) == (180_500, 244_500)
  expect kept(analysis, 244_000, 246_500, leeway: Leeway { end: 500 }) == (244_000, 246_500)

  // The edge has to be in the first or last half second, and something has to be left.
  expect kept(analysis, 180_500, 244_860) == (180_500, 244_360)
  expect kept(analysis, 180_500, 244_861) == (180_500, 244_861)
  expect kept(analysis, 243_860, 246_500) == (243_860, 246_500)
  expect kept(analysis, 244_360, 244_500) == (244_360, 244_500)
  expect kept(analysis, 244_200, 244_360) == (244_200, 244_360)
}

test "a recap has the edges of its original" {
  analysis = analyzed_numbered("1-100 | 41-60 101-200", each("1-50 61-200", "1-50 | 51-200"))
  edge = analysis.edition(:theirs).cuts[110]
  expect kept(analysis, edge - 10_000, edge + 300) == (edge - 10_000, edge)
  expect kept(analysis, edge - 300, edge + 10_000) == (edge, edge + 10_000)
}

test "the end of a shot is no edge" {
  expect kept(analyzed_numbered("1-100", "1-100×0.96"), 93_500, 244_500) == (93_500, 244_500)
}

// The episode ends at 1:34.2, so its last second's middle is less than a second after 1:33's.
test "a cut that ends an episode is missing, though it's in both of the half seconds"
    with test_tabs {
  tab = open_numbered("1-20 [1×0.32]", "1-20")
  expect cells(tab)[1] == "Ep 1 · 1:33–1:34"
  expect answer_to(tab, 1, "1:33-1:34") == ["This stretch is missing"]
}

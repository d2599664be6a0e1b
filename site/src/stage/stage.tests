import test_tabs { BrowserTab, css, open_tab, wait }

import ../tests/helpers/page { ask, open_example, open_numbered, open_with }

with test_tabs

// The example opens fully zoomed out, with 500 seconds across 1000 units. So second t is drawn at
// 2t + 20 on the top strip, whose inner edge is at 96, and at 2t + 39.2 on the bottom one, at 244.

fn path(tab: BrowserTab, selector: Str) -> Text { tab.attribute(css(selector), "d") else "" }

// Where some elements start, in percent of the stage's width.
fn lefts(tab: BrowserTab, selector: Str) -> List<Text> {
  if tab.count(css(selector)) == 0 { return [] }
  stage = tab.bounding_box("Ribbons")
  boxes = tab.bounding_boxes(css(selector))
  boxes.map(box => ((box.x - stage.x) / stage.width * 100.0).to_fixed(0))
}

fn pins(tab: BrowserTab, side: Str) -> List<Text> { lefts(tab, ".pin.{side}") }

fn point(tab: BrowserTab, percent: F64, y: F64) {
  tab.point_at("Ribbons", tab.bounding_box("Ribbons").width * percent / 100.0, y)
}

fn click_at(tab: BrowserTab, percent: F64, y: F64) {
  point(tab, percent, y)
  tab.pointer_down()
  tab.pointer_up()
}

// Shows two minutes of the example, centered on the marker in Market.
fn zoomed_in() -> BrowserTab {
  tab = open_example()
  ask(tab, 1, "2:30")
  tab.click("Shots")
  tab.click("Zoom in")
  wait(2s)
  tab
}

test "a cut, a move and a recap are drawn where they are" {
  tab = open_example()
  expect path(tab, ".theirs .blocks .tone-lacking") == "M140.00 96.0V56.0H260.00V96.0Z"
  expect path(tab, ".mine .blocks .tone-extra") == "M845.60 244.0V284.0H960.80V244.0Z"
  expect path(tab, ".ribbons .tone-moved")
    == "M380.00 96.0C380.00 170.0 730.40 170.0 730.40 244.0L845.60 244.0C845.60 170.0 500.00 170.0 500.00 96.0Z"
  expect path(tab, ".wedges .tone-lacking")
    == "M140.00 96.0C140.00 170.0 154.40 170.0 154.40 244.0L154.40 244.0C154.40 170.0 260.00 170.0 260.00 96.0Z"
  expect path(tab, ".theirs .arcs") == "M560.00 56.0C560.00 25.0 200.00 25.0 200.00 56.0"
  expect tab.texts(css(".callout > *")) == ["Pier", "cut · 1 min", "Storm", "moved · 58 s"]
  expect tab.texts(css(".mine .episode")) == ["Episode 1", "Episode 2", "Episode 3"]
  expect tab.texts(css(".theirs .tick"))
    == ["0:30", "1:00", "1:30", "2:00", "2:30", "3:00", "3:30"].map(time => "{time}").repeat(2)
}

test "each shot has a bar, and each matched one a thread" {
  tab = open_example()
  expect path(tab, ".theirs .bars .tone-shared").bytes.count(byte => byte == 'M') == 60
  expect path(tab, ".mine .bars .tone-recap").bytes.count(byte => byte == 'M') == 12
  expect path(tab, ".threads").bytes.count(byte => byte == 'M') == 72
  expect path(tab, ".threads").starts_with("M20.00 96.0C20.00 170.0 39.20 170.0 39.20 244.0")
}

test "the marker is traced to its answer, or to its neighbors, or not at all" {
  set_time_limit(120s)
  tab = open_example()
  ask(tab, 1, "2:30.0")
  expect path(tab, ".trace") == "M320.00 96.0C320.00 170.0 212.00 170.0 212.00 244.0"
  expect (pins(tab, "theirs"), pins(tab, "mine")) == (["32"], ["21"])
  ask(tab, 1, "1:30")
  expect tab.count(css(".trace.neighbor")) == 2 and pins(tab, "mine").is_empty()
  ask(tab, 1, "what")
  expect tab.count(css(".trace")) == 0 and tab.count(css(".pin")) == 0
}

test "a click on either strip asks from that edition" {
  set_time_limit(120s)
  tab = open_example()
  click_at(tab, 32.1, 80.0)
  expect tab.value("Time") == "2:30" and tab.texts(css(".headline")) == ["Episode 1 at 1:26"]
  click_at(tab, 90.0, 260.0)
  expect tab.value("Episode") == "3" and tab.texts(css(".verdict .scene")) == ["Dream"]
  point(tab, 20.1, 80.0)
  expect tab.texts(css(".readout")) == ["Ep 1 · 1:30 Pier"]
}

test "dragging one edition scrolls both, and doesn't change the question" {
  set_time_limit(120s)
  tab = zoomed_in()
  expect (pins(tab, "theirs"), pins(tab, "mine")) == (["50"], ["50"])
  point(tab, 50.0, 80.0)
  tab.pointer_down()
  point(tab, 40.0, 80.0)
  point(tab, 30.0, 80.0)
  tab.pointer_up()
  wait(2s)

  // Mine runs 4% fast, so it scrolls 4% less.
  expect (pins(tab, "theirs"), pins(tab, "mine")) == (["30"], ["31"])
  expect tab.value("Time") == "2:30"
}

test "a drag that the browser interrupts is let go" {
  set_time_limit(120s)
  tab = zoomed_in()
  tab.finger_down("Ribbons", 300.0, 80.0)
  tab.cancel_touch()
  point(tab, 90.0, 80.0)
  wait(1s)
  expect pins(tab, "theirs") == ["50"] and tab.value("Time") == "2:30"
}

test "a pinch zooms" {
  set_time_limit(120s)
  tab = open_example()
  expect tab.is_disabled("Zoom out")
  tab.finger_down("Ribbons", 300.0, 80.0)
  tab.finger_down("Ribbons", 400.0, 80.0, finger: 2)
  tab.finger_move("Ribbons", 600.0, 80.0, finger: 2)
  tab.finger_up(finger: 2)
  tab.finger_up()
  expect tab.is_enabled("Zoom out") and tab.value("Time") == "1:30"
}

test "the wheel scrolls the ribbons only when it's turned sideways" {
  set_time_limit(120s)
  tab = zoomed_in()
  tab.scroll_by("Ribbons", 0.0, 100.0)
  wait(1s)
  expect pins(tab, "theirs") == ["50"]
  tab.scroll_by("Ribbons", tab.bounding_box("Ribbons").width / 10.0, 0.0)
  wait(1s)
  expect pins(tab, "theirs") == ["40"]
}

test "the keys scroll, zoom and ask" {
  set_time_limit(120s)
  tab = zoomed_in()
  tab.press_in("Ribbons", "right")
  wait(2s)
  tab.press("enter")
  expect tab.value("Time") == "2:42"
  tab.press("0")
  expect tab.is_disabled("Zoom out")
}

test "a typed time brings its answer on screen, and the zoom comes back afterward" {
  set_time_limit(120s)
  tab = zoomed_in()
  ask(tab, 2, "0:30")
  wait(2s)
  expect pins(tab, "theirs").size == 2
  ask(tab, 2, "2:00.0")
  wait(2s)
  expect tab.texts(css(".theirs .tick")).size > 4 and pins(tab, "mine") == ["50"]
}

test "opening a shorter series in the middle of a glide starts over" {
  set_time_limit(120s)
  tab = open_tab("/")
  tab.set_frame_rate(5)
  tab.click("a moved one")
  tab.click("Use your own lists")
  tab.type("Your friends' edition", "4 2")
  tab.type("Your edition", "3")
  tab.click("Match them")
  wait(1s)
  expect tab.texts(css(".bar h2"))
    == ["Your friends' edition 1 episode, 6 s", "Your edition 1 episode, 3 s"]
  expect pins(tab, "theirs").size == 1
}

test "a recap is traced by way of its original, and a gap by its two neighbors" {
  tab = open_example()
  ask(tab, 1, "1:30")
  expect path(tab, ".neighbor:not(:last-child)").starts_with("M140.00 96.0")
  expect path(tab, ".neighbor:last-child") == "M260.00 96.0C260.00 170.0 154.40 170.0 154.40 244.0"

  // My recap at 2:19.2 shows 1:21.6 again, which is their 2:25.
  tab.click("Swap the editions")
  ask(tab, 2, "0:24.0")
  expect path(tab, ".trace:not(:last-child)").starts_with("M317.60 284.0")
  expect path(tab, ".trace:last-child") == "M202.40 244.0C202.40 170.0 310.00 170.0 310.00 96.0"
}

test "labels stand at the times that they name" {
  set_time_limit(120s)
  tab = open_example()
  expect lefts(tab, ".mine .episode") == ["4", "27", "62"]
  expect lefts(tab, ".theirs .tick")[6..9] == ["44", "56", "62"]
}

// Second t is drawn at 8t + 20 on the top strip, and at 8t + 80 on the bottom one. Their long shot
// is from 55.7 to 75.8 s, and mine stops at 60.8 s.
test "a ribbon covers just the shared part of a shot, and its trim tapers to where that ends" {
  (before, after) =
    ("6.0 6.9 7.4 8.5 3.9 8.4 1.2 4.7 2.5 6.2", "8.2 1.9 4.8 3.0 5.4 5.6 1.1 2.7 3.2 8.3")
  tab = open_with("{before} 20.1 {after}", "{before} 5.1 {after}")
  expect path(tab, ".ribbons .tone-shared")
    .contains("L566.40 244.0C566.40 170.0 506.40 170.0 506.40 96.0ZM626.40 96.0")
  expect path(tab, ".wedges .tone-lacking_trim")
    == "M506.40 96.0C506.40 170.0 566.39 170.0 566.39 244.0L566.39 244.0C566.39 170.0 626.40 170.0 626.40 96.0Z"
  expect path(tab, ".theirs .bars .tone-shared").contains("M465.60 96.0V56.0H506.40V96.0Z")
  expect path(tab, ".theirs .bars .tone-lacking_trim") == "M506.40 96.0V56.0H626.40V96.0Z"
  expect tab.texts(css(".callout small")) == ["trimmed · 15 s"]
}

test "a shot is still one bar, though a recap shows only part of it" {
  tab = open_numbered("1-60", "1-40 | 21=3.00 22-32 41-60")
  expect path(tab, ".mine .bars .tone-shared").bytes.count(byte => byte == 'M') == 60
}

test "a cut keeps its label, though a longer trim is beside it" {
  tab = open_numbered("1-17 18=30.00 19-100", "1-17 18=3.00 19-22 25-100")
  expect tab.texts(css(".callout small")) == ["cut · 12 s"]
}

test "a stretch is marked on both strips, and joined wherever it's shared" {
  tab = open_example()
  ask(tab, 1, "0:30.0-2:30.0")
  expect path(tab, ".band.theirs") == "M80.00 96.0V56.0H320.00V96.0Z"
  expect path(tab, ".band.mine") == "M96.80 244.0V284.0H212.00V244.0Z"
  expect path(tab, ".legs")
    == "M80.00 96.0C80.00 170.0 96.80 170.0 96.80 244.0L154.40 244.0C154.40 170.0 140.00 170.0 140.00 96.0Z"
      + "M260.00 96.0C260.00 170.0 154.40 170.0 154.40 244.0L212.00 244.0C212.00 170.0 320.00 170.0 320.00 96.0Z"
  expect tab.count(css(".pin")) == 0

  // This is in their recap of Pier, which mine lacks.
  ask(tab, 2, "0:10.0-0:30.0")
  expect path(tab, ".band.theirs") == "M520.00 96.0V56.0H560.00V96.0ZM160.00 96.0V56.0H200.00V96.0Z"
  expect path(tab, ".trace") == "M540.00 56.0C540.00 25.0 180.00 25.0 180.00 56.0"
  expect path(tab, ".band.mine") == "" and path(tab, ".legs") == ""
  ask(tab, 2, "0:10-what")
  expect tab.count(css(".stretch")) == 0
}

test "a typed stretch is brought on screen, and a click goes back to a single time" {
  set_time_limit(120s)
  tab = zoomed_in()
  ask(tab, 2, "1:10-3:50")
  wait(2s)
  stage = tab.bounding_box("Ribbons")
  for side in ["theirs", "mine"] {
    band = tab.bounding_box(css(".band.{side}"))
    expect stage.x < band.x and band.x + band.width < stage.x + stage.width
    expect band.width > stage.width / 2.0
  }

  click_at(tab, 50.0, 80.0)
  expect tab.count(css(".stretch")) == 0 and pins(tab, "theirs") == ["50"]
  expect not tab.value("Time").has('-') and tab.count(css(".parts")) == 0
}

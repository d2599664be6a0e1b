import test_tabs { css, role, wait }

import ../tests/helpers/page { ask, open_example }

with test_tabs

test "the overview outlines what the stage shows, and scrolls it" {
  set_time_limit(120s)
  tab = open_example()
  ask(tab, 1, "2:30.0")
  tab.click("Shots")
  tab.click("Zoom in")
  wait(2s)

  // The stage shows 90 to 210 of their 480 seconds, and 26.4 to 146.4 of my 460.8.
  expect tab.attribute(css(".window"), "d")
    == "M187.50 0.0C187.50 20.0 57.29 20.0 57.29 40.0L317.71 40.0C317.71 20.0 437.50 20.0 437.50 0.0Z"

  overview = role(:img, "The whole series")
  tab.point_at(overview, 990.0, 5.0)
  tab.pointer_down()
  tab.pointer_up()
  tab.point_at(overview, 100.0, 5.0)
  wait(2s)
  expect tab.texts(css(".theirs .episode")) == ["Episode 2"]
  expect tab.texts(css(".theirs .tick")).first() == "2:10"
}

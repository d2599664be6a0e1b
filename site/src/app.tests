import test_tabs { css, open_blank_tab, open_tab }

import ./sample/plot
import ./sample/studio { Shot }
import ./tests/helpers/page { lack, open_example, open_with }

with test_tabs

// The episode, and the second in it, at which some footage is first shown as part of the story.
// This counts the studio's frames, so it shares nothing with the matcher.
fn showing(episodes: [List<Shot>], footage: Int, frame_rate: F64) -> (Int, F64) {
  for i, shots in episodes {
    position =
      shots.find_where(shot => shot.footage == footage and not shot.is_repeat) else continue
    return (i + 1, F64(shots[..position].sum(shot => shot.frames)) / frame_rate)
  }

  panic("the footage isn't in this edition")
}

fn clock_text(seconds: F64) -> Text {
  whole = seconds.floor().to_int_clamped(0, 3599)
  "{whole / 60}:{(whole % 60).zero_pad(2)}"
}

test "the page opens on the invented series, at a moment that was cut" {
  tab = open_tab("/")
  expect tab.texts(css("cite")) == ["The Salt Letters"]
  expect tab.texts(css(".headline")) == ["This moment is missing"]
  scene = tab.texts(css(".verdict .scene"))[0]
  expect plot.beats.any(beat => beat.name == scene and beat.fate is :cut | :trimmed)
}

test "a friend's time in the invented series leads to the same frame of the recut" {
  series = studio.produce(plot.seed)
  tab = open_tab("/")
  for name in ["Do-yun reads the last page aloud", "Who really wrote the letters"] {
    shot = series.original.flatten().first_where(it => it.scene == name and it.frames > 72)
      else panic("the scene has a long shot")
    (their_episode, their_start) = showing(series.original, shot.footage, 23.976)
    (my_episode, my_start) = showing(series.recut, shot.footage, 25.0)
    asked = their_start.ceil() + 1.0
    tab.type("Episode", "{their_episode}")
    tab.type("Time", clock_text(asked))
    expected = my_start + (asked + 0.5 - their_start) * 23.976 / 25.0
    expect tab.texts(css(".headline")) == ["Episode {my_episode} at {clock_text(expected)}"]
    expect tab.texts(css(".verdict .scene")) == [name]
  }
}

test "the example in README.md works as it's shown" {
  set_time_limit(120s)
  tab = open_tab("/")
  tab.set_frame_rate(5)
  tab.click("Use your own lists")
  tab.paste(
    "Your friends' edition",
    """
      Episode 1
      # The ferry
      6.0 6.9 7.4 8.5 3.9 8.4 1.2 4.7 2.5 6.2
      # Rain, at last
      7.1 2.3 7.7 2.1 5.9 2.0 1.0 8.0 3.6 4.4
      # The letter
      8.2 1.9 4.8 3.0 5.4 5.6 1.1 2.7 3.2 8.3
      """,
  )
  tab.paste(
    "Your edition",
    """
      Episode 1
      6.0 6.9 7.4 8.5 3.9 8.4 1.2 4.7 2.5 6.2
      Episode 2
      8.2 1.9 4.8 3.0 5.4 5.6 1.1 2.7 3.2 8.3
      """,
  )
  tab.click("Match them")
  tab.type("Time", "2:00")
  expect tab.texts(css(".headline, .verdict .scene")) == ["Episode 2 at 0:20", "The letter"]
  tab.type("Time", "1:10")
  expect tab.texts(css(".headline")) == ["This moment is missing"]
  expect lack(tab) == "Your edition lacks 44 s, in 1 place."
}

test "the page fits a phone, with every zoom control in reach" {
  set_time_limit(120s)
  tab = open_blank_tab()
  tab.resize(360, 740)
  tab.visit("/")
  expect not tab.overflows_horizontally(css("html"))
  expect not tab.overflows_horizontally(css(".stage .bar:first-child"))
  expect tab.bounding_box("Zoom out").x < 320.0
}

test "nothing that's clicked or typed at random breaks the page" {
  set_time_limit(120s)
  tab = if each(true, false) { open_example() } else { open_with("0.001", "24:00:00 0.001") }
  tab.run_random_steps(60)
}

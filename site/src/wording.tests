import ./shot_list

// Episode 3 lasts 1:05, and episode 5 lasts 1:00:10.
fn two_episodes() -> Edition { shot_list.read("Episode 3\n65\nEpisode 5\n3610") }

test "a moment is written by its episode, and rounded down as a player does" {
  expect short_moment(two_episodes(), 64_999) == "Ep 3 · 1:04"
  expect long_moment(two_episodes(), 65_000) == "Episode 5 at 0:00"
}

test "a period ends in the episode that has its last moment, however it's written" {
  (start, end, in_short, in_full) = each(
    (4500, 65_000, "Ep 3 · 0:04–1:05", "Episode 3 at 0:04–1:05"),
    (65_000, 3_675_000, "Ep 5 · 0:00–1:00:10", "Episode 5 at 0:00–1:00:10"),
    (4500, 65_001, "Ep 3 · 0:04 to Ep 5 · 0:00", "Episode 3 at 0:04 to Episode 5 at 0:00"),
  )
  expect short_period(two_episodes(), Period { start, end }) == in_short
  expect long_period(two_episodes(), Period { start, end }) == in_full
}

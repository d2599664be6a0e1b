import ./shot_list

// Episode 3 lasts 1:00:00.4, and episode 5 lasts two minutes.
fn example() -> Edition { shot_list.read("Episode 3\n3600 0.4\nEpisode 5\n120") }

test "a time may be typed as a minute, as a player shows it, or to the millisecond" {
  expect time_in(example(), 3, "23") == 1_380_500
  expect time_in(example(), 3, " 23:14 ") == 1_394_500
  expect time_in(example(), 3, "0:23:14.25") == 1_394_250
  expect time_in(example(), 5, "0:00") == 3_600_900
}

test "an episode's last second is accepted, however little of it there is" {
  expect time_in(example(), 3, "1:00:00") == 3_600_200
  expect time_in(example(), 3, "60:00.399") == 3_600_399
  expect time_in(example(), 5, "1:59") == 3_719_900
}

test "a refusal says what's wrong" {
  (episode, typed, message) = each(
    (3, "1:00:00.4", "Episode 3 ends at 1:00:00."),
    (5, "2", "Episode 5 ends at 2:00."),
    (4, "0:00", "This edition has no episode 4."),
    (3, "23.14", "Type a time such as 23:14 or 1:02:30, or just the minute."),
    (3, "-1", "Type a time such as 23:14 or 1:02:30, or just the minute."),
  )
  expect time_in(example(), episode, typed) fails Problem { message }
}

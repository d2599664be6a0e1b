import ./shot_list

// Episode 3 lasts 1:00:00.4, and episode 5 lasts two minutes.
fn example() -> Edition { shot_list.read("Episode 3\n3600 0.4\nEpisode 5\n120") }

test "a time may be typed as a minute, as a player shows it, or to the millisecond" {
  expect time_in(example(), 3, "23") == 1_380_500
  expect time_in(example(), 3, " 23:14 ") == 1_394_500
  expect time_in(example(), 3, "0:23:14.25") == 1_394_250
  expect time_in(example(), 5, "0:00") == 3_600_900
}

test "an episode's last second is accepted, however little of it there is" {
  expect time_in(example(), 3, "1:00:00") == 3_600_200
  expect time_in(example(), 3, "60:00.399") == 3_600_399
  expect time_in(example(), 5, "1:59") == 3_719_900
}

test "a refusal says what's wrong" {
  (episode, typed, message) = each(
    (3, "1:00:00.4", "Episode 3 ends at 1:00:00."),
    (5, "2", "Episode 5 ends at 2:00."),
    (4, "0:00", "This edition has no episode 4."),
    (3, "23.14", "Type a time such as 23:14 or 1:02:30, or just the minute."),
    (3, "-1", "Type a time such as 23:14 or 1:02:30, or just the minute."),
  )
  expect time_in(example(), episode, typed) fails Problem { message }
}

const joiners: List<Text> = ["-", "–", "to", " - ", " – ", " to ", "- ", "  to"]

test "each of two times is read as a single one is, however they're joined" {
  (first, second, start, end, leeway) = each(
    ("23", "25", 1_380_500, 1_500_500, Leeway { start: 500, end: 500 }),
    ("23:14", "25:40.25", 1_394_500, 1_540_250, Leeway { start: 500, end: 0 }),
    ("0:04.2", "0:04", 4200, 4500, Leeway { start: 0, end: 500 }),
    ("59:59", "1:00:00", 3_599_500, 3_600_200, Leeway { start: 500, end: 500 }),
  )
  for joiner in joiners {
    expect times_in(example(), 3, "{first}{joiner}{second}") == Times { start, end, leeway }
  }
}

test "a time whose second is still to be typed is a single one" {
  for joiner in joiners {
    expect times_in(example(), 3, "23:14{joiner}") == Times { start: 1_394_500, end: none }
  }
}

test "two times are refused for the first that's wrong, and then for their order" {
  (past_the_end, out_of_order) =
    ("Episode 5 ends at 2:00.", "The second time must be later than the first.")
  (typed, message) = each(
    ("1:30-1:00", out_of_order),
    ("1-1:00", out_of_order),
    ("1:00-1:00.2", out_of_order),
    ("1-2", past_the_end),
    ("3-1", past_the_end),
    ("3-", past_the_end),
    ("3-soon", past_the_end),
    ("3-tomorrow", past_the_end),
    ("soon-3", unreadable.message),
    ("1-1:3", unreadable.message),
    ("-1:30", unreadable.message),
    ("-", unreadable.message),
    ("0--1", unreadable.message),
    ("0-1-", unreadable.message),
    ("0-1-1:30", unreadable.message),
    ("3-4-5", unreadable.message),
  )
  for joiner in joiners {
    expect times_in(example(), 5, typed.replace("-", joiner)) fails Problem { message }
  }
}

// Random text is seldom a time, so this builds it from the makings of one.
fn typed_from(keys: [u8]) -> Text {
  makings = ["0", "1", "7", "23", "59", ":14", ":", ".5", " ", "t", "soon"]
  keys.map(key => makings[key % makings.size]).join("").first_bytes(8)
}

fn reply(typed: Str) -> Text {
  edition = example()
  times = times_in(edition, 3, typed) catch e { return e.message }
  "{times.start} {times.end else -1}"
}

test "a single time is answered just as it is without stretches" (keys: List<u8>) {
  (edition, typed) = (example(), typed_from(keys))
  expect reply(typed) == ("{time_in(edition, 3, typed)} -1" catch e { e.message })
}

test "the way that two times are joined never changes the answer" (a: List<u8>, b: List<u8>) {
  (first, second) = (typed_from(a), typed_from(b))
  for joiner in joiners {
    expect reply("{first}{joiner}{second}") == reply("{first}-{second}")
  }
}

fn lengths_in(text: Str) -> List<Int> {
  edition = read(text)
  List.filled_by(edition.shot_count(), shot => edition.shot_length(shot))
}

expect lengths_in("4.2 1.75\n\n3") == [4200, 1750, 3000]
expect lengths_in("4.2,1.75, 3;0:12.5\t6") == [4200, 1750, 3000, 12_500, 6000]
expect lengths_in("4,2,3") == [4000, 2000, 3000]
expect lengths_in("\u{feff}Episode 1\r\n4\r\n2\r\n") == [4000, 2000]

test "headings divide the episodes, and keep their numbers" {
  edition = read("1 2\nepisode 4\n3\nEPISODE 5\n4")
  expect edition.episodes.map(it => (it.number, it.end)) == [(1, 3000), (4, 6000), (5, 10_000)]
}

test "a scene's name lasts until the next name, a bare # or the next episode" {
  edition = read("Episode 1\n1\n# Ferry\n2 3\n#\n4\n# Unused\n# Pier\n5\nEpisode 2\n6")
  names = List.filled_by(6, shot => edition.scene_name(shot) else "-")
  expect names == ["-", "Ferry", "Ferry", "-", "Pier", "-"]
}

expect read("") fails ListError.no_shots
expect read("# Ferry") fails ListError.no_shots
expect read("4\n5 six") fails ListError.bad_length(2, "six")
expect read("4 0") fails ListError.bad_length(1, "0")
expect read("-4") fails ListError.bad_length(1, "-4")
expect read("4,2 3,1") fails ListError.unclear_comma(1, "4,2")
expect read("Episode one\n4") fails ListError.bad_heading(1)
expect read("Episode 2\n4\nEpisode 2\n4") fails ListError.episode_out_of_order(3, 2)
expect read("Episode 1\nEpisode 2\n4") fails ListError.empty_episode(1)
expect read("Episode 1\n4\nEpisode 2") fails ListError.empty_episode(2)
expect read("1 2 3", limit: 3).shot_count() == 3
expect read("1 2 3 4", limit: 3) fails ListError.too_many_shots

test "any lengths read back to the millisecond" (first: Length, rest: List<Length>) {
  lengths: List<Int> = [Int(first)] + rest.map(length => Int(length))
  words = lengths.map(length => "{length / 1000}.{(length % 1000).zero_pad(3)}")
  expect lengths_in(words.join(" ")) == lengths
}

test "a finer length is read to the nearest millisecond" (extra: u32) {
  microseconds = 1000 + Int(extra)
  word = "{microseconds / 1_000_000}.{(microseconds % 1_000_000).zero_pad(6)}"
  expect (lengths_in(word)[0] * 1000 - microseconds).abs() <= 500
}

// These are shots of one, two and three frames at 24 a second, which last a quarter of a second.
test "lengths that are finer than a millisecond add up to the true running time" {
  expect read("0.041667 0.083333 0.125 ".repeat(4000)).length() == 1_000_000
}

test "any text is read or refused, without a panic" (text: Text) {
  _ = read(text) catch e { return }
}

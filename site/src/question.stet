// Reads the episode and the time, or two times, that someone has typed.
import ./clock
import ./edition { Edition, Stamp }

pub data Problem { message: Text }

const unreadable = Problem { message: "Type a time such as 23:14 or 1:02:30, or just the minute." }

// One moment, or the stretch from it up to `end`.
pub data Times { start: Int, end: Int?, leeway: Leeway = Leeway {} }

// How much of each end of a stretch may not have been meant.
pub data Leeway { start: Int = 0, end: Int = 0 }

pub fn times_in(edition: Edition, episode: Int, typed: Str) -> Times {
  // Text with nothing to join two times is answered just as one time is.
  claim if not typed.has('-') and not typed.contains("–") and not typed.contains("to") {
    if time_in(edition, episode, typed) returns start {
      succeeds and result == Times { start, end: none }
    } else {
      fails
    }
  }

  // A stretch runs forward, and lies in the chosen episode.
  claim if succeeds and result.end is some(end) {
    0 <= result.start < end < edition.length()
      and edition.stamp_at(result.start).episode == episode
      and edition.stamp_at(end).episode == episode
  }

  joined = typed.replace("–", "-").replace("to", "-")
  if joined.split('-').list().count(part => read_offset(part.trim()) is not none) > 2 {
    fail unreadable
  }

  (first, second) = joined.cut('-')
  between(edition, episode, first, second else "")
}

// The second time is blank if there's only one, or while it's still to be typed.
fn between(edition: Edition, episode: Int, first: Str, second: Str) -> Times {
  // Two times are accepted exactly when each would be alone, and the second is later.
  claim if not second.is_blank() {
    if time_in(edition, episode, first) returns start
        and time_in(edition, episode, second) returns end
        and start < end {
      succeeds and result.start == start and result.end == end
    } else {
      fails
    }
  }

  // Half a second is in doubt at each end, unless it was typed with a fraction.
  claim if succeeds and result.end is not none {
    result.leeway.start == (if first.has('.') { 0 } else { 500 })
      and result.leeway.end == (if second.has('.') { 0 } else { 500 })
  }

  start = time_in(edition, episode, first)
  if second.is_blank() { return Times { start, end: none } }
  end = time_in(edition, episode, second)
  if end <= start {
    fail Problem { message: "The second time must be later than the first." }
  }

  Times { start, end, leeway: Leeway { start: leeway_of(first), end: leeway_of(second) } }
}

fn leeway_of(typed: Str) -> Int {
  if typed.has('.') { 0 } else { clock.second / 2 }
}

pub fn time_in(edition: Edition, episode: Int, typed: Str) -> Int {
  // It's accepted exactly when it can be read, and the edition has that episode and time.
  claim succeeds
    == (read_offset(typed.trim()) is some(asked) and any listed in edition.episodes {
      listed.number == episode and asked < listed.end - listed.start
    })

  // The moment is in that episode and that second, and is exact if a fraction was typed.
  claim if succeeds and read_offset(typed.trim()) is some(asked) {
    0 <= result < edition.length()
      and is_same_second(edition.stamp_at(result), Stamp { episode, offset: asked })
      and if typed.has('.') { edition.stamp_at(result).offset == asked }
  }

  offset = read_offset(typed.trim()) else fail unreadable
  time = edition.time_of(Stamp { episode, offset }) catch e {
    message = match e {
      :no_such_episode => "This edition has no episode {episode}."
      :past_the_end(length) => "Episode {episode} ends at {clock.text(length)}."
    }

    fail Problem { message }
  }

  if typed.has('.') { time } else { middle_of_second(edition, time) }
}

// A player shows 23:14 for a whole second. Taking the middle of it keeps the answer from being
// early, and from slipping to 23:13 when it's translated back.
pub fn middle_of_second(edition: Edition, time: Int) -> Int {
  require 0 <= time < edition.length()
  claim 0 <= result < edition.length()
  claim is_same_second(edition.stamp_at(result), edition.stamp_at(time))

  // Only an episode's last second can be short, and so have its middle anywhere else.
  claim edition.stamp_at(result).offset % 1000 == 500 or edition.episode_at(time).end - time < 1000

  episode = edition.episode_at(time)
  start = time - (time - episode.start) % clock.second
  (start + min(start + clock.second, episode.end)) / 2
}

spec fn is_same_second(a: Stamp, b: Stamp) -> Bool {
  a.episode == b.episode and a.offset / 1000 == b.offset / 1000
}

// People say "minute 23", so a bare number is in minutes. "23.14" could mean two things, and is
// refused.
fn read_offset(typed: Str) -> Int? {
  clock.read(if typed.has(':') { typed } else { "{typed}:00" })
}

expect read_offset("23") == 1_380_000
expect read_offset("23:14") == 1_394_000
expect read_offset("23.14") is none and read_offset("") is none

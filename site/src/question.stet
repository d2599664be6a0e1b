// Reads the episode and time that someone has typed.
import ./clock
import ./edition { Edition, Stamp }

pub data Problem { message: Text }

pub fn time_in(edition: Edition, episode: Int, typed: Str) -> Int {
  // It's accepted exactly when it can be read, and the edition has that episode and time.
  claim succeeds
    == (read_offset(typed.trim()) is some(asked) and any listed in edition.episodes {
      listed.number == episode and asked < listed.end - listed.start
    })

  // The moment is in that episode and that second, and is exact if a fraction was typed.
  claim if succeeds and read_offset(typed.trim()) is some(asked) {
    0 <= result < edition.length()
      and is_same_second(edition.stamp_at(result), Stamp { episode, offset: asked })
      and if typed.has('.') { edition.stamp_at(result).offset == asked }
  }

  offset = read_offset(typed.trim())
    else fail Problem { message: "Type a time such as 23:14 or 1:02:30, or just the minute." }
  time = edition.time_of(Stamp { episode, offset }) catch e {
    message = match e {
      :no_such_episode => "This edition has no episode {episode}."
      :past_the_end(length) => "Episode {episode} ends at {clock.text(length)}."
    }

    fail Problem { message }
  }

  if typed.has('.') { time } else { middle_of_second(edition, time) }
}

// A player shows 23:14 for a whole second. Taking the middle of it keeps the answer from being
// early, and from slipping to 23:13 when it's translated back.
pub fn middle_of_second(edition: Edition, time: Int) -> Int {
  require 0 <= time < edition.length()
  claim 0 <= result < edition.length()
  claim is_same_second(edition.stamp_at(result), edition.stamp_at(time))

  // Only an episode's last second can be short, and so have its middle anywhere else.
  claim edition.stamp_at(result).offset % 1000 == 500 or edition.episode_at(time).end - time < 1000

  episode = edition.episode_at(time)
  start = time - (time - episode.start) % clock.second
  (start + min(start + clock.second, episode.end)) / 2
}

spec fn is_same_second(a: Stamp, b: Stamp) -> Bool {
  a.episode == b.episode and a.offset / 1000 == b.offset / 1000
}

// People say "minute 23", so a bare number is in minutes. "23.14" could mean two things, and is
// refused.
fn read_offset(typed: Str) -> Int? {
  clock.read(if typed.has(':') { typed } else { "{typed}:00" })
}

expect read_offset("23") == 1_380_000
expect read_offset("23:14") == 1_394_000
expect read_offset("23.14") is none and read_offset("") is none

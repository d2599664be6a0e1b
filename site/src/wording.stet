// The page's names and colors for things, and its words for times.
import ./clock
import ./comparison { Side }
import ./edition { Edition, Period, Stamp }
import ./itinerary { Itinerary }
import ./passages { Kind }

// Each has a class in style.css, such as "tone-lacking". Later ones are drawn over earlier ones.
pub table Tone | label: Str            | verb: Str {
  shared       | "In both"             | "shared"
  titles       | "Titles and credits"  | "repeated"
  recap        | "Recap or preview"    | "repeated"
  extra_trim   | "Trims only in yours" | "added"
  lacking_trim | "Trimmed from yours"  | "trimmed"
  moved        | "Moved"               | "moved"
  extra        | "Only in yours"       | "added"
  lacking      | "Missing from yours"  | "cut"
}

pub table tone(side: Side, kind: Kind) -> Tone {
  _       | :shared            => :shared
  _       | :moved             => :moved
  _       | :recap or :preview => :recap
  _       | :titles            => :titles
  :theirs | :unique            => :lacking
  :mine   | :unique            => :extra
  :theirs | :trim              => :lacking_trim
  :mine   | :trim              => :extra_trim
}

// An edition's name in the middle of a sentence.
pub table name(side: Side) -> Str {
  :theirs => "your friends' edition"
  :mine   => "your edition"
}

// Why a part of a stretch is where it is, if that needs saying.
pub table remark(kind: Kind) -> Str? {
  :moved   => "moved"
  :recap   => "recapped"
  :preview => "previewed"
  :titles  => "titles or credits"
  else     => none
}

// What a repeat is, in words that lead up to its original.
pub table repeat_of(kind: Kind) -> Str {
  :preview => "a preview of"
  :titles  => "titles or credits, also shown at"
  else     => "a recap of"
}

// Such as "Ep 7 · 21:03".
pub fn short_moment(edition: Edition, time: Int) -> Text { short(edition.stamp_at(time)) }

// Such as "Episode 7 at 21:03".
pub fn long_moment(edition: Edition, time: Int) -> Text { long(edition.stamp_at(time)) }

// Such as "Ep 7 · 21:03–23:40", or "Ep 7 · 21:03 to Ep 8 · 1:15".
pub fn short_period(edition: Edition, period: Period) -> Text { from_to(edition, period, short) }

// Such as "Episode 7 at 21:03–23:40".
pub fn long_period(edition: Edition, period: Period) -> Text { from_to(edition, period, long) }

fn short(stamp: Stamp) -> Text { "Ep {stamp.episode} · {clock.text(stamp.offset)}" }

fn long(stamp: Stamp) -> Text { "Episode {stamp.episode} at {clock.text(stamp.offset)}" }

// A period that runs to the end of an episode ends there, and not at the start of the next.
fn from_to(edition: Edition, period: Period, write: fn(Stamp) -> Text) -> Text {
  (start, last) = (edition.stamp_at(period.start), edition.stamp_at(period.end - 1))
  end = Stamp { ..last, offset: last.offset + 1 }
  if end.episode != start.episode { return "{write(start)} to {write(end)}" }
  "{write(start)}–{clock.text(end.offset)}"
}

pub fn takes(plan: Itinerary) -> Text {
  "It takes {clock.duration(plan.length())}{if plan.parts.size > 1 { " in all" } else { "" }}."
}

pub fn timed_in_whole_seconds(side: Side) -> Text {
  "{side.title} is timed in whole seconds, so the answers may be far off. It needs timing to a tenth of a second."
}

// The page's names and colors for things.
import ./clock
import ./comparison { Side }
import ./itinerary { Itinerary }
import ./passages { Kind }

// Each has a class in style.css, such as "tone-lacking". Later ones are drawn over earlier ones.
pub table Tone | label: Str            | verb: Str {
  shared       | "In both"             | "shared"
  titles       | "Titles and credits"  | "repeated"
  recap        | "Recap or preview"    | "repeated"
  extra_trim   | "Trims only in yours" | "added"
  lacking_trim | "Trimmed from yours"  | "trimmed"
  moved        | "Moved"               | "moved"
  extra        | "Only in yours"       | "added"
  lacking      | "Missing from yours"  | "cut"
}

pub table tone(side: Side, kind: Kind) -> Tone {
  _       | :shared            => :shared
  _       | :moved             => :moved
  _       | :recap or :preview => :recap
  _       | :titles            => :titles
  :theirs | :unique            => :lacking
  :mine   | :unique            => :extra
  :theirs | :trim              => :lacking_trim
  :mine   | :trim              => :extra_trim
}

// An edition's name in the middle of a sentence.
pub table name(side: Side) -> Str {
  :theirs => "your friends' edition"
  :mine   => "your edition"
}

// Why a part of a stretch is where it is, if that needs saying.
pub table remark(kind: Kind) -> Str? {
  :moved   => "moved"
  :recap   => "recapped"
  :preview => "previewed"
  :titles  => "titles or credits"
  else     => none
}

// What a repeat is, in words that lead up to its original.
pub table repeat_of(kind: Kind) -> Str {
  :preview => "a preview of"
  :titles  => "titles or credits, also shown at"
  else     => "a recap of"
}

pub fn takes(plan: Itinerary) -> Text {
  "It takes {clock.duration(plan.length())}{if plan.parts.size > 1 { " in all" } else { "" }}."
}

pub fn timed_in_whole_seconds(side: Side) -> Text {
  "{side.title} is timed in whole seconds, so the answers may be far off. It needs timing to a tenth of a second."
}

// The page's names and colors for things.
import ./comparison { Side }
import ./passages { Kind }

// Each has a class in style.css, such as "tone-lacking".
pub table Tone | label: Str {
  shared       | "In both"
  lacking      | "Missing from yours"
  moved        | "Moved"
  recap        | "Recap or preview"
  titles       | "Titles and credits"
  extra        | "Only in yours"
}

pub table tone(side: Side, kind: Kind) -> Tone {
  _       | :shared            => :shared
  _       | :moved             => :moved
  _       | :recap or :preview => :recap
  _       | :titles            => :titles
  :theirs | :unique            => :lacking
  :mine   | :unique            => :extra
}

// An edition's name in the middle of a sentence.
pub table name(side: Side) -> Str {
  :theirs => "your friends' edition"
  :mine   => "your edition"
}

// An edition's shots, with what each is worth as evidence of a match.
import ../edition { Edition, Span }
import ./evenness
import ./evidence { rarity }
import ./free_shots { FreeShots }

pub type Rhythm {
  // The shots that are in the search.
  pub free: FreeShots,

  // What a close fit to each shot is worth. A common length is worth little.
  pub readonly bits: List<F64>,
  pub readonly is_even: List<Bool>,
}

pub fn Rhythm.new(edition: Edition) -> Rhythm {
  lengths = List.filled_by(edition.shot_count(), shot => edition.shot_length(shot))
  sorted = lengths.sorted()
  pace = evenness.pace_of(sorted)
  var bits = lengths.map(length => rarity(length, sorted))
  evenness.discount_nearly_even(edit bits, lengths, pace)
  Rhythm { free: FreeShots.all_of(lengths), bits, is_even: evenness.even_shots(lengths, pace) }
}

// The same edition with other shots in the search. This is much quicker than weighing it again.
pub fn Rhythm.only(self, take free: FreeShots) -> Rhythm {
  Rhythm { free, bits: @bits, is_even: @is_even }
}

pub fn Rhythm.all(self) -> Span { Span { from: 0, to: @bits.size } }

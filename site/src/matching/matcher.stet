// Compares two editions by the rhythm of their shots.
import ../comparison { Comparison, Side }
import ../edition { Edition }
import ./originals
import ./pairs
import ./repeats

// Repeats are set aside first, so that a scene is paired with the scene and not with a recap of it.
pub fn compare(take theirs: Edition, take mine: Edition) -> Comparison {
  claim result.theirs.edition == theirs and result.mine.edition == mine

  var comparison = Comparison(theirs, mine)
  for side in Side.all { repeats.mark_long(edit comparison, side) }
  mark_the_rest(edit comparison)

  // Only now can it be seen whether the right showings were set aside.
  var again = originals.corrected(comparison) else return comparison
  mark_the_rest(edit again)
  again
}

fn mark_the_rest(edit comparison: Comparison) {
  runs = pairs.mark(edit comparison)
  for side in Side.all { repeats.mark_short(edit comparison, side) }
  pairs.mark_leftovers(edit comparison, runs)
}

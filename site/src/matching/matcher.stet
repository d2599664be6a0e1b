// Compares two editions by the rhythm of their shots.
import ../comparison { Comparison, Side }
import ../edition { Edition }
import ./pairs
import ./repeats

// Repeats are set aside first, so that a scene is paired with the scene and not with a recap of it.
pub fn compare(take theirs: Edition, take mine: Edition) -> Comparison {
  claim result.theirs.edition == theirs and result.mine.edition == mine

  var comparison = Comparison(theirs, mine)
  for side in Side.all { repeats.mark_long(edit comparison, side) }
  runs = pairs.mark(edit comparison)
  for side in Side.all { repeats.mark_short(edit comparison, side) }
  pairs.mark_leftovers(edit comparison, runs)
  comparison
}

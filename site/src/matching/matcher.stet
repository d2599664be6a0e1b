// Compares two editions by the rhythm of their shots.
import ../comparison { Comparison, Side }
import ../edition { Edition }
import ./originals
import ./pairs
import ./previews { Guess }
import ./repeats

pub fn compare(take theirs: Edition, take mine: Edition) -> Comparison {
  claim result.theirs.edition == theirs and result.mine.edition == mine

  blank = Comparison(theirs, mine)
  tried = (previews.guesses(blank.theirs), previews.guesses(blank.mine))
  trial = compare_with(blank, tried)
  kept = (previews.borne_out(trial, :theirs, tried.0), previews.borne_out(trial, :mine, tried.1))
  if is_same(kept.0, tried.0) and is_same(kept.1, tried.1) {
    trial
  } else {
    compare_with(blank, kept)
  }
}

fn is_same(a: [Guess], b: [Guess]) -> Bool { previews.clips_of(a) == previews.clips_of(b) }

// Repeats are set aside first, so that a scene is paired with the scene and not with a recap of it.
fn compare_with(take comparison: Comparison, guesses: (List<Guess>, List<Guess>)) -> Comparison {
  repeats.mark_long(edit comparison, :theirs, previews.clips_of(guesses.0))
  repeats.mark_long(edit comparison, :mine, previews.clips_of(guesses.1))
  mark_the_rest(edit comparison)

  // Only now can it be seen whether the right showings were set aside.
  on_trial = (previews.scenes_on_trial(guesses.0), previews.scenes_on_trial(guesses.1))
  var again = originals.corrected(comparison, on_trial) else return comparison
  mark_the_rest(edit again)
  again
}

fn mark_the_rest(edit comparison: Comparison) {
  runs = pairs.mark(edit comparison)
  for side in Side.all { repeats.mark_short(edit comparison, side) }
  pairs.mark_leftovers(edit comparison, runs)
}

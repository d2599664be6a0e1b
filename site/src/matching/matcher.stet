// Compares two editions by the rhythm of their shots.
import ../comparison { Comparison }
import ../edition { Edition }
import ./filling
import ./originals
import ./pairs
import ./partial
import ./previews { Survey }
import ./repeats

pub fn compare(take theirs: Edition, take mine: Edition) -> Comparison {
  claim result.theirs.listed == theirs and result.mine.listed == mine

  partial.added_to(compare_whole_shots(theirs, mine))
}

pub fn compare_whole_shots(take theirs: Edition, take mine: Edition) -> Comparison {
  claim result.theirs.listed == theirs and result.mine.listed == mine

  blank = Comparison(theirs, mine)
  (their_survey, my_survey) =
    (previews.survey(blank.theirs.edition), previews.survey(blank.mine.edition))
  guessed = compare_with(blank, their_survey, my_survey)

  // If a guess at a preview isn't borne out, the editions are compared again without it.
  (their_rest, my_rest) =
    (their_survey.borne_out(guessed, :theirs), my_survey.borne_out(guessed, :mine))
  if their_rest.previews() == their_survey.previews()
      and my_rest.previews() == my_survey.previews() {
    return guessed
  }

  compare_with(Comparison(guessed.theirs.listed, guessed.mine.listed), their_rest, my_rest)
}

// Repeats are set aside first, so that a scene is paired with the scene and not with a recap of it.
fn compare_with(take comparison: Comparison, theirs: Survey, mine: Survey) -> Comparison {
  repeats.mark_long(edit comparison, :theirs, theirs)
  repeats.mark_long(edit comparison, :mine, mine)
  mark_the_rest(edit comparison, theirs, mine)

  // Only now can it be seen whether the right showings were set aside.
  var again = originals.corrected(comparison, theirs.previewed_scenes(), mine.previewed_scenes())
    else return comparison
  mark_the_rest(edit again, theirs, mine)
  again
}

fn mark_the_rest(edit comparison: Comparison, theirs: Survey, mine: Survey) {
  runs = pairs.mark(edit comparison, theirs.shots, mine.shots)
  repeats.mark_short(edit comparison, :theirs, theirs.shots)
  repeats.mark_short(edit comparison, :mine, mine.shots)
  filling.fill_leftovers(edit comparison, runs)
}

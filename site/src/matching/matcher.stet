// Compares two editions by the rhythm of their shots.
import ../comparison { Comparison }
import ../edition { Edition }
import ./filling
import ./originals
import ./pairs
import ./partial
import ./previews { Survey }
import ./repeats

pub fn compare(take theirs: Edition, take mine: Edition) -> Comparison {
  claim result.theirs.listed == theirs and result.mine.listed == mine

  partial.added_to(compare_whole_shots(theirs, mine))
}

pub fn compare_whole_shots(take theirs: Edition, take mine: Edition) -> Comparison {
  claim result.theirs.listed == theirs and result.mine.listed == mine

  blank = Comparison(theirs, mine)
  (their_survey, my_survey) =
    (previews.survey(blank.theirs.edition), previews.survey(blank.mine.edition))
  trial = compare_with(blank, their_survey, my_survey)

  // If an early clip wasn't a preview's after all, the editions are compared again without it.
  (their_rest, my_rest) =
    (their_survey.borne_out(trial, :theirs), my_survey.borne_out(trial, :mine))
  if their_rest.previews() == their_survey.previews()
      and my_rest.previews() == my_survey.previews() {
    return trial
  }

  compare_with(Comparison(trial.theirs.listed, trial.mine.listed), their_rest, my_rest)
}

// Repeats are set aside first, so that a scene is paired with the scene and not with a recap of it.
fn compare_with(take comparison: Comparison, theirs: Survey, mine: Survey) -> Comparison {
  repeats.mark_long(edit comparison, :theirs, theirs)
  repeats.mark_long(edit comparison, :mine, mine)
  mark_the_rest(edit comparison, theirs, mine)

  // Only now can it be seen whether the right showings were set aside.
  var again = originals.corrected(comparison, theirs.scenes_on_trial(), mine.scenes_on_trial())
    else return comparison
  mark_the_rest(edit again, theirs, mine)
  again
}

fn mark_the_rest(edit comparison: Comparison, theirs: Survey, mine: Survey) {
  runs = pairs.mark(edit comparison, theirs.shots, mine.shots)
  repeats.mark_short(edit comparison, :theirs, theirs.shots)
  repeats.mark_short(edit comparison, :mine, mine.shots)
  filling.fill_leftovers(edit comparison, runs)
}

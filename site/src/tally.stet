// Adds up an edition's shots by their class. A shot that's partly shared counts once, as matched,
// though the time that its remainder takes is unmatched.
import ./comparison { Classed, has_a_match, is_all_unmatched }

pub data Amount { shots: Int = 0, time: Int = 0 }

pub data Tally { matched: Amount, repeated: Amount, unmatched: Amount }

pub fn of(classed: Classed) -> Tally {
  spec shots = range_list(0, classed.listed.shot_count())

  // Every shot, and every millisecond, is counted exactly once.
  claim result.matched.shots + result.repeated.shots + result.unmatched.shots
    == classed.listed.shot_count()
  claim result.matched.time + result.repeated.time + result.unmatched.time
    == classed.listed.length()
  claim result.matched.shots == shots.count(shot => has_a_match(classed, shot))
  claim result.matched.time
    == range_list(0, classed.classes.size).sum(shot => matched_time(classed, shot))

  // Only unmatched shots are material that the other edition lacks, so a recap never is.
  claim result.unmatched.shots == shots.count(shot => is_all_unmatched(classed, shot))
  claim result.unmatched.time
    == range_list(0, classed.classes.size).sum(shot => unmatched_time(classed, shot))

  var matched = Amount {}, repeated = Amount {}, unmatched = Amount {}
  for shot in 0..classed.listed.shot_count() {
    match classed.class_of(shot) {
      :matched(_) => matched.shots += 1
      :repeated(_) => repeated.shots += 1
      :unmatched => unmatched.shots += 1
    }
  }

  for piece, class in classed.classes {
    invariant matched.time + repeated.time + unmatched.time == classed.edition.cuts[piece]

    length = classed.edition.shot_length(piece)
    match class {
      :matched(_) => matched.time += length
      :repeated(_) => repeated.time += length
      :unmatched => unmatched.time += length
    }
  }

  Tally { matched, repeated, unmatched }
}

spec fn matched_time(classed: Classed, shot: Int) -> Int {
  if classed.classes.get(shot) is some(:matched(_)) { classed.edition.shot_length(shot) } else { 0 }
}

spec fn unmatched_time(classed: Classed, shot: Int) -> Int {
  if classed.classes.get(shot) is some(:unmatched) { classed.edition.shot_length(shot) } else { 0 }
}

// How much of the shots from `from` up to `to` the other edition lacks.
pub spec fn unmatched_in(classed: Classed, from: Int, to: Int) -> Int {
  range_list(from, to).sum(shot => unmatched_time(classed, shot))
}

pub proof fn all_or_nothing(classed: Classed, from: Int, to: Int) {
  require 0 <= from <= to <= classed.classes.size
  claim if every shot in from..to { classed.classes[shot] == :unmatched } {
    unmatched_in(classed, from, to) == classed.edition.cuts[to] - classed.edition.cuts[from]
  }

  claim if every shot in from..to { classed.classes[shot] != :unmatched } {
    unmatched_in(classed, from, to) == 0
  }

  if from < to { all_or_nothing(classed, from, to - 1) }
}

// Pairs the shots beside the runs that pairs.stet has found. A *pocket* is what each edition has
// beside a run, as far as its next matched shot. `here` is in your edition and `there` is in your
// friends'.
import ../comparison { Class, Comparison }
import ../edition { Span }
import ../span_pair { Direction, SpanPair }
import ./divided_shots { most_in_pocket, most_pieces, same_footage }
import ./evenness
import ./evidence { evidence_needed }
import ./free_shots { FreeShots }
import ./pairs
import ./repeats
import ./rhythm { Rhythm }
import ./run { Run }
import ./scan
import ./search

// How many shots beside a run to search for the fragments that a heavy trim leaves.
const pocket_reach = 120
const pocket_margin = 4.0

type Filled =
  | as_a_whole
  | with_run(Run)  // This leaves a smaller pocket on each side of it.
  | not_at_all

// Fills the pockets on both sides of each run. A run that it finds joins the end of `runs`, and has
// its own filled in turn.
pub fn fill_all(edit comparison: Comparison, here: Rhythm, there: Rhythm, edit runs: List<Run>) {
  var next = 0
  while runs.get(next) is some(known) {
    before = fill_before(edit comparison, here, there, known)
    after = fill(edit comparison, here, there, known, :later)
    if before is :with_run(found) { runs.push(found) }
    if after is :with_run(found) { runs.push(found) }
    next += 1
  }
}

// If a cliffhanger leads into the run, the ending that it recalls may play at another speed.
fn fill_before(edit comparison: Comparison, here: Rhythm, there: Rhythm, known: Run) -> Filled {
  filled = fill(edit comparison, here, there, known, :earlier)
  if filled is not :not_at_all { return filled }
  change = repeats.speeds_at_end(comparison.theirs, known.there - 1, :later)[0]
    / repeats.speeds_at_end(comparison.mine, known.here - 1, :later)[0]
  if change == 1.0 or not scan.is_slight(known.speed * change) { return :not_at_all }
  fill(edit comparison, here, there, Run { ..known, speed: known.speed * change }, :earlier)
}

// A pocket may be the same footage with other cuts. If it isn't, it may have a run in it, or an
// even scene, and the longer of those is paired.
fn fill(
  edit comparison: Comparison,
  here: Rhythm,
  there: Rhythm,
  known: Run,
  direction: Direction,
) -> Filled {
  pocket = pocket_beside(comparison, known, direction, pocket_reach)
  if pair_as_a_whole(edit comparison, here.free, there.free, pocket, known.speed) {
    return :as_a_whole
  }

  convincing = best_run_in(here, there, pocket, known.speed)
  wider = pocket_beside(comparison, known, direction, evenness.reach)
  even = evenness.scene_in(here, there, wider, known.speed)
  run = [convincing, even].filter_map(it => it).max_by(it => it.count) else return :not_at_all
  pairs.pair_run(edit comparison, run)

  // One that's too fast to be paired would be found again and again.
  if pairs.is_paired(comparison, run, run.count / 2) { :with_run(run) } else { :not_at_all }
}

// A pocket is a small place to search, so a shot or two can be evidence enough.
fn best_run_in(here: Rhythm, there: Rhythm, pocket: SpanPair, speed: F64) -> Run? {
  found = search.every_run(here, there, pocket, speed)
  needed = evidence_needed(found.tries, margin: pocket_margin)
  found.runs.filter(it => it.evidence >= needed).max_by(it => it.evidence)
}

// Pairs the divided shots beside each run that only show as the same footage once all else is
// classed.
pub fn fill_leftovers(edit comparison: Comparison, runs: [Run]) {
  (here, there) = (FreeShots.unmatched(comparison.mine), FreeShots.unmatched(comparison.theirs))
  for run in runs {
    for direction in Direction.all {
      pocket = pocket_beside(comparison, run, direction, pocket_reach)
      if pair_as_a_whole(edit comparison, here, there, pocket, run.speed) { continue }

      // The divided shots may end at a repeat, with more of the pocket beyond it.
      nearest = run.spans().beside(
        direction,
        here.count_beside(run.spans().here, direction, most_in_pocket + 1),
        there.count_beside(run.spans().there, direction, most_in_pocket + 1),
      )
      pair_as_a_whole(edit comparison, here, there, nearest, run.speed)
    }
  }
}

// Pairs a pocket's shots as a whole, if they're the same footage with other cuts.
fn pair_as_a_whole(
  edit comparison: Comparison,
  here: FreeShots,
  there: FreeShots,
  pocket: SpanPair,
  speed: F64,
) -> ignorable Bool {
  // A recap or the titles may come beside the footage, in either edition.
  footage = SpanPair { here: here.trimmed(pocket.here), there: there.trimmed(pocket.there) }
  most_shots = if is_enclosed(comparison, pocket) { most_in_pocket } else { most_pieces }
  same_footage(here, there, footage, speed, most_shots: most_shots) is not none
    and comparison.pair(footage.there, footage.here)
}

// A pocket is *enclosed* if it lies between the same two matches in both editions.
fn is_enclosed(comparison: Comparison, pocket: SpanPair) -> Bool {
  comparison.mine.classes.get(pocket.here.from - 1) is some(:matched(before))
    and comparison.mine.classes.get(pocket.here.to) is some(:matched(after))
    and pocket.there == Span { from: before.there.to, to: after.there.from }
}

fn pocket_beside(comparison: Comparison, run: Run, direction: Direction, reach: Int) -> SpanPair {
  (mine, theirs) = (comparison.mine.classes, comparison.theirs.classes)
  if direction == :earlier {
    return SpanPair {
      here: open_before(mine, run.here, reach),
      there: open_before(theirs, run.there, reach),
    }
  }

  SpanPair {
    here: open_from(mine, run.here + run.count, reach),
    there: open_from(theirs, run.there + run.count, reach),
  }
}

// The shots before `to`, back as far as a matched one.
fn open_before(classes: [Class], to: Int, reach: Int) -> Span {
  var from = to
  while from > max(0, to - reach) and classes[from - 1] is not :matched(_) { from -= 1 }
  Span { from, to }
}

// The shots from `from`, up as far as a matched one.
fn open_from(classes: [Class], from: Int, reach: Int) -> Span {
  var to = from
  while to < min(classes.size, from + reach) and classes[to] is not :matched(_) { to += 1 }
  Span { from, to }
}

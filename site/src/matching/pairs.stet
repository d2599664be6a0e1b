// Pairs the shots that both editions have. In every Run and SpanPair in this file, `here` is in
// your edition and `there` is in your friends'.
import ../comparison { Class, Comparison }
import ../edition { Span }
import ../span_pair { Direction, SpanPair }
import ./divided_shots { most_in_pocket, most_pieces, same_footage }
import ./evenness
import ./evidence { evidence_needed }
import ./fit { Fit, fits }
import ./free_shots { FreeShots }
import ./repeats
import ./rhythm { Rhythm }
import ./run { Run }
import ./scan
import ./search

// Any recap that's longer than this has already been set aside.
const head_size = 8

// How many shots beside a run to search for the fragments that a heavy trim leaves.
const pocket_reach = 120
const pocket_margin = 4.0

// Returns the runs that it paired.
pub fn mark(edit comparison: Comparison, theirs: Rhythm, mine: Rhythm) -> List<Run> {
  here = mine.only(FreeShots.unmatched(comparison.mine))
  there = theirs.only(FreeShots.unmatched(comparison.theirs))
  candidates =
    scan.shared_runs(here, there).map(run => evenness.without_even_ends(here, there, run))

  // Where two runs want the same shot, the more convincing one gets it.
  var free_here = copy here.free, free_there = copy there.free
  for run in candidates.sorted_by(run => -run.evidence) {
    if is_outdone(run, free_here, free_there) { continue }
    pair_run(edit comparison, core_of(here, there, run))
    free_here.leave_out(run.spans().here)
    free_there.leave_out(run.spans().there)
  }

  var runs = candidates.filter_map(run => paired_slice(comparison, core_of(here, there, run)))
  extend_all(edit comparison, edit runs, :loose)

  // In a coarse run a rough fit is only rounding. Left in a pocket, it could hide a very short shot
  // that was dropped.
  var coarse = runs.filter(run => run.is_coarse(here, there))
  extend_all(edit comparison, edit coarse, :rough)
  runs = coarse + runs.filter(run => not run.is_coarse(here, there))

  var next = 0
  while runs.get(next) is some(run) {
    before = fill_before(edit comparison, here, there, run)
    after = fill(edit comparison, here, there, run, :later)
    runs.extend([before, after].filter_map(found => found))
    next += 1
  }

  // Elsewhere a rough fit comes last, so that it takes no shot that has a better partner.
  extend_all(edit comparison, edit runs, :rough)

  // Now and then the shot beside a recap fits it by chance, and is taken for part of it.
  extend_all(edit comparison, edit runs, :rough, takes_repeats: true)
  runs
}

// Pairs the divided shots beside each run that only show as the same footage once all else is
// classed.
pub fn mark_leftovers(edit comparison: Comparison, runs: [Run]) {
  (here, there) = (FreeShots.unmatched(comparison.mine), FreeShots.unmatched(comparison.theirs))
  for run in runs {
    for direction in Direction.all {
      pocket = pocket_beside(comparison, run, direction, pocket_reach)
      if pair_as_a_whole(edit comparison, here, there, pocket, run.speed) { continue }

      // The divided shots may end at a repeat, with more of the pocket beyond it.
      nearest = run.spans().beside(
        direction,
        here.count_beside(run.spans().here, direction, most_in_pocket + 1),
        there.count_beside(run.spans().there, direction, most_in_pocket + 1),
      )
      pair_as_a_whole(edit comparison, here, there, nearest, run.speed)
    }
  }
}

// Leaves out the ends that another run may have a better right to. The first few shots may be a
// short recap of how another run ends, and a last shot that fits only loosely is often chance,
// unless the lists are timed so coarsely that many do.
fn core_of(here: Rhythm, there: Rhythm, run: Run) -> Run {
  head = min(head_size, run.count / 2)
  last = run.count - 1
  is_sure = run.fit(here, there, last) == :close or run.is_coarse(here, there)
  run.slice(head, if is_sure { run.count } else { last })
}

// Whether better runs cover most of this one, and leave only a few shots free. It's then likely to
// be a short recap, and those shots to be divided in the scene itself.
fn is_outdone(run: Run, here: FreeShots, there: FreeShots) -> Bool {
  free = min(here.count_in(run.spans().here), there.count_in(run.spans().there))
  free <= head_size and 2 * free < run.count
}

fn pair_run(edit comparison: Comparison, run: Run) {
  for step in 0..run.count {
    comparison.pair(Span.single(run.there + step), Span.single(run.here + step))
  }
}

// What's left of a run around its middle, once others have taken their shots.
fn paired_slice(comparison: Comparison, run: Run) -> Run? {
  var from = run.count / 2, to = from
  while is_paired(comparison, run, to) { to += 1 }
  if to == from { return none }
  while is_paired(comparison, run, from - 1) { from -= 1 }
  run.slice(from, to)
}

fn is_paired(comparison: Comparison, run: Run, step: Int) -> Bool {
  comparison.mine.classes.get(run.here + step) is some(:matched(twin))
    and twin.there.has(run.there + step)
}

// Grows the runs for as long as their shots fit, first backward and then forward.
fn extend_all(
  edit comparison: Comparison,
  edit runs: [Run],
  fit: Fit,
  takes_repeats: Bool = false,
) {
  for edit run in runs {
    while pair_next(edit comparison, run, :earlier, fit, takes_repeats) is some(count) {
      run = run.slice(-count, run.count)
    }
  }

  for edit run in runs {
    while pair_next(edit comparison, run, :later, fit, takes_repeats) is some(count) {
      run.count += count
    }
  }
}

// Pairs the next shots beside a run, and returns how many. That's one, unless it's part of a repeat
// of several, which is taken only if they all fit.
fn pair_next(
  edit comparison: Comparison,
  run: Run,
  direction: Direction,
  fit: Fit,
  takes_repeats: Bool,
) -> Int? {
  nearest = run.spans().beside(direction, 1, 1)
  count = max(
    comparison.mine.classed_with(nearest.here.from).size(),
    comparison.theirs.classed_with(nearest.there.from).size(),
  )
  next = run.spans().beside(direction, count, count)
  for here in next.here.from..next.here.to {
    if not can_pair(comparison, run, here - run.here, fit, takes_repeats) { return none }
  }

  if comparison.pair(next.there, next.here) { count } else { none }
}

// Whether the shots that are `step` from a run's start are free, and fit.
fn can_pair(comparison: Comparison, run: Run, step: Int, fit: Fit, takes_repeats: Bool) -> Bool {
  (here, there) = (run.here + step, run.there + step)
  is_free = match (comparison.mine.classes.get(here), comparison.theirs.classes.get(there)) {
    (some(:unmatched), some(:unmatched)) => true
    (some(:unmatched), some(:repeated(_))) | (some(:repeated(_)), some(:unmatched)) => takes_repeats
    else => false
  }

  if not is_free { return false }
  my_length = F64(comparison.mine.edition.shot_length(here))
  their_length = F64(comparison.theirs.edition.shot_length(there))
  fits(my_length, their_length, run.speed, fit: fit)
}

fn pocket_beside(comparison: Comparison, run: Run, direction: Direction, reach: Int) -> SpanPair {
  (mine, theirs) = (comparison.mine.classes, comparison.theirs.classes)
  if direction == :earlier {
    return SpanPair {
      here: open_before(mine, run.here, reach),
      there: open_before(theirs, run.there, reach),
    }
  }

  SpanPair {
    here: open_from(mine, run.here + run.count, reach),
    there: open_from(theirs, run.there + run.count, reach),
  }
}

// The shots before `to`, back as far as a matched one.
fn open_before(classes: [Class], to: Int, reach: Int) -> Span {
  var from = to
  while from > max(0, to - reach) and classes[from - 1] is not :matched(_) { from -= 1 }
  Span { from, to }
}

// The shots from `from`, up as far as a matched one.
fn open_from(classes: [Class], from: Int, reach: Int) -> Span {
  var to = from
  while to < min(classes.size, from + reach) and classes[to] is not :matched(_) { to += 1 }
  Span { from, to }
}

// If a cliffhanger leads into the run, the ending that it recalls may play at another speed.
fn fill_before(edit comparison: Comparison, here: Rhythm, there: Rhythm, run: Run) -> Run? {
  found = fill(edit comparison, here, there, run, :earlier)
  change = repeats.speeds_at_end(comparison.theirs, run.there - 1, :later)[0]
    / repeats.speeds_at_end(comparison.mine, run.here - 1, :later)[0]
  if found is not none or change == 1.0 or not scan.is_slight(run.speed * change) { return found }
  fill(edit comparison, here, there, Run { ..run, speed: run.speed * change }, :earlier)
}

// A pocket beside a known run is a small place to search, so a shot or two can be evidence enough.
// Returns the run that it found there, which has pockets of its own.
fn fill(
  edit comparison: Comparison,
  here: Rhythm,
  there: Rhythm,
  known: Run,
  direction: Direction,
) -> Run? {
  pocket = pocket_beside(comparison, known, direction, pocket_reach)
  if pair_as_a_whole(edit comparison, here.free, there.free, pocket, known.speed) { return none }

  found = search.every_run(here, there, pocket, known.speed)
  needed = evidence_needed(found.tries, margin: pocket_margin)
  convincing = found.runs.filter(it => it.evidence >= needed).max_by(it => it.evidence)
  even = evenness.scene_in(
    here,
    there,
    pocket_beside(comparison, known, direction, evenness.reach),
    known.speed,
  )
  run = try [convincing, even].filter_map(it => it).max_by(it => it.count)
  pair_run(edit comparison, run)

  // One that's too fast to be paired would be found again and again.
  if is_paired(comparison, run, run.count / 2) { run } else { none }
}

// Pairs a pocket's shots as a whole, if they're the same footage with other cuts.
fn pair_as_a_whole(
  edit comparison: Comparison,
  here: FreeShots,
  there: FreeShots,
  pocket: SpanPair,
  speed: F64,
) -> ignorable Bool {
  // A recap or the titles may come beside the footage, in either edition.
  footage = SpanPair { here: here.trimmed(pocket.here), there: there.trimmed(pocket.there) }
  most_shots = if is_enclosed(comparison, pocket) { most_in_pocket } else { most_pieces }

  same_footage(here, there, footage, speed, most_shots: most_shots) is not none
    and comparison.pair(footage.there, footage.here)
}

// Whether the pocket lies between the same two matches in both editions.
fn is_enclosed(comparison: Comparison, pocket: SpanPair) -> Bool {
  comparison.mine.classes.get(pocket.here.from - 1) is some(:matched(before))
    and comparison.mine.classes.get(pocket.here.to) is some(:matched(after))
    and pocket.there == Span { from: before.there.to, to: after.there.from }
}

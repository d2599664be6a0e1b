// Pairs the shots that both editions have. In every Run and SpanPair in this file, `here` is in
// your edition and `there` is in your friends'.
import ../comparison { Comparison }
import ../edition { Span }
import ../span_pair { Direction }
import ./evenness
import ./filling
import ./fit { Fit, fits }
import ./free_shots { FreeShots }
import ./rhythm { Rhythm }
import ./run { Run }
import ./scan

// Any recap that's longer than this has already been set aside.
const head_size = 8

// What a run may take as it grows: how well a shot has to fit, and whether it may be in a repeat.
table Growth   | fit: Fit | takes_repeats: Bool {
  loose        | :loose   | false
  rough        | :rough   | false
  into_repeats | :rough   | true
}

// A shot that's paired stays so. So the surest passes come first, and in each, the runs that come
// first in `runs` have first choice. Returns the runs that it paired, in that order.
pub fn mark(edit comparison: Comparison, theirs: Rhythm, mine: Rhythm) -> List<Run> {
  here = mine.only(FreeShots.unmatched(comparison.mine))
  there = theirs.only(FreeShots.unmatched(comparison.theirs))
  var runs = pair_long_runs(edit comparison, here, there)
  grow(edit comparison, edit runs, :loose)
  runs = grow_coarse(edit comparison, here, there, runs)
  filling.fill_all(edit comparison, here, there, edit runs)

  // In a finely timed run a rough fit comes last, so that it takes no shot with a better partner.
  grow(edit comparison, edit runs, :rough)

  // Now and then the shot beside a recap fits it by chance, and is taken for part of it.
  grow(edit comparison, edit runs, :into_repeats)
  runs
}

// Pairs the cores of the runs that can be recognized anywhere, and returns them in your edition's
// order. Where two want the same shot, the more convincing one gets it.
fn pair_long_runs(edit comparison: Comparison, here: Rhythm, there: Rhythm) -> List<Run> {
  candidates =
    scan.shared_runs(here, there).map(run => evenness.without_even_ends(here, there, run))
  var free_here = copy here.free, free_there = copy there.free
  for run in candidates.sorted_by(run => -run.evidence) {
    if is_outdone(run, free_here, free_there) { continue }
    pair_run(edit comparison, core_of(here, there, run))
    free_here.leave_out(run.spans().here)
    free_there.leave_out(run.spans().there)
  }

  candidates.filter_map(run => paired_slice(comparison, core_of(here, there, run)))
}

// Leaves out the ends that another run may have a better right to. The first few shots may be a
// short recap of how another run ends, and a last shot that fits only loosely is often chance,
// unless the lists are timed so coarsely that many do.
fn core_of(here: Rhythm, there: Rhythm, run: Run) -> Run {
  head = min(head_size, run.count / 2)
  last = run.count - 1
  is_sure = run.fit(here, there, last) == :close or run.is_coarse(here, there)
  run.slice(head, if is_sure { run.count } else { last })
}

// Whether better runs cover most of this one, and leave only a few shots free. It's then likely to
// be a short recap, and those shots to be divided in the scene itself.
fn is_outdone(run: Run, here: FreeShots, there: FreeShots) -> Bool {
  free = min(here.count_in(run.spans().here), there.count_in(run.spans().there))
  free <= head_size and 2 * free < run.count
}

pub fn pair_run(edit comparison: Comparison, run: Run) {
  for step in 0..run.count {
    comparison.pair(Span.single(run.there + step), Span.single(run.here + step))
  }
}

// What's left of a run around its middle, once others have taken their shots.
fn paired_slice(comparison: Comparison, run: Run) -> Run? {
  var from = run.count / 2, to = from
  while is_paired(comparison, run, to) { to += 1 }
  if to == from { return none }
  while is_paired(comparison, run, from - 1) { from -= 1 }
  run.slice(from, to)
}

pub fn is_paired(comparison: Comparison, run: Run, step: Int) -> Bool {
  comparison.mine.classes.get(run.here + step) is some(:matched(twin))
    and twin.there.has(run.there + step)
}

// In a coarse run a rough fit is only rounding. Left in a pocket, it could hide a very short shot
// that was dropped, so these runs take theirs before any pocket is filled.
//
// Returns all the runs, with the coarse ones first. That order changes answers: a pocket between
// two runs is filled at the speed of whichever comes first.
fn grow_coarse(edit comparison: Comparison, here: Rhythm, there: Rhythm, runs: [Run]) -> List<Run> {
  var coarse = runs.filter(run => run.is_coarse(here, there))
  grow(edit comparison, edit coarse, :rough)
  coarse + runs.filter(run => not run.is_coarse(here, there))
}

// Grows the runs for as long as their shots fit, first all backward and then all forward.
fn grow(edit comparison: Comparison, edit runs: [Run], growth: Growth) {
  for edit run in runs {
    while pair_next(edit comparison, run, :earlier, growth) is some(count) {
      run = run.slice(-count, run.count)
    }
  }

  for edit run in runs {
    while pair_next(edit comparison, run, :later, growth) is some(count) { run.count += count }
  }
}

// Pairs the next shots beside a run, and returns how many. That's one, unless it's part of a repeat
// of several, which is taken only if they all fit.
fn pair_next(edit comparison: Comparison, run: Run, direction: Direction, growth: Growth) -> Int? {
  nearest = run.spans().beside(direction, 1, 1)
  count = max(
    comparison.mine.classed_with(nearest.here.from).size(),
    comparison.theirs.classed_with(nearest.there.from).size(),
  )
  next = run.spans().beside(direction, count, count)
  for here in next.here.from..next.here.to {
    if not can_pair(comparison, run, here - run.here, growth) { return none }
  }

  if comparison.pair(next.there, next.here) { count } else { none }
}

// Whether the shots that are `step` from a run's start are free, and fit.
fn can_pair(comparison: Comparison, run: Run, step: Int, growth: Growth) -> Bool {
  (here, there) = (run.here + step, run.there + step)
  is_free = match (comparison.mine.classes.get(here), comparison.theirs.classes.get(there)) {
    (some(:unmatched), some(:unmatched)) => true
    (some(:unmatched), some(:repeated(_))) | (some(:repeated(_)), some(:unmatched)) =>
      growth.takes_repeats
    else => false
  }

  if not is_free { return false }
  my_length = F64(comparison.mine.edition.shot_length(here))
  their_length = F64(comparison.theirs.edition.shot_length(there))
  fits(my_length, their_length, run.speed, fit: growth.fit)
}

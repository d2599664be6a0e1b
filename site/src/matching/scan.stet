// Finds the long runs that two whole lists share, without trying every pair of shots.
//
// Three shots in a row make a *seed*. The ratios between their lengths don't change with the speed,
// so an index of those ratios finds the few places where a run might be.
import ../comparison { most_speedup, slack }
import ../edition { Span }
import ../span_pair { SpanPair }
import ./clips { Clip }
import ./evidence { evidence_needed }
import ./fit { Fit, fits }
import ./free_shots { FreeShots }
import ./rhythm { Rhythm }
import ./run { Run }
import ./search

const seed_size = 3

// Ratios are sorted into bins that are 6% wide.
const bins = 128
const bin_width = 0.06

// The coarsest that a list may be timed, in milliseconds.
const tenth = 100.0

// A seed that's commoner than this says little, and trying every copy of it would take too long.
const most_copies = 150

// Being free to choose the speed makes a chance likeness about 2^5 times as easy to find.
const cost_of_any_speed = 5.0

// What it takes for a repeat to go on past a divided shot, and claim footage that may be new.
const least_gain = 8.0

// A run's speed usually settles after two or three.
const most_measurements = 6

// A measured speed is never exact, so it may come out a little over the most that's allowed.
const top_speed = 1.002 + F64(most_speedup) / 100.0

// A few shots are often like some others at some speed. So a repeat at another speed needs this
// many in a row, and this many in all if it could be anywhere, however short the list is.
const fewest_in_run = 4
const fewest_anywhere = 6

// Only an even rhythm gives a run that's longer than this, and still unconvincing.
const most_chance_shots = 24

// Returns runs in the order of `here`, at any slight change of speed.
pub fn shared_runs(here: Rhythm, there: Rhythm) -> List<Run> {
  needed = evidence_needed(here.all().size() * there.all().size()) + cost_of_any_speed
  runs_in(here, there, SpanPair { here: here.all(), there: there.all() })
    .filter(run => run.evidence >= needed)
}

// The runs in a small area that could be repeats at another speed.
pub fn repeats_at_any_speed(here: Rhythm, there: Rhythm, area: SpanPair) -> List<Run> {
  if here.free.count_in(area.here) < fewest_in_run { return [] }
  runs_in(here, there, area).filter_map(run => as_repeat(here, there, run))
}

// The longest run that each seed leads to, however little evidence it has.
fn runs_in(here: Rhythm, there: Rhythm, area: SpanPair) -> List<Run> {
  index = Index(there.free, area.there)
  var runs = List<Run>(), i = area.here.from
  while i + seed_size <= area.here.to {
    var best: Run? = none
    index.for_each_like(here.free, i, j => {
      if at_any_speed(here, there, area, i, j) is some(run) { keep_longer(edit best, run) }
    })

    if best is some(run) { runs.push(run) }
    i = next_seed(i, best)
  }

  runs
}

// A run that was free to choose its speed pays for that, so that it can be weighed against one that
// wasn't. If only its ends call for another speed, they're chance.
fn as_repeat(here: Rhythm, there: Rhythm, run: Run) -> Run? {
  if run.count < fewest_in_run { return none }
  ends = min(2, run.count / 4)
  middle = run.slice(ends, run.count - ends).spans()
  (near, far) = (here.free.total(middle.here), there.free.total(middle.there))
  if (far - near).abs() - (far - near * run.speed).abs() <= F64(Fit.close.within) { return none }

  // Half the change of speed leaves chance half the room.
  share = (run.speed.ln() / top_speed.ln()).abs()
  Run { ..run, evidence: run.evidence - cost_of_any_speed - max(share, 0.125).log2() }
}

// Returns the clips that show earlier shots again, in order. Each points to a first showing.
pub fn repeated_clips(take shots: Rhythm) -> List<Clip> {
  count = shots.all().size()
  needed = evidence_needed(count * count / 2)
  index = Index(shots.free, shots.all())
  everywhere = SpanPair { here: shots.all(), there: shots.all() }
  var found = List<Clip>(), i = 0
  while i + seed_size <= count {
    // A chance run at another speed mustn't hide a short one at the same speed, so both are kept.
    var same: Run? = none, other: Run? = none
    index.for_each_like(shots.free, i, j => {
      if j + seed_size > i or not is_about_as_long(shots.free, i, j) { return }
      if repeat_of(shots, i, j) is some(run) { keep_longer(edit same, run) }
      if repeat_at_any_speed(shots, i, j) is some(run) { keep_longer(edit other, run) }
    })

    best = [same, other]
      .filter_map(run => run)
      .map(run => clips.around(shots, shots, everywhere, run, least_gain))
      .filter(clip => clip.speed == 1.0 or clip.spans.size() >= fewest_anywhere)
    if best.max_by(it => it.evidence) is some(clip) and clip.evidence >= needed {
      shots.free.leave_out(clip.spans.here)
      found.push(clip)
    }

    is_long = other is some(run) and run.count > most_chance_shots
    i = max(next_seed(i, same), next_seed(i, if is_long { other } else { none }))
  }

  found
}

// Even an unconvincing run is stepped over, or an even rhythm would be followed from every shot.
fn next_seed(i: Int, best: Run?) -> Int {
  if best is some(run) { max(i, run.here + run.count - seed_size) + 1 } else { i + 1 }
}

// Most seeds with the right ratios are far too long or too short.
fn is_about_as_long(shots: FreeShots, i: Int, j: Int) -> Bool {
  (a, b) = (shots.lengths[i], shots.lengths[j])
  max(a, b) - F64(slack) <= top_speed * min(a, b)
}

// The two showings can't overlap, so the first has to end before the second begins.
fn repeat_of(shots: Rhythm, i: Int, j: Int) -> Run? {
  if not seeds_fit(shots.free, shots.free, i, j, 1.0) { return none }
  area = SpanPair { here: shots.all(), there: Span { from: 0, to: i } }
  run = search.follow(shots, shots, area, (i, j), 1.0)
  Run { ..run, count: min(run.count, i - j) }
}

fn repeat_at_any_speed(shots: Rhythm, i: Int, j: Int) -> Run? {
  if not could_repeat(shots.free, i, j) { return none }
  area = SpanPair { here: shots.all(), there: Span { from: 0, to: i } }
  run = try at_any_speed(shots, shots, area, i, j)
  as_repeat(shots, shots, Run { ..run, count: min(run.count, i - j) })
}

// Many seeds fit at some speed, but few go on to a fourth shot, and this rules them out quickly.
fn could_repeat(shots: FreeShots, i: Int, j: Int) -> Bool {
  here = shots.lengths.get(i + seed_size) else return false
  speed = (shots.lengths[j] + shots.lengths[j + 1] + shots.lengths[j + 2])
    / (shots.lengths[i] + shots.lengths[i + 1] + shots.lengths[i + 2])
  fits(here, shots.lengths[j + seed_size], speed)
}

pub fn is_slight(speed: F64) -> Bool { max(speed, 1.0 / speed) <= top_speed }

// Guesses the speed from the seed, and then measures it again over the run, until it settles.
fn at_any_speed(here: Rhythm, there: Rhythm, area: SpanPair, i: Int, j: Int) -> Run? {
  var speed = there.free.total(Span { from: j, to: j + seed_size })
    / here.free.total(Span { from: i, to: i + seed_size })
  if not seeds_fit(here.free, there.free, i, j, speed) { return none }

  var run: Run? = none
  for _ in 0..most_measurements {
    if not is_slight(speed) { return none }
    next = search.follow(here, there, area, (i, j), speed)
    if next.count < seed_size { return none }
    (run, speed) = (next, next.measured_speed(here, there))
    if speed == next.speed { break }
  }

  run
}

fn seeds_fit(here: FreeShots, there: FreeShots, i: Int, j: Int, speed: F64) -> Bool {
  for step in 0..seed_size {
    if not fits(here.lengths[i + step], there.lengths[j + step], speed, fit: :loose) {
      return false
    }
  }

  true
}

// For each pair of bins, where the seeds with those ratios start.
type Index { places: Map<Int, List<Int>> }

fn Index.new(shots: FreeShots, span: Span) -> Index {
  var places = Map<Int, List<Int>>()
  for i in span.from..=span.to - seed_size {
    (first, second) = ratios(shots, i) else continue
    edit copies = places.get_or_insert(bin_of(first) * bins + bin_of(second), [])
    if copies.size < most_copies { copies.push(i) }
  }

  Index { places }
}

// Calls `visit` with each place that has a seed like the one at `i`.
fn Index.for_each_like(self, shots: FreeShots, i: Int, visit: fn(Int)) {
  (first, second) = ratios(shots, i) else return

  // Rounding can push a ratio out of its bin, so this looks in the two nearest, and further for
  // short shots. It looks no further for a common seed, which would take too long.
  is_common =
    @places.get(bin_of(first) * bins + bin_of(second)) is some(own) and own.size > most_copies / 5
  (rows, columns) = if is_common { (0.5, 0.5) } else { (blur(shots, i), blur(shots, i + 1)) }
  for row in bin_of(first - rows)..=bin_of(first + rows) {
    for column in bin_of(second - columns)..=bin_of(second + columns) {
      places = @places.get(row * bins + column) else continue
      for j in places { visit(j) }
    }
  }
}

fn keep_longer(edit best: Run?, run: Run) {
  if best is some(leader) and (leader.count, leader.evidence) >= (run.count, run.evidence) {
    return
  }

  best = run
}

// A seed's two ratios, measured in bins. This is none if one of its shots is left out.
fn ratios(shots: FreeShots, i: Int) -> (F64, F64)? {
  (a, b, c) = (shots.lengths[i], shots.lengths[i + 1], shots.lengths[i + 2])
  if a == 0.0 or b == 0.0 or c == 0.0 { return none }
  ((b / a).ln() / bin_width, (c / b).ln() / bin_width)
}

// By how many bins rounding may have moved the ratio between this shot and the next. It moves the
// ratios of short shots the most.
fn blur(shots: FreeShots, i: Int) -> F64 {
  (tenth / min(shots.lengths[i], shots.lengths[i + 1]) / bin_width).clamp(0.5, 3.0)
}

fn bin_of(ratio: F64) -> Int { (ratio + F64(bins / 2)).to_int_clamped(0, bins - 1) }

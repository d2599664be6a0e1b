// Finds the long runs that two whole lists share, without trying every pair of shots.
//
// Three shots in a row make a *seed*. The ratios between their lengths don't change with the speed,
// so an index of those ratios finds the few places where a run might be.
import ../comparison { most_speedup }
import ../edition { Span }
import ./clips { Clip }
import ./rhythm { Area, Rhythm, Run }

const seed_size = 3

// Ratios are sorted into bins that are 6% wide.
const bins = 128
const bin_width = 0.06

// The coarsest that a list may be timed, in milliseconds.
const tenth = 100.0

// A seed that's commoner than this says little, and trying every copy of it would take too long.
const most_copies = 150

// Being free to choose the speed makes a chance likeness about 2^5 times as easy to find.
const cost_of_any_speed = 5.0

// What it takes for a repeat to go on past a divided shot, and claim footage that may be new.
const least_gain = 8.0

// A run's speed usually settles after two or three.
const most_measurements = 6

// Returns runs in the order of `here`, at any slight change of speed.
pub fn shared_runs(here: Rhythm, there: Rhythm) -> List<Run> {
  needed = rhythm.evidence_needed(here.lengths.size * there.lengths.size) + cost_of_any_speed
  index = Index(there)
  var runs = List<Run>(), i = 0
  while i + seed_size <= here.lengths.size {
    best = index.longest_run(here, i, j => at_any_speed(here, there, i, j))
    if best is some(run) and run.evidence >= needed { runs.push(run) }
    i = next_seed(i, best)
  }

  runs
}

// Returns the clips that show earlier shots again, in order. Each points to a first showing.
pub fn repeated_clips(take shots: Rhythm) -> List<Clip> {
  needed = rhythm.evidence_needed(shots.lengths.size * shots.lengths.size / 2)
  index = Index(shots)
  everywhere = Area { here: shots.all(), there: shots.all() }
  var found = List<Clip>(), i = 0
  while i + seed_size <= shots.lengths.size {
    best = index.longest_run(shots, i, j => repeat_of(shots, i, j))
    clip = best.map(run => clips.around(shots, shots, everywhere, run, least_gain))
    if clip is some(repeat) and repeat.evidence >= needed {
      shots.leave_out(repeat.area.here)
      found.push(repeat)
    }

    i = next_seed(i, best)
  }

  found
}

// Even an unconvincing run is stepped over, or an even rhythm would be followed from every shot.
fn next_seed(i: Int, best: Run?) -> Int {
  if best is some(run) { max(i, run.here + run.count - seed_size) + 1 } else { i + 1 }
}

// The two showings can't overlap, so the first has to end before the second begins.
fn repeat_of(shots: Rhythm, i: Int, j: Int) -> Run? {
  if j + seed_size > i or not seeds_fit(shots, shots, i, j, 1.0) { return none }
  area = Area { here: shots.all(), there: Span { from: 0, to: i } }
  run = rhythm.follow(shots, shots, area, (i, j), 1.0)
  Run { ..run, count: min(run.count, i - j) }
}

// Guesses the speed from the seed, and then measures it again over the run, until it settles.
fn at_any_speed(here: Rhythm, there: Rhythm, i: Int, j: Int) -> Run? {
  var stretch = there.total(Span { from: j, to: j + seed_size })
    / here.total(Span { from: i, to: i + seed_size })
  if not seeds_fit(here, there, i, j, stretch) { return none }

  area = Area { here: here.all(), there: there.all() }
  var run: Run? = none
  for _ in 0..most_measurements {
    if max(stretch, 1.0 / stretch) > 1.0 + F64(most_speedup) / 100.0 { return none }
    next = rhythm.follow(here, there, area, (i, j), stretch)
    if next.count < seed_size { return none }
    (run, stretch) = (next, next.measured_stretch(here, there))
    if stretch == next.stretch { break }
  }

  run
}

// Most seeds with the right ratios have the wrong lengths, and this rules them out quickly.
fn seeds_fit(here: Rhythm, there: Rhythm, i: Int, j: Int, stretch: F64) -> Bool {
  for step in 0..seed_size {
    if not rhythm.fits(here.lengths[i + step], there.lengths[j + step], stretch, fit: :loose) {
      return false
    }
  }

  true
}

// For each pair of bins, where the seeds with those ratios start.
type Index { places: Map<Int, List<Int>> }

fn Index.new(shots: Rhythm) -> Index {
  var places = Map<Int, List<Int>>()
  for i in 0..=shots.lengths.size - seed_size {
    (first, second) = ratios(shots, i) else continue
    edit copies = places.get_or_insert(bin_of(first) * bins + bin_of(second), [])
    if copies.size < most_copies { copies.push(i) }
  }

  Index { places }
}

// Calls `grow` with each place that has a seed like the one at `i`, and returns the longest run.
fn Index.longest_run(self, shots: Rhythm, i: Int, grow: fn(Int) -> Run?) -> Run? {
  (first, second) = try ratios(shots, i)
  var best: Run? = none

  // Rounding can push a ratio out of its bin, so this looks in the two nearest, and further for
  // short shots. It looks no further for a common seed, which would take too long.
  is_common =
    @places.get(bin_of(first) * bins + bin_of(second)) is some(own) and own.size > most_copies / 5
  (rows, columns) = if is_common { (0.5, 0.5) } else { (blur(shots, i), blur(shots, i + 1)) }
  for row in bin_of(first - rows)..=bin_of(first + rows) {
    for column in bin_of(second - columns)..=bin_of(second + columns) {
      places = @places.get(row * bins + column) else continue
      for j in places {
        run = grow(j) else continue
        if best is some(leader) and (leader.count, leader.evidence) >= (run.count, run.evidence) {
          continue
        }

        best = run
      }
    }
  }

  best
}

// A seed's two ratios, measured in bins. This is none if one of its shots is left out.
fn ratios(shots: Rhythm, i: Int) -> (F64, F64)? {
  (a, b, c) = (shots.lengths[i], shots.lengths[i + 1], shots.lengths[i + 2])
  if a == 0.0 or b == 0.0 or c == 0.0 { return none }
  ((b / a).ln() / bin_width, (c / b).ln() / bin_width)
}

// By how many bins rounding may have moved the ratio between this shot and the next. It moves the
// ratios of short shots the most.
fn blur(shots: Rhythm, i: Int) -> F64 {
  (tenth / min(shots.lengths[i], shots.lengths[i + 1]) / bin_width).clamp(0.5, 3.0)
}

fn bin_of(ratio: F64) -> Int { (ratio + F64(bins / 2)).to_int_clamped(0, bins - 1) }

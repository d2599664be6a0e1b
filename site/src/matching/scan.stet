// Finds the long runs that two whole lists share, without trying every pair of shots.
//
// Three shots in a row make a *seed*. The ratios between their lengths don't change with the speed,
// so an index of those ratios finds the few places where a run might be.
import ../comparison { most_speedup }
import ../edition { Span }
import ./rhythm { Area, Rhythm, Run }

const seed_size = 3

// Ratios are sorted into bins that are 6% wide.
const bins = 128
const bin_width = 0.06

// A seed that's commoner than this says little, and trying every copy of it would take too long.
const most_copies = 150

// Being free to choose the speed makes a chance likeness about 2^5 times as easy to find.
const cost_of_any_speed = 5.0

// Returns runs in the order of `here`, at any slight change of speed.
pub fn shared_runs(here: Rhythm, there: Rhythm) -> List<Run> {
  needed = rhythm.evidence_needed(here.lengths.size * there.lengths.size) + cost_of_any_speed
  scan(here, there, needed, (i, j, _) => at_any_speed(here, there, i, j))
}

// Returns the runs that show earlier shots again, in order. No shot is `here` in two of them.
pub fn repeated_runs(shots: Rhythm) -> List<Run> {
  needed = rhythm.evidence_needed(shots.lengths.size * shots.lengths.size / 2)
  scan(shots, shots, needed, (i, j, covered) => {
    if j + seed_size > i { return none }
    area = Area { here: Span { ..shots.all(), from: covered }, there: Span { from: 0, to: i } }
    rhythm.follow(shots, shots, area, (i, j), 1.0)
  })
}

// `grow` is given a seed's place in each list, and where the last run that was kept ends.
fn scan(here: Rhythm, there: Rhythm, needed: F64, grow: fn(Int, Int, Int) -> Run?) -> List<Run> {
  index = Index(there)
  var runs = List<Run>(), i = 0, covered = 0
  while i + seed_size <= here.lengths.size {
    var best: Run? = none
    for j in index.places_like(here, i) {
      run = grow(i, j, covered) else continue
      if run.evidence > (best?.evidence else 0.0) { best = run }
    }

    i += 1
    run = best else continue
    if run.evidence >= needed {
      runs.push(run)
      covered = run.here + run.count
    }

    // Even an unconvincing run is stepped over, or an even rhythm would be followed from every
    // shot.
    i = max(max(i, covered), run.here + run.count - seed_size)
  }

  runs
}

// Guesses the speed from the seed, and then measures it again over the whole run.
fn at_any_speed(here: Rhythm, there: Rhythm, i: Int, j: Int) -> Run? {
  area = Area { here: here.all(), there: there.all() }
  seed = Run { here: i, there: j, count: seed_size, stretch: 1.0, evidence: 0.0 }
  rough = rhythm.follow(here, there, area, (i, j), try stretch_of(here, there, seed))
  if rough.count <= seed_size { return none }
  rhythm.follow(here, there, area, (i, j), try stretch_of(here, there, rough))
}

// This is none if the change of speed would be more than slight.
fn stretch_of(here: Rhythm, there: Rhythm, run: Run) -> F64? {
  stretch = there.total(run.there_shots()) / here.total(run.here_shots())
  if max(stretch, 1.0 / stretch) <= 1.0 + F64(most_speedup) / 100.0 { stretch } else { none }
}

// For each pair of bins, where the seeds with those ratios start.
type Index { places: List<List<Int>> }

fn Index.new(shots: Rhythm) -> Index {
  var places = List.filled(bins * bins, List<Int>())
  for i in 0..=shots.lengths.size - seed_size {
    (first, second) = ratios(shots, i) else continue
    edit copies = places[bin_of(first) * bins + bin_of(second)]
    if copies.size < most_copies { copies.push(i) }
  }

  Index { places }
}

// Rounding can push a ratio over the edge of its bin, so this looks in the two nearest.
fn Index.places_like(self, shots: Rhythm, i: Int) -> List<Int> {
  (first, second) = ratios(shots, i) else return []
  var found = List<Int>()
  for row in bin_of(first - 0.5)..=bin_of(first + 0.5) {
    for column in bin_of(second - 0.5)..=bin_of(second + 0.5) {
      found.extend(@places[row * bins + column])
    }
  }

  found
}

// A seed's two ratios, measured in bins. This is none if one of its shots is left out.
fn ratios(shots: Rhythm, i: Int) -> (F64, F64)? {
  (a, b, c) = (shots.lengths[i], shots.lengths[i + 1], shots.lengths[i + 2])
  if a == 0.0 or b == 0.0 or c == 0.0 { return none }
  ((b / a).ln() / bin_width, (c / b).ln() / bin_width)
}

fn bin_of(ratio: F64) -> Int { (ratio + F64(bins / 2)).to_int_clamped(0, bins - 1) }

// The whole rule for footage that's evenly cut, such as a montage or a fast action scene. Its shots
// fit one another, and those of any scene with the same tempo, so a fit says little or nothing
// about them.
//
// The first half of this file finds such shots. The second keeps them from being a match or a
// repeat by their rhythm alone: an even scene has to be known by the shots beside it, or by its
// place.
import ../edition { Span }
import ../span_pair { SpanPair }
import ./divided_shots { most_pieces }
import ./fit { Fit, fits_as_a_whole }
import ./rhythm { Rhythm }
import ./run { Run }
import ./search

// So many `shots` in a row are even if they have no more `lengths` than this between them. Those
// that are `within` so many milliseconds of one another count as one.
table Pattern | shots: Int | lengths: Int | within: Int {
  steady      | 3          | 1            | 100
  loose       | 6          | 1            | 350
  fast        | 8          | 1            | 500
  two_beats   | 8          | 2            | 100
  four_beats  | 12         | 4            | 100
}

const most_lengths = 4

// A length that comes less often than this in a pattern is likely to be from the footage beside it.
const fewest_alike = 3

// A scene is nearly even if this many shots in a row are within `widest_spread` of one another.
const sample_size = 12
const widest_spread = 1500

// Those figures suit a series that spends half its time in shots of this length or more. In a
// faster one, chance would meet them too often, so they shrink to suit its pace.
const usual_pace = 5000

// How many shots beside a run to search for an even scene. Few pockets have even shots, so this can
// be as long as an episode.
pub const reach = 500

pub fn pace_of(sorted_lengths: [Int]) -> Int {
  var rest = sorted_lengths.sum() / 2
  for length in sorted_lengths {
    rest -= length
    if rest <= 0 { return min(length, usual_pace) }
  }

  panic("an edition has shots")
}

// For each shot, whether it's too evenly cut to be told by its length.
pub fn even_shots(lengths: [Int], pace: Int) -> List<Bool> {
  var is_even = List.filled(lengths.size, false)
  for pattern in Pattern.all {
    mark(edit is_even, lengths, pattern.shots, pattern.lengths, pattern.within * pace / usual_pace)

    // Twice as many shots are no chance at any pace.
    if pace < usual_pace {
      mark(edit is_even, lengths, 2 * pattern.shots, pattern.lengths, pattern.within)
    }
  }

  is_even
}

fn mark(edit is_even: [Bool], lengths: [Int], shots: Int, most_groups: Int, within: Int) {
  for from in 0..=lengths.size - shots {
    row = lengths[from..from + shots]
    if not fall_into_groups(row, most_groups, within) { continue }
    for i, length in row {
      if is_even[from + i] { continue }
      is_even[from + i] = row.count(it => (it - length).abs() <= within) >= fewest_alike
    }
  }
}

// Each length joins the first group that it doesn't spread too far, or else starts one.
fn fall_into_groups(lengths: [Int], most_groups: Int, within: Int) -> Bool {
  var lows = [Int.max_value(); most_lengths], highs = [0; most_lengths]
  for length in lengths {
    var group = 0
    while max(highs[group], length) - min(lows[group], length) > within {
      group += 1
      if group == most_groups { return false }
    }

    (lows[group], highs[group]) = (min(lows[group], length), max(highs[group], length))
  }

  true
}

// Lowers the `bits` of the shots in a scene that's nearly even. A length that's rare in the list is
// still common where all the lengths are near it.
pub fn discount_nearly_even(edit bits: [F64], lengths: [Int], pace: Int) {
  for from in 0..=lengths.size - sample_size {
    sample = lengths[from..from + sample_size]
    if not fall_into_groups(sample, 1, widest_spread * pace / usual_pace) { continue }
    (some(shortest), some(longest)) = (sample.min(), sample.max()) else panic("it isn't empty")
    most = (0.8 * (1.0 + F64(longest - shortest) / F64(2 * Fit.close.within))).log2()
    for edit worth in bits[from..from + sample_size] { worth = min(worth, most) }
  }
}

// Whether one of a run's shots is even, in either list.
pub fn is_even_at(here: Rhythm, there: Rhythm, run: Run, step: Int) -> Bool {
  here.is_even[run.here + step] or there.is_even[run.there + step]
}

fn is_mostly_even(here: Rhythm, there: Rhythm, run: Run) -> Bool {
  2 * run.count_steps(step => is_even_at(here, there, run, step)) > run.count
}

// A run's evidence, given the bits of `all` its shots and of just the `varied` ones. A few shots of
// any scene may be even by chance. But where most of a run's are, it has to be recognized by the
// others.
pub fn bits_that_count(here: Rhythm, there: Rhythm, run: Run, all: F64, varied: F64) -> F64 {
  if is_mostly_even(here, there, run) { varied } else { max(all, varied) }
}

// Drops the even shots at either end, which would fit just as well a shot or two along.
pub fn without_even_ends(here: Rhythm, there: Rhythm, run: Run) -> Run {
  var from = 0, to = run.count
  while from < to and is_even_at(here, there, run, from) { from += 1 }
  while from < to and is_even_at(here, there, run, to - 1) { to -= 1 }
  run.slice(from, to)
}

// An even run with less evidence than is `needed` has nothing to vouch for it. It may be added to a
// repeat's clip, but a clip can't grow from it.
pub fn can_start_clip(here: Rhythm, there: Rhythm, run: Run, needed: F64) -> Bool {
  run.evidence >= needed or not is_mostly_even(here, there, run)
}

// Whether this could be one even scene in both lists. Any two fit here and there, so it has to fit
// well, and to be most of what one of the lists has of it inside `bounds`.
pub fn is_one_scene(here: Rhythm, there: Rhythm, run: Run, bounds: SpanPair) -> Bool {
  if run.count < 3 or not is_mostly_even(here, there, run) { return false }
  if 10 * run.count_steps(step => run.is_rough(here, there, step)) > run.count { return false }
  is_most_of_a_scene(here, run.spans().here, bounds.here)
    or is_most_of_a_scene(there, run.spans().there, bounds.there)
}

// Whether these are even shots, and at least three quarters of those that run on inside `bounds`.
fn is_most_of_a_scene(list: Rhythm, shots: Span, bounds: Span) -> Bool {
  var (from, to) = (shots.from, shots.to)
  while from > bounds.from and list.free.has(from - 1) and list.is_even[from - 1] { from -= 1 }
  while to < bounds.to and list.free.has(to) and list.is_even[to] { to += 1 }
  has_even(list, shots) and 4 * shots.size() >= 3 * (to - from)
}

// The even scene that both editions have in this pocket. It has nothing to be known by but its
// place. If it would fit at several points, the best is as far into the pocket in both editions.
pub fn scene_in(here: Rhythm, there: Rhythm, pocket: SpanPair, speed: F64) -> Run? {
  if not has_even(here, pocket.here) and not has_even(there, pocket.there) { return none }
  search.every_run(here, there, pocket, speed).runs
    .filter(run => is_one_scene(here, there, run, pocket) and is_in_place(here, there, run, pocket))
    .max_by(run => {
      is_level = pocket.around(run.spans())
        .any(side => fits_as_a_whole(here.free, there.free, side, run.speed, :rough))
      (run.count, is_level)
    })
}

// The pocket has a margin before the run and one after it, in each edition. A dropped scene on each
// side fills two of the four. If more have footage, each edition has a scene of its own here.
fn is_in_place(here: Rhythm, there: Rhythm, run: Run, pocket: SpanPair) -> Bool {
  margins = pocket.around(run.spans())
    .flat_map(side => [count_varied(here, side.here), count_varied(there, side.there)])
  margins.count(shots => shots > most_pieces) <= 2
}

fn has_even(list: Rhythm, shots: Span) -> Bool {
  count_varied(list, shots) < list.free.count_in(shots)
}

// How many of these shots are free, and aren't even.
fn count_varied(list: Rhythm, shots: Span) -> Int {
  var count = 0
  for shot in shots.from..shots.to {
    if list.free.has(shot) and not list.is_even[shot] { count += 1 }
  }

  count
}

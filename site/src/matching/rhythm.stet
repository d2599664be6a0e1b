// Compares runs of shots by their lengths, and weighs how unlikely each likeness is to be chance.
//
// Evidence is counted in bits: n bits means that chance would do as well once in 2^n tries. So a
// run has to have more bits the more places were searched for it.
import ../comparison { slack }
import ../edition { Edition, Span }
import ../span_pair { Direction, SpanPair }
import ./evenness
import ./free_shots { FreeShots }

// How well two lengths agree, in milliseconds, and the bits that such a fit loses. Most true
// matches agree to about a frame, and only a few, in lists that are timed to a tenth, need all the
// slack.
pub table Fit | within: Int | penalty: F64 {
  close       | 45          | 0.0
  loose       | 120         | 2.7
  rough       | slack       | 6.0
}

// What a shot loses instead, if its error just makes up for an earlier one's.
const made_up_penalty = 0.7

// The most pieces that a list may divide a shot into, unless it's in a pocket that's enclosed.
pub const most_pieces = 3

// The most shots that each list may have in a pocket that's known only by how long it lasts, and
// by what's on both sides of it.
pub const most_in_pocket = 8

// No single length counts for more than this, however rare it is.
const most_bits = 9.0

pub type Rhythm {
  // The shots that are in the search.
  pub free: FreeShots,

  // What a close fit to each shot is worth. A common length is worth little.
  bits: List<F64>,
  pub readonly is_even: List<Bool>,
}

pub fn Rhythm.new(edition: Edition) -> Rhythm {
  lengths = List.filled_by(edition.shot_count(), shot => edition.shot_length(shot))
  sorted = lengths.sorted()
  pace = evenness.pace_of(sorted)
  var bits = lengths.map(length => rarity(length, sorted))
  evenness.discount_nearly_even(edit bits, lengths, pace)
  Rhythm { free: FreeShots.all_of(lengths), bits, is_even: evenness.even_shots(lengths, pace) }
}

// The same edition with other shots in the search. This is much quicker than weighing it again.
pub fn Rhythm.only(self, take free: FreeShots) -> Rhythm {
  Rhythm { free, bits: @bits, is_even: @is_even }
}

pub fn Rhythm.all(self) -> Span { Span { from: 0, to: @bits.size } }

// A short list says little about which lengths are common, so it's padded with imaginary shots.
fn rarity(length: Int, sorted: [Int]) -> F64 {
  alike = sorted.partition_point(it => it <= length + Fit.close.within)
    - sorted.partition_point(it => it < length - Fit.close.within)
  min(most_bits, (0.8 * F64(sorted.size + 60) / F64(alike)).log2())
}

// `count` shots that have the same rhythm, starting at `here` in one list and `there` in another.
// They play `speed` times as fast here, so each lasts that many times as long there.
pub data Run { here: Int, there: Int, count: Int, speed: F64, evidence: F64 }

pub fn Run.spans(self) -> SpanPair {
  SpanPair {
    here: Span { from: @here, to: @here + @count },
    there: Span { from: @there, to: @there + @count },
  }
}

// The shots between two steps from the run's start, which may reach beyond its ends.
pub fn Run.slice(self, from: Int, to: Int) -> Run {
  Run { ..self, here: @here + from, there: @there + from, count: to - from }
}

pub fn fits(here: F64, there: F64, speed: F64, fit: Fit = :rough) -> Bool {
  here > 0.0 and there > 0.0 and (there - here * speed).abs() <= F64(fit.within)
}

// Two lengths that differ by `error` are known to fit. This says how well.
fn fit_of(error: F64) -> Fit {
  if error.abs() <= F64(Fit.close.within) { return :close }
  if error.abs() <= F64(Fit.loose.within) { :loose } else { :rough }
}

// The evidence that a run needs if it was the best of this many tries. Each bit of the margin
// halves the chance of a false match.
pub fn evidence_needed(tries: Int, margin: F64 = 5.0) -> F64 { F64(max(tries, 1)).log2() + margin }

// The longest run in the area that these two shots lead to. It's empty if they don't fit.
pub fn follow(here: Rhythm, there: Rhythm, area: SpanPair, shots: (Int, Int), speed: F64) -> Run {
  (i, j) = shots
  var count = 0, back = 0
  while i + count < area.here.to and j + count < area.there.to {
    if not fits(here.free.lengths[i + count], there.free.lengths[j + count], speed) { break }
    count += 1
  }

  while count > 0 and i - back > area.here.from and j - back > area.there.from {
    if not fits(here.free.lengths[i - back - 1], there.free.lengths[j - back - 1], speed) { break }
    back += 1
  }

  // Within two shots of either end, a rough fit is as likely as not to be chance.
  whole = Run { here: i - back, there: j - back, count: back + count, speed, evidence: 0.0 }
  var from = if whole.is_rough(here, there, 1) { 1 } else { 0 }
  var to = if whole.is_rough(here, there, whole.count - 2) { whole.count - 1 } else { whole.count }
  while whole.is_rough(here, there, from) { from += 1 }
  while whole.is_rough(here, there, to - 1) { to -= 1 }

  run = whole.slice(from, max(from, to))
  Run { ..run, evidence: run.weigh(here, there) }
}

pub fn Run.is_rough(self, here: Rhythm, there: Rhythm, step: Int) -> Bool {
  0 <= step < @count and @fit(here, there, step) == :rough
}

pub fn Run.fit(self, here: Rhythm, there: Rhythm, step: Int) -> Fit {
  fit_of(@error(here, there, step))
}

// How much longer one of the run's shots is there than it should be.
fn Run.error(self, here: Rhythm, there: Rhythm, step: Int) -> F64 {
  there.free.lengths[@there + step] - here.free.lengths[@here + step] * @speed
}

// Whether the lists are timed so coarsely that a poor fit is nothing unusual.
pub fn Run.is_coarse(self, here: Rhythm, there: Rhythm) -> Bool {
  @count_steps(step => @fit(here, there, step) != :close) > 1 + @count / 10
}

// The speed that the run's shots show. In lists that are finely timed, a shot that fits only
// roughly was probably shortened, so it has no say.
pub fn Run.measured_speed(self, here: Rhythm, there: Rhythm) -> F64 {
  is_coarse = @is_coarse(here, there)
  var near = 0.0, far = 0.0
  for step in 0..@count {
    if not is_coarse and @fit(here, there, step) == :rough { continue }
    near += here.free.lengths[@here + step]
    far += there.free.lengths[@there + step]
  }

  far / near
}

// A cut that's rounded the other way makes one shot too long, and a later one as much too short.
// That is one disagreement, so the second shot loses little for it.
fn Run.weigh(self, here: Rhythm, there: Rhythm) -> F64 {
  var evidence = 0.0, varied = 0.0, drift = 0.0
  for step in 0..@count {
    error = @error(here, there, step)
    var bits = there.bits[@there + step]
    if fit_of(error) != :close {
      is_made_up = fit_of(drift + error) == :close
      bits -= if is_made_up { made_up_penalty } else { fit_of(error).penalty }
      drift = if is_made_up { 0.0 } else { error }
    }

    evidence += bits
    if not evenness.is_even_at(here, there, self, step) { varied += bits }
  }

  evenness.bits_that_count(here, there, self, evidence, varied)
}

pub fn Run.count_steps(self, includes: fn(Int) -> Bool) -> Int {
  var count = 0
  for step in 0..@count {
    if includes(step) { count += 1 }
  }

  count
}

// Every run in a small area, and how many pairs of shots were tried to find them.
pub data Search { runs: List<Run> = [], tries: Int = 0 }

pub fn search(here: Rhythm, there: Rhythm, area: SpanPair, speed: F64) -> Search {
  var found = Search {}
  for i in area.here.from..area.here.to {
    if here.free.lengths[i] == 0.0 { continue }
    for j in area.there.from..area.there.to {
      if there.free.lengths[j] > 0.0 { found.tries += 1 }
      if not fits(here.free.lengths[i], there.free.lengths[j], speed) { continue }

      // A run is followed only from its first shots, so that each is followed once.
      is_inside = i > area.here.from and j > area.there.from
      if is_inside and fits(here.free.lengths[i - 1], there.free.lengths[j - 1], speed) { continue }
      found.runs.push(follow(here, there, area, (i, j), speed))
    }
  }

  found
}

// The rule for footage that's cut differently in the two lists: it's the same footage if it has
// few shots in each, and lasts as long in both. Returns the shots that do.
//
// A piece of a divided shot can nearly fit another by chance, and be taken for part of the run
// beside it. That leaves the rest a little out, so it's also tried with such pairs put
// back.
pub fn same_footage(
  here: FreeShots,
  there: FreeShots,
  shots: SpanPair,
  speed: F64,
  most_shots: Int = most_in_pocket,
) -> SpanPair? {
  if shots.here.size() <= 0 or shots.there.size() <= 0 { return none }
  var wider = shots
  for direction in Direction.all {
    while wider.size() < most_shots {
      next = wider.beside(direction, 1, 1)
      if not fits_as_a_whole(here, there, next, speed, :rough)
          or fits_as_a_whole(here, there, next, speed, :close) {
        break
      }

      wider = wider.joined(next)
    }
  }

  [shots, wider].first_where(
    it => it.size() <= most_shots and fits_as_a_whole(here, there, it, speed, :rough)
  )
}

// Whether the shots are all in the search, and last as long in both lists.
pub fn fits_as_a_whole(
  here: FreeShots,
  there: FreeShots,
  shots: SpanPair,
  speed: F64,
  fit: Fit,
) -> Bool {
  here.has_all(shots.here)
    and there.has_all(shots.there)
    and fits(here.total(shots.here), there.total(shots.there), speed, fit: fit)
}

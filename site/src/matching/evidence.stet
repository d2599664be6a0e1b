// Weighs how unlikely a run is to be chance.
//
// Evidence is counted in bits: n bits means that chance would do as well once in 2^n tries. So a
// run has to have more bits the more places were searched for it.
import ./evenness
import ./fit { Fit, fit_of }
import ./rhythm { Rhythm }
import ./run { Run }

// No single length counts for more than this, however rare it is.
const most_bits = 9.0

// The bits that a shot loses for its fit.
table penalty(fit: Fit) -> F64 {
  :close => 0.0
  :loose => 2.7
  :rough => 6.0
}

// What it loses instead, if its error just makes up for an earlier one's.
const made_up_penalty = 0.7

// What a close fit to this length is worth. A short list says little about which lengths are
// common, so it's padded with imaginary shots.
pub fn rarity(length: Int, sorted: [Int]) -> F64 {
  alike = sorted.partition_point(it => it <= length + Fit.close.within)
    - sorted.partition_point(it => it < length - Fit.close.within)
  min(most_bits, (0.8 * F64(sorted.size + 60) / F64(alike)).log2())
}

// A cut that's rounded the other way makes one shot too long, and a later one as much too short.
// That is one disagreement, so the second shot loses little for it.
pub fn weigh(here: Rhythm, there: Rhythm, run: Run) -> F64 {
  var evidence = 0.0, varied = 0.0, drift = 0.0
  for step in 0..run.count {
    error = run.error(here, there, step)
    var bits = there.bits[run.there + step]
    if fit_of(error) != :close {
      is_made_up = fit_of(drift + error) == :close
      bits -= if is_made_up { made_up_penalty } else { penalty(fit_of(error)) }
      drift = if is_made_up { 0.0 } else { error }
    }

    evidence += bits
    if not evenness.is_even_at(here, there, run, step) { varied += bits }
  }

  evenness.bits_that_count(here, there, run, evidence, varied)
}

// The evidence that a run needs if it was the best of this many tries. Each bit of the margin
// halves the chance of a false match.
pub fn evidence_needed(tries: Int, margin: F64 = 5.0) -> F64 { F64(max(tries, 1)).log2() + margin }

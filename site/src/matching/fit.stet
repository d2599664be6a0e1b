// Whether two lengths agree, and how well.
import ../comparison { slack }
import ../span_pair { SpanPair }
import ./free_shots { FreeShots }

// How far apart the two may be, in milliseconds. Most true matches agree to about a frame, and only
// a few, in lists that are timed to a tenth, need all the slack.
pub table Fit | within: Int {
  close       | 45
  loose       | 120
  rough       | slack
}

// The footage plays `speed` times as fast here, so it should last that many times as long there.
pub fn fits(here: F64, there: F64, speed: F64, fit: Fit = :rough) -> Bool {
  here > 0.0 and there > 0.0 and (there - here * speed).abs() <= F64(fit.within)
}

// Whether the shots are all free, and last as long in both lists.
pub fn fits_as_a_whole(
  here: FreeShots,
  there: FreeShots,
  shots: SpanPair,
  speed: F64,
  fit: Fit,
) -> Bool {
  here.has_all(shots.here)
    and there.has_all(shots.there)
    and fits(here.total(shots.here), there.total(shots.there), speed, fit: fit)
}

// Two lengths that differ by `error` are known to fit. This says how well.
pub fn fit_of(error: F64) -> Fit {
  if error.abs() <= F64(Fit.close.within) { return :close }
  if error.abs() <= F64(Fit.loose.within) { :loose } else { :rough }
}

// A *run* is shots in a row whose lengths fit in two places.
import ../edition { Span }
import ../span_pair { SpanPair }
import ./fit { Fit, fit_of }
import ./rhythm { Rhythm }

// `count` shots, starting at `here` in one list and `there` in another. They play `speed` times as
// fast here, so each lasts that many times as long there.
pub data Run { here: Int, there: Int, count: Int, speed: F64, evidence: F64 }

pub fn Run.spans(self) -> SpanPair {
  SpanPair {
    here: Span { from: @here, to: @here + @count },
    there: Span { from: @there, to: @there + @count },
  }
}

// The shots between two steps from the run's start, which may reach beyond its ends.
pub fn Run.slice(self, from: Int, to: Int) -> Run {
  Run { ..self, here: @here + from, there: @there + from, count: to - from }
}

pub fn Run.count_steps(self, includes: fn(Int) -> Bool) -> Int {
  var count = 0
  for step in 0..@count {
    if includes(step) { count += 1 }
  }

  count
}

// How much longer one of the run's shots is there than it should be.
pub fn Run.error(self, here: Rhythm, there: Rhythm, step: Int) -> F64 {
  there.free.lengths[@there + step] - here.free.lengths[@here + step] * @speed
}

pub fn Run.fit(self, here: Rhythm, there: Rhythm, step: Int) -> Fit {
  fit_of(@error(here, there, step))
}

pub fn Run.is_rough(self, here: Rhythm, there: Rhythm, step: Int) -> Bool {
  0 <= step < @count and @fit(here, there, step) == :rough
}

// Whether the lists are timed so coarsely that a poor fit is nothing unusual.
pub fn Run.is_coarse(self, here: Rhythm, there: Rhythm) -> Bool {
  @count_steps(step => @fit(here, there, step) != :close) > 1 + @count / 10
}

// The speed that the run's shots show. In lists that are finely timed, a shot that fits only
// roughly was probably shortened, so it has no say.
pub fn Run.measured_speed(self, here: Rhythm, there: Rhythm) -> F64 {
  is_coarse = @is_coarse(here, there)
  var near = 0.0, far = 0.0
  for step in 0..@count {
    if not is_coarse and @fit(here, there, step) == :rough { continue }
    near += here.free.lengths[@here + step]
    far += there.free.lengths[@there + step]
  }

  far / near
}

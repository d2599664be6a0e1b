// The shots of an edition that a rule may still use, and how long each lasts.
import ../comparison { Class, Classed }
import ../edition { Span }
import ../span_pair { Direction, shots_beside }

// A shot that's left out has a length of 0, which fits nothing.
pub type FreeShots { pub readonly lengths: List<F64> }

pub fn FreeShots.all_of(lengths: [Int]) -> FreeShots {
  FreeShots { lengths: lengths.map(length => F64(length)) }
}

pub fn FreeShots.unmatched(classed: Classed) -> FreeShots {
  of_class(classed, class => class == :unmatched)
}

// These are the shots that could be a repeat's original.
pub fn FreeShots.not_repeated(classed: Classed) -> FreeShots {
  of_class(classed, class => class is not :repeated(_))
}

fn of_class(classed: Classed, includes: fn(Class) -> Bool) -> FreeShots {
  lengths = List.filled_by(classed.classes.size, shot => if includes(classed.classes[shot]) {
    F64(classed.edition.shot_length(shot))
  } else {
    0.0
  })

  FreeShots { lengths }
}

pub fn FreeShots.leave_out(edit self, shots: Span) { @lengths[shots.from..shots.to].fill(0.0) }

pub fn FreeShots.has(self, shot: Int) -> Bool {
  @lengths.get(shot) is some(length) and length > 0.0
}

pub fn FreeShots.has_all(self, shots: Span) -> Bool {
  @lengths.slice(shots.from, shots.to) is some(lengths) and not lengths.has(0.0)
}

// Drops the shots at either end that are left out.
pub fn FreeShots.trimmed(self, take shots: Span) -> Span {
  while shots.size() > 0 and not @has(shots.from) { shots.from += 1 }
  while shots.size() > 0 and not @has(shots.to - 1) { shots.to -= 1 }
  shots
}

pub fn FreeShots.count_in(self, shots: Span) -> Int {
  @lengths[shots.from..shots.to].count(length => length > 0.0)
}

// How many shots in a row beside these are free, counting no further than `limit`.
pub fn FreeShots.count_beside(self, shots: Span, direction: Direction, limit: Int) -> Int {
  var count = 0
  while count < limit and @has_all(shots_beside(shots, direction, count + 1)) { count += 1 }
  count
}

pub fn FreeShots.total(self, shots: Span) -> F64 { @lengths[shots.from..shots.to].sum() }

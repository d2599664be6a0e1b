// Translates a moment in one edition to the other.
import ./comparison { Classed, Comparison, Side, matches_are_mutual }
import ./edition { Edition, Period, Span }
import ./passages { is_unbroken, twin_of }
import ./span_pair { SpanPair }

// One moment's time in the edition that was asked about, and in the other.
pub data Link { here: Int, there: Int }

// The last moment before a gap that both editions have, and the first one after it.
pub data Neighbors { before: Link?, after: Link? }

pub type Outcome = found(there: Int) | missing(Neighbors)

// A moment in a repeat is looked up by its original, whose time is `repeat_of`.
pub data Answer { repeat_of: Int?, outcome: Outcome }

pub fn translate(comparison: Comparison, side: Side, time: Int) -> Answer {
  spec near = comparison.classed(side)
  spec far = comparison.classed(side.other())
  require 0 <= time < comparison.classed(side).edition.length()

  // A repeat, and nothing else, points to the moment that's just as far through its original.
  claim match near.classes[near.edition.shot_at(time)] {
    :repeated(twin) => result.repeat_of is some(original)
      and is_in(near, twin.there, original)
      and original == just_as_far(near, near, twin, time)
    else => result.repeat_of is none
  }

  // A matched moment is just as far through its counterpart, and a repeat goes by its original.
  claim if near.classes[near.edition.shot_at(result.repeat_of else time)] is :matched(twin) {
    result.outcome == :found(just_as_far(near, far, twin, result.repeat_of else time))
  }

  claim is_true_of(near, far, near.edition.shot_at(result.repeat_of else time), result.outcome)

  (classed, other) = (comparison.classed(side), comparison.classed(side.other()))
  repeat_of = original_of(classed, time)
  original_time = repeat_of else time
  original = classed.edition.shot_at(original_time)
  outcome = match classed.classes[original] {
    :matched(twin) =>
      Outcome.found(carry(original_time, classed.edition, twin.here, other.edition, twin.there))
    else => Outcome.missing(neighbors(comparison, side, original))
  }

  Answer { repeat_of, outcome }
}

pub fn neighbors(comparison: Comparison, side: Side, shot: Int) -> Neighbors {
  require 0 <= shot < comparison.classed(side).classes.size
  claim are_neighbors(comparison.classed(side), comparison.classed(side.other()), shot, result)

  (classed, other) = (comparison.classed(side), comparison.classed(side.other()))
  Neighbors {
    before: survivor_before(classed, other, shot),
    after: survivor_after(classed, other, shot),
  }
}

// The moment that this one shows again, if it's in a repeat.
pub fn original_of(classed: Classed, time: Int) -> Int? {
  require 0 <= time < classed.edition.length()

  :repeated(twin) = classed.classes[classed.edition.shot_at(time)] else return none
  carry(time, classed.edition, twin.here, classed.edition, twin.there)
}

// Where some of a passage points to in `far`, which is the other edition for a match, and its own
// for a repeat.
pub fn counterpart(near: Classed, far: Classed, period: Period) -> Period {
  claim if points_into(near, far, period) {
    every time in period.start..period.end {
      twin_of(near, near.edition.shot_at(time)) is some(twin)
        and result.start <= just_as_far(near, far, twin, time) < result.end
    }
  }

  prove if points_into(near, far, period) {
    every time in period.start..period.end {
      is_in_order(near, far, period.start, time) and is_in_order(near, far, time, period.end - 1)
    }
  } by {
    prove every time in period.start..period.end {
      is_in_order(near, far, period.start, time) and is_in_order(near, far, time, period.end - 1)
    } by {
      keeps_order(near, far, period, period.start, time)
      keeps_order(near, far, period, time, period.end - 1)
    }
  }

  (first, last) = (twin_at(near, period.start), twin_at(near, period.end - 1))
  start = carry(period.start, near.edition, first.here, far.edition, first.there)
  if period.end == near.edition.cuts[last.here.to] {
    return Period { start, end: far.edition.cuts[last.there.to] }
  }

  // Two milliseconds can be carried to the same one, which then has to be included.
  final = carry(period.end - 1, near.edition, last.here, far.edition, last.there)
  end = carry(period.end, near.edition, last.here, far.edition, last.there)
  Period { start, end: max(end, final + 1) }
}

// The period's shots are of one class, and what they point to runs on.
pub spec fn plays_through(classed: Classed, period: Period) -> Bool {
  0 <= period.start < period.end <= classed.edition.length() and is_unbroken(classed, Span {
    from: classed.edition.shot_at(period.start),
    to: classed.edition.shot_at(period.end - 1) + 1,
  })
}

spec fn points_into(near: Classed, far: Classed, period: Period) -> Bool {
  plays_through(near, period) and match near.classes[near.edition.shot_at(period.start)] {
    :matched(_) => matches_are_mutual(near, far)
    :repeated(_) => far == near
    :unmatched => false
  }
}

spec fn is_in_order(near: Classed, far: Classed, earlier: Int, later: Int) -> Bool {
  twin_of(near, near.edition.shot_at(earlier)) is some(a)
    and twin_of(near, near.edition.shot_at(later)) is some(b)
    and just_as_far(near, far, a, earlier) <= just_as_far(near, far, b, later)
}

proof fn keeps_order(near: Classed, far: Classed, period: Period, earlier: Int, later: Int) {
  require points_into(near, far, period) and period.start <= earlier <= later < period.end
  claim is_in_order(near, far, earlier, later)

  (first, last) = (near.edition.shot_at(earlier), near.edition.shot_at(later))
  passages.runs_in_order(near, Span { from: first, to: last + 1 }, first)
}

fn twin_at(classed: Classed, time: Int) -> SpanPair {
  match classed.classes[classed.edition.shot_at(time)] {
    :matched(twin) | :repeated(twin) => twin
    :unmatched => panic("an unmatched moment points nowhere")
  }
}

pub spec fn just_as_far(near: Classed, far: Classed, twin: SpanPair, time: Int) -> Int {
  elapsed = time - near.edition.cuts[twin.here.from]
  far.edition.cuts[twin.there.from]
    + elapsed * far.edition.length_of(twin.there) / near.edition.length_of(twin.here)
}

// A matched shot is found in its counterpart. Any other is missing, and its neighbors are the edges
// of the nearest matched shots. A neighbor is left out only if there's no matched shot on that
// side.
spec fn is_true_of(near: Classed, far: Classed, shot: Int, outcome: Outcome) -> Bool {
  match outcome {
    :found(time) => near.classes[shot] is :matched(twin) and is_in(far, twin.there, time)
    :missing(around) => near.classes[shot] == :unmatched and are_neighbors(near, far, shot, around)
  }
}

pub spec fn are_neighbors(near: Classed, far: Classed, shot: Int, around: Neighbors) -> Bool {
  is_nearest_before(near, far, shot, around.before)
    and is_nearest_after(near, far, shot, around.after)
}

spec fn is_nearest_before(near: Classed, far: Classed, shot: Int, neighbor: Link?) -> Bool {
  link = neighbor else return none_match(near, 0, shot)
  any survivor in 0..shot {
    near.classes[survivor] is :matched(twin)
      and link.here == near.edition.cuts[survivor + 1] - 1
      and link.there == far.edition.cuts[twin.there.to] - 1
      and none_match(near, survivor + 1, shot)
  }
}

spec fn is_nearest_after(near: Classed, far: Classed, shot: Int, neighbor: Link?) -> Bool {
  link = neighbor else return none_match(near, shot, near.classes.size)
  any survivor in shot..near.classes.size {
    near.classes[survivor] is :matched(twin)
      and link.here == near.edition.cuts[survivor]
      and link.there == far.edition.cuts[twin.there.from]
      and none_match(near, shot, survivor)
  }
}

spec fn none_match(classed: Classed, from: Int, to: Int) -> Bool {
  every shot in from..to { classed.classes[shot] is not :matched(_) }
}

spec fn is_in(classed: Classed, shots: Span, time: Int) -> Bool {
  classed.edition.cuts[shots.from] <= time < classed.edition.cuts[shots.to]
}

// Finds the moment that's as far through `to` as `time` is through `from`.
fn carry(time: Int, source: Edition, from: Span, target: Edition, to: Span) -> Int {
  target.cuts[to.from]
    + share(time - source.cuts[from.from], source.length_of(from), target.length_of(to))
}

fn share(part: Int, whole: Int, new_whole: Int) -> Int {
  require 0 <= part < whole and new_whole > 0
  claim 0 <= result < new_whole
  claim result * whole <= part * new_whole < (result + 1) * whole

  part * new_whole / whole
}

fn survivor_before(near: Classed, far: Classed, shot: Int) -> Link? {
  proved require 0 <= shot < near.classes.size and matches_are_mutual(near, far)
  claim is_nearest_before(near, far, shot, result)

  for survivor in reverse 0..shot {
    if near.classes[survivor] is :matched(twin) {
      return Link {
        here: near.edition.cuts[survivor + 1] - 1,
        there: far.edition.cuts[twin.there.to] - 1,
      }
    }
  }

  none
}

fn survivor_after(near: Classed, far: Classed, shot: Int) -> Link? {
  proved require 0 <= shot < near.classes.size and matches_are_mutual(near, far)
  claim is_nearest_after(near, far, shot, result)

  for survivor in shot..near.classes.size {
    if near.classes[survivor] is :matched(twin) {
      return Link { here: near.edition.cuts[survivor], there: far.edition.cuts[twin.there.from] }
    }
  }

  none
}

// A matched moment is translated back to itself, or to just before it by what rounding loses: a
// millisecond of each edition.
pub proof fn comes_back(comparison: Comparison, side: Side, time: Int) {
  spec near = comparison.classed(side)
  spec far = comparison.classed(side.other())

  require 0 <= time < near.edition.length()

  claim if near.classes[near.edition.shot_at(time)] is :matched(twin)
      and translate(comparison, side, time) returns answer
      and answer.outcome is :found(there)
      and translate(comparison, side.other(), there) returns reply {
    reply is Answer { repeat_of: none, outcome: :found(back) }
      and is_rounding(
        time - back,
        near.edition.length_of(twin.here),
        far.edition.length_of(twin.there),
      )
  }

  :matched(twin) = near.classes[near.edition.shot_at(time)] else return
  there = just_as_far(near, far, twin, time)
  prove is_in(far, twin.there, there)
  prove far.classes[far.edition.shot_at(there)] == :matched(twin.flipped())
  rounds_back(near, far, twin, time)
}

spec fn is_rounding(lost: Int, length: Int, other_length: Int) -> Bool {
  lost >= 0 and (lost - 1) * other_length < length
}

proof fn rounds_back(near: Classed, far: Classed, twin: SpanPair, time: Int) {
  require 0 <= twin.here.from < twin.here.to <= near.classes.size and is_in(near, twin.here, time)
  require 0 <= twin.there.from < twin.there.to <= far.classes.size
  claim is_rounding(
    time - just_as_far(far, near, twin.flipped(), just_as_far(near, far, twin, time)),
    near.edition.length_of(twin.here),
    far.edition.length_of(twin.there),
  )
}

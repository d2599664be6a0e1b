// A typed time means the middle of its second, so a stretch that's meant to start or stop at an
// edge can overshoot it. This draws its ends in to the edges that were meant.
import ./analysis { Analysis, Spot }
import ./comparison { Side }
import ./edition { Episode, Period }
import ./lookup
import ./passages { Passage }
import ./question { Leeway }

// The start is drawn in first, and neither end goes so far that nothing would be left.
pub fn drawn_in(analysis: Analysis, side: Side, typed: Period, leeway: Leeway) -> Period {
  require 0 <= typed.start < typed.end <= analysis.edition(side).length()
  claim typed.start <= result.start < result.end <= typed.end

  // Nothing is left out but what lies beyond an edge, within the leeway.
  claim result.start == typed.start
    or (result.start < typed.start + leeway.start and is_edge(analysis, side, result.start))
  claim result.end == typed.end
    or (result.end >= typed.end - leeway.end and is_edge(analysis, side, result.end))

  // What's left has no edge that near to either end.
  claim every time in result.start + 1..result.end {
    if time < typed.start + leeway.start or time >= typed.end - leeway.end {
      not is_edge(analysis, side, time)
    }
  }

  // So a dropped scene's own times, or any other passage's, are drawn in to nothing but that
  // passage.
  spec cuts = analysis.edition(side).cuts
  claim every passage in analysis.passages(side) {
    (from, to) = (cuts[passage.shots.from], cuts[passage.shots.to])
    if leeway.start > 0
        and from < min(typed.start + leeway.start, typed.end)
        and to >= max(typed.start + leeway.start, typed.end - leeway.end) {
      from <= result.start and result.end <= to
    }
  }

  var start = typed.start
  for time in typed.start + 1..min(typed.start + leeway.start, typed.end) {
    invariant every passed in start + 1..time { not is_edge(analysis, side, passed) }

    if is_edge(analysis, side, time) { start = time }
  }

  for end in max(typed.end - leeway.end, start + 1)..typed.end {
    if is_edge(analysis, side, end) { return Period { start, end } }
  }

  Period { start, end: typed.end }
}

// A passage ends at each dropped or moved scene, trim, repeat and episode. A repeat also has the
// edges of its original, and the other edition's episode can end inside shots that are matched as a
// whole.
data Setting { passage: Passage, original: Passage, episode_there: Episode? = none }

// Whether this moment is answered apart from the one before it.
fn is_edge(analysis: Analysis, side: Side, time: Int) -> Bool {
  spec cuts = analysis.edition(side).cuts
  claim every passage in analysis.passages(side) {
    if time == cuts[passage.shots.from] or time == cuts[passage.shots.to] { result }
  }

  setting_of(analysis, Spot { side, time: time - 1 }) != setting_of(analysis, Spot { side, time })
}

fn setting_of(analysis: Analysis, spot: Spot) -> Setting {
  spec cuts = analysis.edition(spot.side).cuts
  claim analysis.passages(spot.side).has(result.passage)
  claim cuts[result.passage.shots.from] <= spot.time < cuts[result.passage.shots.to]

  (near, far) = (analysis.classed(spot.side), analysis.classed(spot.side.other()))
  time = lookup.original_of(near, spot.time) else spot.time
  original = analysis.passage_at(Spot { ..spot, time })
  var setting = Setting { passage: analysis.passage_at(spot), original }
  if original.kind.is_matched() {
    there = lookup.counterpart(near, far, Period { start: time, end: time + 1 })
    setting.episode_there = far.edition.episode_at(there.start)
  }

  setting
}

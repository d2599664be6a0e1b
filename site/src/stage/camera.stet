// Which part of each edition is on screen. One edition leads, and the other scrolls to keep up.
import ../analysis { Analysis, Spot }
import ../clock
import ../comparison { Side }
import ../edition { Period }
import ../itinerary { Itinerary }
import ../passages { Passage }

const closest_span = 20 * clock.second

// The part of one edition that's on screen, in milliseconds.
pub data Lane { center: F64, span: F64 }

// How far across the screen a time is, where 0 is the left edge and 1 is the right.
pub fn Lane.position(self, time: Int) -> F64 { (F64(time) - @center) / @span + 0.5 }

pub fn Lane.time_at(self, position: F64) -> F64 { @center + (position - 0.5) * @span }

pub data Frame { theirs: Lane, mine: Lane }

pub fn Frame.lane(self, side: Side) -> Lane {
  if side == :theirs { @theirs } else { @mine }
}

// Both editions share a scale, so that a faster or a shorter scene looks it.
pub fn Frame.span(self) -> F64 { @theirs.span }

fn frame_of(lead: Side, leading: Lane, following: Lane) -> Frame {
  if lead == :theirs {
    Frame { theirs: leading, mine: following }
  } else {
    Frame { theirs: following, mine: leading }
  }
}

pub fn widest_span(analysis: Analysis) -> F64 {
  F64(max(analysis.edition(:theirs).length(), analysis.edition(:mine).length())) / 0.96
}

pub fn narrowest_span(analysis: Analysis) -> F64 { min(F64(closest_span), widest_span(analysis)) }

// Centers the leading edition on a time, or as near as its ends allow, and lines the other up.
pub fn centered(analysis: Analysis, lead: Side, center: F64, wanted_span: F64) -> Frame {
  span = wanted_span.clamp(narrowest_span(analysis), widest_span(analysis))
  leading = kept_in_view(analysis, lead, Lane { center, span })
  middle = analysis.beside_trim(spot_near(analysis, lead, leading.center))
  following = Lane { center: F64(level_with(analysis, middle, span)), span }

  frame_of(lead, leading, kept_in_view(analysis, lead.other(), following))
}

pub fn spot_near(analysis: Analysis, side: Side, time: F64) -> Spot {
  Spot { side, time: time.to_int_clamped(0, analysis.edition(side).length() - 1) }
}

fn kept_in_view(analysis: Analysis, side: Side, lane: Lane) -> Lane {
  length = F64(analysis.edition(side).length())
  reach = min(lane.span * 0.48, length / 2.0)
  Lane { ..lane, center: lane.center.clamp(reach, length - reach) }
}

// The time in the other edition to show beside this one. A moved scene is followed only when it's
// large on screen, since otherwise the other edition would leap about as small ones went by.
fn level_with(analysis: Analysis, spot: Spot, span: F64) -> Int {
  passage = analysis.passage_at(spot)
  is_large = F64(analysis.edition(spot.side).length_of(passage.shots)) > span / 6.0
  is_followed = passage.kind == :shared or (passage.kind == :moved and is_large)
  if is_followed and analysis.translate(spot).outcome is :found(there) { return there }
  seam(analysis, spot)
}

// Where a moment would go in the other edition, between the shared passages on either side of it.
pub fn seam(analysis: Analysis, spot: Spot) -> Int {
  (classed, other) = (analysis.classed(spot.side), analysis.edition(spot.side.other()))
  shot = classed.edition.shot_at(spot.time)
  all = analysis.passages(spot.side)
  position = all.partition_point(passage => passage.shots.to <= shot)
  var (from, to, other_from, other_to) = (0, classed.edition.length(), 0, other.length())
  if all[..position].last_where(is_shared) is some(before)
      and before.counterpart(classed) is some(there) {
    (from, other_from) = (classed.edition.cuts[before.shots.to], other.cuts[there.to])
  }

  if all[position + 1..].first_where(is_shared) is some(after)
      and after.counterpart(classed) is some(there) {
    (to, other_to) = (classed.edition.cuts[after.shots.from], other.cuts[there.from])
  }

  progress = F64(spot.time - from) / F64(to - from)
  other_from + (progress * F64(other_to - other_from)).to_int_clamped(0, other.length())
}

fn is_shared(passage: Passage) -> Bool { passage.kind == :shared }

// Zooms by `scale` about a position on the screen, after sliding by a fraction of its width.
pub fn Frame.moved(
  self,
  analysis: Analysis,
  lead: Side,
  position: F64,
  slide: F64,
  scale: F64,
) -> Frame {
  held = @lane(lead).time_at(position - slide)
  span = (@span() / max(scale, 1e-9)).clamp(narrowest_span(analysis), widest_span(analysis))
  centered(analysis, lead, held - (position - 0.5) * span, span)
}

// Centers on a moment, and zooms out if it has to, until everything in its answer is on screen.
pub fn showing(analysis: Analysis, spot: Spot, least_span: F64) -> Frame {
  answer = analysis.translate(spot)
  var wanted = List<Spot>()
  if answer.repeat_of is some(time) { wanted.push(Spot { ..spot, time }) }
  if answer.outcome is :found(time) { wanted.push(Spot { side: spot.side.other(), time }) }
  widened(analysis, spot, wanted, least_span)
}

// Does the same for a stretch, with all of its originals and parts.
pub fn showing_stretch(analysis: Analysis, plan: Itinerary, least_span: F64) -> Frame {
  wanted = Side.all.flat_map(side => ends_of(side, plan.periods_in(side)))
  widened(analysis, plan.middle(), wanted, least_span)
}

fn ends_of(side: Side, periods: [Period]) -> List<Spot> {
  periods.flat_map(it => [Spot { side, time: it.start }, Spot { side, time: it.end }])
}

fn widened(analysis: Analysis, spot: Spot, wanted: [Spot], least_span: F64) -> Frame {
  var frame = centered(analysis, spot.side, F64(spot.time), least_span)
  while frame.span() < widest_span(analysis) and not wanted.all(it => frame.shows(it)) {
    frame = centered(analysis, spot.side, F64(spot.time), frame.span() * 1.25)
  }

  frame
}

pub fn Frame.shows(self, spot: Spot) -> Bool {
  0.015 <= @lane(spot.side).position(spot.time) <= 0.985
}

// Goes a fraction of the way to `target`, and all the way once the rest is too small to see.
pub fn Frame.toward(self, target: Frame, fraction: F64) -> Frame {
  if @theirs.is_near(target.theirs) and @mine.is_near(target.mine) { return target }
  Frame {
    theirs: @theirs.toward(target.theirs, fraction),
    mine: @mine.toward(target.mine, fraction),
  }
}

fn Lane.is_near(self, other: Lane) -> Bool {
  (@center - other.center).abs() + (@span - other.span).abs() < other.span / 2000.0
}

fn Lane.toward(self, target: Lane, fraction: F64) -> Lane {
  Lane {
    center: @center + (target.center - @center) * fraction,
    span: @span + (target.span - @span) * fraction,
  }
}

// Puts the leading edition at `lane`, and moves the other by as much.
pub fn Frame.carried_by(self, lead: Side, lane: Lane) -> Frame {
  center = @lane(lead.other()).center + lane.center - @lane(lead).center
  frame_of(lead, lane, Lane { center, span: lane.span })
}

// The outlines that the stage and the overview draw, as SVG paths. Across, a picture is 1000 units
// wide on any screen. Down, its units are pixels.
import ../analysis { Analysis }
import ../comparison { Side }
import ../edition { Edition, Period, Span }
import ../itinerary { Itinerary }
import ../passages { Passage }
import ../wording { Tone }
import ./camera { Frame, Lane }

pub const width = 1000.0

// Your friends' strip is above the middle and yours is below it, with the ribbons between them.
pub data Layout { height: F64, gap: F64, strip: F64 }

// The height of a point that's `distance` outward from a strip's inner edge.
pub fn Layout.y(self, side: Side, distance: F64 = 0.0) -> F64 {
  offset = @gap / 2.0 + distance
  @height / 2.0 + (if side == :theirs { -offset } else { offset })
}

// A moment, or a stretch of time, on one of the strips.
pub data Extent { left: F64, right: F64 }

fn Extent.is_visible(self) -> Bool { @right >= 0.0 and @left <= width }

pub fn Extent.middle(self) -> F64 { (@left + @right) / 2.0 }

pub fn x_of(lane: Lane, time: Int) -> F64 { lane.position(time) * width }

pub fn extent_of(edition: Edition, lane: Lane, shots: Span) -> Extent {
  extent_during(lane, edition.period_of(shots))
}

fn extent_during(lane: Lane, period: Period) -> Extent {
  Extent { left: x_of(lane, period.start), right: x_of(lane, period.end) }
}

// The shots that are at least partly on screen.
pub fn visible_shots(analysis: Analysis, side: Side, lane: Lane) -> Span {
  edition = analysis.edition(side)
  first = edition.shot_at(camera.spot_near(analysis, side, lane.time_at(0.0)).time)
  last = edition.shot_at(camera.spot_near(analysis, side, lane.time_at(1.0)).time)
  Span { from: first, to: last + 1 }
}

pub fn visible_passages(analysis: Analysis, side: Side, lane: Lane) -> List<Passage> {
  shots = visible_shots(analysis, side, lane)
  analysis.passages(side).filter(it => it.shots.to > shots.from and it.shots.from < shots.to)
}

// Everything of one color is one path, which keeps scrolling smooth.
pub data Layer { key tone: Tone, path: Text }

fn add(edit layers: List<Layer>, tone: Tone, path: Str) {
  if edit layers.first_where(it => it.tone == tone) is some(layer) {
    layer.path.add(path)
  } else {
    layers.push(Layer { tone, path })
  }
}

fn point(x: F64, y: F64) -> Text { "{x.to_fixed(2)} {y.to_fixed(1)}" }

// A line that leaves one strip, and reaches the other, at a right angle.
pub fn thread(x1: F64, y1: F64, x2: F64, y2: F64) -> Text {
  "M{point(x1, y1)}{curve(x1, y1, x2, y2)}"
}

fn curve(x1: F64, y1: F64, x2: F64, y2: F64) -> Text {
  middle = (y1 + y2) / 2.0
  "C{point(x1, middle)} {point(x2, middle)} {point(x2, y2)}"
}

fn ribbon(from: Extent, y1: F64, to: Extent, y2: F64) -> Text {
  "{thread(from.left, y1, to.left, y2)}L{point(to.right, y2)}{curve(to.right, y2, from.right, y1)}Z"
}

fn block(extent: Extent, y1: F64, y2: F64) -> Text {
  (left, right) = (max(extent.left, -1.0), min(extent.right, width + 1.0))
  "M{point(left, y1)}V{y2.to_fixed(1)}H{right.to_fixed(2)}V{y1.to_fixed(1)}Z"
}

// A loop on the outer side of a strip. One that reaches further is taller.
pub fn arc(layout: Layout, side: Side, x1: F64, x2: F64) -> Text {
  rise = min(10.0 + 1.5 * (x2 - x1).abs().sqrt(), 31.0)
  (base, top) = (layout.y(side, layout.strip), layout.y(side, layout.strip + rise))
  "M{point(x1, base)}C{point(x1, top)} {point(x2, top)} {point(x2, base)}"
}

// Joins each matched passage to its counterpart.
pub fn ribbons(analysis: Analysis, frame: Frame, layout: Layout) -> List<Layer> {
  var layers = List<Layer>()
  for passage in analysis.passages(:mine) {
    if not passage.kind.is_matched() { continue }
    there = passage.counterpart(analysis.classed(:mine)) else continue
    top = extent_of(analysis.edition(:theirs), frame.theirs, there)
    bottom = extent_of(analysis.edition(:mine), frame.mine, passage.shots)
    if not top.is_visible() and not bottom.is_visible() { continue }
    add(
      edit layers,
      wording.tone(:mine, passage.kind),
      ribbon(top, layout.y(:theirs), bottom, layout.y(:mine)),
    )
  }

  layers.sorted_by(layer => Int(layer.tone))
}

// What only one edition has tapers to the point in the other where it would have been.
pub fn wedges(analysis: Analysis, frame: Frame, layout: Layout) -> List<Layer> {
  var layers = List<Layer>()
  for side in Side.all {
    for passage in visible_passages(analysis, side, frame.lane(side)) {
      if not passage.kind.is_unmatched() { continue }
      base = extent_of(analysis.edition(side), frame.lane(side), passage.shots)
      tip = x_of(frame.lane(side.other()), place_in_other(analysis, side, passage))
      path = ribbon(base, layout.y(side), Extent { left: tip, right: tip }, layout.y(side.other()))
      add(edit layers, wording.tone(side, passage.kind), path)
    }
  }

  layers
}

fn place_in_other(analysis: Analysis, side: Side, unmatched: Passage) -> Int {
  spot = analysis.beside_trim(analysis.middle_of(side, unmatched.shots))
  if analysis.translate(spot).outcome is :found(there) {
    there
  } else {
    camera.seam(analysis, spot)
  }
}

// An edition from afar, as a block for each passage.
pub fn blocks(analysis: Analysis, side: Side, lane: Lane, layout: Layout) -> List<Layer> {
  var layers = List<Layer>()
  for passage in visible_passages(analysis, side, lane) {
    extent = extent_of(analysis.edition(side), lane, passage.shots)
    add(
      edit layers,
      wording.tone(side, passage.kind),
      block(extent, layout.y(side), layout.y(side, layout.strip)),
    )
  }

  layers.sorted_by(layer => Int(layer.tone))
}

// An edition from close up, as a bar for each shot. A longer shot is taller too, so that the two
// strips' rhythms can be compared by eye. One that's partly shared changes color where that ends.
pub fn bars(analysis: Analysis, side: Side, lane: Lane, layout: Layout) -> List<Layer> {
  classed = analysis.classed(side)
  visible =
    classed.listed.shots_during(classed.edition.period_of(visible_shots(analysis, side, lane)))
  var layers = List<Layer>()
  for passage in visible_passages(analysis, side, lane) {
    bounds = extent_of(classed.edition, lane, passage.shots)
    shots = classed.listed.shots_during(classed.edition.period_of(passage.shots))
    for shot in max(shots.from, visible.from)..min(shots.to, visible.to) {
      height =
        layout.strip * (F64(classed.listed.shot_length(shot)) / 16_000.0).sqrt().clamp(0.15, 1.0)
      whole = extent_of(classed.listed, lane, Span.single(shot))
      extent = Extent { left: max(whole.left, bounds.left), right: min(whole.right, bounds.right) }
      path = block(extent, layout.y(side), layout.y(side, height))
      add(edit layers, wording.tone(side, passage.kind), path)
    }
  }

  layers
}

// Joins each matched cut on your friends' strip to the same cut on yours.
pub fn threads(analysis: Analysis, frame: Frame, layout: Layout) -> Text {
  (theirs, visible) = (analysis.classed(:theirs), visible_shots(analysis, :theirs, frame.theirs))
  var path = ""
  for shot in visible.from..visible.to {
    :matched(twin) = theirs.classes[shot] else continue
    top = x_of(frame.theirs, theirs.edition.cuts[twin.here.from])
    bottom = x_of(frame.mine, analysis.edition(:mine).cuts[twin.there.from])
    path.add(thread(top, layout.y(:theirs), bottom, layout.y(:mine)))
  }

  path
}

// Loops from each recap or preview on screen to its original.
pub fn recap_arcs(analysis: Analysis, side: Side, lane: Lane, layout: Layout) -> Text {
  edition = analysis.edition(side)
  var path = ""
  for passage in visible_passages(analysis, side, lane) {
    if passage.kind is not :recap | :preview { continue }
    original = passage.counterpart(analysis.classed(side)) else continue
    (from, to) = (extent_of(edition, lane, passage.shots), extent_of(edition, lane, original))
    path.add(arc(layout, side, from.middle(), to.middle()))
  }

  path
}

// Outlines what a stretch covers of one strip.
pub fn stretch_blocks(plan: Itinerary, side: Side, lane: Lane, layout: Layout) -> Text {
  plan.periods_in(side)
    .map(period => extent_during(lane, period))
    .filter(extent => extent.is_visible())
    .map(extent => block(extent, layout.y(side), layout.y(side, layout.strip)))
    .join("")
}

// Joins the footage of a stretch to its counterpart, wherever it has one.
pub fn stretch_ribbons(plan: Itinerary, frame: Frame, layout: Layout) -> Text {
  (near, far) = (plan.side, plan.side.other())
  var path = ""
  for leg in plan.legs {
    (from, to) =
      (extent_during(frame.lane(near), leg.here), extent_during(frame.lane(far), leg.there))
    if from.is_visible() or to.is_visible() {
      path.add(ribbon(from, layout.y(near), to, layout.y(far)))
    }
  }

  path
}

// Loops from each repeat in a stretch to its original.
pub fn stretch_arcs(plan: Itinerary, lane: Lane, layout: Layout) -> Text {
  plan.repeats
    .map(
      it => arc(layout, plan.side, x_of(lane, it.here.middle()), x_of(lane, it.original.middle()))
    )
    .join("")
}

// Outlines the part of a picture of `whole` that `part` shows.
pub fn window(whole: Frame, part: Frame, layout: Layout) -> Text {
  (top, bottom) = (extent_within(whole.theirs, part.theirs), extent_within(whole.mine, part.mine))
  ribbon(top, 0.0, bottom, layout.height)
}

fn extent_within(whole: Lane, part: Lane) -> Extent {
  left = ((part.time_at(0.0) - whole.time_at(0.0)) / whole.span) * width
  Extent { left: max(left, 0.0), right: min(left + part.span / whole.span * width, width) }
}

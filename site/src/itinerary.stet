// Translates a stretch of one edition, which is the near one, to the parts to watch in the other.
import ./analysis { Analysis, Spot }
import ./comparison { Side }
import ./edition { Period }
import ./lookup { Neighbors }
import ./passages { Kind }

// Some of one passage of the near edition. If the stretch only repeats it, it has the repeat's
// kind, and so do its leg and its parts.
data Clip { period: Period, kind: Kind }

// Some footage that both editions have, and where it is in each.
pub data Leg { here: Period, there: Period, kind: Kind }

// What to watch without a break, in one episode of the other edition.
pub data Part { there: Period, kind: Kind }

// Some footage that only the near edition has.
pub data Gap { here: Period, around: Neighbors }

// A recap, a preview or titles in the stretch, and the footage that it shows again.
pub data Repeat { here: Period, original: Period, kind: Kind }

// Each list is in the order in which the stretch shows its footage.
pub data Itinerary {
  side: Side,
  stretch: Period,
  legs: List<Leg>,
  parts: List<Part>,
  gaps: List<Gap>,
  repeats: List<Repeat>,
}

// How long it takes to watch in the other edition.
pub fn Itinerary.length(self) -> Int { @parts.sum(part => part.there.length()) }

pub fn Itinerary.middle(self) -> Spot { Spot { side: @side, time: @stretch.middle() } }

// What it covers of one edition: the stretch and its repeats' originals, or else its parts.
pub fn Itinerary.periods_in(self, side: Side) -> List<Period> {
  if side != @side { return @parts.map(part => part.there) }
  [@stretch] + @repeats.map(repeat => repeat.original)
}

// The originals of the repeats of one kind.
pub fn Itinerary.originals(self, kind: Kind) -> List<Period> {
  @repeats.filter(repeat => repeat.kind == kind).map(repeat => repeat.original)
}

pub fn of(analysis: Analysis, side: Side, stretch: Period) -> Itinerary {
  require 0 <= stretch.start < stretch.end <= analysis.edition(side).length()

  (near, far) = (analysis.cut(side), analysis.cut(side.other()))
  var legs = List<Leg>(), gaps = List<Gap>()
  for clip in footage_of(analysis, side, stretch) {
    (here, shot) = (clip.period, near.edition.shot_at(clip.period.start))
    if near.classes[shot] == :unmatched {
      gaps.push(Gap { here, around: lookup.neighbors(analysis.comparison, side, shot) })
    } else {
      legs.push(Leg { here, there: lookup.counterpart(near, far, here), kind: clip.kind })
    }
  }

  repeats = clips_in(analysis, side, stretch)
    .filter(clip => clip.kind.is_repeat())
    .map(clip => Repeat {
      here: clip.period,
      original: lookup.counterpart(near, near, clip.period),
      kind: clip.kind,
    })

  Itinerary { side, stretch, parts: parts_for(analysis, side.other(), legs), legs, gaps, repeats }
}

// All that the stretch shows, once each, with its repeats replaced by their originals.
fn footage_of(analysis: Analysis, side: Side, stretch: Period) -> List<Clip> {
  near = analysis.cut(side)
  var footage = List<Clip>(), counted: List<Period> = [stretch]
  for clip in clips_in(analysis, side, stretch) {
    if not clip.kind.is_repeat() {
      footage.push(clip)
      continue
    }

    for period in without(lookup.counterpart(near, near, clip.period), counted) {
      footage += clips_in(analysis, side, period).map(source => Clip { ..source, kind: clip.kind })
      counted.push(period)
    }
  }

  footage
}

// What's left of a period when the others are taken out, in order.
fn without(period: Period, others: [Period]) -> List<Period> {
  var rest: List<Period> = [period]
  for other in others {
    if other.within(period).length() <= 0 { continue }
    rest = rest
      .flat_map(it => [
        Period { ..it, end: min(it.end, other.start) },
        Period { ..it, start: max(it.start, other.end) },
      ])
      .filter(it => it.length() > 0)
  }

  rest
}

// Divides a period wherever a passage ends.
fn clips_in(analysis: Analysis, side: Side, period: Period) -> List<Clip> {
  var clips = List<Clip>(), start = period.start
  while start < period.end {
    passage = analysis.passage_at(Spot { side, time: start })
    end = min(period.end, analysis.edition(side).cuts[passage.shots.to])
    clips.push(Clip { period: Period { start, end }, kind: passage.kind })
    start = end
  }

  clips
}

fn parts_for(analysis: Analysis, far: Side, legs: [Leg]) -> List<Part> {
  var parts = List<Part>()
  for leg in legs {
    for there in analysis.edition(far).by_episode(leg.there) {
      if parts.last() is some(last)
          and last.kind == leg.kind
          and plays_on(analysis, far, last.there, there) {
        parts[parts.size - 1].there.end = max(last.there.end, there.end)
      } else {
        parts.push(Part { there, kind: leg.kind })
      }
    }
  }

  parts
}

// Whether `next` carries on from `last` in the same episode, after a trim at most. Nobody would
// skip the rest of a shot.
fn plays_on(analysis: Analysis, side: Side, last: Period, next: Period) -> Bool {
  edition = analysis.edition(side)
  if not (last.start <= next.start < edition.episode_at(last.start).end) { return false }
  if next.start <= last.end { return true }
  between = analysis.passage_at(Spot { side, time: last.end })
  between.kind == :trim and next.start == edition.cuts[between.shots.to]
}

// Translates a stretch of one edition, which is the near one, to the parts to watch in the other.
import ./analysis { Analysis, Spot }
import ./comparison { Side }
import ./edition { Period }
import ./lookup { Neighbors }
import ./passages { Kind }

// Some of one passage of the near edition.
data Clip { period: Period, kind: Kind }

// Some footage that both editions have, and where it is in each.
pub data Leg { here: Period, there: Period, kind: Kind }

// What to watch without a break, in one episode of the other edition.
pub data Part { there: Period, kind: Kind }

// Some footage that only the near edition has.
pub data Gap { here: Period, around: Neighbors }

// Each list is in the order in which the stretch shows its footage.
pub data Itinerary {
  side: Side,
  stretch: Period,
  legs: List<Leg>,
  parts: List<Part>,
  gaps: List<Gap>,
}

// How long it takes to watch in the other edition.
pub fn Itinerary.length(self) -> Int { @parts.sum(part => part.there.length()) }

pub fn of(analysis: Analysis, side: Side, stretch: Period) -> Itinerary {
  require 0 <= stretch.start < stretch.end <= analysis.edition(side).length()

  (near, far) = (analysis.cut(side), analysis.cut(side.other()))
  var legs = List<Leg>(), gaps = List<Gap>()
  for clip in clips_in(analysis, side, stretch) {
    (here, shot) = (clip.period, near.edition.shot_at(clip.period.start))
    match near.classes[shot] {
      :matched(_) =>
        legs.push(Leg { here, there: lookup.counterpart(near, far, here), kind: clip.kind })
      :unmatched =>
        gaps.push(Gap { here, around: lookup.neighbors(analysis.comparison, side, shot) })
      :repeated(_) => {}
    }
  }

  Itinerary { side, stretch, parts: parts_for(analysis, side.other(), legs), legs, gaps }
}

// Divides a period wherever a passage ends.
fn clips_in(analysis: Analysis, side: Side, period: Period) -> List<Clip> {
  var clips = List<Clip>(), start = period.start
  while start < period.end {
    passage = analysis.passage_at(Spot { side, time: start })
    end = min(period.end, analysis.edition(side).cuts[passage.shots.to])
    clips.push(Clip { period: Period { start, end }, kind: passage.kind })
    start = end
  }

  clips
}

fn parts_for(analysis: Analysis, far: Side, legs: [Leg]) -> List<Part> {
  var parts = List<Part>()
  for leg in legs {
    for there in analysis.edition(far).by_episode(leg.there) {
      if parts.last() is some(last)
          and last.kind == leg.kind
          and plays_on(analysis, far, last.there, there) {
        parts[parts.size - 1].there.end = max(last.there.end, there.end)
      } else {
        parts.push(Part { there, kind: leg.kind })
      }
    }
  }

  parts
}

// Whether `next` carries on from `last` in the same episode, after a trim at most. Nobody would
// skip the rest of a shot.
fn plays_on(analysis: Analysis, side: Side, last: Period, next: Period) -> Bool {
  edition = analysis.edition(side)
  if not (last.start <= next.start < edition.episode_at(last.start).end) { return false }
  if next.start <= last.end { return true }
  between = analysis.passage_at(Spot { side, time: last.end })
  between.kind == :trim and next.start == edition.cuts[between.shots.to]
}

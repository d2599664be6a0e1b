// Translates a stretch of one edition, which is the near one, to the parts to watch in the other.
import ./analysis { Analysis, Spot }
import ./comparison { Classed, Side }
import ./edition { Period, is_in_an_episode }
import ./lookup { Neighbors, plays_through }
import ./passages { Kind }

// Some of one passage of the near edition. If the stretch only repeats it, it has the repeat's
// kind, and so do its leg and its parts.
data Excerpt { period: Period, kind: Kind }

// Some footage that both editions have, and where it is in each.
pub data Leg { here: Period, there: Period, kind: Kind }

// What to watch without a break, in one episode of the other edition.
pub data Part { there: Period, kind: Kind }

// Some footage that only the near edition has.
pub data Gap { here: Period, around: Neighbors }

// A recap, a preview or titles in the stretch, and the footage that it shows again.
pub data Repeat { here: Period, original: Period, kind: Kind }

// Each list is in the order in which the stretch shows its footage.
pub data Itinerary {
  side: Side,
  stretch: Period,
  legs: List<Leg>,
  parts: List<Part>,
  gaps: List<Gap>,
  repeats: List<Repeat>,
}

// How long it takes to watch in the other edition.
pub fn Itinerary.length(self) -> Int { @parts.sum(part => part.there.length()) }

pub fn Itinerary.middle(self) -> Spot { Spot { side: @side, time: @stretch.middle() } }

// What it covers of one edition: the stretch and its repeats' originals, or else its parts.
pub fn Itinerary.periods_in(self, side: Side) -> List<Period> {
  if side != @side { return @parts.map(part => part.there) }
  [@stretch] + @repeats.map(repeat => repeat.original)
}

// The originals of the repeats of one kind.
pub fn Itinerary.originals(self, kind: Kind) -> List<Period> {
  @repeats.filter(repeat => repeat.kind == kind).map(repeat => repeat.original)
}

pub fn of(analysis: Analysis, side: Side, stretch: Period) -> Itinerary {
  require 0 <= stretch.start < stretch.end <= analysis.edition(side).length()

  // Each moment is answered as it is alone: in one of the parts, or as missing in one of the gaps.
  claim every time in stretch.start..stretch.end {
    if lookup.translate(analysis.comparison, side, time) returns answer {
      match answer.outcome {
        :found(there) => is_watched(result.parts, there)
        :missing(_) => any gap in result.gaps { gap.here.has(answer.repeat_of else time) }
      }
    }
  }

  claim every part in result.parts { is_in_an_episode(analysis.edition(side.other()), part.there) }
  claim every gap in result.gaps {
    is_missing(analysis.classed(side), analysis.classed(side.other()), gap)
  }

  (near, far) = (analysis.classed(side), analysis.classed(side.other()))
  var legs = List<Leg>(), gaps = List<Gap>()
  footage = footage_of(analysis, side, stretch)
  for i, excerpt in footage {
    invariant every gap in gaps { is_missing(near, far, gap) }
    invariant every time: Int {
      if is_among(footage[..i], time) { is_answered(near, far, legs, gaps, time) }
    }

    (here, shot) = (excerpt.period, near.edition.shot_at(excerpt.period.start))
    if near.classes[shot] == :unmatched {
      gaps.push(Gap { here, around: lookup.neighbors(analysis.comparison, side, shot) })
    } else {
      legs.push(Leg { here, there: lookup.counterpart(near, far, here), kind: excerpt.kind })
    }
  }

  repeats = excerpts_in(analysis, side, stretch)
    .filter(excerpt => excerpt.kind.is_repeat())
    .map(excerpt => Repeat {
      here: excerpt.period,
      original: lookup.counterpart(near, near, excerpt.period),
      kind: excerpt.kind,
    })

  Itinerary { side, stretch, parts: parts_for(analysis, side.other(), legs), legs, gaps, repeats }
}

// Nothing in the gap is shared or repeated, and all of it has the neighbors that are given.
spec fn is_missing(near: Classed, far: Classed, gap: Gap) -> Bool {
  0 <= gap.here.start < gap.here.end <= near.edition.length()
    and every time in gap.here.start..gap.here.end {
      near.classes[near.edition.shot_at(time)] == :unmatched
        and lookup.are_neighbors(near, far, near.edition.shot_at(time), gap.around)
    }
}

spec fn is_answered(near: Classed, far: Classed, legs: [Leg], gaps: [Gap], time: Int) -> Bool {
  0 <= time < near.edition.length() and match near.classes[near.edition.shot_at(time)] {
    :matched(twin) => any leg in legs {
      leg.there.start <= lookup.just_as_far(near, far, twin, time) < leg.there.end
    }
    :unmatched => any gap in gaps { gap.here.has(time) }
    :repeated(_) => true
  }
}

spec fn is_among(excerpts: [Excerpt], time: Int) -> Bool {
  any excerpt in excerpts { excerpt.period.has(time) }
}

spec fn is_in_any(periods: [Period], time: Int) -> Bool {
  any period in periods { period.has(time) }
}

// The moment itself, or its original if it's in a repeat, is in one of the excerpts or the periods.
spec fn is_counted(classed: Classed, excerpts: [Excerpt], periods: [Period], time: Int) -> Bool {
  0 <= time < classed.edition.length() and match lookup.original_of(classed, time) {
    some(original) => is_among(excerpts, original) or is_in_any(periods, original)
    none => is_among(excerpts, time)
  }
}

// All that the stretch shows, once each, with its repeats replaced by their originals.
fn footage_of(analysis: Analysis, side: Side, stretch: Period) -> List<Excerpt> {
  claim every excerpt in result { plays_through(analysis.classed(side), excerpt.period) }
  claim every time in stretch.start..stretch.end {
    is_counted(analysis.classed(side), result, [], time)
  }

  near = analysis.classed(side)
  var footage = List<Excerpt>(), counted: List<Period> = [stretch]
  excerpts = excerpts_in(analysis, side, stretch)
  for i, excerpt in excerpts {
    invariant every done in footage { plays_through(near, done.period) }
    invariant every time: Int {
      if is_in_any(counted, time) { stretch.has(time) or is_among(footage, time) }
    }

    invariant every time: Int {
      if is_among(excerpts[..i], time) { is_counted(near, footage, counted, time) }
    }

    spec before = footage
    spec counted_before = counted
    if excerpt.kind.is_repeat() {
      original = lookup.counterpart(near, near, excerpt.period)
      add_original(edit footage, edit counted, analysis, side, Excerpt {
        ..excerpt,
        period: original,
      })

      prove every time in excerpt.period.start..excerpt.period.end {
        lookup.original_of(near, time) is some(source) and original.has(source)
      }
    } else {
      footage.push(excerpt)
      prove every time in excerpt.period.start..excerpt.period.end {
        lookup.original_of(near, time) is none
      }
    }

    prove every time in excerpt.period.start..excerpt.period.end {
      is_counted(near, footage, counted, time)
    }

    prove every time: Int {
      if is_counted(near, before, counted_before, time) { is_counted(near, footage, counted, time) }
    }
  }

  prove every time in stretch.start..stretch.end { is_counted(near, footage, counted, time) }
  prove every time in stretch.start..stretch.end {
    if lookup.original_of(near, time) is some(source) {
      0 <= source < near.edition.length() and lookup.original_of(near, source) is none
    }
  }

  footage
}

// Adds whatever of a repeat's original hasn't been counted yet.
fn add_original(
  edit footage: List<Excerpt>,
  edit counted: List<Period>,
  analysis: Analysis,
  side: Side,
  original: Excerpt,
) {
  proved require every excerpt in footage { plays_through(analysis.classed(side), excerpt.period) }
  claim every excerpt in footage { plays_through(analysis.classed(side), excerpt.period) }
  claim every time: Int {
    if is_among(old footage, time) { is_among(footage, time) }
  }

  claim every time: Int {
    if is_in_any(old counted, time) or original.period.has(time) { is_in_any(counted, time) }
  }

  claim every time: Int {
    if is_in_any(counted, time) { is_in_any(old counted, time) or is_among(footage, time) }
  }

  fresh = without(original.period, counted)
  for i, period in fresh {
    invariant every time: Int {
      if is_among(old footage, time) or is_in_any(fresh[..i], time) { is_among(footage, time) }
    }

    footage += excerpts_in(analysis, side, period)
      .map(excerpt => Excerpt { ..excerpt, kind: original.kind })
  }

  counted += fresh
}

// What's left of a period when the others are taken out, in order.
fn without(period: Period, others: [Period]) -> List<Period> {
  claim every time in period.start..period.end {
    is_in_any(result, time) or is_in_any(others, time)
  }

  var rest: List<Period> = [period]
  for other in others {
    invariant every time in period.start..period.end {
      is_in_any(rest, time) or is_in_any(others, time)
    }

    if other.within(period).length() <= 0 { continue }
    rest = rest
      .flat_map(it => [
        Period { ..it, end: min(it.end, other.start) },
        Period { ..it, start: max(it.start, other.end) },
      ])
      .filter(it => it.length() > 0)
  }

  rest
}

// Divides a period wherever a passage ends.
fn excerpts_in(analysis: Analysis, side: Side, period: Period) -> List<Excerpt> {
  claim every excerpt in result { is_sound(analysis.classed(side), excerpt) }
  claim every time in period.start..period.end { is_among(result, time) }

  var excerpts = List<Excerpt>(), start = period.start
  while start < period.end {
    invariant every excerpt in excerpts { is_sound(analysis.classed(side), excerpt) }
    invariant every time in period.start..start { is_among(excerpts, time) }

    passage = analysis.passage_at(Spot { side, time: start })
    end = min(period.end, analysis.edition(side).cuts[passage.shots.to])
    excerpts.push(Excerpt { period: Period { start, end }, kind: passage.kind })
    start = end
  }

  excerpts
}

spec fn is_sound(classed: Classed, excerpt: Excerpt) -> Bool {
  plays_through(classed, excerpt.period)
    and passages.agree(excerpt.kind, classed.classes[classed.edition.shot_at(excerpt.period.start)])
}

fn parts_for(analysis: Analysis, far: Side, legs: [Leg]) -> List<Part> {
  claim every part in result { is_in_an_episode(analysis.edition(far), part.there) }
  claim every leg in legs {
    every time in leg.there.start..leg.there.end { is_watched(result, time) }
  }

  var parts = List<Part>()
  for leg in legs {
    spec before = parts
    pieces = analysis.edition(far).by_episode(leg.there)
    for j, there in pieces {
      invariant every time: Int {
        if is_watched(before, time) or is_in_any(pieces[..j], time) { is_watched(parts, time) }
      }

      add_part(edit parts, analysis, far, Part { there, kind: leg.kind })
    }
  }

  parts
}

spec fn is_watched(parts: [Part], time: Int) -> Bool {
  any part in parts { part.there.has(time) }
}

fn add_part(edit parts: List<Part>, analysis: Analysis, far: Side, next: Part) {
  proved require is_in_an_episode(analysis.edition(far), next.there)
  proved require every part in parts { is_in_an_episode(analysis.edition(far), part.there) }
  claim every part in parts { is_in_an_episode(analysis.edition(far), part.there) }
  claim every time: Int {
    if is_watched(old parts, time) or next.there.has(time) { is_watched(parts, time) }
  }

  if parts.last() is some(last)
      and last.kind == next.kind
      and plays_on(analysis, far, last.there, next.there) {
    parts[parts.size - 1].there.end = max(last.there.end, next.there.end)
  } else {
    parts.push(next)
  }
}

// Whether `next` carries on from `last` in the same episode, after a trim at most. Nobody would
// skip the rest of a shot.
fn plays_on(analysis: Analysis, side: Side, last: Period, next: Period) -> Bool {
  edition = analysis.edition(side)
  if not (last.start <= next.start < edition.episode_at(last.start).end) { return false }
  if next.start <= last.end { return true }
  between = analysis.passage_at(Spot { side, time: last.end })
  between.kind == :trim and next.start == edition.cuts[between.shots.to]
}

// Matches the shots that are only partly there, among those that the rest of the matcher has left.
// Its rules are numbered in README.md, under "Shots that are only partly there".
import ../comparison { Classed, Comparison, Side, slack }
import ../edition { Period, Span }
import ../span_pair { Direction, SpanPair }
import ./clip_ends
import ./free_shots { FreeShots }
import ./pockets

// The same footage in two places, which may begin or end inside a shot.
pub data Overlap { here: Period, there: Period }

pub fn Overlap.flipped(self) -> Overlap { Overlap { here: @there, there: @here } }

// How much longer it is there than it would be if it only played `speed` times as fast here.
pub fn Overlap.excess(self, speed: F64) -> F64 {
  F64(@there.length()) - F64(@here.length()) * speed
}

pub fn Overlap.agrees(self, speed: F64) -> Bool { @excess(speed).abs() <= F64(slack) }

// Trims the longer to the shorter, and keeps this end of it.
pub fn Overlap.shared(self, speed: F64, end: Direction) -> Overlap {
  if @agrees(speed) { return self }
  if @excess(speed) > 0.0 {
    Overlap { ..self, there: trimmed_to(@there, F64(@here.length()) * speed, end) }
  } else {
    Overlap { ..self, here: trimmed_to(@here, F64(@there.length()) / speed, end) }
  }
}

fn trimmed_to(period: Period, length: F64, end: Direction) -> Period {
  kept = length.round().to_int_clamped(1, period.length())
  if end == :earlier {
    Period { ..period, end: period.start + kept }
  } else {
    Period { ..period, start: period.end - kept }
  }
}

// The comparison of whole shots, and the shots of each edition that no rule has taken yet.
pub data Draft { whole: read Comparison, theirs: FreeShots, mine: FreeShots }

// Here and in a match, `here` is in your edition.
pub fn Draft.is_free(self, spans: SpanPair) -> Bool {
  @mine.has_all(spans.here) and @theirs.has_all(spans.there)
}

pub fn added_to(take whole: Comparison) -> Comparison {
  claim result.theirs.listed == whole.theirs.listed and result.mine.listed == whole.mine.listed

  var draft = Draft {
    whole,
    theirs: FreeShots.unmatched(whole.theirs),
    mine: FreeShots.unmatched(whole.mine),
  }

  var matches = List<Overlap>()
  all_pockets = pockets.all_in(whole)
  for pocket in all_pockets { matches += pocket.trimmed(draft).split(edit draft) }
  theirs = clip_ends.found_in(whole, :theirs, edit draft.theirs)
  mine = clip_ends.found_in(whole, :mine, edit draft.mine)
  for pocket in all_pockets { matches += pocket.trimmed(draft).overlaps(draft) }

  if matches.is_empty() and theirs.is_empty() and mine.is_empty() { return whole }
  recorded(whole, matches, theirs, mine)
}

fn matches_in(comparison: Comparison) -> List<Overlap> {
  comparison.mine.matches().map(twin => Overlap {
    here: comparison.mine.edition.period_of(twin.here),
    there: comparison.theirs.edition.period_of(twin.there),
  })
}

fn repeats_in(classed: Classed) -> List<Overlap> {
  classed.repeats_in(Span { from: 0, to: classed.classes.size }).map(twin => Overlap {
    here: classed.edition.period_of(twin.here),
    there: classed.edition.period_of(twin.there),
  })
}

// Divides the shots wherever an overlap begins or ends, and proposes all that was found before, and
// each overlap.
fn recorded(
  whole: Comparison,
  matches: [Overlap],
  theirs: [Overlap],
  mine: [Overlap],
) -> Comparison {
  var divided = whole.in_pieces(
    ends_of(matches.map(it => it.there) + theirs.map(it => it.there)),
    ends_of(matches.map(it => it.here) + mine.map(it => it.there)),
  )
  for side in Side.all {
    var repeats = repeats_in(whole.classed(side))
    repeats.extend(if side == :theirs { theirs } else { mine })
    for overlap in repeats {
      shots = divided.classed(side).edition.shots_during(overlap.here)
      divided.repeat(side, shots, divided.classed(side).edition.shots_during(overlap.there))
    }
  }

  for overlap in matches_in(whole) + matches {
    there = divided.theirs.edition.shots_during(overlap.there)
    divided.pair(there, divided.mine.edition.shots_during(overlap.here))
  }

  divided
}

fn ends_of(periods: [Period]) -> List<Int> {
  periods.map(it => it.start) + periods.map(it => it.end)
}

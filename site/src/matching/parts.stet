// Matches the shots that are only partly there, among those that the rest of the matcher has left.
// Its rules are numbered in README.md.
import ../comparison { Comparison, Cut, Side, slack }
import ../edition { Period, Span }
import ./clip_ends
import ./gaps
import ./rhythm { Area, Rhythm }

// The same footage in two places, which may begin or end inside a shot.
pub data Part { here: Period, there: Period }

pub fn Part.flipped(self) -> Part { Part { here: @there, there: @here } }

// How much longer it is there than it would be if it lasted `stretch` times as long.
pub fn Part.excess(self, stretch: F64) -> F64 {
  F64(@there.length()) - F64(@here.length()) * stretch
}

pub fn Part.agrees(self, stretch: F64) -> Bool { @excess(stretch).abs() <= F64(slack) }

// Cuts the longer down to the shorter, and keeps its start if `direction` is 1, or its end if
// it's -1.
pub fn Part.shared(self, stretch: F64, direction: Int) -> Part {
  if @agrees(stretch) { return self }
  if @excess(stretch) > 0.0 {
    Part { ..self, there: cut_down(@there, F64(@here.length()) * stretch, direction) }
  } else {
    Part { ..self, here: cut_down(@here, F64(@there.length()) / stretch, direction) }
  }
}

fn cut_down(period: Period, length: F64, direction: Int) -> Period {
  kept = length.round().to_int_clamped(1, period.length())
  if direction > 0 {
    Period { ..period, end: period.start + kept }
  } else {
    Period { ..period, start: period.end - kept }
  }
}

// The comparison of whole shots, and the shots of each edition that no rule has taken yet.
pub data Draft { whole: read Comparison, theirs: Rhythm, mine: Rhythm }

// Here and in a match, `here` is in your edition.
pub fn Draft.is_free(self, area: Area) -> Bool {
  @mine.has_all(area.here) and @theirs.has_all(area.there)
}

pub fn added_to(take whole: Comparison) -> Comparison {
  claim result.theirs.listed == whole.theirs.listed and result.mine.listed == whole.mine.listed

  var draft = Draft {
    whole,
    theirs: Rhythm.unweighed(whole.theirs),
    mine: Rhythm.unweighed(whole.mine),
  }

  var matches = List<Part>()
  all_gaps = gaps.all_in(whole)
  for gap in all_gaps { matches += gap.trimmed(draft).split(edit draft) }
  theirs = clip_ends.found_in(whole, :theirs, edit draft.theirs)
  mine = clip_ends.found_in(whole, :mine, edit draft.mine)
  for gap in all_gaps { matches += gap.trimmed(draft).parts(draft) }

  if matches.is_empty() and theirs.is_empty() and mine.is_empty() { return whole }
  recorded(whole, matches, theirs, mine)
}

fn matches_in(comparison: Comparison) -> List<Part> {
  comparison.mine.matches().map(twin => Part {
    here: comparison.mine.edition.period_of(twin.here),
    there: comparison.theirs.edition.period_of(twin.there),
  })
}

fn repeats_in(cut: Cut) -> List<Part> {
  cut.repeats_in(Span { from: 0, to: cut.classes.size }).map(twin => Part {
    here: cut.edition.period_of(twin.here),
    there: cut.edition.period_of(twin.there),
  })
}

// Divides the shots wherever a part begins or ends, and proposes all that was found before, and
// each part.
fn recorded(whole: Comparison, matches: [Part], theirs: [Part], mine: [Part]) -> Comparison {
  var divided = whole.in_pieces(
    ends_of(matches.map(it => it.there) + theirs.map(it => it.there)),
    ends_of(matches.map(it => it.here) + mine.map(it => it.there)),
  )
  for side in Side.all {
    var repeats = repeats_in(whole.cut(side))
    repeats.extend(if side == :theirs { theirs } else { mine })
    for part in repeats {
      shots = divided.cut(side).edition.shots_during(part.here)
      divided.repeat(side, shots, divided.cut(side).edition.shots_during(part.there))
    }
  }

  for part in matches_in(whole) + matches {
    there = divided.theirs.edition.shots_during(part.there)
    divided.pair(there, divided.mine.edition.shots_during(part.here))
  }

  divided
}

fn ends_of(periods: [Period]) -> List<Int> {
  periods.map(it => it.start) + periods.map(it => it.end)
}

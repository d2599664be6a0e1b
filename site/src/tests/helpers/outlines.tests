// Writes what the matcher found as one short line, for a test to compare with what it expects.
import ../../comparison { Classed, Side }
import ../../edition { Edition, Span }
import ../../matching/matcher
import ../../matching/partial
import ../../passages { Passage }
import ./editions { numbered_edition }

// Counts the listed shots that are matched, repeated or unmatched in a row, as in "20m 5u 3r".
pub fn class_outline(classed: Classed) -> Text {
  letters = List.filled_by(classed.listed.shot_count(), shot => match classed.class_of(shot) {
    :matched(_) => "m"
    :repeated(_) => "r"
    :unmatched => "u"
  })

  letters.chunks_by(letter => letter).map(same => "{same.size}{same[0]}").join(" ")
}

// Counts the shots in each passage, as in "20 shared, 25 shared, 8 recap".
pub fn passage_outline(all: [Passage]) -> Text {
  all.map(passage => "{passage.shots.size()} {passage.kind.name}").join(", ")
}

// The same for the second of two plans, whichever edition that is, with passages of one kind in a
// row counted together, as in "45 shared, 8 recap".
pub fn kind_outline(other: Str, plan: Str) -> Text {
  side = each(Side.all)
  (theirs, mine) = editions_with(side, plan, other)
  passages.of(matcher.compare(theirs, mine), side)
    .chunks_by(passage => passage.kind)
    .map(same => "{same.sum(it => it.shots.size())} {same[0].kind.name}")
    .join(", ")
}

// What the rules for shots that are only partly there add to the second plan, whichever edition
// that is, by each shot's place in its list. "18 = 18[0.00-3.00]" is a match to the first 3 s of
// the other's shot, and "<" is a repeat.
pub fn partial_outline(other: Str, plan: Str) -> Text {
  side = each(Side.all)
  (theirs, mine) = editions_with(side, plan, other)
  whole = matcher.compare_whole_shots(theirs, mine)
  divided = partial.added_to(whole)
  (classed, far) = (divided.classed(side), divided.classed(side.other()))
  var found = List<Text>()
  for piece, class in classed.classes {
    if whole.classed(side).classes[classed.listed_shot(piece)] != :unmatched { continue }
    if classed.classed_with(piece).from != piece { continue }
    match class {
      :matched(twin) => found.push("{name(classed, twin.here)} = {name(far, twin.there)}")
      :repeated(twin) => found.push("{name(classed, twin.here)} < {name(classed, twin.there)}")
      :unmatched => {}
    }
  }

  found.join(", ")
}

// Names a listed shot from 1, and if it's only a part of that, the seconds that it covers.
fn name(classed: Classed, pieces: Span) -> Text {
  (first, last) = (classed.listed_shot(pieces.from), classed.listed_shot(pieces.to - 1))
  if first != last { return "{first + 1}-{last + 1}" }
  if classed.pieces_of(first) == pieces { return "{first + 1}" }
  (period, start) = (classed.edition.period_of(pieces), classed.listed.cuts[first])
  "{first + 1}[{seconds(period.start - start)}-{seconds(period.end - start)}]"
}

fn seconds(time: Int) -> Text { (F64(time) / 1000.0).to_fixed(2) }

// Their edition and mine, with `plan` on this side.
fn editions_with(side: Side, plan: Str, other: Str) -> (Edition, Edition) {
  (theirs, mine) = if side == :theirs { (plan, other) } else { (other, plan) }
  (numbered_edition(theirs), numbered_edition(mine))
}

import ../tests/helpers/editions { numbered_edition }
import ./matcher

fn seconds(time: Int) -> Text { (F64(time) / 1000.0).to_fixed(2) }

// Names a listed shot from 1, and if it's only a part of that, the seconds that it covers.
fn name(cut: Cut, pieces: Span) -> Text {
  (first, last) = (cut.listed_shot(pieces.from), cut.listed_shot(pieces.to - 1))
  if first != last { return "{first + 1}-{last + 1}" }
  if cut.pieces_of(first) == pieces { return "{first + 1}" }
  (period, start) = (cut.edition.period_of(pieces), cut.listed.cuts[first])
  "{first + 1}[{seconds(period.start - start)}-{seconds(period.end - start)}]"
}

// What the rules add to the second list, whichever edition that is, by each shot's place in its
// list. "18 = 18[0.00-3.00]" is a match to the first 3 s of the other's shot, and "<" is a repeat.
pub fn added(other: Str, plan: Str) -> Text {
  (there, here) = (numbered_edition(other), numbered_edition(plan))
  side = each(Side.all)
  whole = if side == :mine {
    matcher.compare_whole_shots(there, here)
  } else {
    matcher.compare_whole_shots(here, there)
  }

  divided = added_to(whole)
  (cut, far) = (divided.cut(side), divided.cut(side.other()))
  var found = List<Text>()
  for piece, class in cut.classes {
    if whole.cut(side).classes[cut.listed_shot(piece)] != :unmatched { continue }
    if cut.stretch_at(piece).from != piece { continue }
    match class {
      :matched(twin) => found.push("{name(cut, twin.here)} = {name(far, twin.there)}")
      :repeated(twin) => found.push("{name(cut, twin.here)} < {name(cut, twin.there)}")
      :unmatched => {}
    }
  }

  found.join(", ")
}

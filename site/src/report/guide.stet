// For each of your friends' episodes, where it is in your edition.
import fields

import ../analysis { Analysis }
import ../edition { Span }

pub data Entry {
  number: Int,
  middle: Int,
  span: Text,

  // The last of your episodes with anything from this one of theirs, or from an earlier one.
  caught_up: Int?,
  lacking: Int,
}

pub Entry is fields.Fields

pub fn entries(analysis: Analysis) -> List<Entry> {
  var list = List<Entry>(), caught_up: Int? = none
  (theirs, mine) = (analysis.cut(:theirs), analysis.edition(:mine))
  for passages in analysis.passages(:theirs)
      .chunks_by(it => theirs.edition.episode_of(it.shots.from)) {
    for passage in passages.filter(it => it.kind.is_matched()) {
      there = passage.counterpart(theirs) else continue
      caught_up = max(caught_up else 0, mine.episode_of(there.from).number)
    }

    // A moved scene may be far from the rest, so it isn't part of the span.
    shared = passages.filter(it => it.kind == :shared).filter_map(it => it.counterpart(theirs))
    span = if shared.first() is some(first) and shared.last() is some(last) {
      analysis.when(:mine, Span { from: first.from, to: last.to })
    } else {
      "—"
    }

    episode = theirs.edition.episode_of(passages[0].shots.from)
    lacking =
      passages.filter(it => it.kind == :unique).sum(it => theirs.edition.length_of(it.shots))
    list.push(Entry {
      number: episode.number,
      middle: (episode.start + episode.end) / 2,
      span,
      caught_up,
      lacking,
    })
  }

  list
}

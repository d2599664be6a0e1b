// For each of your friends' episodes, where it is in your edition.
import fields

import ../analysis { Analysis, Spot }
import ../comparison { slack }
import ../edition { Span }
import ../passages { Passage }

pub data Entry {
  number: Int,
  middle: Int,
  span: Text,

  // The last of your episodes with anything from this one of theirs, or from an earlier one.
  caught_up: Int?,
  lacking: Int,
}

pub Entry is fields.Fields

pub fn entries(analysis: Analysis) -> List<Entry> {
  var list = List<Entry>(), caught_up: Int? = none
  (theirs, mine) = (analysis.cut(:theirs), analysis.edition(:mine))
  for passages in analysis.passages(:theirs)
      .chunks_by(it => theirs.edition.episode_of(it.shots.from)) {
    for passage in passages.filter(it => it.kind.is_matched()) {
      caught_up = max(caught_up else 0, mine.episode_of(in_mine(analysis, passage).to - 1).number)
    }

    // A moved scene may be far from the rest, so it isn't part of the span.
    shared = passages.filter(it => it.kind == :shared).map(it => in_mine(analysis, it))
    span = if shared.first() is some(first) and shared.last() is some(last) {
      analysis.when(:mine, Span { from: first.from, to: last.to })
    } else {
      "—"
    }

    episode = theirs.edition.episode_of(passages[0].shots.from)
    lacking =
      passages.filter(it => it.kind == :unique).sum(it => theirs.edition.length_of(it.shots))
    list.push(Entry {
      number: episode.number,
      middle: (episode.start + episode.end) / 2,
      span,
      caught_up,
      lacking,
    })
  }

  list
}

// Your shots that show a matched passage of theirs. An episode can end inside a stretch that's
// matched as a whole, so this goes by moments just inside the passage's ends.
fn in_mine(analysis: Analysis, passage: Passage) -> Span {
  (theirs, shots) = (analysis.edition(:theirs), passage.shots)
  start = theirs.cuts[shots.from] + min(slack, theirs.shot_length(shots.from) / 2)
  end = theirs.cuts[shots.to] - 1 - min(slack, theirs.shot_length(shots.to - 1) / 2)
  Span { from: my_shot_at(analysis, start), to: my_shot_at(analysis, end) + 1 }
}

fn my_shot_at(analysis: Analysis, their_time: Int) -> Int {
  :found(time) = analysis.translate(Spot { side: :theirs, time: their_time }).outcome
    else panic("a matched moment is found")
  analysis.edition(:mine).shot_at(time)
}

// Finds the shots that are only partly there in an enclosed pocket, which is one that lies between
// the same two matches in both editions. In every SpanPair and Overlap in this file, `here` is in
// your edition and `there` is in your friends'.
import ../comparison { Comparison, Side }
import ../edition { Period, Span }
import ../span_pair { Direction, SpanPair }
import ./divided_shots { most_in_pocket, most_pieces }
import ./fit { fits, fits_as_a_whole }
import ./partial { Draft, Overlap }

// So many matches are enough to give the speed of the footage beside a pocket.
const most_measured = 24

// Your edition plays `speed` times as fast as theirs, in this episode of yours and of theirs.
data LocalSpeed { episodes: (Int, Int), speed: F64 }

pub type Pocket { spans: SpanPair, before: LocalSpeed, after: LocalSpeed }

// The pockets that have shots in both editions.
pub fn all_in(comparison: Comparison) -> List<Pocket> {
  matches = comparison.mine.matches()
  var pockets = List<Pocket>()
  for place in 1..matches.size {
    spans = matches[place - 1].between(matches[place])
    if spans.here.size() <= 0 or spans.there.size() <= 0 { continue }
    if comparison.theirs.classes[spans.there.from..spans.there.to].any(it => it is :matched(_)) {
      continue
    }

    pockets.push(Pocket {
      spans,
      before: speed_near(comparison, matches, place - 1, :earlier),
      after: speed_near(comparison, matches, place, :later),
    })
  }

  pockets
}

fn episodes_of(comparison: Comparison, spans: SpanPair) -> (Int, Int) {
  (
    comparison.mine.edition.episode_of(spans.here.from).number,
    comparison.theirs.edition.episode_of(spans.there.from).number,
  )
}

fn overlap_of(comparison: Comparison, spans: SpanPair) -> Overlap {
  Overlap {
    here: comparison.mine.edition.period_of(spans.here),
    there: comparison.theirs.edition.period_of(spans.there),
  }
}

// Each episode may have its own speed, so this measures only the matches that are in the same ones.
// If those run out in this direction, it goes on in the other.
fn speed_near(
  comparison: Comparison,
  matches: [SpanPair],
  place: Int,
  direction: Direction,
) -> LocalSpeed {
  episodes = episodes_of(comparison, matches[place])
  var measured = [overlap_of(comparison, matches[place])].list()
  for step in [direction.step, -direction.step] {
    var next = place + step
    while measured.size < most_measured and matches.get(next) is some(twin) {
      if episodes_of(comparison, twin) != episodes { break }
      measured.push(overlap_of(comparison, twin))
      next += step
    }
  }

  (here, there) = (measured.sum(it => it.here.length()), measured.sum(it => it.there.length()))
  LocalSpeed { episodes, speed: F64(there) / F64(here) }
}

// The speed for shots that are taken from one end of the pocket. That's the nearer match's, unless
// they're in the other's episodes instead.
fn Pocket.speed_for(self, draft: Draft, shots: SpanPair, direction: Direction) -> F64 {
  (near, far) = if direction == :earlier { (@before, @after) } else { (@after, @before) }
  episodes = episodes_of(draft.whole, shots)
  if episodes == far.episodes and episodes != near.episodes { far.speed } else { near.speed }
}

// Drops the shots at its ends that are no longer free.
pub fn Pocket.trimmed(self, draft: Draft) -> Pocket {
  Pocket {
    ..self,
    spans: SpanPair {
      here: draft.mine.trimmed(@spans.here),
      there: draft.theirs.trimmed(@spans.there),
    },
  }
}

// Two shots that are taken for one, and which edition's is the shorter if they don't agree.
data Pairing { overlap: Overlap, shorter: Side? }

fn Pocket.pairing(self, draft: Draft, shots: SpanPair, direction: Direction) -> Pairing {
  (whole, speed) = (overlap_of(draft.whole, shots), @speed_for(draft, shots, direction))
  shorter = if whole.excess(speed) > 0.0 { Side.mine } else { Side.theirs }
  Pairing {
    overlap: whole.shared(speed, direction),
    shorter: if whole.agrees(speed) { none } else { shorter },
  }
}

// Rule 1: the pocket is one shot in one list, and the other's first and last are in different
// episodes and add up to it. Those shots are then no longer free.
pub fn Pocket.split(self, edit draft: Draft) -> List<Overlap> {
  if min(@spans.here.size(), @spans.there.size()) != 1 { return [] }
  ends = Direction.all.map(direction => @spans.end(direction, 1, 1))
  if episodes_of(draft.whole, ends[0]) == episodes_of(draft.whole, ends[1]) { return [] }

  (first, last) = (overlap_of(draft.whole, ends[0]), overlap_of(draft.whole, ends[1]))
  (early, late) = (@speed_for(draft, ends[0], :earlier), @speed_for(draft, ends[1], :later))
  halves = if @spans.there.size() == 1 {
    shared_out(first, early, last, late)
  } else {
    shared_out(first.flipped(), 1.0 / early, last.flipped(), 1.0 / late).map(it => it.flipped())
  }

  if halves.is_empty() { return [] }
  for shots in ends {
    draft.mine.leave_out(shots.here)
    draft.theirs.leave_out(shots.there)
  }

  halves
}

// Divides the shot that both overlaps have `there` between them, if they add up to it.
fn shared_out(first: Overlap, first_speed: F64, last: Overlap, last_speed: F64) -> List<Overlap> {
  shot = first.there
  (head, tail) = (F64(first.here.length()) * first_speed, F64(last.here.length()) * last_speed)
  if shot.length() < 2 or not fits(head + tail, F64(shot.length()), 1.0) { return [] }
  cut = shot.start
    + (F64(shot.length()) * head / (head + tail)).round().to_int_clamped(1, shot.length() - 1)
  [
    Overlap { ..first, there: Period { ..shot, end: cut } },
    Overlap { ..last, there: Period { ..shot, start: cut } },
  ]
}

pub fn Pocket.overlaps(self, draft: Draft) -> List<Overlap> {
  if min(@spans.here.size(), @spans.there.size()) > most_in_pocket { return [] }
  @shortened(draft, @spans) else @edges(draft) else []
}

// Rule 3: there are as many shots in each list, and one edition's are never the longer.
fn Pocket.shortened(self, draft: Draft, spans: SpanPair) -> List<Overlap>? {
  count = spans.here.size()
  if count != spans.there.size() or not draft.is_free(spans) { return none }
  pairings = List.filled_by(count, step => {
    shots = SpanPair {
      here: Span.single(spans.here.from + step),
      there: Span.single(spans.there.from + step),
    }

    @pairing(draft, shots, :earlier)
  })

  is_mixed = Side.all.all(side => pairings.any(it => it.shorter == side))
  if is_mixed { none } else { pairings.map(it => it.overlap) }
}

// Rule 4: once the shots that agree at each end are set aside, what remains of a list that has few
// shots in the pocket fits the other's.
fn Pocket.edges(self, draft: Draft) -> List<Overlap>? {
  var rest = @spans, found = List<Overlap>()
  for direction in Direction.all {
    while @agreeing(draft, rest, direction) is some(shots) {
      found.push(overlap_of(draft.whole, shots))
      rest = rest.without(shots, direction)
    }
  }

  if @shortened(draft, rest) is some(overlaps) { return found + overlaps }
  side = if rest.here.size() < rest.there.size() { Side.mine } else { Side.theirs }
  (few, more) = (count_on(side, rest), count_on(side.other(), rest))
  if count_on(side, @spans) > most_in_pocket or few == more { return none }
  if few == 0 { return found }

  first = @edge(draft, rest.end(:earlier, 1, 1), side, :earlier)
  last = @edge(draft, rest.end(:later, 1, 1), side, :later)
  match few {
    1 => found + [try (first else last)]
    2 => found + [try first, try last]
    else => none
  }
}

fn count_on(side: Side, spans: SpanPair) -> Int {
  if side == :mine { spans.here.size() } else { spans.there.size() }
}

// The shots at one end that agree, whole or divided in two or three.
fn Pocket.agreeing(self, draft: Draft, rest: SpanPair, direction: Direction) -> SpanPair? {
  for pieces in 1..=most_pieces {
    for (here_count, there_count) in [(pieces, 1), (1, pieces)] {
      if here_count > rest.here.size() or there_count > rest.there.size() { continue }
      shots = rest.end(direction, here_count, there_count)
      if fits_as_a_whole(
        draft.mine,
        draft.theirs,
        shots,
        @speed_for(draft, shots, direction),
        :rough,
      ) {
        return shots
      }
    }
  }

  none
}

// This edition's shot as one end of the other's.
fn Pocket.edge(self, draft: Draft, shots: SpanPair, side: Side, direction: Direction) -> Overlap? {
  if not draft.is_free(shots) { return none }
  pairing = @pairing(draft, shots, direction)
  if pairing.shorter == side.other() { none } else { pairing.overlap }
}

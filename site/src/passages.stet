// Gathers an edition's shots into passages, which are what the page draws and lists.
import ./comparison { Class, Comparison, Cut, Side }
import ./edition { Span }
import ./story_order

pub type Kind =
  | shared
  | moved  // Both editions have it, but at different points in the story.
  | recap
  | preview
  | titles  // It comes round in most episodes, as titles and credits do.
  | unique

pub fn Kind.is_matched(self) -> Bool { self is :shared | :moved }

pub fn Kind.is_repeat(self) -> Bool { self is :recap | :preview | :titles }

// Shots of one kind that play on without a break, in one episode.
pub data Passage { shots: Span, kind: Kind }

pub fn of(comparison: Comparison, side: Side) -> List<Passage> {
  spec classes = comparison.cut(side).classes

  // Every shot is in exactly one passage, whose kind agrees with the shot's class.
  claim is_tiling(result.map(passage => passage.shots), classes.size)
  claim every passage in result {
    every shot in passage.shots.from..passage.shots.to { agree(passage.kind, classes[shot]) }
  }

  (cut, other) = (comparison.cut(side), comparison.cut(side.other()))
  in_order = story_order.shots_in_order(comparison, side)
  repeats = count_repeats(cut)
  stretches(cut, other)
    .map(shots => Passage { shots, kind: kind_of(cut, shots, in_order, repeats) })
}

spec fn is_tiling(spans: [Span], count: Int) -> Bool {
  spans.size > 0
    and spans[0].from == 0
    and spans[spans.size - 1].to == count
    and (every span in spans { 0 <= span.from < span.to <= count })
    and every i in 1..spans.size { spans[i - 1].to == spans[i].from }
}

spec fn agree(kind: Kind, class: Class) -> Bool {
  match class {
    :matched(_) => kind is :shared | :moved
    :repeated(_) => kind is :recap | :preview | :titles
    :unmatched => kind == :unique
  }
}

spec fn is_of_one_class(cut: Cut, from: Int, to: Int) -> Bool {
  0 <= from < to <= cut.classes.size and every shot in from..to {
    (cut.classes[shot] is :matched(_)) == (cut.classes[from] is :matched(_))
      and (cut.classes[shot] is :unmatched) == (cut.classes[from] is :unmatched)
  }
}

fn stretches(cut: Cut, other: Cut) -> List<Span> {
  claim is_tiling(result, cut.classes.size)
  claim every span in result { is_of_one_class(cut, span.from, span.to) }

  var spans = List<Span>(), from = 0
  for shot in 1..cut.classes.size {
    invariant 0 <= from < shot and is_of_one_class(cut, from, shot)
    invariant if spans.is_empty() { from == 0 } else { is_tiling(spans, from) }

    if not plays_on(cut, other, shot) {
      spans.push(Span { from, to: shot })
      from = shot
    }
  }

  spans.push(Span { from, to: cut.classes.size })
  spans
}

// Whether this shot carries on from the one before it, and its counterpart does too.
fn plays_on(cut: Cut, other: Cut, shot: Int) -> Bool {
  if cut.edition.starts_episode(shot) { return false }
  match (cut.classes[shot - 1], cut.classes[shot]) {
    (:matched(a), :matched(b)) =>
      a == b or (a.there.to == b.there.from and not other.edition.starts_episode(b.there.from))
    (:repeated(a), :repeated(b)) => a == b or a.there.to == b.there.from
    (:unmatched, :unmatched) => true
    else => false
  }
}

// How many times each shot is repeated.
fn count_repeats(cut: Cut) -> List<Int> {
  var counts = List.filled(cut.classes.size, 0)
  for shot, class in cut.classes {
    if class is :repeated(twin) and shot == twin.here.from {
      for source in twin.there.from..twin.there.to { counts[source] += 1 }
    }
  }

  counts
}

fn kind_of(cut: Cut, shots: Span, in_order: [Bool], repeats: [Int]) -> Kind {
  middle = shots.middle()
  match cut.classes[middle] {
    :matched(_) => if in_order[middle] { :shared } else { :moved }
    :repeated(twin) if repeats[twin.there.from] >= max(3, cut.edition.episodes.size / 2) => :titles
    :repeated(twin) => if twin.there.from < middle { :recap } else { :preview }
    :unmatched => :unique
  }
}

// A matched passage's shots in the other edition, or a repeat's original shots in its own.
pub fn Passage.counterpart(self, cut: Cut) -> Span? {
  match (cut.classes[@shots.from], cut.classes[@shots.to - 1]) {
    (:matched(first), :matched(last)) | (:repeated(first), :repeated(last)) => Span {
      from: first.there.from,
      to: last.there.to,
    }
    else => none
  }
}

pub fn containing(passages: [Passage], shot: Int) -> Passage {
  passages[passages.partition_point(passage => passage.shots.to <= shot)]
}

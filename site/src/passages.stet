// Gathers an edition's shots into passages, which are what the page draws and lists.
import ./comparison { Class, Classed, Comparison, Side }
import ./edition { Episode, Span }
import ./span_pair { SpanPair }
import ./story_order

pub type Kind =
  | shared
  | moved  // Both editions have it, but at different points in the story.
  | recap
  | preview
  | titles  // It comes round in most episodes, as titles and credits do.
  | unique
  | trim  // Only this edition has it, and it's just the remainder of a shot that's partly shared.

pub fn Kind.is_matched(self) -> Bool { self is :shared | :moved }

pub fn Kind.is_repeat(self) -> Bool { self is :recap | :preview | :titles }

pub fn Kind.is_unmatched(self) -> Bool { self is :unique | :trim }

// Shots of one kind that play on without a break, in one episode.
pub data Passage { shots: Span, kind: Kind }

pub fn of(comparison: Comparison, side: Side) -> List<Passage> {
  claim describes(result, comparison.classed(side))
  claim tells_titles(result, comparison.classed(side))
    and tells_trims(result, comparison.classed(side))

  (classed, other) = (comparison.classed(side), comparison.classed(side.other()))
  in_order = story_order.shots_in_order(comparison, side)
  titles = titles_in(classed)
  unbroken_spans(classed, other, titles)
    .map(shots => Passage { shots, kind: kind_of(classed, shots, in_order, titles) })
}

// Every shot is in exactly one passage, whose kind agrees with the shot's class. A passage is
// unbroken, and is all in one episode.
pub spec fn describes(passages: [Passage], classed: Classed) -> Bool {
  is_tiling(passages.map(passage => passage.shots), classed.classes.size)
    and every passage in passages {
      is_unbroken(classed, passage.shots)
        and is_in_one_episode(classed, passage.shots)
        and every shot in passage.shots.from..passage.shots.to {
          agree(passage.kind, classed.classes[shot])
        }
    }
}

spec fn is_tiling(spans: [Span], count: Int) -> Bool {
  spans.size > 0
    and spans[0].from == 0
    and spans[spans.size - 1].to == count
    and (every span in spans { 0 <= span.from < span.to <= count })
    and (every i in 1..spans.size { spans[i - 1].to == spans[i].from })
    and every later in 0..spans.size {
      every earlier in 0..later { spans[earlier].to <= spans[later].from }
    }
}

pub spec fn agree(kind: Kind, class: Class) -> Bool {
  match class {
    :matched(_) => kind is :shared | :moved
    :repeated(_) => kind is :recap | :preview | :titles
    :unmatched => kind is :unique | :trim
  }
}

// A passage of titles has nothing else in it, and no other passage has any.
pub spec fn tells_titles(passages: [Passage], classed: Classed) -> Bool {
  every passage in passages {
    every shot in passage.shots.from..passage.shots.to {
      (passage.kind == :titles) == is_titles(classed, shot)
    }
  }
}

// An unmatched passage is a trim just if it doesn't have the whole of any listed shot.
pub spec fn tells_trims(passages: [Passage], classed: Classed) -> Bool {
  every passage in passages {
    if passage.kind is :unique | :trim {
      (passage.kind == :unique) == has_a_whole_shot(classed, passage.shots)
    }
  }
}

spec fn has_a_whole_shot(classed: Classed, pieces: Span) -> Bool {
  0 <= pieces.from < pieces.to <= classed.classes.size
    and any shot in 0..classed.listed.shot_count() {
      classed.edition.cuts[pieces.from] <= classed.listed.cuts[shot]
        and classed.listed.cuts[shot + 1] <= classed.edition.cuts[pieces.to]
    }
}

// The shot repeats footage that's in most of the episodes, and in at least four.
spec fn is_titles(classed: Classed, shot: Int) -> Bool {
  some(:repeated(twin)) = classed.classes.get(shot) else return false
  showing =
    1 + classed.edition.episodes.count(episode => brings_back(classed, episode, twin.there.from))
  showing >= 4 and 2 * showing > classed.edition.episodes.size
}

// The episode has a repeat of this shot, which is in another.
spec fn brings_back(classed: Classed, episode: Episode, source: Int) -> Bool {
  not is_in(classed, episode, source) and any shot in 0..classed.classes.size {
    is_in(classed, episode, shot) and is_repeat_of(classed, shot, source)
  }
}

spec fn is_repeat_of(classed: Classed, shot: Int, source: Int) -> Bool {
  classed.classes.get(shot) is some(:repeated(twin)) and twin.there.has(source)
}

spec fn is_in(classed: Classed, episode: Episode, shot: Int) -> Bool {
  classed.edition.cuts.get(shot) is some(start) and episode.start <= start < episode.end
}

spec fn is_of_one_class(classed: Classed, from: Int, to: Int) -> Bool {
  0 <= from < to <= classed.classes.size and every shot in from..to {
    (classed.classes[shot] is :matched(_)) == (classed.classes[from] is :matched(_))
      and (classed.classes[shot] is :unmatched) == (classed.classes[from] is :unmatched)
  }
}

// The shots are of one class, and what they point to runs on with nothing skipped or reordered.
pub spec fn is_unbroken(classed: Classed, shots: Span) -> Bool {
  is_of_one_class(classed, shots.from, shots.to) and every shot in shots.from + 1..shots.to {
    if twin_of(classed, shot - 1) is some(a) and twin_of(classed, shot) is some(b) {
      a == b or a.there.to == b.there.from
    }
  }
}

pub proof fn runs_in_order(classed: Classed, shots: Span, shot: Int) {
  require is_unbroken(classed, shots) and shots.has(shot)
  decreases shots.to - shot
  claim if twin_of(classed, shot) is some(a) and twin_of(classed, shots.to - 1) is some(b) {
    a == b or a.there.to <= b.there.from
  }

  if shot < shots.to - 1 {
    runs_in_order(classed, Span { ..shots, to: shots.to - 1 }, shot)
  }
}

pub spec fn twin_of(classed: Classed, shot: Int) -> SpanPair? {
  match classed.classes.get(shot) {
    some(:matched(twin)) | some(:repeated(twin)) => twin
    else => none
  }
}

pub spec fn is_in_one_episode(classed: Classed, shots: Span) -> Bool {
  0 <= shots.from < shots.to <= classed.classes.size and every episode in classed.edition.episodes {
    episode.start <= classed.edition.cuts[shots.from]
      or classed.edition.cuts[shots.to] <= episode.start
  }
}

fn unbroken_spans(classed: Classed, other: Classed, titles: [Bool]) -> List<Span> {
  proved require titles.size == classed.classes.size
  claim is_tiling(result, classed.classes.size)
  claim every span in result {
    is_unbroken(classed, span) and is_in_one_episode(classed, span)
  }

  claim every span in result {
    every shot in span.from..span.to { titles[shot] == titles[span.from] }
  }

  var spans = List<Span>(), from = 0
  for shot in 1..classed.classes.size {
    invariant 0 <= from < shot and is_unbroken(classed, Span { from, to: shot })
    invariant is_in_one_episode(classed, Span { from, to: shot })

    // The spans so far cover everything before the one that's still growing.
    invariant if spans.is_empty() { from == 0 } else { is_tiling(spans, from) }

    if not plays_on(classed, other, shot) or titles[shot] != titles[from] {
      spans.push(Span { from, to: shot })
      from = shot
    }
  }

  spans.push(Span { from, to: classed.classes.size })
  spans
}

// Whether this shot carries on from the one before it, and its counterpart does too.
fn plays_on(classed: Classed, other: Classed, shot: Int) -> Bool {
  if classed.edition.starts_episode(shot) { return false }
  match (classed.classes[shot - 1], classed.classes[shot]) {
    (:matched(a), :matched(b)) =>
      a == b or (a.there.to == b.there.from and not other.edition.starts_episode(b.there.from))
    (:repeated(a), :repeated(b)) => a == b or a.there.to == b.there.from
    (:unmatched, :unmatched) => true
    else => false
  }
}

// For each shot, whether it's in a repeat of the titles or the credits.
fn titles_in(classed: Classed) -> List<Bool> {
  claim result.size == classed.classes.size
  claim every shot, answer in result { answer == is_titles(classed, shot) }

  repeats = count_repeats(classed)
  fewest = max(3, classed.edition.episodes.size / 2)
  classed.classes.map(class => class is :repeated(twin) and repeats[twin.there.from] >= fewest)
}

// How many other episodes repeat each shot.
fn count_repeats(classed: Classed) -> List<Int> {
  claim result.size == classed.classes.size
  claim every source, count in result {
    count == classed.edition.episodes.count(episode => brings_back(classed, episode, source))
  }

  var counts = List.filled(classed.classes.size, 0)
  for i, episode in classed.edition.episodes {
    invariant counts.size == classed.classes.size and every source, count in counts {
      count == classed.edition.episodes[..i].count(earlier => brings_back(classed, earlier, source))
    }

    sources = brought_back(classed, episode)
    spec before = counts
    for source in sources {
      invariant counts.size == before.size and every other, count in counts {
        count == before[other] + if sources.has(other) and not _rest.has(other) { 1 } else { 0 }
      }

      counts[source] += 1
    }
  }

  counts
}

fn brought_back(classed: Classed, episode: Episode) -> Set<Int> {
  proved require classed.edition.episodes.has(episode)
  claim every source: Int { result.has(source) == brings_back(classed, episode, source) }

  shots = classed.edition.shots_in(episode)
  var sources = Set<Int>()
  for shot in shots.from..shots.to {
    invariant every source: Int {
      sources.has(source)
        == any earlier in shots.from..shot { is_repeat_of(classed, earlier, source) }
    }

    :repeated(twin) = classed.classes[shot] else continue
    spec before = sources
    for source in twin.there.from..twin.there.to {
      invariant every other: Int {
        sources.has(other) == (before.has(other) or twin.there.from <= other < source)
      }

      sources.add(source)
    }
  }

  sources.retain(source => not shots.has(source))
  sources
}

fn kind_of(classed: Classed, shots: Span, in_order: [Bool], titles: [Bool]) -> Kind {
  middle = shots.middle()
  match classed.classes[middle] {
    :matched(_) => if in_order[middle] { :shared } else { :moved }
    :repeated(_) if titles[middle] => :titles
    :repeated(twin) => if twin.there.from < middle { :recap } else { :preview }
    :unmatched => if classed.listed.count_within(classed.edition.period_of(shots)) > 0 {
      :unique
    } else {
      :trim
    }
  }
}

// A matched passage's shots in the other edition, or a repeat's original shots in its own.
pub fn Passage.counterpart(self, classed: Classed) -> Span? {
  claim if is_unbroken(classed, @shots) {
    match result {
      some(there) => points_to_just(classed, @shots, there)
      none => every shot in @shots.from..@shots.to { classed.classes[shot] == :unmatched }
    }
  }

  match (classed.classes[@shots.from], classed.classes[@shots.to - 1]) {
    (:matched(first), :matched(last)) | (:repeated(first), :repeated(last)) => Span {
      from: first.there.from,
      to: last.there.to,
    }
    else => none
  }
}

// Each of the shots points to something in `there`, and everything in `there` is pointed to.
pub spec fn points_to_just(classed: Classed, shots: Span, there: Span) -> Bool {
  (every shot in shots.from..shots.to {
    twin_of(classed, shot) is some(twin)
      and there.from <= twin.there.from < twin.there.to <= there.to
  })
    and every other in there.from..there.to {
      any shot in shots.from..shots.to {
        twin_of(classed, shot) is some(twin) and twin.there.has(other)
      }
    }
}

pub fn containing(passages: [Passage], shot: Int) -> Passage {
  spec spans = passages.map(passage => passage.shots)
  proved require passages.last() is some(last)
    and is_tiling(spans, last.shots.to)
    and 0 <= shot < last.shots.to
  claim passages.has(result) and result.shots.has(shot)

  passages[passages.partition_point(passage => passage.shots.to <= shot)]
}

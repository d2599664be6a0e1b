// Finds the repeats that show only part of a shot, beside the clips of recaps and previews. In
// every Overlap in this file, `here` is the repeat and `there` is its original.
import ../comparison { Classed, Comparison, Side }
import ../edition { Span }
import ../passages { Passage }
import ../span_pair { Direction }
import ./free_shots { FreeShots }
import ./partial { Overlap }
import ./repeats

// More unmatched shots in a row are taken for new footage.
const most_loose_shots = 2

// The shot just beyond one end of a clip, and the one beyond the same end of its original. The clip
// plays `speed` times as fast as that.
data End { shot: Int, source: Int, direction: Direction, speed: F64 }

type Finder {
  classed: read Classed,

  // For each shot, whether it's part of the story that both editions tell in the same order.
  story: List<Bool>,

  // The originals of the titles and the credits.
  stock: Set<Int>,
  found: Map<Int, Overlap> = Map(),
  sources: Set<Int> = Set(),
}

// The shots that it finds are no longer `free`.
pub fn found_in(comparison: Comparison, side: Side, edit free: FreeShots) -> List<Overlap> {
  (classed, all) = (comparison.classed(side), passages.of(comparison, side))
  stock = stock_in(classed, all)
  var finder = Finder { classed, story: story_in(all, stock), stock }
  ends = all.filter(it => it.kind is :recap | :preview).flat_map(clip => ends_of(classed, clip))

  // Rule 1: the original's next shot is only a piece of the one that follows the recap.
  for end in ends {
    if free.has(end.source) and finder.is_broken_off(end) {
      finder.add(edit free, End {
        ..end,
        shot: end.source,
        source: end.shot,
        speed: 1.0 / end.speed,
      })
    }
  }

  // Rule 2. The ends are in order, so the earlier of two clips has first choice.
  for end in ends {
    if 0 < count_loose(classed, free, end) <= most_loose_shots { finder.add(edit free, end) }
  }

  finder.found.values()
}

fn stock_in(classed: Classed, all: [Passage]) -> Set<Int> {
  var stock = Set<Int>()
  for passage in all {
    if passage.kind == :titles and passage.counterpart(classed) is some(original) {
      for shot in original.from..original.to { stock.add(shot) }
    }
  }

  stock
}

fn story_in(all: [Passage], stock: Set<Int>) -> List<Bool> {
  all.flat_map(
    passage => List.filled_by(
      passage.shots.size(),
      i => passage.kind == :shared and not stock.has(passage.shots.from + i),
    )
  )
}

// A clip's ends, if its episode has a shot beyond them, and the edition has one beyond its
// original.
fn ends_of(classed: Classed, clip: Passage) -> List<End> {
  original = clip.counterpart(classed) else panic("it isn't unmatched")
  episode = episode_around(classed, clip.shots.from)
  [
    (clip.shots.from - 1, original.from - 1, Direction.earlier),
    (clip.shots.to, original.to, Direction.later),
  ]
    .filter(((shot, source, _)) => episode.has(shot) and 0 <= source < classed.classes.size)
    .map(((shot, source, direction)) => End {
      shot,
      source,
      direction,
      speed: repeats.speeds_at_end(classed, shot - direction.step, direction)[0],
    })
}

fn episode_around(classed: Classed, shot: Int) -> Span {
  classed.edition.shots_in(classed.edition.episode_of(shot))
}

// How many free shots stand together beyond a clip's end, counting to just over the limit.
fn count_loose(classed: Classed, free: FreeShots, end: End) -> Int {
  episode = episode_around(classed, end.shot)
  var count = 0, shot = end.shot
  while count <= most_loose_shots and episode.has(shot) and free.has(shot) {
    count += 1
    shot += end.direction.step
  }

  count
}

// Whether the episode before stops at the end's source, and this one's story begins at its shot.
fn Finder.is_broken_off(self, end: End) -> Bool {
  (previous, episode) = (episode_around(@classed, end.source), episode_around(@classed, end.shot))
  if end.direction == :earlier or previous.to != episode.from or end.source == previous.from {
    return false
  }

  for shot in end.source + 1..previous.to {
    if not @is_closing(previous, shot) { return false }
  }

  not @story[episode.from..end.shot].has(true)
}

// Whether a shot may come after an episode's story: it's in a repeat or at the loose end of one, or
// is the first showing of the credits.
fn Finder.is_closing(self, episode: Span, shot: Int) -> Bool {
  match @classed.classes[shot] {
    :repeated(_) => true
    :matched(_) => @stock.has(shot)
    :unmatched => @classed.is_source[shot]
      or [shot - 1, shot + 1].any(it => episode.has(it) and @classed.classes[it] is :repeated(_))
  }
}

// Takes the shot for the part of its source that's nearest the clip, if it's the shorter. As in any
// repeat, it can't be an original itself, and its original can't be a repeat.
fn Finder.add(edit self, edit free: FreeShots, end: End) {
  if @classed.is_source[end.shot] or @sources.has(end.shot) or end.shot == end.source { return }
  if @classed.classes[end.source] is :repeated(_)
      or @found.has(end.source)
      or @stock.has(end.source) {
    return
  }

  overlap = Overlap {
    here: @classed.edition.period_of(Span.single(end.shot)),
    there: @classed.edition.period_of(Span.single(end.source)),
  }

  if overlap.excess(end.speed) < 0.0 { return }

  @found[end.shot] = overlap.shared(end.speed, end.direction.opposite())
  @sources.add(end.source)
  free.leave_out(Span.single(end.shot))
}

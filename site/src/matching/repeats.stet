// Finds the shots that an edition shows more than once: recaps, previews, titles and credits.
import ../clock
import ../comparison { Classed, Comparison, Side }
import ../edition { Edition, Episode, Span }
import ../span_pair { Direction, SpanPair }
import ./clips { Clip }
import ./evidence { evidence_needed }
import ./fit { Fit, fits_as_a_whole }
import ./free_shots { FreeShots }
import ./previews { Survey }
import ./rhythm { Rhythm }
import ./scan
import ./search

// An episode's *bookends* are its first and last minutes, which is where recaps and previews are.
pub const bookend_length = 4 * clock.minute

// Each of an opening's shots is tried against a whole episode, so their number has to be limited.
const most_opening_shots = 150

// A short cliffhanger is among so many of an episode's last shots, even if the credits follow it.
const most_ending_shots = 16

// A recap that opens an episode has at most this many new shots before it.
pub const most_before_recap = 8

// A short recap is looked for in every episode, so each search has to be well clear of chance.
const short_recap_margin = 7.0

// Chance seldom accounts for all of the unmatched shots in a row, so a clip that does needs less.
// Three shots that are timed to a tenth wouldn't be enough otherwise.
const whole_recap_margin = 4.0

// So many shots are enough to give a repeat's speed.
const most_measured_shots = 16

// Little is at stake in a short recap, so one shot is enough to go on past a seam.
const least_gain = 3.0

// Marks the repeats that are long enough to be recognized anywhere, and then the cliffhangers. The
// original is the earliest showing, unless that's a preview. So previews are set aside first.
pub fn mark_long(edit comparison: Comparison, side: Side, survey: Survey) {
  all = survey.shots
  for clip in survey.previews() {
    for piece in clip.pieces() { comparison.repeat(side, piece.there, piece.here) }
  }

  // The search is most of the matcher's work, so it's only done again if something was set aside.
  if survey.guesses.is_empty() {
    mark_all(edit comparison, side, survey.found)
  } else {
    rest = all.only(FreeShots.unmatched(comparison.classed(side)))
    mark_all(edit comparison, side, scan.repeated_clips(rest))
  }

  mark_cliffhangers(edit comparison, side, all)
}

// Marks the clips, and the shots that a divided shot has cut off from them.
fn mark_all(edit comparison: Comparison, side: Side, found: [Clip]) {
  pieces = found.flat_map(clip => clip.pieces())
  rest = leftovers_of(comparison.classed(side).with_repeats(pieces))

  // A later showing may have taken a leftover for its original. So those go first, and the later
  // showing is then a leftover itself.
  mark(edit comparison, side, rest + pieces)
  if not rest.is_empty() {
    mark(edit comparison, side, leftovers_of(comparison.classed(side)))
  }
}

fn mark(edit comparison: Comparison, side: Side, pieces: [SpanPair]) {
  for piece in pieces { comparison.repeat(side, piece.here, piece.there) }
}

// Marks short recaps of how the episode before ended. They lead straight into the story, so if they
// were left until later, they could be paired in place of the ending that they recall.
fn mark_cliffhangers(edit comparison: Comparison, side: Side, all: Rhythm) {
  classed = comparison.classed(side)
  shots = all.only(FreeShots.unmatched(classed))
  var found = List<Clip>()
  for i in 1..classed.edition.episodes.size {
    story = shots.free.trimmed(classed.edition.shots_in(classed.edition.episodes[i - 1]))
    ending = Span { ..story, from: max(story.from, story.to - most_ending_shots) }
    area = SpanPair {
      here: opening_of(classed.edition, classed.edition.episodes[i]),
      there: ending,
    }

    clip = best_clip(shots, shots, area) else continue

    // The story itself is at stake here, so a likeness that's well into it is taken for chance.
    earlier = shots.free.count_in(Span { ..area.here, to: clip.spans.here.from })
    if earlier <= most_before_recap { found.push(clip) }
  }

  if not found.is_empty() { mark_all(edit comparison, side, found) }
}

// Marks recaps of only a few shots. It tries just the unmatched shots in each episode's opening,
// against the episode before, and so needs much less evidence.
pub fn mark_short(edit comparison: Comparison, side: Side, all: Rhythm) {
  classed = comparison.classed(side)
  leftovers = all.only(FreeShots.unmatched(classed))
  originals = all.only(FreeShots.not_repeated(classed))
  var found = List<Clip>()
  for i in 1..classed.edition.episodes.size {
    (previous, episode) = (classed.edition.episodes[i - 1], classed.edition.episodes[i])
    area = SpanPair {
      here: opening_of(classed.edition, episode),
      there: classed.edition.shots_in(previous),
    }

    find_clips(leftovers, originals, area, edit found)
  }

  mark_all(edit comparison, side, found)
}

fn find_clips(leftovers: Rhythm, originals: Rhythm, area: SpanPair, edit found: List<Clip>) {
  clip = best_clip(leftovers, originals, area) else return
  found.push(clip)
  (before, after) =
    (Span { ..area.here, to: clip.spans.here.from }, Span { ..area.here, from: clip.spans.here.to })
  find_clips(leftovers, originals, SpanPair { ..area, here: before }, edit found)
  find_clips(leftovers, originals, SpanPair { ..area, here: after }, edit found)
}

fn best_clip(leftovers: Rhythm, originals: Rhythm, area: SpanPair) -> Clip? {
  found = search.every_run(leftovers, originals, area, 1.0)
  runs =
    found.runs.filter(run => run.count >= 2) + scan.repeats_at_any_speed(leftovers, originals, area)
  clip = try runs
    .map(run => clips.around(leftovers, originals, area, run, least_gain))
    .max_by(it => it.evidence)
  shots = clip.spans.here
  is_whole = shots.size() >= 3
    and not leftovers.free.has(shots.from - 1)
    and not leftovers.free.has(shots.to)
  needed = evidence_needed(found.tries, margin: recap_margin(is_whole))
  if clip.evidence >= needed { clip } else { none }
}

pub fn recap_margin(is_whole: Bool) -> F64 {
  if is_whole { whole_recap_margin } else { short_recap_margin }
}

fn opening_of(edition: Edition, episode: Episode) -> Span {
  shots =
    edition.shots_in(Episode { ..episode, end: min(episode.end, episode.start + bookend_length) })
  Span { ..shots, to: min(shots.to, shots.from + most_opening_shots) }
}

// The unmatched shots that a divided shot has cut off from the repeat beside them.
fn leftovers_of(classed: Classed) -> List<SpanPair> {
  (leftovers, originals) = (FreeShots.unmatched(classed), FreeShots.not_repeated(classed))
  var found = List<SpanPair>()
  for shot, class in classed.classes {
    :repeated(twin) = class else continue
    for direction in Direction.all {
      if not leftovers.has(shot + direction.step) { continue }
      for speed in speeds_at_end(classed, shot, direction) {
        rest = clips.fringes(leftovers, originals, twin, speed, direction)
            .first_where(it => ends_clip(classed, leftovers, originals, it, direction))
          else continue
        if not fits_as_a_whole(leftovers, originals, rest, speed, :rough) { continue }
        found.push(rest)
        break
      }
    }
  }

  // Two repeats may want the same shots, so the one that shares more cuts with its original comes
  // first. One that points to another leftover comes last, since that may be a repeat too.
  starts = Set.of(found.map(rest => rest.here.from))
  found.sorted_by(rest => (starts.has(rest.there.from), -min(rest.here.size(), rest.there.size())))
}

// How many times as fast as its original a repeat plays, over the shots that lead up to this end of
// it. If rounding could explain the difference, 1 is likelier, and comes first.
pub fn speeds_at_end(classed: Classed, shot: Int, direction: Direction) -> List<F64> {
  some(:repeated(end)) = classed.classes.get(shot) else return [1.0]
  var spans = copy end
  while spans.size() < most_measured_shots {
    next = spans.beside(direction.opposite(), 1, 1)
    some(:repeated(twin)) = classed.classes.get(next.here.from) else break
    if not twin.there.has(next.there.from) { break }
    spans = spans.joined(twin)
  }

  (here, there) = (classed.edition.length_of(spans.here), classed.edition.length_of(spans.there))
  (difference, measured) = ((here - there).abs(), F64(there) / F64(here))
  if difference <= Fit.close.within { return [1.0] }
  if difference <= Fit.rough.within { [1.0, measured] } else { [measured] }
}

// A fringe is believed if it reaches a place where a clip would have to end: in either showing, the
// end of an episode, or a shot that can't be part of it.
fn ends_clip(
  classed: Classed,
  leftovers: FreeShots,
  originals: FreeShots,
  fringe: SpanPair,
  direction: Direction,
) -> Bool {
  beyond = fringe.beside(direction, 1, 1)
  end = fringe.beside(direction, 0, 0)
  fringe.size() > 0
    and (not leftovers.has(beyond.here.from)
      or not originals.has(beyond.there.from)
      or classed.edition.starts_episode(end.here.from)
      or classed.edition.starts_episode(end.there.from))
}

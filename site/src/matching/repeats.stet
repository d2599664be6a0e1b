// Finds the shots that an edition shows more than once: recaps, previews, titles and credits.
import ../clock
import ../comparison { Comparison, Cut, Side }
import ../edition { Edition, Episode, Span }
import ./rhythm { Area, Rhythm, Run }
import ./scan

// Recaps are in an episode's opening minutes, and previews in its closing ones.
const edge = 4 * clock.minute

// Each of an opening's shots is tried against a whole episode, so their number has to be limited.
const most_opening_shots = 150

// A short recap is looked for in every episode, so each search has to be well clear of chance.
const short_recap_margin = 7.0

// Chance seldom accounts for all of an unmatched stretch, so a clip that does needs less. Three
// shots that are timed to a tenth wouldn't be enough otherwise.
const whole_recap_margin = 4.0

// Marks the repeats that are long enough to be recognized anywhere. The original is the earliest
// showing, unless that's a preview. So previews are set aside before the rest are looked for.
pub fn mark_long(edit comparison: Comparison, side: Side) {
  for run in previews_among(comparison.cut(side).edition, repeated_runs(comparison.cut(side))) {
    mark(edit comparison, side, Run { ..run, here: run.there, there: run.here })
  }

  for run in repeated_runs(comparison.cut(side)) { mark(edit comparison, side, run) }
}

fn repeated_runs(cut: Cut) -> List<Run> {
  scan.repeated_runs(Rhythm(cut, class => class == :unmatched))
}

fn mark(edit comparison: Comparison, side: Side, run: Run) {
  for step in 0..run.count {
    comparison.repeat(side, Span.single(run.here + step), Span.single(run.there + step))
  }
}

// Tells a preview from a scene that's recalled later. A preview strings together clips from the
// body of the next episode, so it shows as runs whose first showings touch.
fn previews_among(edition: Edition, runs: [Run]) -> List<Run> {
  clips = runs.filter(run => could_be_preview(edition, run))
  clips.filter(clip => clips.any(other => are_strung_together(edition, clip, other)))
}

// Credits also come back in the next episode, but at its very end.
fn could_be_preview(edition: Edition, run: Run) -> Bool {
  (first, next) = (edition.episode_of(run.there), edition.episode_of(run.here))
  first.end == next.start
    and edition.cuts[run.there] >= first.end - edge
    and edition.cuts[run.here_shots().to] < next.end - clock.minute / 2
}

// A run may take in one shot too many by chance, so the two needn't touch exactly.
fn are_strung_together(edition: Edition, a: Run, b: Run) -> Bool {
  gap = max(a.there, b.there) - min(a.there_shots().to, b.there_shots().to)
  a != b
    and -2 <= gap <= 1
    and not (is_in_opening(edition, a.here) and is_in_opening(edition, b.here))
}

fn is_in_opening(edition: Edition, shot: Int) -> Bool {
  edition.cuts[shot] < edition.episode_of(shot).start + edge
}

// Marks recaps of only a few shots. It tries just the unmatched shots in each episode's opening,
// against the episode before, and so needs much less evidence.
pub fn mark_short(edit comparison: Comparison, side: Side) {
  cut = comparison.cut(side)
  leftovers = Rhythm(cut, class => class == :unmatched)
  originals = Rhythm(cut, class => class is not :repeated(_))
  var clips = List<Run>()
  for i in 1..cut.edition.episodes.size {
    (previous, episode) = (cut.edition.episodes[i - 1], cut.edition.episodes[i])
    area = Area { here: opening_of(cut.edition, episode), there: shots_in(cut.edition, previous) }
    find_clips(leftovers, originals, area, edit clips)
  }

  for clip in clips { mark(edit comparison, side, clip) }
}

fn find_clips(leftovers: Rhythm, originals: Rhythm, area: Area, edit clips: List<Run>) {
  clip = best_clip(leftovers, originals, area) else return
  clips.push(clip)
  find_clips(leftovers, originals, Area { ..area, here: area.before(clip).here }, edit clips)
  find_clips(leftovers, originals, Area { ..area, here: area.after(clip).here }, edit clips)
}

fn best_clip(leftovers: Rhythm, originals: Rhythm, area: Area) -> Run? {
  clip = try rhythm.best_run(leftovers, originals, area, 1.0, whole_recap_margin)
  is_whole = clip.count >= 3
    and not leftovers.has(clip.here - 1)
    and not leftovers.has(clip.here + clip.count)
  if is_whole {
    clip
  } else {
    rhythm.best_run(leftovers, originals, area, 1.0, short_recap_margin)
  }
}

fn opening_of(edition: Edition, episode: Episode) -> Span {
  shots = shots_in(edition, Episode { ..episode, end: min(episode.end, episode.start + edge) })
  Span { ..shots, to: min(shots.to, shots.from + most_opening_shots) }
}

fn shots_in(edition: Edition, episode: Episode) -> Span {
  Span { from: edition.shot_at(episode.start), to: edition.shot_at(episode.end - 1) + 1 }
}

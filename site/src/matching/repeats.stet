// Finds the shots that an edition shows more than once: recaps, previews, titles and credits.
import ../clock
import ../comparison { Comparison, Side }
import ../edition { Edition, Episode, Span }
import ./rhythm { Area, Rhythm, Run }
import ./scan

// Recaps are in an episode's opening minutes, and previews in its closing ones.
const edge = 3 * clock.minute

// A short recap is looked for in every episode, so each search has to be well clear of chance.
const short_recap_margin = 7.0

// Marks the repeats that are long enough to be recognized anywhere.
pub fn mark_long(edit comparison: Comparison, side: Side) {
  cut = comparison.cut(side)
  for shot, source in sources_of(cut.edition, scan.repeated_runs(Rhythm(cut, _ => true))) {
    if source is some(original) { comparison.repeat(side, shot, original) }
  }
}

// For each shot, the original that it repeats. That's the earliest showing, unless that's a
// preview.
fn sources_of(edition: Edition, runs: [Run]) -> List<Int?> {
  var sources = List<Int?>.filled(edition.shot_count(), none)
  previews = previews_among(edition, runs)
  for run in runs {
    (copy_at, original_at) = if previews.has(run.here) {
      (run.there, run.here)
    } else {
      (run.here, run.there)
    }

    for step in 0..run.count { sources[copy_at + step] = original_at + step }
  }

  // A recap may have been matched to another recap. This can't go round in a circle, because the
  // only pointers that lead forward lead to shots that don't point back.
  for shot in 0..sources.size {
    while sources[shot] is some(source) and sources[source] is some(further) {
      sources[shot] = further
    }
  }

  sources
}

// Tells a preview from a scene that's recalled later. A preview strings together clips from the
// body of the next episode, so it shows as runs whose first showings touch. Returns each one's
// `here`.
fn previews_among(edition: Edition, runs: [Run]) -> Set<Int> {
  clips = runs.filter(run => could_be_preview(edition, run)).sorted_by(run => run.there)
  var previews = Set<Int>()
  for i in 1..clips.size {
    (first, second) = (clips[i - 1], clips[i])
    are_touching = (second.there - first.there_shots().to).abs() <= 1
    is_one_recap = is_in_opening(edition, first.here) and is_in_opening(edition, second.here)
    if are_touching and not is_one_recap {
      previews.add(first.here)
      previews.add(second.here)
    }
  }

  previews
}

fn could_be_preview(edition: Edition, run: Run) -> Bool {
  edition.episode_of(run.there).end == edition.episode_of(run.here).start
    and is_in_closing(edition, run.there)
    and not is_in_closing(edition, run.here)
}

fn is_in_opening(edition: Edition, shot: Int) -> Bool {
  edition.cuts[shot] < edition.episode_of(shot).start + edge
}

fn is_in_closing(edition: Edition, shot: Int) -> Bool {
  edition.cuts[shot] >= edition.episode_of(shot).end - edge
}

// Marks recaps of only a few shots. It tries just the unmatched shots in each episode's opening,
// against the episode before, and so needs much less evidence.
pub fn mark_short(edit comparison: Comparison, side: Side) {
  cut = comparison.cut(side)
  leftovers = Rhythm(cut, class => class == :unmatched)
  originals = Rhythm(cut, class => class is not :repeated(_))
  var clips = List<Run>()
  for i in 1..cut.edition.episodes.size {
    (previous, episode) = (cut.edition.episodes[i - 1], cut.edition.episodes[i])
    opening = Episode { ..episode, end: min(episode.end, episode.start + edge) }
    area = Area { here: shots_in(cut.edition, opening), there: shots_in(cut.edition, previous) }
    find_clips(leftovers, originals, area, edit clips)
  }

  for clip in clips {
    for step in 0..clip.count { comparison.repeat(side, clip.here + step, clip.there + step) }
  }
}

fn find_clips(leftovers: Rhythm, originals: Rhythm, area: Area, edit clips: List<Run>) {
  clip = rhythm.best_run(leftovers, originals, area, 1.0, short_recap_margin) else return
  clips.push(clip)
  find_clips(leftovers, originals, Area { ..area, here: area.before(clip).here }, edit clips)
  find_clips(leftovers, originals, Area { ..area, here: area.after(clip).here }, edit clips)
}

fn shots_in(edition: Edition, episode: Episode) -> Span {
  Span { from: edition.shot_at(episode.start), to: edition.shot_at(episode.end - 1) + 1 }
}

// For each of your friends' episodes, where it is in your edition.
import fields

import ../analysis { Analysis, Spot }
import ../comparison { Classed, Comparison, slack }
import ../edition { Edition, Episode, Span }
import ../lookup
import ../passages { Passage }
import ../tally
import ../wording

pub data Entry {
  number: Int,
  middle: Int,
  span: Text,

  // The last of your episodes with any of the story from this one of theirs, or an earlier one.
  caught_up: Int?,
  lacking: Int,
}

pub Entry is fields.Fields

pub fn entries(analysis: Analysis) -> List<Entry> {
  spec comparison = analysis.comparison
  spec episodes = comparison.theirs.edition.episodes
  claim result.size == episodes.size
  claim every i, entry in result {
    is_true_of(comparison, stray_titles(analysis), episodes[i], entry)
  }

  (theirs, all) = (analysis.edition(:theirs), analysis.passages(:theirs))
  is_stray = stray_titles(analysis)
  var list = List<Entry>(), caught_up: Int? = none, next = 0
  spec var done = 0  // The number of shots in all[..next].
  for i, episode in theirs.episodes {
    invariant list.size == i
      and every j, entry in list { is_true_of(comparison, is_stray, episodes[j], entry) }
    invariant 0 <= next <= all.size
      and done == if next < all.size { all[next].shots.from } else { theirs.shot_count() }
    invariant theirs.cuts[done]
      == if i < episodes.size { episodes[i].start } else { theirs.length() }
    invariant is_enough(comparison, is_stray, Span { from: 0, to: done }, caught_up)
    invariant is_needed(comparison, is_stray, Span { from: 0, to: done }, caught_up)

    first = next
    spec first_shot = done
    var lacking = 0
    while all.get(next) is some(passage) and theirs.cuts[passage.shots.from] < episode.end {
      invariant first <= next <= all.size
        and done == if next < all.size { all[next].shots.from } else { theirs.shot_count() }
      invariant first_shot <= done and theirs.cuts[done] <= episode.end
      invariant is_enough(comparison, is_stray, Span { from: 0, to: done }, caught_up)
      invariant is_needed(comparison, is_stray, Span { from: 0, to: done }, caught_up)
      invariant lacking == tally.unmatched_in(comparison.theirs, first_shot, done)

      lacking += time_lacking(analysis, passage)
      if last_episode_with(analysis, is_stray, passage) is some(needed) {
        caught_up = max(caught_up else needed, needed)
      }

      next += 1
      spec done = passage.shots.to
    }

    list.push(Entry {
      number: episode.number,
      middle: (episode.start + episode.end) / 2,
      span: span_in_mine(analysis, all[first..next]),
      caught_up,
      lacking,
    })
  }

  list
}

spec fn is_true_of(
  comparison: Comparison,
  is_stray: [Bool],
  episode: Episode,
  entry: Entry,
) -> Bool {
  theirs = comparison.theirs.edition
  if not (0 <= episode.start < episode.end <= theirs.length()) { return false }
  (from, to) = (theirs.shot_at(episode.start), theirs.shot_at(episode.end - 1) + 1)
  entry.number == episode.number
    and entry.lacking == tally.unmatched_in(comparison.theirs, from, to)
    and is_enough(comparison, is_stray, Span { from: 0, to }, entry.caught_up)
    and is_needed(comparison, is_stray, Span { from: 0, to }, entry.caught_up)
}

// Once you finish this episode, you've seen every matched moment in these shots of theirs. That
// leaves out stray titles, and a listed shot's last quarter of a second, since the lists can
// disagree by as much.
spec fn is_enough(comparison: Comparison, is_stray: [Bool], shots: Span, caught_up: Int?) -> Bool {
  cuts = comparison.theirs.edition.cuts
  every shot, class in comparison.theirs.classes {
    if shots.has(shot) and class is :matched(_) and not is_stray[shot] {
      caught_up is some(number) and every time in cuts[shot]..sure_end(comparison.theirs, shot) {
        every episode in comparison.mine.edition.episodes {
          if is_shown_in(comparison, shot, time, episode) { episode.number <= number }
        }
      }
    }
  }
}

spec fn sure_end(classed: Classed, shot: Int) -> Int {
  end = classed.edition.cuts.get(shot + 1) else return 0
  if classed.listed.cuts.has(end) { end - 250 } else { end }
}

// This episode of yours has a moment from one of these shots of theirs, so you can't stop sooner.
spec fn is_needed(comparison: Comparison, is_stray: [Bool], shots: Span, caught_up: Int?) -> Bool {
  number = caught_up else return true
  cuts = comparison.theirs.edition.cuts
  any shot in 0..comparison.theirs.classes.size {
    shots.has(shot) and not is_stray[shot] and any time in cuts[shot]..cuts[shot + 1] {
      any episode in comparison.mine.edition.episodes {
        episode.number == number and is_shown_in(comparison, shot, time, episode)
      }
    }
  }
}

// Whether a moment in a shot of theirs is translated to this episode of yours.
spec fn is_shown_in(comparison: Comparison, shot: Int, time: Int, episode: Episode) -> Bool {
  comparison.theirs.classes.get(shot) is some(:matched(twin))
    and episode.start
      <= lookup.just_as_far(comparison.theirs, comparison.mine, twin, time)
      < episode.end
}

fn time_lacking(analysis: Analysis, passage: Passage) -> Int {
  proved require analysis.passages(:theirs).has(passage)
  claim result
    == tally.unmatched_in(analysis.comparison.theirs, passage.shots.from, passage.shots.to)

  proof tally.all_or_nothing(analysis.comparison.theirs, passage.shots.from, passage.shots.to)
  if passage.kind.is_unmatched() { analysis.edition(:theirs).length_of(passage.shots) } else { 0 }
}

// For each of their shots, whether it's in titles or credits that you have at some other point in
// the story. They spoil nothing, so you needn't watch as far as those. Nor need you for a shot or
// two beside them, which may have been matched along with them by chance.
fn stray_titles(analysis: Analysis) -> List<Bool> {
  spec classes = analysis.comparison.theirs.classes
  claim result.size == classes.size

  // A shot is left out just if it moved, and is within two shots of the titles' or credits'
  // original.
  claim every shot, is_stray in result {
    is_stray
      == (is_moved(analysis.passages(:theirs), shot)
        and is_by_titles(analysis.comparison.theirs, analysis.passages(:theirs), shot))
  }

  (classed, all) = (analysis.classed(:theirs), analysis.passages(:theirs))
  var is_stray = List.filled(classed.classes.size, false)
  for passage in all {
    if passage.kind == :titles and passage.counterpart(classed) is some(original) {
      is_stray[max(0, original.from - 2)..min(is_stray.size, original.to + 2)].fill(true)
    }
  }

  for passage in all {
    if passage.kind != :moved { is_stray[passage.shots.from..passage.shots.to].fill(false) }
  }

  is_stray
}

spec fn is_moved(all: [Passage], shot: Int) -> Bool {
  every passage in all {
    if passage.shots.has(shot) { passage.kind == :moved }
  }
}

spec fn is_by_titles(classed: Classed, all: [Passage], shot: Int) -> Bool {
  any passage in all {
    passage.kind == :titles
      and passage.counterpart(classed) is some(original)
      and original.from - 2 <= shot < original.to + 2
  }
}

fn last_episode_with(analysis: Analysis, is_stray: [Bool], passage: Passage) -> Int? {
  spec comparison = analysis.comparison
  spec cuts = comparison.theirs.edition.cuts
  proved require analysis.passages(:theirs).has(passage)
  proved require is_stray.size == comparison.theirs.classes.size
  claim is_enough(comparison, is_stray, passage.shots, result)
    and is_needed(comparison, is_stray, passage.shots, result)

  if not passage.kind.is_matched() { return none }
  last = try is_stray[passage.shots.from..passage.shots.to].find_last_where(it => not it)
  shots = Span { ..passage.shots, to: passage.shots.from + last + 1 }
  end = last_moment(analysis.classed(:theirs), shots)
  episode = analysis.edition(:mine).episode_at(my_time(analysis, end))
  prove is_shown_in(comparison, shots.to - 1, end, episode)
  prove every shot in shots.from..shots.to {
    every time in cuts[shot]..sure_end(comparison.theirs, shot) {
      every other in comparison.mine.edition.episodes {
        if is_shown_in(comparison, shot, time, other) { other.number <= episode.number }
      }
    }
  } by {
    keeps_order(comparison, shots, shot, end)
  }

  episode.number
}

// Unbroken shots are translated in order, so no moment up to `end` is translated to after it.
proof fn keeps_order(comparison: Comparison, shots: Span, shot: Int, end: Int) {
  spec near = comparison.theirs
  spec far = comparison.mine
  spec cuts = near.edition.cuts

  require passages.is_unbroken(near, shots) and shots.has(shot)
  require cuts[shots.to - 1] <= end < cuts[shots.to]

  claim if near.classes[shot] is :matched(a) and near.classes[shots.to - 1] is :matched(b) {
    every time in cuts[shot]..min(cuts[shot + 1], end + 1) {
      lookup.just_as_far(near, far, a, time) <= lookup.just_as_far(near, far, b, end)
    }
  }

  passages.runs_in_order(near, shots, shot)
}

// A moved scene may be far from the rest, so it isn't part of the span, unless most of the episode
// moved.
fn span_in_mine(analysis: Analysis, episode: [Passage]) -> Text {
  (theirs, mine) = (analysis.edition(:theirs), analysis.edition(:mine))
  (shared, moved) =
    (episode.filter(it => it.kind == :shared), episode.filter(it => it.kind == :moved))
  has_moved =
    moved.sum(it => theirs.length_of(it.shots)) > shared.sum(it => theirs.length_of(it.shots))
  bulk = if has_moved { moved } else { shared }
  times = bulk
    .flat_map(it => [
      first_moment(theirs, it.shots),
      last_moment(analysis.classed(:theirs), it.shots),
    ])
    .map(time => my_time(analysis, time))
  (some(first), some(last)) = (times.min(), times.max()) else return "—"
  shots = Span { from: mine.shot_at(first), to: mine.shot_at(last) + 1 }
  wording.short_period(mine, mine.period_of(shots))
}

// An episode can end inside shots that are matched as a whole, so the guide goes by moments just
// inside a passage's ends.
fn first_moment(edition: Edition, shots: Span) -> Int {
  edition.cuts[shots.from] + min(slack, edition.shot_length(shots.from) / 2)
}

// Only a list's own cuts are in doubt, so a piece that stops inside its shot counts to its very
// end.
fn last_moment(classed: Classed, shots: Span) -> Int {
  end = classed.edition.cuts[shots.to]
  if not classed.listed.has_cut(end) { return end - 1 }
  end - 1 - min(slack, classed.edition.shot_length(shots.to - 1) / 2)
}

fn my_time(analysis: Analysis, their_time: Int) -> Int {
  :found(time) = analysis.translate(Spot { side: :theirs, time: their_time }).outcome
    else panic("a matched moment is found")
  time
}

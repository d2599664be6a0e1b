// Divides a shot in each episode of the invented series, at each kind of place where an episode is
// put together, and marks the answer for every shot of both editions.
import random { Rng }

import ../../comparison { Side }
import ../../sample/plot
import ../../sample/studio { Series, Shot }
import ../helpers/editions { compared_series }
import ../helpers/footage { Listing, pieces_of }
import ../helpers/marking { Mistake, wrong_answers, wrong_answers_in }

// `stock` is the titles and the credits. A `clip` is in a recap or a preview, and the story that it
// shows is `recalled`.
type Role = stock | clip | recalled | story

type Place =
  | story_start
  | story_end
  | stock_edge
  | in_stock
  | clip_edge
  | in_clip
  | recalled_edge
  | in_recalled
  | beside_recalled

// Every episode begins with the titles and ends with its credits, and the first names them.
fn stock_of(episodes: [List<Shot>]) -> Set<Int> {
  first = episodes[0]
  names = [first[0].scene, first[first.size - 1].scene]
  Set.of(first.filter(it => names.has(it.scene)).map(it => it.footage))
}

fn roles_in(episodes: [List<Shot>]) -> List<List<Role>> {
  stock = stock_of(episodes)
  repeated = Set.of(episodes.flatten().filter(it => it.is_repeat).map(it => it.footage))
  episodes.map(shots => shots.map(shot => {
    if stock.has(shot.footage) { return Role.stock }
    if shot.is_repeat { return Role.clip }
    if repeated.has(shot.footage) { Role.recalled } else { Role.story }
  }))
}

fn is_at(place: Place, shots: [Shot], roles: [Role], i: Int) -> Bool {
  if i == 0 or i == shots.size - 1 { return place == :stock_edge }
  (before, role, after) = (roles[i - 1], roles[i], roles[i + 1])
  is_inner = before == role == after and shots[i + 1].footage - shots[i - 1].footage == 2
  match place {
    :story_start => role is :story | :recalled and before is :stock | :clip
    :story_end => role is :story | :recalled and after is :stock | :clip
    :stock_edge => role == :stock and not is_inner
    :in_stock => role == :stock and is_inner
    :clip_edge => role == :clip and not is_inner
    :in_clip => role == :clip and is_inner
    :recalled_edge => role == :recalled and not is_inner
    :in_recalled => role == :recalled and is_inner
    :beside_recalled => role == :story and (before == :recalled or after == :recalled)
  }
}

fn Series.episodes(self, side: Side) -> edit List<List<Shot>> {
  if side == :theirs { @original } else { @recut }
}

// README.md's rules for a divided shot fall short at the edge of a dropped or moved scene, and
// beside the first showing of credits that the other edition lacks. This is the footage near those.
fn beside_edits(series: Series, stock: Set<Int>) -> Set<Int> {
  var found = Set<Int>()
  for shots in [series.original.flatten(), series.recut.flatten()] {
    for i in 1..shots.size {
      (before, shot) = (shots[i - 1], shots[i])
      if shot.is_repeat or shot.footage == before.footage + 1 { continue }
      if before.is_repeat and not stock.has(shot.footage) { continue }
      for step in -8..=8 {
        for edge in [before.footage, shot.footage] {
          if not stock.has(edge) { found.add(edge + step) }
        }
      }
    }
  }

  found
}

// So they do in a repeat that's only just long enough, since a divided shot doesn't count toward
// that. A recap at the start of an episode needs fewer shots than the others.
fn in_short_repeats(episodes: [List<Shot>]) -> Set<Int> {
  var found = Set<Int>()
  for shots in episodes {
    places = List.filled_by(shots.size, i => i).filter(i => shots[i].is_repeat)
    for clip in places.chunks_by(i => shots[i].footage - i) {
      if clip.size >= (if clip[0] < shots.size / 2 { 5 } else { 9 }) { continue }
      for i in clip { found.add(shots[i].footage) }
    }
  }

  found
}

// For each piece of footage, the shots that are next to it where it isn't a repeat.
fn neighbors_in(series: Series) -> Map<Int, List<Shot>> {
  var found = Map<Int, List<Shot>>()
  for shots in [series.original.flatten(), series.recut.flatten()] {
    for i, shot in shots {
      if shot.is_repeat { continue }
      found.get_or_insert(shot.footage, []).extend([i - 1, i + 1].filter_map(it => shots.get(it)))
    }
  }

  found
}

// Whether part of a shot would last as long as what its neighbor is next to somewhere else. Lengths
// can't tell those apart.
fn could_pass_for_another(
  neighbors: Map<Int, List<Shot>>,
  shots: [Shot],
  i: Int,
  pieces: [Int],
) -> Bool {
  ends = [pieces[0], pieces[pieces.size - 1]].flat_map(it => [it, shots[i].frames - it])
  rivals =
    [i - 1, i + 1].filter_map(it => shots.get(it)).flat_map(it => neighbors.get(it.footage) else [])
  rivals.any(rival => ends.any(end => (rival.frames - end).abs() <= 7))
}

// Divides one shot in each episode, in two or three. An odd seed spares the first episode, so that
// the titles are sometimes whole the first time.
fn divided(take series: Series, side: Side, place: Place, seed: Int) -> Series {
  var rng = random.new(seed), excluded = in_short_repeats(series.episodes(side))
  for footage in beside_edits(series, stock_of(series.episodes(side))) { excluded.add(footage) }
  neighbors = neighbors_in(series)
  for episode, roles in roles_in(series.episodes(side)) {
    if episode < seed % 2 { continue }
    edit shots = series.episodes(side)[episode]
    places = List.filled_by(shots.size, i => i).filter(i => is_at(place, shots, roles, i))
    for i in rng.sample(places, places.size) {
      shot = copy shots[i]
      if shot.frames < 36 or excluded.has(shot.footage) { continue }
      pieces = pieces_of(edit rng, shot.frames, rng.between(2, 3), least: 12, step: 1)
      if could_pass_for_another(neighbors, shots, i, pieces) { continue }
      shots = shots[..i] + pieces.map(frames => Shot { ..shot, frames }) + shots[i + 1..]

      // No rule covers the edge of a repeat that both showings divide.
      if not shot.is_repeat { excluded.add(shot.footage) }
      break
    }
  }

  series
}

// Cuts the recut's recaps down to the last five shots of the episode before.
fn with_short_recaps(take series: Series) -> Series {
  for episode, roles in roles_in(series.recut) {
    from = roles.find(:clip) else continue
    series.recut[episode].remove_range(from, from + roles.count(role => role == :clip) - 5)
  }

  series
}

// The wrong answers, apart from a repeat's first or last shot that's taken for part of the repeat
// beside it. That one can fit both by chance, and is neither missing nor new.
fn marked(series: Series) -> List<Mistake> {
  (theirs, mine) = (series.original.flatten(), series.recut.flatten())
  comparison = compared_series(series)
  wrong_answers_in(comparison, theirs, mine).filter(mistake => {
    shots = if mistake.side == :theirs { theirs } else { mine }
    not (mistake.class is :repeated(_) and is_between_repeats(shots, mistake.place))
  })
}

fn is_between_repeats(shots: [Shot], i: Int) -> Bool {
  footage = shots[i].footage
  before = shots[..i].last_where(it => it.footage != footage) else return false
  after = shots[i..].first_where(it => it.footage != footage) else return false
  before.is_repeat
    and shots[i].is_repeat
    and after.is_repeat
    and after.footage != before.footage + 2
}

fn count_shots(series: Series) -> Int {
  series.original.flatten().size + series.recut.flatten().size
}

// The answers that are wrong once shots are divided, and were right before.
fn spoiled(series: Series, side: Side, place: Place, seed: Int) -> List<Mistake> {
  changed = divided(series, side, place, seed)
  if count_shots(changed) < count_shots(series) + 5 { panic("too few shots were divided") }
  mistakes = marked(changed)
  if mistakes.is_empty() { return [] }
  before = marked(series).map(it => (it.side, it.shot.footage))
  mistakes.filter(it => not before.has((it.side, it.shot.footage)))
}

// The seeds are fixed. Among the first 432 draws, one had several pieces in a row that happened to
// fit other footage.
test "dividing shots in the original, wherever an episode is joined, spoils no answer" {
  set_time_limit(120s)
  expect spoiled(studio.produce(plot.seed), :theirs, each(Place.all), each(0, 1)) == []
}

test "nor does dividing them in the recut" {
  set_time_limit(120s)
  expect spoiled(studio.produce(plot.seed), :mine, each(Place.all), each(0, 1)) == []
}

test "nor in a recut whose recaps are only five shots long" {
  set_time_limit(120s)
  series = with_short_recaps(studio.produce(plot.seed))
  expect spoiled(series, :mine, each(Place.all), each(0, 1)) == []
}

fn divided_anywhere(take series: Series, seed: Int) -> Series {
  var rng = random.new(seed)
  for side in Side.all {
    for edit shots in series.episodes(side) {
      shots = shots.flat_map(shot => {
        count = if shot.frames >= 36 and rng.chance(0.02) { rng.between(2, 3) } else { 1 }
        pieces_of(edit rng, shot.frames, count, least: 12, step: 1)
          .map(frames => Shot { ..shot, frames })
      })
    }
  }

  series
}

// This leaves nothing out, so it meets the limits that the tests above keep clear of. About 480
// shots are divided, and most of what's lost is at the edges of cuts.
test "with one shot in fifty divided anywhere, under one in 300 is falsely missing or new" {
  set_time_limit(120s)
  seed = each(0..4)
  series = divided_anywhere(with_short_recaps(studio.produce(seed + 1)), seed)
  expect marked(series).count(it => it.class == :unmatched) * 300 < count_shots(series)
}

test "every repeat in the invented series is still one, if each episode is sped up differently" {
  set_time_limit(120s)
  var rng = random.new(each(0..4))
  series = studio.produce(plot.seed)
  speeds = series.recut.map(_ => 1.0 + 0.04 * rng.float())
  wrong = wrong_answers(
    Listing { episodes: series.original, frame_rate: 23.976 },
    Listing { episodes: series.recut, frame_rate: 25.0, speeds },
  )
  expect wrong.filter(it => it.shot.is_repeat and it.class is not :repeated(_)) == []
}

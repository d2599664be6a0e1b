import random

import ../clock
import ../sample/plot
import ../sample/studio
import ../shot_list
import ../tests/helpers/editions { analyzed, analyzed_numbered, analyzed_series }
import ../tests/helpers/lists { list_of, scene }

fn broken_at(shots: [Int], place: Int) -> Text {
  list_of([scene(1, 20) + shots[..place], shots[place..] + scene(2, 20)])
}

test "you catch up in the episode that has their last moment, wherever each edition breaks off" {
  (theirs, mine) = ([9000, 2000, 7000], [4000, 5000, 3500, 2500, 3000])
  (their_break, my_break) = (each(0..=3), each(0..=5))
  analysis = Analysis(
    shot_list.read(broken_at(theirs, their_break)),
    shot_list.read(broken_at(mine, my_break)),
  )
  is_ahead = theirs[..their_break].sum() > mine[..my_break].sum()
  expect entries(analysis).map(it => it.caught_up else 0) == [if is_ahead { 2 } else { 1 }, 2]
}

test "there's nothing to catch up on until an episode has something that you have" {
  analysis =
    analyzed([scene(1, 10), scene(2, 20), scene(3, 10)], [scene(4, 10), scene(2, 20), scene(5, 10)])
  expect entries(analysis).map(it => it.caught_up) == [none, 2, 2]
  expect entries(analysis).map(it => it.lacking) == [scene(1, 10).sum(), 0, scene(3, 10).sum()]
  expect entries(analysis).map(it => it.span == "—") == [true, false, true]
}

test "you needn't wait for your last episode, because only that one has their credits" {
  (story, credits) = (List.filled_by(4, i => scene(i + 1, 50)), scene(9, 12))
  analysis = analyzed(story.map(episode => episode + credits), story[..3] + [story[3] + credits])
  expect entries(analysis).map(it => it.caught_up) == [1, 2, 3, 4]
}

test "nor for your titles, because the shot after them is like the one after theirs" {
  (titles, first, second) = (scene(9, 12), [5000] + scene(1, 50), [5000] + scene(2, 50))
  analysis = analyzed([titles + first, titles + second, titles, titles], [first, titles + second])
  expect entries(analysis).map(it => it.caught_up) == [1, 2, 2, 2]
}

// Their four episodes have four scenes each. Yours have `size`, and some have their titles or
// credits.
test "you catch up by the story, whichever of your episodes have the titles and the credits" {
  var rng = random.new(each(0..100))
  (titles, credits, size) = (scene(21, 12), scene(22, 12), rng.between(1, 6))
  scenes = List.filled_by(16, i => scene(i + 1, 20))
  theirs = scenes.chunks(4).list().map(story => titles + story.flatten() + credits)
  mine = scenes.chunks(size).list().map(story => {
    (has_titles, has_credits) = (rng.chance(0.2), rng.chance(0.2))
    (if has_titles { titles } else { [] })
      + story.flatten()
      + if has_credits { credits } else { [] }
  })

  analysis = analyzed(theirs, mine)
  expect entries(analysis).map(it => it.caught_up else 0)
    == List.filled_by(4, i => (4 * (i + 1)).ceil_div(size))
}

test "an episode that you have in another order is placed, like any other" {
  (first, second, third) = (scene(1, 40), List.filled_by(20, i => 1000 + 400 * i), scene(3, 40))
  analysis = analyzed([first, second, third], [first, third, second])
  expect entries(analysis)[1].span == "Ep 3 · 0:00–1:36"
}

test "each episode is placed where you have it, in any order, and if you lack it, nowhere" {
  var rng = random.new(each(0..100))
  episodes = List.filled_by(5, i => scene(i + 1, rng.between(20, 60)))
  order = rng.sample([0, 1, 2, 3, 4], rng.between(3, 5))
  analysis = analyzed(episodes, order.map(i => episodes[i]))
  expected = List.filled_by(5, i => {
    place = order.find(i) else return "—"
    "Ep {place + 1} · 0:00–{clock.text(episodes[i].sum())}"
  })

  expect entries(analysis).map(it => it.span) == expected
}

// This goes by the studio's own record of the footage, so it shares nothing with the claims.
test "in the invented series, you catch up in the first episode that leaves nothing to spoil" {
  series = studio.produce(plot.seed)
  var my_episode = Map<Int, Int>()
  for i, shots in series.recut {
    for shot in shots.filter(it => not it.is_repeat) { my_episode[shot.footage] = i + 1 }
  }

  var needed = 0
  expected = series.original.map(shots => {
    for shot in shots.filter(it => not it.is_repeat) {
      needed = max(needed, my_episode.get(shot.footage) else 0)
    }

    some(needed)
  })

  analysis = analyzed_series(series)
  expect entries(analysis).map(it => it.caught_up) == expected
}

fn advice(theirs: Str, mine: Str) -> List<Int> {
  analysis = analyzed_numbered(theirs, mine)
  entries(analysis).map(it => it.caught_up else 0)
}

test "you wait for a scene that moved, though their edition recaps it" {
  expect advice("1-100 | 41-60 101-200", "1-40 61-100 | 101-150 41-60 151-200") == [2, 2]
}

test "or though one of their episodes flashes back to it again and again" {
  theirs = "1-100 | 101-120 21-30 121-140 21-30 141-160 21-30 161-200"
  expect advice(theirs, "1-20 31-100 | 101-200 21-30") == [2, 2]
}

test "or though it follows their titles, and so does its recap" {
  theirs = "501-516 1-100 | 501-516 1-10 101-200 | 501-516 201-300 | 501-516 301-400"
  expect advice(theirs, "11-100 | 101-200 | 201-300 1-10 | 301-400") == [3, 3, 3, 4]
}

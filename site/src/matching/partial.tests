// Draws recuts that keep parts of shots, and marks the answers by the footage that each moment
// shows.
import random { Rng }

import ../analysis { Analysis, Spot }
import ../comparison { Side }
import ../edition { Period }
import ../lookup
import ../report/guide
import ../report/rows { Lack }
import ../sample/plot
import ../sample/studio { Series }
import ../shot_list
import ../tally
import ../tests/helpers/editions { analyzed, analyzed_series, edition_of, editions_of }
import ../tests/helpers/footage { shoot }
import ../tests/helpers/lists { list_of, scaled, to_tenths }
import ./matcher

// A shot shows some time from the story. Only the recut has repeats.
data Showing { story: Period, is_repeat: Bool = false }

data Recut { story: List<Period>, episodes: List<List<Showing>> }

type Edit = shortened | ragged_cut | split | overlap

// What's kept of a shot, and what's lost, both last at least 0.8 s.
fn inside(edit rng: Rng, shot: Period) -> Int { rng.between(shot.start + 800, shot.end - 800) }

fn head(edit rng: Rng, shot: Period) -> Period { Period { ..shot, end: inside(edit rng, shot) } }

fn tail(edit rng: Rng, shot: Period) -> Period { Period { ..shot, start: inside(edit rng, shot) } }

// If the two added up to either shot, they'd be taken for that one, divided.
fn edges(edit rng: Rng, first: Period, last: Period) -> List<Period> {
  loop {
    kept = [head(edit rng, first), tail(edit rng, last)]
    if [first, last].all(shot => (kept.sum(it => it.length()) - shot.length()).abs() > 400) {
      return kept
    }
  }
}

fn shown(shots: [Period], is_repeat: Bool = false) -> List<Showing> {
  shots.map(story => Showing { story, is_repeat })
}

// Each scene of thirty shots has one edit, after its twelfth.
fn draw(edit rng: Rng) -> Recut {
  var time = 0
  story = shoot(edit rng, 6, size: 30).flatten().map(shot => {
    length = 2500 + 40 * shot.frames
    time += length
    Period { start: time - length, end: time }
  })

  var episodes = List<List<Showing>>(), shots = List<Showing>()
  for scene in story.chunks(30) {
    shots += shown(scene[..12])
    match Edit.all[rng.below(Edit.all.size)] {
      :shortened => shots += shown(scene[12..14].map(it => head(edit rng, it)) + scene[14..])
      :ragged_cut => shots += shown(edges(edit rng, scene[12], scene[17]) + scene[18..])
      :split => {
        first = head(edit rng, scene[12])
        episodes.push(shots + shown([first]))
        recap = [tail(edit rng, scene[1])] + scene[2..10] + [head(edit rng, scene[10])]
        shots = shown(recap, is_repeat: true)
          + shown([Period { ..scene[12], start: first.end }] + scene[13..])
      }
      :overlap => {
        episodes.push(shots + shown([head(edit rng, scene[12])], is_repeat: true))
        shots = shown(scene[4..12], is_repeat: true) + shown(scene[12..])
      }
    }
  }

  Recut { story, episodes: episodes + [shots] }
}

// Each of the recut's episodes has its own speed, and an odd seed times its cuts to a tenth.
fn analyzed_recut(edit rng: Rng, recut: Recut, side: Side, seed: Int) -> Analysis {
  whole = edition_of([recut.story.map(it => it.length())])
  partial = shot_list.read(list_of(recut.episodes.map(shots => {
    lengths = scaled(shots.map(it => it.story.length()), rng.between(940, 1000))
    if seed % 2 == 1 { to_tenths(lengths, :cuts) } else { lengths }
  })))

  if side == :mine { Analysis(whole, partial) } else { Analysis(partial, whole) }
}

// Whether the rules for whole shots have already gone wrong. Part of a shot often fits some other
// by chance, and rounding can hide a whole one at the end of a clip.
fn is_misled(analysis: Analysis, recut: Recut, side: Side) -> Bool {
  whole =
    matcher.compare_whole_shots(analysis.classed(:theirs).listed, analysis.classed(:mine).listed)
  for i, shot in recut.episodes.flatten() {
    if recut.story.has(shot.story) == (whole.classed(side).classes[i] == :unmatched) { return true }
  }

  false
}

// Names the moments with a wrong answer, of the middle of each of the recut's shots and of each
// gap.
fn wrong_with_partial_shots(seed: Int) -> List<Text>? {
  var rng = random.new(seed), wrong = List<Text>(), seen = 0
  (recut, side) = (draw(edit rng), Side.all[seed / 2 % 2])
  analysis = analyzed_recut(edit rng, recut, side, seed)
  if is_misled(analysis, recut, side) { return none }
  for i, shot in recut.episodes.flatten() {
    cuts = analysis.classed(side).listed.cuts
    answer = analysis.translate(Spot { side, time: (cuts[i] + cuts[i + 1]) / 2 })
    is_right = (answer.repeat_of is not none) == shot.is_repeat
      and answer.outcome is :found(time)
      and (time - (shot.story.start + shot.story.end) / 2).abs() <= 250
    if not is_right { wrong.push("{seed}: shot {i}") }
    if shot.is_repeat { continue }

    lost = Spot { side: side.other(), time: (seen + shot.story.start) / 2 }
    if seen < shot.story.start and analysis.translate(lost).outcome is :found(_) {
      wrong.push("{seed}: before shot {i}")
    }

    seen = shot.story.end
  }

  wrong
}

test "every part of a shot is answered rightly, if the whole shots around it were" {
  set_time_limit(120s)
  marked = List.filled_by(600, seed => wrong_with_partial_shots(seed)).filter_map(wrong => wrong)
  expect marked.flatten() == [] and marked.size > 360
}

// `place` and `amount` choose a shot, and how much of it or how many.
type Change =
  | shorten(place: u8, amount: u8)
  | divide(place: u8, amount: u8)
  | cut(place: u8, amount: u8)
  | break_off(place: u8, amount: u8, recalled: u8)

fn changed(changes: [Change]) -> List<List<Int>> {
  var episodes: List<List<Int>> = [lists.scene(1, 120)]
  for change in changes {
    (:shorten(place, amount)
      | :divide(place, amount)
      | :cut(place, amount)
      | :break_off(place, amount, _)) = change
    episode = Int(place) % episodes.size
    shots = copy episodes[episode]
    i = Int(place) % shots.size
    first = max(1, shots[i] * Int(amount) / 256)
    second = max(1, shots[i] - first)
    match change {
      :shorten(_, _) => episodes[episode][i] = first
      :divide(_, _) => episodes[episode] = shots[..i] + [first, second] + shots[i + 1..]
      :cut(_, _) => episodes[episode].remove_range(i + 1, min(shots.size, i + 1 + Int(amount) % 12))
      :break_off(_, _, recalled) => {
        episodes[episode] = shots[..i] + [first]
        from = max(0, i - Int(recalled) % 16)
        recap = [max(1, shots[from] / 2)] + shots[from..i]
        episodes.insert(
          episode + 1,
          recap + [if recalled < 128 { second } else { shots[i] }] + shots[i + 1..],
        )
      }
    }
  }

  episodes
}

fn analyzed_after(theirs: [Change], mine: [Change]) -> Analysis {
  sped_up = changed(mine).map(shots => scaled(shots, 960).map(length => max(1, length)))
  analyzed(changed(theirs), sped_up)
}

test "the rules for partial shots change no answer that whole shots gave" (
  theirs: List<Change>,
  mine: List<Change>,
) {
  analysis = analyzed_after(theirs, mine)
  whole =
    matcher.compare_whole_shots(analysis.classed(:theirs).listed, analysis.classed(:mine).listed)
  for side in Side.all {
    for shot, class in whole.classed(side).classes {
      time = whole.classed(side).edition.cuts[shot + 1] - 1
      (before, now) = (lookup.translate(whole, side, time), analysis.translate(Spot { side, time }))
      if class is :matched(_) { expect now == before }
      if class is :repeated(_) { expect now.repeat_of == before.repeat_of }
    }
  }
}

test "what's listed as lacking is just the moments that are reported missing" (
  theirs: List<Change>,
  mine: List<Change>,
) {
  analysis = analyzed_after(theirs, mine)
  for side in Side.all {
    var missing = 0
    edition = analysis.edition(side)
    for piece in 0..edition.shot_count() {
      answer = analysis.translate(Spot { side, time: edition.cuts[piece] })
      if answer.repeat_of is none and answer.outcome is :missing(_) {
        missing += edition.shot_length(piece)
      }
    }

    lack = rows.only_in(analysis, side)
    expect (lack.places + lack.trims).sum(row => row.length) == missing
    expect tally.of(analysis.classed(side)).unmatched.time == missing
    if side == :theirs {
      expect guide.entries(analysis).sum(entry => entry.lacking) == missing
    }

    // A trim is beside the rest of its own shot.
    for trim in lack.trims {
      expect analysis.translate(analysis.beside_trim(trim.spot())).outcome is :found(_)
    }
  }
}

test "the rules for partial shots leave the invented series as it was" {
  series = studio.produce(plot.seed)
  (theirs, mine) = editions_of(series)
  expect matcher.compare(theirs, mine) == matcher.compare_whole_shots(theirs, mine)
}

fn lack_in(series: Series) -> Lack { rows.only_in(analyzed_series(series), :theirs) }

test "with 3% of its recut's shots shortened, nearly all of that is listed as trims" {
  set_time_limit(120s)
  var series = studio.produce(plot.seed), rng = random.new(each(0..4)), lost = List<Int>()
  before = lack_in(series).places
  for edit shots in series.recut {
    for edit shot in shots {
      if shot.is_repeat or shot.frames < 48 or not rng.chance(0.035) { continue }
      frames = rng.between(12, shot.frames - 12)
      shot.frames -= frames
      lost.push(frames * 1_000_000 / 23_976)
    }
  }

  after = lack_in(series)
  expected = before.sum(row => row.length) + lost.sum()
  expect after.places.size <= before.size + lost.size / 30
    and after.trims.size * 100 >= lost.size * 95
  expect ((after.places + after.trims).sum(row => row.length) - expected).abs() * 50 < expected
}

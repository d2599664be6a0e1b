import ../tests/helpers/editions { edition_of }
import ../tests/helpers/lists { scaled, scene }

fn rhythm_of(lengths: List<Int>) -> Rhythm { Rhythm(edition_of([lengths])) }

fn places(runs: [Run]) -> List<(Int, Int, Int)> {
  runs.map(run => (run.here, run.there, run.count))
}

test "shared runs are found at any slight change of speed" {
  thousandths = each(900, 959, 1000, 1110)
  there = rhythm_of(scene(1, 30) + scene(2, 20) + scene(3, 12))
  here = rhythm_of(scaled(scene(3, 12) + scene(1, 30), thousandths))
  expect places(shared_runs(here, there)) == [(0, 50, 12), (12, 0, 30)]
}

test "a much faster run isn't the same footage" {
  expect shared_runs(rhythm_of(scaled(scene(1, 40), 800)), rhythm_of(scene(1, 40))).is_empty()
}

test "unrelated lists share nothing, however long they are" {
  expect shared_runs(rhythm_of(scene(1, 5000)), rhythm_of(scene(2, 5000))).is_empty()
  expect repeated_clips(rhythm_of(scene(3, 5000))).is_empty()
}

test "an even rhythm is no evidence" {
  metronome = rhythm_of(List.filled(2000, 4000))
  expect shared_runs(metronome, metronome).is_empty()
  expect repeated_clips(metronome).is_empty()
}

test "a repeated run points back" {
  shots = rhythm_of(scene(1, 30) + scene(2, 20) + scene(1, 30)[10..18] + scene(3, 10))
  expect places(repeated_clips(shots).flat_map(clip => clip.runs)) == [(50, 10, 8)]
}

import ../clock
import ../tests/helpers/editions { editions_of }

test "the series has sixteen long episodes, recut into forty short ones" {
  series = produce(1)
  (original, recut) = editions_of(series)
  expect original.episodes.size == 16 and recut.episodes.size == 40
  expect original.episodes.all(it => 45 * clock.minute < it.end - it.start < 75 * clock.minute)
  expect recut.episodes.all(it => 15 * clock.minute < it.end - it.start < 30 * clock.minute)
  expect original.shot_count() == series.original.flatten().size
  expect recut.shot_count() == series.recut.flatten().size
}

test "each edition shows a piece of footage as new just once" {
  series = produce(1)
  for shots in [series.original.flatten(), series.recut.flatten()] {
    new_footage = shots.filter(shot => not shot.is_repeat).map(shot => shot.footage)
    footage = Set.of(new_footage)
    expect footage.size == new_footage.size
    expect shots.all(shot => footage.has(shot.footage))
  }
}

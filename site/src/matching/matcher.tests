import ../comparison { Classed }
import ../sample/plot
import ../sample/studio { Series, Shot }
import ../tests/helpers/editions { compared, compared_series }
import ../tests/helpers/lists { scaled, scene, to_tenths }
import ../tests/helpers/outlines { class_outline }

// My edition plays about 4% fast, as film does on European television.
fn compared_sped_up(theirs: [List<Int>], mine: [List<Int>]) -> Comparison {
  compared(theirs, mine.map(lengths => scaled(lengths, 959)))
}

test "a cut scene and an added one are left unmatched" {
  comparison = compared_sped_up(
    [scene(1, 20) + scene(2, 15) + scene(3, 20)],
    [scene(1, 20), scene(3, 20) + scene(4, 10)],
  )
  expect class_outline(comparison.theirs) == "20m 15u 20m"
  expect class_outline(comparison.mine) == "40m 10u"
}

test "two shots that survive a heavy trim are found" {
  story = scene(1, 300)
  comparison = compared_sped_up([story], [story[..100] + story[110..112] + story[120..]])
  expect class_outline(comparison.theirs) == "100m 10u 2m 8u 180m"
}

test "a cut that only one list noticed loses nothing" {
  (before, after) = (scene(1, 20), scene(2, 20))
  comparison = compared_sped_up([before + [7000] + after], [before + [2500, 4500] + after])
  expect class_outline(comparison.theirs) == "41m" and class_outline(comparison.mine) == "42m"
}

test "a pocket is the same footage, though its first shots nearly fit by chance" {
  (before, after) = (scene(1, 20), scene(2, 20))
  comparison =
    compared_sped_up([before + [4000, 9000] + after], [before + [4100, 4300, 4400] + after])
  expect class_outline(comparison.theirs) == "42m" and class_outline(comparison.mine) == "43m"
}

test "divided shots are matched beside a recap, which stays a recap" {
  (before, after) = (scene(1, 20), scene(2, 20))
  comparison = compared_sped_up(
    [before + [9000, 7000] + after],
    [before + [4000, 5000, 3000, 4000], before[5..13] + after],
  )
  expect class_outline(comparison.theirs) == "42m"
    and class_outline(comparison.mine) == "24m 8r 20m"
}

test "with a match on one side only, four shots that last as long as two prove nothing" {
  before = scene(1, 20)
  comparison = compared_sped_up([before + [9000, 7000]], [before + [4000, 5000, 3000, 4000]])
  expect class_outline(comparison.theirs) == "20m 2u"
}

test "nor do they, between scenes that one edition doesn't have side by side" {
  (first, second, third) = (scene(1, 20), scene(2, 20), scene(3, 20))
  comparison = compared_sped_up(
    [first + [9000, 7000] + second + third],
    [first + [4000, 5000, 3000, 4000] + third + second],
  )
  expect class_outline(comparison.theirs) == "20m 2u 40m"
}

test "a very short cut isn't lost among the errors of lists that are timed to a tenth" {
  for seed in 1..=60 {
    story = scaled(scene(seed, 60), 1013)
    theirs = to_tenths(story[..30] + [200] + story[30..], :cuts)
    mine = to_tenths(scaled(story, 959), :cuts)
    comparison = compared([theirs], [mine])
    expect class_outline(comparison.theirs) == "30m 1u 30m"
  }
}

test "each episode may have its own speed" {
  (first, second) = (scene(1, 40), scene(2, 40))
  comparison = compared_sped_up([first + second], [first, scaled(second, 1090)])
  expect class_outline(comparison.theirs) == "80m"
}

test "a recap of three shots isn't new material" {
  (first, second) = (scene(1, 300), scene(3, 300))
  comparison = compared_sped_up([first + second], [first, first[297..] + second])
  expect class_outline(comparison.mine) == "300m 3r 300m"
}

test "a short recap is the later showing, even if it leads into a longer run" {
  (first, second) = (scene(1, 100), scene(3, 500))
  cliffhanger = [first, first[97..] + second]
  expect class_outline(compared_sped_up([first + second], cliffhanger).mine) == "100m 3r 500m"
  expect class_outline(compared_sped_up(cliffhanger, [first + second]).theirs) == "100m 3r 500m"
}

test "a recap isn't new because its first or last shot is divided" {
  (clip, second) = ([9000] + scene(5, 8) + [7000], scene(3, 50))
  first = scene(1, 30) + clip + scene(2, 30)
  recap = [4000, 5000] + scene(5, 8) + [1500, 2500, 3000]
  comparison = compared_sped_up([first + second], [first, recap + second])
  expect class_outline(comparison.theirs) == "120m"
    and class_outline(comparison.mine) == "70m 13r 50m"
}

test "nor is a cliffhanger, because its last shot is divided only the first time" {
  (first, second) = (scene(1, 50), scene(3, 50))
  comparison = compared_sped_up(
    [first + [9000] + second],
    [first + [4000, 5000], first[42..] + [9000] + second],
  )
  expect class_outline(comparison.theirs) == "101m"
    and class_outline(comparison.mine) == "52m 9r 50m"
}

test "a new scene after a recap stays new, though it begins like a divided shot" {
  first = scene(1, 30) + [9000] + scene(2, 30)
  added = [4000, 5000] + scene(4, 10)
  comparison =
    compared_sped_up([first + scene(3, 50)], [first, first[20..30] + added + scene(3, 50)])
  expect class_outline(comparison.mine) == "61m 10r 12u 50m"
}

test "a recap that both editions have is a repeat in both" {
  episodes = [scene(1, 50), scene(1, 50)[10..20] + scene(2, 50)]
  comparison = compared_sped_up(episodes, episodes)
  expect class_outline(comparison.theirs) == "50m 10r 50m"
    and class_outline(comparison.mine) == "50m 10r 50m"
}

test "a shot that fits the end of a recap by chance is still matched" {
  first = scene(1, 50)
  second = [first[20]] + scene(2, 50)
  comparison = compared_sped_up([first + second], [first, first[10..20] + second])
  expect class_outline(comparison.theirs) == "101m"
    and class_outline(comparison.mine) == "50m 10r 51m"
}

test "a scene isn't a recap of its preview, because the preview has only one clip" {
  (first, second) = (scene(1, 100), scene(2, 200))
  previewing = [first + second[100..110], second]
  expect class_outline(compared_sped_up([first + second], previewing).mine) == "100m 10r 200m"
  expect class_outline(compared_sped_up(previewing, [first + second]).theirs) == "100m 10r 200m"
}

test "nor because the recut keeps the preview, and puts its scenes in later episodes" {
  (first, second) = (scene(1, 100), scene(2, 200))
  ending = first + second[50..60] + second[150..160]
  comparison =
    compared_sped_up([ending, second], [ending, second[..100].list(), second[100..].list()])
  expect class_outline(comparison.theirs) == "100m 20r 200m"
  expect class_outline(comparison.mine) == "100m 20r 200m"
}

test "an ending isn't a preview of its flashback, because a preview comes next" {
  (first, second) = (scene(1, 100), scene(2, 200))
  recut = [first + second[50..60] + second[150..160], second[..100] + first[90..] + second[100..]]
  expect class_outline(compared_sped_up([first + second], recut).mine) == "100m 20r 100m 10r 100m"
}

test "nor if both editions have the flashback" {
  (first, second) = (scene(1, 100), scene(2, 200))
  recalled = second[..90] + first[90..] + second[90..]
  comparison =
    compared_sped_up([first + second[50..60] + second[150..160], recalled], [first + recalled])
  expect class_outline(comparison.theirs) == "100m 20r 90m 10r 110m"
  expect class_outline(comparison.mine) == "190m 10r 110m"
}

test "a recap, a flashback or a preview stays one, though the other edition has only that" {
  (first, dropped, second, third) = (scene(1, 50), scene(4, 40), scene(2, 50), scene(3, 100))
  (recap, flashback) = (dropped[..10] + third, third[..50] + dropped[10..20] + third[50..])
  preview = first + dropped[10..20] + third[60..70]
  (theirs, mine, expected) = each(
    ([first + dropped + second, recap], [first + second, recap], "60m 30u 50m 10r 100m"),
    (
      [first + dropped + second, flashback],
      [first + second, flashback],
      "50m 10u 10m 20u 100m 10r 50m",
    ),
    (
      [preview, second + dropped + third],
      [preview, second + third],
      "50m 20r 50m 10u 10m 20u 100m",
    ),
  )
  expect class_outline(compared_sped_up(theirs, mine).theirs) == expected
}

test "so does a flashback to how a cut scene began" {
  (first, dropped, second, third) = (scene(1, 80), scene(4, 40), scene(2, 80), scene(3, 100))
  flashback = third[..50] + dropped[..12] + third[50..]
  comparison = compared_sped_up([first + dropped + second, flashback], [first + second, flashback])
  expect class_outline(comparison.theirs) == "92m 28u 130m 12r 50m"
}

test "a scene that moved stays moved, though its end is recalled where it used to be" {
  (first, moved, second, third) = (scene(1, 50), scene(4, 30), scene(2, 50), scene(3, 50))
  comparison = compared_sped_up(
    [first + second + moved + third],
    [first + moved + second + moved[20..] + third],
  )
  expect class_outline(comparison.mine) == "130m 10r 50m"
}

test "any two lists can be compared" (theirs: List<u8>, mine: List<u8>) {
  comparison = compared_sped_up(short_episodes(theirs), short_episodes(mine))
  expect comparison.theirs.listed.shot_count() == theirs.size + 1
}

fn short_episodes(numbers: [u8]) -> List<List<Int>> {
  lengths: List<Int> = [4000] + numbers.map(number => Int(number) * 50 + 2)
  lengths.chunks(9).list().map(episode => episode.list())
}

// Counts the shots whose class isn't what the studio knows it to be.
fn count_misclassed(classed: Classed, other: Classed, shots: [Shot], other_shots: [Shot]) -> Int {
  other_footage = Set.of(other_shots.map(shot => shot.footage))
  List
    .filled_by(shots.size, i => match classed.class_of(i) {
      :matched(twin) => not shots[i].is_repeat
        and other_shots[other.listed_shot(twin.there.from)].footage == shots[i].footage
      :repeated(twin) => shots[i].is_repeat
        and shots[classed.listed_shot(twin.there.from)].footage == shots[i].footage
      :unmatched => not shots[i].is_repeat and not other_footage.has(shots[i].footage)
    })
    .count(is_right => not is_right)
}

// How many shots are classed wrongly in the original, and in the recut.
fn misclassed_in(series: Series) -> (Int, Int) {
  comparison = compared_series(series)
  (original, recut) = (series.original.flatten(), series.recut.flatten())
  (
    count_misclassed(comparison.theirs, comparison.mine, original, recut),
    count_misclassed(comparison.mine, comparison.theirs, recut, original),
  )
}

test "every shot of the supplied series is classed rightly" {
  expect misclassed_in(studio.produce(plot.seed)) == (0, 0)
}

// A shot at the very edge of a run can fit the wrong partner by chance, and lengths alone can't
// tell.
test "in other series, fewer than one shot in a thousand is classed wrongly" {
  set_time_limit(120s)
  series = studio.produce(each(1..=4))
  (theirs, mine) = misclassed_in(series)
  expect (theirs + mine) * 1000 < series.original.flatten().size + series.recut.flatten().size
}

test "lengths that are rounded to a tenth of a second are enough" {
  story = scaled(scene(1, 400), 1013)
  theirs = story.map(length => (length + 50) / 100 * 100)
  mine = scaled(story[..150] + story[200..], 959).map(length => (length + 50) / 100 * 100)
  comparison = compared([theirs], [mine])
  expect class_outline(comparison.theirs) == "150m 50u 200m"
}

test "a short cliffhanger recap is recognized, though its cuts were rounded the other way" {
  (first, second) = (scene(1, 300), scene(3, 300))
  recap = [first[297] + 100, first[298] - 100, first[299]]
  comparison = compared_sped_up([first + second], [first, recap + second])
  expect class_outline(comparison.mine) == "300m 3r 300m"
}

test "a scene of quick cuts is found, though rounding blurs the ratios between its shots" {
  theirs: List<Int> = [500, 7200, 700, 8500, 500, 3800, 600, 6300, 800, 5100]
  mine: List<Int> = [600, 7200, 600, 8500, 600, 3800, 500, 6300, 900, 5100]
  expect class_outline(compared_sped_up([theirs], [mine]).mine) == "10m"
}

test "a scene is found, though nearly half of its shots were rounded as badly as they could be" {
  theirs: List<Int> = [500, 3800, 8800, 1900, 3600, 11_600, 3100, 2200, 3900, 10_900, 11_800, 4500]
  mine: List<Int> = [500, 3800, 9000, 1800, 3700, 11_800, 3000, 2400, 3900, 10_900, 12_100, 4500]
  comparison = compared([theirs + scene(1, 140)], [scene(1, 140) + mine])
  expect class_outline(comparison.mine) == "152m"
}

// Every one of these shots fits every other, which once kept the search busy for minutes.
test "thousands of shots that are all a few milliseconds long don't take long" {
  episodes = List.filled(2, List.filled_by(10_000, i => 2 + i * i % 7))
  expect class_outline(compared_sped_up(episodes, episodes).mine) == "20000u"
}

test "lists that are short enough to type by hand are matched" {
  theirs: List<List<Int>> = [[4000, 2000, 7000, 3000, 9000, 5000, 6000, 2500, 8000]]
  mine: List<List<Int>> = [[4000, 2000, 7000], [4000, 2000, 7000, 6000, 2500, 8000]]
  comparison = compared_sped_up(theirs, mine)
  expect class_outline(comparison.theirs) == "3m 3u 3m"
    and class_outline(comparison.mine) == "3m 3r 3m"
}

test "a recap keeps both pieces of its last shot, though one fits the end of a cut scene" {
  first = scene(1, 30) + [9000] + scene(2, 30)
  (dropped, second) = (scene(4, 10) + [5000], scene(3, 50))
  comparison =
    compared_sped_up([first + dropped + second], [first, first[20..30] + [4000, 5000], second])
  expect class_outline(comparison.theirs) == "61m 11u 50m"
    and class_outline(comparison.mine) == "61m 12r 50m"
}

test "two shots that fit the end of a recap by chance are still matched" {
  first = scene(1, 30) + [9000] + scene(2, 30)
  second = [4000, 5000] + scene(3, 50)
  recut = [first, first[20..30] + second[..2], second[2..].list()]
  expect class_outline(compared_sped_up([first + second], recut).mine) == "61m 10r 52m"
  expect class_outline(compared_sped_up(recut, [first + second]).theirs) == "61m 10r 52m"
}

test "divided shots are matched beside a recap that's too short to be set aside at first" {
  (first, second) = (scene(1, 3000), scene(3, 300))
  whole = [first + [9000] + second]
  recut = [first[..2900].list(), first[2900..].list(), first[2996..] + [4000, 5000] + second]
  expect class_outline(compared_sped_up(whole, recut).mine) == "3000m 4r 302m"
  expect class_outline(compared_sped_up(recut, whole).theirs) == "3000m 4r 302m"
}

test "a divided shot between a match and a repeat is matched, whatever is beyond the repeat" {
  (first, credits, second) = (scene(1, 50), scene(8, 8), scene(3, 50))
  whole = [first + [9000] + second]
  opens_divided = [first + credits, first[20..30] + [4000, 5000] + second]
  expect class_outline(compared_sped_up(whole, opens_divided).mine) == "50m 8u 10r 52m"
  ends_divided = [first + [4000, 5000] + first[20..30] + credits, second]
  expect class_outline(compared_sped_up(ends_divided, whole).theirs) == "52m 10r 8u 50m"
}

test "a short recap doesn't take the place of the divided shot that it recalls" {
  (before, after) = (scene(1, 2000), scene(2, 100))
  recap = before[1996..] + [1500, 3100]
  recut = [before[..1900].list(), before[1900..] + [800, 700, 3100] + after, recap + scene(3, 500)]
  comparison = compared_sped_up(recut, [before + [1500, 3100] + after + scene(3, 500)])
  expect class_outline(comparison.theirs) == "2103m 6r 500m"
}

test "a short cliffhanger stays a recap, whichever of its shots is divided the first time" {
  (first, second, place) = (scene(1, 3000), scene(3, 300), each(2995..3000))
  halves = [first[place] / 2 - 150, first[place] / 2 + 150]
  recut = [
    first[..2900].list(),
    first[2900..place] + halves + first[place + 1..],
    first[2995..] + second,
  ]
  expect class_outline(compared_sped_up([first + second], recut).mine) == "3001m 5r 300m"
  expect class_outline(compared_sped_up(recut, [first + second]).theirs) == "3001m 5r 300m"
}

test "a short recap doesn't take the place of the shots that follow a divided one" {
  (before, after) = (scene(1, 6000), scene(each(2..6), 100))
  recap = [before[5999], 9000] + after[..4]
  recut = [before[..5900].list(), before[5900..] + [4000, 5000] + after, recap + scene(13, 500)]
  comparison = compared_sped_up(recut, [before + [9000] + after + scene(13, 500)])
  expect class_outline(comparison.theirs) == "6102m 6r 500m"
}

test "four shots well into an episode aren't a cliffhanger, though they look like one" {
  first = scene(1, 3000)
  episodes = [
    first[..2900].list(),
    first[2900..].list(),
    scene(2, 20) + first[2996..] + scene(3, 300),
  ]
  expect class_outline(compared_sped_up(episodes, episodes).mine) == "3324m"
}

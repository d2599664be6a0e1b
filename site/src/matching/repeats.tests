import ../shot_list
import ../tests/helpers/editions { edition_of }
import ../tests/helpers/lists { scene }
import ./previews

fn marked(episodes: [List<Int>]) -> Comparison {
  var comparison = Comparison(shot_list.read("1"), edition_of(episodes))
  var survey = previews.survey(comparison.mine.edition)
  survey.guesses.retain(guess => guess.needs == :nothing)
  mark_long(edit comparison, :mine, survey)
  mark_short(edit comparison, :mine, survey.shots)
  comparison
}

// Each repeated shot, with its source.
fn repeats_in(episodes: [List<Int>]) -> List<(Int, Int)> {
  var found = List<(Int, Int)>()
  for shot, class in marked(episodes).mine.classes {
    if class is :repeated(twin) { found.push((shot, twin.there.from)) }
  }

  found
}

fn clip(at: Int, source: Int, count: Int) -> List<(Int, Int)> {
  List.filled_by(count, step => (at + step, source + step))
}

test "a recap of a recap points to the original scene" {
  (first, second) = (scene(1, 100), scene(2, 100))
  again = first[20..28] + second[0..8]
  expect repeats_in([first, first[20..28] + second, again + scene(3, 50)])
    == clip(100, 20, 8) + clip(208, 20, 8) + clip(216, 108, 8)
}

test "a recap that's too short to find anywhere is found in an episode's opening" {
  (first, second) = (scene(1, 3000), scene(2, 300))
  episodes = [first[..2900].list(), first[2900..].list(), first[2920..2924] + second]
  expect repeats_in(episodes) == clip(3000, 2920, 4)
}

test "a repeat is recognized as a whole, though neither side of its divided shot is enough" {
  (before, after) = (scene(5, 4), scene(6, 4))
  story = scene(1, 1500) + before + [9000] + after + scene(2, 1500)
  expect repeats_in([story + before + [4000, 5000] + after + scene(3, 50)])
    == clip(3009, 1500, 5) + clip(3014, 1504, 5)
}

test "so is a short recap in an episode's opening" {
  (before, after) = (scene(5, 2), scene(6, 2))
  first = scene(1, 100) + before + [4000, 5000] + after + scene(2, 100)
  expect repeats_in([first, before + [9000] + after + scene(3, 50)])
    == clip(206, 100, 3) + clip(209, 104, 2)
}

test "a flashback's divided shot doesn't make it two clips of a preview" {
  (before, after) = (scene(5, 8), scene(6, 8))
  flashback = before + [4000, 5000] + after
  expect repeats_in([
    scene(1, 100) + before + [9000] + after,
    scene(2, 80) + flashback + scene(3, 80),
  ]) == clip(197, 100, 9) + clip(206, 108, 9)
}

test "a seam is found, though its first shots nearly fit by chance" {
  (before, after) = (scene(5, 10), scene(6, 10))
  episodes = [before + [4000, 9000] + after, before + [4100, 4300, 4400] + after]
  expect repeats_in(episodes).size == 23
}

test "a repeat doesn't run on through a rough fit and one more" {
  (recalled, after) = (scene(5, 10), scene(6, 10))
  episodes = [recalled + [4000, 7000] + after, recalled + [4200, 7000] + scene(7, 10)]
  expect repeats_in(episodes) == clip(22, 0, 10)
}

test "a preview points forward, so that the scene itself is the original" {
  second = scene(2, 200)
  expect repeats_in([scene(1, 100) + second[60..68] + second[120..128], second])
    == clip(100, 176, 8) + clip(108, 236, 8)
}

test "a flashback to the end of the last episode isn't taken for a preview" {
  first = scene(1, 100)
  expect repeats_in([first, scene(2, 80) + first[92..] + scene(3, 80)]) == clip(180, 92, 8)
}

test "nor is a cliffhanger that's followed by the credits" {
  (first, credits) = (scene(1, 100), scene(8, 8))
  expect repeats_in([first + credits, first[92..] + scene(2, 100) + credits])
    == clip(108, 92, 8) + clip(216, 100, 8)
}

test "nor is one that's followed by a preview" {
  (first, second) = (scene(1, 100), scene(2, 200))
  expect repeats_in([first + second[60..68] + second[120..128], first[92..] + second])
    == clip(100, 184, 8) + clip(108, 244, 8) + clip(116, 92, 8)
}

test "nor is an ending whose flashback leaves out a shot" {
  first = scene(1, 100)
  expect repeats_in([first, scene(2, 80) + first[80..90] + first[91..] + scene(3, 80)])
    == clip(180, 80, 10) + clip(190, 91, 9)
}

test "nor are credits that are followed by a preview" {
  (credits, second, third) = (scene(8, 8), scene(2, 200), scene(3, 200))
  episodes = [
    scene(1, 100) + credits + second[60..68] + second[120..128],
    second + credits + third[60..68] + third[120..128],
    third + credits,
  ]
  expect repeats_in(episodes).filter(it => it.1 is 100..=107)
    == clip(324, 100, 8) + clip(548, 100, 8)
}

test "the titles' first shot isn't new the second time, because it's divided the first time" {
  (titles, credits) = (scene(8, 10), scene(9, 8))
  episodes = [
    [4000, 5000] + titles + scene(1, 30) + credits,
    [9000] + titles + scene(2, 30) + credits,
    [9000] + titles + scene(3, 30) + credits,
  ]
  expect repeats_in(episodes).filter(it => it.0 is 50 | 99) == [(50, 0), (99, 0)]
}

test "nor because it's divided the second time, and again the third" {
  (titles, credits) = (scene(8, 10), scene(9, 8))
  episodes = [
    [9000] + titles + scene(1, 30) + credits,
    [4000, 5000] + titles + scene(2, 30) + credits,
    [1500, 2500, 5000] + titles + scene(3, 30) + credits,
  ]
  expect repeats_in(episodes).filter(it => it.1 == 0).map(it => it.0) == [49, 50, 99, 100, 101]
}

test "shots between two clips go to the one whose cuts they share" {
  (first, second) = (scene(5, 8), scene(6, 8))
  story = scene(1, 20) + first + [7000] + scene(2, 20) + [2500, 1500, 3000] + second + scene(3, 20)
  expect repeats_in([story, first + [2500, 4500] + second + scene(4, 20)]).has((88, 49))
}

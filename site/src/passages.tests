import ./tests/helpers/editions { analyzed }
import ./tests/helpers/lists { scene }
import ./tests/helpers/outlines { passage_outline }

test "of two scenes that swap places, the shorter is the one that moved" {
  (short, long) = (scene(1, 12), scene(2, 30))
  expect passage_outline(analyzed([short + long], [long + short]).passages(:theirs))
    == "12 moved, 30 shared"
  expect passage_outline(analyzed([short + long], [long + short]).passages(:mine))
    == "30 shared, 12 moved"
}

test "a passage ends where an episode of either edition does" {
  story = scene(1, 60)
  (theirs, mine) =
    ([story[..20].list(), story[20..].list()], [story[..45].list(), story[45..].list()])
  expect passage_outline(analyzed(theirs, mine).passages(:theirs))
    == "20 shared, 25 shared, 15 shared"
  expect passage_outline(analyzed(theirs, mine).passages(:mine))
    == "20 shared, 25 shared, 15 shared"
}

test "a repeat with a divided shot is one passage, and its pieces count as one showing" {
  (before, after) = (scene(5, 8), scene(6, 8))
  (whole, divided) = (before + [9000] + after, before + [2000, 3000, 4000] + after)
  expect passage_outline(analyzed([whole], [whole, divided]).passages(:mine))
    == "17 shared, 19 recap"
  expect passage_outline(analyzed([whole], [whole, divided, whole, divided]).passages(:mine))
    == "17 shared, 19 titles, 17 titles, 19 titles"
}

test "titles are told from a recap by how often they come round" {
  (titles, first) = (scene(8, 8), scene(1, 30))
  mine = [titles + first, titles + first[10..18], titles + scene(2, 9), titles + scene(4, 9)]
  expect passage_outline(analyzed([first], mine).passages(:mine))
    == "8 unique, 30 shared, 8 titles, 8 recap, 8 titles, 9 unique, 8 titles, 9 unique"
}

test "footage is the titles just if it's in most episodes, and in at least four" {
  count = each(2..=11)
  showings = each(2..=count)
  stock = scene(20, 10)
  mine = List.filled_by(count, i => (if i < showings { stock } else { [] }) + scene(i + 1, 20))
  kind = if 2 * showings > count and showings >= 4 { "titles" } else { "recap" }
  expect passage_outline(analyzed([stock], mine).passages(:mine))
      .split(',')
      .list()
      .count(it => it.ends_with(kind))
    == showings - 1
}

import ./tests/helpers/editions { compared }
import ./tests/helpers/lists { scene }

fn outline(theirs: [List<Int>], mine: [List<Int>], side: Side) -> Text {
  comparison = compared(theirs, mine)
  of(comparison, side).map(passage => "{passage.shots.size()} {passage.kind.name}").join(", ")
}

test "of two scenes that swap places, the shorter is the one that moved" {
  (short, long) = (scene(1, 12), scene(2, 30))
  expect outline([short + long], [long + short], :theirs) == "12 moved, 30 shared"
  expect outline([short + long], [long + short], :mine) == "30 shared, 12 moved"
}

test "a passage ends where an episode of either edition does" {
  story = scene(1, 60)
  (theirs, mine) =
    ([story[..20].list(), story[20..].list()], [story[..45].list(), story[45..].list()])
  expect outline(theirs, mine, :theirs) == "20 shared, 25 shared, 15 shared"
  expect outline(theirs, mine, :mine) == "20 shared, 25 shared, 15 shared"
}

test "a repeat with a divided shot is one passage, and its pieces count as one showing" {
  (before, after) = (scene(5, 8), scene(6, 8))
  (whole, divided) = (before + [9000] + after, before + [2000, 3000, 4000] + after)
  expect outline([whole], [whole, divided], :mine) == "17 shared, 19 recap"
  expect outline([whole], [whole, divided, whole, divided], :mine)
    == "17 shared, 19 titles, 17 titles, 19 titles"
}

test "titles are told from a recap by how often they come round" {
  (titles, first) = (scene(8, 8), scene(1, 30))
  mine = [titles + first, titles + first[10..18], titles + scene(2, 9), titles + scene(4, 9)]
  expect outline([first], mine, :mine)
    == "8 unique, 30 shared, 8 titles, 8 recap, 8 titles, 9 unique, 8 titles, 9 unique"
}

test "footage is the titles just if it's in most episodes, and in at least four" {
  count = each(2..=11)
  showings = each(2..=count)
  stock = scene(20, 10)
  mine = List.filled_by(count, i => (if i < showings { stock } else { [] }) + scene(i + 1, 20))
  kind = if 2 * showings > count and showings >= 4 { "titles" } else { "recap" }
  expect outline([stock], mine, :mine).split(',').list().count(it => it.ends_with(kind))
    == showings - 1
}

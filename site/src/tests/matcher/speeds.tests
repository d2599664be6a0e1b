// Repeats that play at another speed than their originals.
import ../helpers/editions { compared }
import ../helpers/lists { scaled, scene }
import ../helpers/outlines { kind_outline }

test "a recap may be as much faster or slower as an edition may, and no more" {
  (factor, kind) = each(
    ("0.88", "unique"),
    ("0.893", "recap"),
    ("0.98", "recap"),
    ("1.12", "recap"),
    ("1.13", "unique"),
  )
  expect kind_outline("1-200", "1-100 | 41-60×{factor} 101-200")
    == "100 shared, 20 {kind}, 100 shared"
}

test "its last shot is part of it, though rounding leaves that a fifth of a second out" {
  expect kind_outline("1-200", "1-100 | 41-59×0.95 60×0.978 101-200")
    == "100 shared, 20 recap, 100 shared"
}

test "each showing of the titles may have its own speed" {
  plan = "501-510 1-50 | 501-510×0.95 51-100 | 501-510×1.1 101-150 | 501-510×0.95 151-200"
  expect kind_outline("1-200", plan)
    == "10 unique, 50 shared, 10 titles, 50 shared, 10 titles, 50 shared, 10 titles, 50 shared"
}

test "the ending is the original of a cliffhanger, though it's a fragment that follows a moved scene" {
  recut = "1-96 250-280 97-100 | 275-280×0.95 97-249×0.95 281-300×0.95"
  expect kind_outline("1-300", recut) == "96 shared, 31 moved, 4 shared, 10 recap, 169 shared"
}

test "an ending isn't matched by way of its recap, if that takes it past the speed that's allowed" {
  expect kind_outline("1-200×0.81", "1-100 | 86-200×0.9") == "100 unique, 115 shared"
}

fn count_repeated(theirs: [List<Int>], mine: [List<Int>]) -> Int {
  compared(theirs, mine).mine.classes.count(class => class is :repeated(_))
}

test "a long shot at the end of a recap is part of it, at a speed that only it shows" {
  (first, second) = (scene(1, 50) + [25_000], scene(3, 50))
  recap = scaled(first[46..], 994)
  expect count_repeated([first + scene(2, 50) + second], [first + scene(2, 50), recap + second])
    == 5
}

test "in a long series, another speed takes four shots in an opening, and seven elsewhere" {
  (first, second, third) = (scene(1, 12_000), scene(2, 300), scene(3, 300))
  (thousandths, in_opening) = (each(950, 1050), each(true, false))
  clip = scaled(if in_opening { second[100..104] } else { second[100..107] }, thousandths)
  last = if in_opening { clip + third } else { third[..150] + clip + third[150..] }
  expect count_repeated([first + second + third], [first, second, last]) == clip.size
}

// A search at one speed alone finds a likeness in about one opening in a hundred.
test "under one new scene in sixty that opens an episode has shots that are taken for a recap" {
  set_time_limit(120s)
  (first, second) = (scene(1, 300), scene(2, 100))
  openings = List.filled_by(1200, i => scene(i + 3, 4 + i % 27))
  mistaken = openings.count(added => count_repeated([first + second], [first, added + second]) > 0)
  expect mistaken * 60 < openings.size
}

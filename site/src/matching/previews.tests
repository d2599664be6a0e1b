import ../tests/helpers/outlines { kind_outline }

const with_preview = "100 shared, 16 preview, 200 shared"

test "a preview's clips may come after one shot of the story, or all be early" {
  plan = "1-100 {each("102-109 201-208", "201-208 103-110", "104-111 125-132", "125-132 104-111")} | 101-300"
  expect kind_outline(each("1-300", plan[..]), plan) == with_preview
}

test "the other edition runs on into the clip, though it has a recap there, or lacks earlier shots" {
  plan = "1-100 104-111 201-208 | 101-300"
  expect kind_outline("1-103 | 41-50 104-300", plan) == with_preview
  expect kind_outline("1-100 103-300", plan) == "100 shared, 16 preview, 2 unique, 198 shared"
}

test "or it divides the shot just before the clip" {
  expect kind_outline("1-102 103×0.4 103×0.6 104-300", "1-100 104-111 201-208 | 101-300")
    == with_preview
}

test "without the shots before it, an early clip is still taken for a recap" {
  expect kind_outline("1-100 104-300", "1-100 104-111 201-208 | 101-300")
    == "108 shared, 8 preview, 3 unique, 8 recap, 189 shared"
}

test "a recut that keeps an early preview has a preview, wherever its episodes end" {
  original = "1-100 {each("104-111 201-208", "201-208 104-111")} | 101-300"
  recut = if each(true, false) {
    original.replace("|", "")
  } else {
    original.replace("-300", "-150 | 151-300")
  }

  expect kind_outline(original, recut) == with_preview
  expect kind_outline(recut, original) == with_preview
}

test "an edition that shows the scenes once settles a clip beside a cliffhanger, or one from nearby" {
  expect kind_outline("1-300", "1-100 104-111 115-122 | 101-300") == with_preview
  expect kind_outline("1-300", "1-100 104-111 | 93-300")
    == "100 shared, 8 preview, 8 recap, 200 shared"
}

test "a flashback that's trimmed or intercut stays one, though it's early and both editions have it" {
  trimmed = "1-100 | 101-110 80-89 91-100 111-300"
  expect kind_outline(trimmed, trimmed) == "110 shared, 20 recap, 190 shared"
  intercut = "1-100 | 101-110 85-92 111-113 93-100 114-300"
  expect kind_outline(intercut, intercut) == "110 shared, 8 recap, 3 shared, 8 recap, 187 shared"
}

test "a cliffhanger stays a recap, though both editions have the same short clips before it" {
  (clips, opening) = each(
    ("21-22 51-52", "4 shared, 8 recap"),
    ("21-23 51-53", "6 shared, 8 recap"),
    ("31 51-54", "1 shared, 12 recap"),
  )
  both = "1-100 151-158 201-208 | {clips} 93-300"
  expect kind_outline(both, both) == "100 shared, 16 preview, {opening}, 200 shared"
}

test "or the same titles, which the first episode does without" {
  both = "1-100 151-158 201-208 | 501-510 93-300 | 501-510 301-350"
  expect kind_outline(both, both)
    .starts_with("100 shared, 16 preview, 10 shared, 8 recap, 200 shared")
}

test "or both fit its first shot only roughly" {
  both = "1-100 151-158 201-208 | 92×1.03 93-300"
  expect kind_outline(both, both) == "100 shared, 16 preview, 1 shared, 8 recap, 200 shared"
}

test "a cliffhanger's first shot isn't a lead-up to the rest, though it fits the other edition better" {
  expect kind_outline(
    "1-91 92×1.03 93-300",
    "1-100 151-158 201-208 | {each("", "21-22")} 92×1.03 93-300",
  ).ends_with("8 recap, 200 shared")
}

test "an early preview may play at another speed than its scenes" {
  (ending, next) =
    each(("104-111×0.95 201-208×1.05", "101-300"), ("104-111 201-208", "101-300×0.9"))
  plan = "1-100 {ending} | {next}"
  expect kind_outline(each("1-300", plan[..]), plan) == with_preview
}

test "a flashback to an ending stays one, though it comes just after the story opens" {
  expect kind_outline("1-300", "1-100 151-158 201-208 | 101-103 93-100 104-300")
    == "100 shared, 16 preview, 3 shared, 8 recap, 197 shared"
}

test "so it does if both editions have it, and only one has the preview that it touches" {
  flashback = "| 101-110 93-100 111-300"
  expect kind_outline("1-100 {flashback}", "1-100 151-158 201-208 {flashback}")
    == "100 shared, 16 preview, 10 shared, 8 recap, 190 shared"
}

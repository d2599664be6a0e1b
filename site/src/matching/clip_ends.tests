import ../tests/helpers/outlines { partial_outline }

// Shots 21, 33, 59, 68 and 98 last 7.36, 7.96, 7.32, 6.84 and 8.40 s.
test "a shorter shot at either end of a recap's clip repeats the part that's nearest it" {
  expect partial_outline("1-200", "1-100 | 21=3.00 22-32 33=2.00 59=4.00 60-67 68=1.50 101-200")
    == "101 < 21[4.36-7.36], 113 < 33[0.00-2.00], 114 < 59[3.32-7.32], 123 < 68[0.00-1.50]"
}

test "so does one at the end of a preview's" {
  expect partial_outline("1-300", "1-100 150=1.00 151-158 201-208 209=1.00 | 101-300")
    == "101 < 168[0.68-1.68], 118 < 227[0.00-1.00]"
}

test "it's measured at the clip's speed" {
  expect partial_outline("1-200", "1-100 | 22-32×0.9 33=1.80 101-200") == "112 < 33[0.00-2.00]"
  expect partial_outline("1-200", "1-100 | 22-32×0.9 33=7.60 101-200") == ""
}

test "a longer one stays unmatched, and so do three that stand together" {
  expect partial_outline("1-200", "1-100 | 60-67 68=9.00 101-200") == ""
  expect partial_outline("1-200", "1-100 | 60-67 68=1.50 501 101-200") == "109 < 68[0.00-1.50]"
  expect partial_outline("1-200", "1-100 | 60-67 68=1.50 501-502 101-200") == ""
}

test "one that's shorter by under a quarter of a second repeats all of the original's" {
  expect partial_outline("1-200", "1-100 | 60-67 68=6.60 101-200") == "109 < 68"
  expect partial_outline("1-200", "1-100 | 60-67 68=7.00 101-200") == ""
}

test "only the shots in the clip's own episode count, or can join it" {
  expect partial_outline("1-200", "1-100 501-510 | 21=3.00 22-32 101-200") == "111 < 21[4.36-7.36]"
  expect partial_outline("1-200", "1-100 21=3.00 | 22-32 101-200") == ""
}

test "of two clips that it fits, the earlier takes it" {
  expect partial_outline("1-200", "1-100 | 22-32 33=2.00 60-67 101-200") == "112 < 33[0.00-2.00]"
  expect partial_outline("1-200", "1-100 | 22-30 59=2.00 60-67 101-200") == "110 < 59[5.32-7.32]"
}

test "a clip has its turn before the shot is taken for a shortened one" {
  expect partial_outline("1-200", "1-100 | 22-32 101=2.00 102-200") == "112 < 33[0.00-2.00]"
}

test "titles take none, and a clip takes nothing from them" {
  rest = "| 501-510 101-150 | 501-510 151-200"
  expect partial_outline("1-200", "501-510 1-50 | 501-510 51=0.50 52-100 {rest}")
    == "71 = 51[0.00-0.50]"
  expect partial_outline("1-200", "501-510 1-50 | 501-510 21-30 510=0.20 1-8 51-100 {rest}")
    == "81 < 41[0.00-0.20]"
  expect partial_outline("1-200", "501-510 1-50 | 510=0.20 1-8 501-510 51-100 {rest}") == ""
}

test "a cliffhanger takes nothing, since its original's next shot is the cliffhanger itself" {
  expect partial_outline("1-200", "1-100 | 88-100 101=2.00 102-200") == "114 = 101[0.00-2.00]"
}

test "a piece that ends an episode is a preview, if the next recaps up to it and shows it whole" {
  expect partial_outline("1-200", "1-97 98=3.00 | 88-200") == "98 < 109[0.00-3.00]"
  expect partial_outline("1-200", "1-97 98=3.00 | 88-200×0.9") == "98 < 109[0.00-2.70]"
}

test "so it is if the other edition lacks the shot, or shortens it" {
  expect partial_outline("1-90 121-200", "1-97 98=3.00 | 88-200") == "98 < 109[0.00-3.00]"
  expect partial_outline("1-97 98=2.00 99-200", "1-97 98=3.00 | 88-200")
    == "98 < 109[0.00-3.00], 109[0.00-2.00] = 98"
}

test "or if credits or a preview come after it" {
  expect partial_outline("1-200", "1-97 98=3.00 501-510 | 88-200 501-510") == "98 < 119[0.00-3.00]"
  expect partial_outline("1-300", "1-97 98=3.00 150=1.00 151-158 201-208 | 88-300")
    .starts_with("98 < 126[0.00-3.00], 99 <")
}

test "but not if the episode goes on, or the story does before the recap" {
  expect partial_outline("1-200", "1-97 98=3.00 501-510 | 88-200") == ""
  expect partial_outline("1-200", "1-99 100=2.00 | 101-150 90-99 151-200") == "100 = 100[0.00-2.00]"
}

test "a split shot has its turn first" {
  expect partial_outline("1-200", "1-97 98=3.00 | 88-97 98=5.40 99-200")
    == "98 = 98[0.00-3.00], 109 = 98[3.00-8.40]"
}

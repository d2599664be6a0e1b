// Shots 18 to 26 last 8.24, 1.40, 4.28, 7.36, 7.88, 7.68, 3.96, 5.96 and 1.60 s.
import ../tests/helpers/outlines { partial_outline }

test "a shortened shot is the start of its partner" {
  expect partial_outline("1-100", "1-17 18=3.00 19-100") == "18 = 18[0.00-3.00]"
  expect partial_outline("1-17 18=3.00 19-100", "1-100") == "18[0.00-3.00] = 18"
}

test "shots are matched in order, unless each edition has one that's the longer" {
  expect partial_outline("1-100", "1-20 21=4.00 22=5.00 23-100")
    == "21 = 21[0.00-4.00], 22 = 22[0.00-5.00]"
  expect partial_outline("1-100", "1-20 21=4.00 22=9.00 23-100") == ""
}

test "one that's longer by a quarter of a second isn't the longer" {
  expect partial_outline("1-100", "1-20 21=4.00 22=8.13 23=2.00 24-100")
    == "21 = 21[0.00-4.00], 22 = 22, 23 = 23[0.00-2.00]"
  expect partial_outline("1-100", "1-20 21=4.00 22=8.14 23=2.00 24-100") == ""
}

test "eight shortened shots in a row are matched, and nine aren't" {
  expect partial_outline("1-100", "1-20 21-28×0.1 29-100").split(',').list().size == 8
  expect partial_outline("1-100", "1-20 21-29×0.1 30-100") == ""
}

test "a shortened shot is measured at the speed of its own episode" {
  expect partial_outline("1-200", "1-99 100=3.00 | 101-200×0.9") == "100 = 100[0.00-3.00]"
  expect partial_outline("1-200", "1-100 | 101=2.70 102-200×0.9") == "101 = 101[0.00-3.00]"
  expect partial_outline("1-200", "1-100 | 101×0.9 102=0.90 103-200×0.9")
    == "101 = 101, 102 = 102[0.00-1.00]"
  expect partial_outline("1-200", "1-99 100=3.00 | 101=2.70 102-200×0.9")
    == "100 = 100[0.00-3.00], 101 = 101[0.00-3.00]"
}

test "a repeat at the end of a pocket isn't part of it, but one in its middle is" {
  expect partial_outline("1-200", "1-100 | 41-57 101=4.00 102-200") == "118 = 101[0.00-4.00]"
  expect partial_outline("1-200", "1-99 100=4.00 | 41-57 101=4.00 102-200") == ""
}

test "there's no pocket at the end of a list, or beside a scene that moved" {
  expect partial_outline("1-100", "1=2.00 2-99 100=2.00") == ""
  expect partial_outline("1-100", "1-20 21=4.00 61-100 22-60") == ""
}

test "at a cut's edges, two shots are the start of the first and the end of the last" {
  expect partial_outline("1-100", "1-20 21=4.00 25=2.50 26-100")
    == "21 = 21[0.00-4.00], 22 = 25[3.46-5.96]"
}

test "neither is matched unless both fit, and nor are three" {
  edges = each("21=9.00 25=2.00", "21=4.00 25=7.00", "21=4.50 23=1.00 25=2.50")
  expect partial_outline("1-100", "1-20 {edges} 26-100") == ""
}

test "a lone shot is the start if it fits, and otherwise the end" {
  expect partial_outline("1-100", "1-18 19=1.00 22-100") == "19 = 19[0.00-1.00]"
  expect partial_outline("1-100", "1-18 21=3.00 22-100") == "19 = 21[4.36-7.36]"
  expect partial_outline("1-100", "1-18 21=9.00 22-100") == ""
}

test "divided shots are set aside first, whichever list divides them" {
  expect partial_outline("1-100", "1-20 21=4.00 21=3.36 41-100") == "21-22 = 21"
  expect partial_outline("1-100", "1-20 40=1.00 40=1.18 40=2.50 41-100") == "21-23 = 40"
  expect partial_outline("1-20 21=4.00 21=3.36 22-100", "1-21 41-100") == "21 = 21-22"
  expect partial_outline("1-100", "1-20 21=4.00 21=3.36 22=5.00 40=1.00 41-100")
    == "21-22 = 21, 23 = 22[0.00-5.00], 24 = 40[3.68-4.68]"
}

test "what remains may be shortened shots, in either list" {
  expect partial_outline("1-100", "1-20 21=4.00 21=3.36 22=5.00 23-100")
    == "21-22 = 21, 23 = 22[0.00-5.00]"
  expect partial_outline("1-20 21-21 22=5.00 23-100", "1-20 21=4.00 21=3.36 22-100")
    == "21-22 = 21, 23[0.00-5.00] = 22"
}

test "nothing is set aside if what remains doesn't fit, or if it takes four pieces" {
  expect partial_outline("1-100", "1-20 21=4.00 21=3.36 22=9.00 41-100") == ""
  expect partial_outline("1-100", "1-20 21=1.00 21=2.10 21=1.76 21=2.50 41-100") == ""
}

test "the list that's all matched may have eight shots in the pocket, but not nine" {
  divided = "21=1.00 21=3.00 21=3.36 22=2.00 22=0.50 22=5.38 23=3.70"
  expect partial_outline("1-100", "1-20 {divided} 23=3.98 41-100")
    == "21-23 = 21, 24-26 = 22, 27-28 = 23"
  expect partial_outline("1-100", "1-20 {divided} 23=1.00 23=2.98 41-100") == ""
}

test "a cut may have a repeat in its middle, and its edges may play at different speeds" {
  expect partial_outline("1-100 | 41-60 101-200", "1-97 98=3.00 | 106=1.80 107-200×0.9")
    == "98 = 98[0.00-3.00], 99 = 126[4.08-6.08]"
}

// Shot 98 lasts 8.40 s.
test "a shot that's split between episodes is matched to its parts, whatever comes between them" {
  expect partial_outline("1-200", "1-97 98=3.00 | 41-60 98=5.40 99-200")
    == "98 = 98[0.00-3.00], 119 = 98[3.00-8.40]"
  expect partial_outline("1-200", "1-97 98=3.00 501-510 | 98=5.40 99-200")
    == "98 = 98[0.00-3.00], 109 = 98[3.00-8.40]"
}

test "each part may play at its own speed" {
  expect partial_outline("1-200", "1-97 98=3.00 | 41-60 98=4.86 99-200×0.9")
    == "98 = 98[0.00-3.00], 119 = 98[3.00-8.40]"
}

test "it isn't split if its parts are in one episode, or don't add up" {
  expect partial_outline("1-200", "1-97 98=3.00 501-510 98=5.40 99-200") == ""
  expect partial_outline("1-200", "1-97 98=3.00 511-520 | 98={each("5.10", "5.70")} 99-200") == ""
}

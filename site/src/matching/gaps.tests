// Shots 18 to 26 last 8.24, 1.40, 4.28, 7.36, 7.88, 7.68, 3.96, 5.96 and 1.60 s.
import ./parts { added }

test "a shortened shot is the start of its partner" {
  expect added("1-100", "1-17 18=3.00 19-100") == "18 = 18[0.00-3.00]"
  expect added("1-17 18=3.00 19-100", "1-100") == "18[0.00-3.00] = 18"
}

test "shots are matched in order, unless each edition has one that's the longer" {
  expect added("1-100", "1-20 21=4.00 22=5.00 23-100") == "21 = 21[0.00-4.00], 22 = 22[0.00-5.00]"
  expect added("1-100", "1-20 21=4.00 22=9.00 23-100") == ""
}

test "one that's longer by a quarter of a second isn't the longer" {
  expect added("1-100", "1-20 21=4.00 22=8.13 23=2.00 24-100")
    == "21 = 21[0.00-4.00], 22 = 22, 23 = 23[0.00-2.00]"
  expect added("1-100", "1-20 21=4.00 22=8.14 23=2.00 24-100") == ""
}

test "eight shortened shots in a row are matched, and nine aren't" {
  expect added("1-100", "1-20 21-28×0.1 29-100").split(',').list().size == 8
  expect added("1-100", "1-20 21-29×0.1 30-100") == ""
}

test "a shortened shot is measured at the speed of its own episode" {
  expect added("1-200", "1-99 100=3.00 | 101-200×0.9") == "100 = 100[0.00-3.00]"
  expect added("1-200", "1-100 | 101=2.70 102-200×0.9") == "101 = 101[0.00-3.00]"
  expect added("1-200", "1-100 | 101×0.9 102=0.90 103-200×0.9") == "101 = 101, 102 = 102[0.00-1.00]"
  expect added("1-200", "1-99 100=3.00 | 101=2.70 102-200×0.9")
    == "100 = 100[0.00-3.00], 101 = 101[0.00-3.00]"
}

test "a repeat at the end of a gap isn't part of it, but one in its middle is" {
  expect added("1-200", "1-100 | 41-60 101=4.00 102-200") == "121 = 101[0.00-4.00]"
  expect added("1-200", "1-99 100=4.00 | 41-60 101=4.00 102-200") == ""
}

test "there's no gap at the end of a list, or beside a scene that moved" {
  expect added("1-100", "1=2.00 2-99 100=2.00") == ""
  expect added("1-100", "1-20 21=4.00 61-100 22-60") == ""
}

import ./previews { outline }

// The scene is 301-312. One edition shows it after 50 shots and after 150, and the other only once.
test "a later showing is the original just if it stands where the other edition has the scene" {
  place = each(20, 100, 140, 149, 150, 151, 160, 240)
  expected = if place == 150 {
    "50 shared, 12 preview, 262 shared"
  } else {
    "50 shared, 12 moved, 100 shared, 12 recap, 150 shared"
  }

  expect outline(
    "1-{place} 301-312 {place + 1}-300",
    "1-50 301-312 51-100 | 101-150 301-312 151-300",
  ) == expected
}

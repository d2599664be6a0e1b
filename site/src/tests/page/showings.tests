// What the page says of footage that an edition shows more than once.
import test_tabs { BrowserTab }

import ../helpers/page {
  answer, catching_up, cells, counts, lack, lacks_nothing, open_numbered, rows_of,
}

with test_tabs

// The rows of a list of recaps, as in "8 shots: Preview of Ep 2".
fn repeats(tab: BrowserTab, list: Str) -> List<Text> {
  rows_of(tab, list).map(row => "{row[0]}: {row[3].cut_text(" ·").0}")
}

const preview = "8 shots: Preview of Ep 2"
const recap = "8 shots: Recap of Ep 1"

test "a preview that shows the start of the next episode isn't taken for the scene" {
  tab = open_numbered("1-300", "1-100 104-111 201-208 | 101-300")
  expect answer(tab, 1, "8:02") == ["Episode 2 at 0:03"]
  expect answer(tab, 1, "8:20") == ["Episode 2 at 0:21"]
  expect counts(tab) == "300 0 0 300 16 0" and lack(tab) == lacks_nothing
  expect repeats(tab, "Your recaps") == [preview, preview]
}

test "nor if both editions have it" {
  both = "1-100 115-122 201-208 | 101-300"
  tab = open_numbered(both, both)
  expect answer(tab, 2, "1:20") == ["Episode 2 at 1:20"]
  expect repeats(tab, "Your recaps") == [preview, preview]
  expect repeats(tab, "Their recaps") == [preview, preview]
}

test "a cliffhanger stays a recap, after clips that are too short to recognize" {
  tab = open_numbered("1-300", "1-100 151-158 201-208 | 21-22 51-52 93-300")
  expect answer(tab, 1, "7:40") == ["Episode 1 at 7:40"]
  expect counts(tab) == "300 0 0 300 24 4"
  expect repeats(tab, "Your recaps") == [preview, preview, recap]
}

test "a clip that opens the story is a recap, though it's strung together with a preview's" {
  tab = open_numbered("1-300", "1-108 201-208 | 101-300")
  expect answer(tab, 1, "8:10") == ["Episode 1 at 8:10"]
  expect repeats(tab, "Your recaps") == [preview, recap]
  expect cells(tab)[5].starts_with("Ep 2 · 0:00–")
}

test "a recap that plays a little faster than its scene isn't missing" {
  tab = open_numbered("1-100 | 41-60×0.95 101-200×0.95", "1-200")
  expect answer(tab, 2, "0:30") == ["Episode 1 at 3:48", "You asked about a recap of Ep 1 · 3:48."]
  expect counts(tab) == "200 20 0 200 0 0" and lack(tab) == lacks_nothing
}

test "one that plays much faster is other footage" {
  expect counts(open_numbered("1-100 | 41-60×0.8 101-200", "1-200")) == "200 0 20 200 0 0"
}

test "a cliffhanger at another speed isn't new, and nor is the ending that it recalls" {
  tab = open_numbered("1-200", "1-100 | 86-200×0.95")
  expect answer(tab, 1, "7:40") == ["Episode 1 at 7:40"]
  tab.click("Swap the editions")
  expect answer(tab, 2, "0:30") == ["Episode 1 at 7:17", "You asked about a recap of Ep 1 · 7:17."]
  expect counts(tab) == "200 0 0 200 15 0"
}

test "a scene that moved isn't a preview of its flashback, which stands somewhere else" {
  tab = open_numbered("1-100 | 101-150 41-52 151-200", "1-40 53-200 41-52")
  expect answer(tab, 2, "4:30")[..2]
    == ["Episode 1 at 15:41", "You asked about a recap of Ep 1 · 3:33."]
  expect answer(tab, 1, "3:30")[1..] == ["This scene was moved. It comes later in your edition."]
}

test "a flashback that comes round in only a few episodes isn't the titles" {
  tab = open_numbered(
    "1-50 | 51-100 | 101-125 21-30 126-150 | 151-175 21-30 176-200 | 201-225 21-30 226-250 | 251-300 | 301-350 | 351-400",
    "1-400",
  )
  expect answer(tab, 3, "2:20") == ["Episode 1 at 2:02", "You asked about a recap of Ep 1 · 2:02."]
  expect repeats(tab, "Their recaps") == List.filled(3, "10 shots: Recap of Ep 1")
  expect counts(tab) == "400 30 0 400 0 0"
}

const plain = "1-100 | 101-200"
const previewing = "1-100 111-112 121-122 141-150 171-172 181-182 | 101-200"

test "a preview's clip isn't taken for the scene, though shorter clips stand on both sides of it" {
  tab = open_numbered(plain, previewing)
  expect answer(tab, 2, "3:30") == ["Episode 2 at 3:30"]
  tab.click("Moved")
  expect tab.is_visible("No scene was moved.")
  tab.click("Your recaps")
  expect cells(tab) == ["10 shots", "Ep 1 · 8:15–9:18", "1 min 4 s", "Preview of Ep 2 · 3:09–4:12"]
}

test "so the guide doesn't wait for it" {
  expect catching_up(open_numbered(previewing, plain)) == ["Episode 1", "Episode 2"]
}

test "nor is it taken for the scene between cards of its own" {
  tab = open_numbered(plain, "1-100 801-803 141-150 804-806 | 101-200")
  expect answer(tab, 2, "3:00-4:30") == ["Episode 2 at 3:00–4:30", "It takes 1 min 30 s."]
}

test "nor is a preview of the finale, in an opening that only one edition has" {
  story = "1-100 | 101-200 | 201-300"
  tab = open_numbered("801-810 241-260 811-820 {story}", story)
  expect lack(tab) == "Your edition lacks 1 min 48 s, in 2 places."
  expect catching_up(tab) == ["Episode 1", "Episode 2", "Episode 3"]
}

test "nor is a preview that the episode goes on after" {
  tab = open_numbered("1-80 141-150 81-100 | 101-200", plain)
  expect answer(tab, 1, "6:40")
    == ["Episode 2 at 3:22", "You asked about a preview of Ep 2 · 3:22."]
  tab.click("Copy for the chat")
  expect tab.copied() == "Your series: your episode 1 at 6:40 repeats my episode 2 at 3:22."
  expect lack(tab) == lacks_nothing and catching_up(tab) == ["Episode 1", "Episode 2"]
}

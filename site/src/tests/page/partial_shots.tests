// What the page says of shots that are only partly there.
import test_tabs { BrowserTab, css }

import ../helpers/lists { list_of, numbered_lengths }
import ../helpers/page {
  answer, cells, counts, lack, lacks_nothing, open_numbered, open_with, rows_of, table_rows,
}

with test_tabs

const missing = "This moment is missing"

fn headline(tab: BrowserTab, episode: Int, time: Str) -> Text { answer(tab, episode, time)[0] }

fn speed(tab: BrowserTab) -> Text { tab.texts(css(".ledger hgroup p"))[0].cut_text(" Recaps").0 }

const shortened = "1-17 18=3.00 19-100"

test "a shortened shot is shared as far as it goes, and the rest is a trim" {
  tab = open_numbered("1-100", shortened)
  expect answer(tab, 1, "1:21") == ["Episode 1 at 1:21"]
  expect answer(tab, 1, "1:25")
    == [missing, "Only your friends' edition has Ep 1 · 1:22–1:28 (5 s)."]
  expect tab.texts(css(".survivor > *")) == [
    "Just before the gap", "Ep 1 · 1:22", "Ep 1 · 1:22 in theirs",
    "Just after the gap", "Ep 1 · 1:22", "Ep 1 · 1:28 in theirs",
  ]
  expect lack(tab) == "Your edition lacks 5 s, in 1 trim."
  expect tab.texts(css(".classes h3 small")) == ["100 shots", "100 shots"]
  expect tab.texts(css(".classes.theirs dd")) == ["100", "7 min 54 s", "0", "0 s", "0", "5 s"]
  expect counts(tab) == "100 0 0 100 0 0"
  expect tab.is_visible(
    "Your edition has everything that theirs has, apart from 1 trim in the next list."
  )
  expect rows_of(tab, "Trimmed from yours")
    == [["Part of a shot", "Ep 1 · 1:22–1:28", "5 s", "After Ep 1 · 1:22"]]
  tab.click("Trims only in yours")
  expect tab.is_visible("No trims were found.")
}

test "if theirs is the shorter, the trim is footage that only I have" {
  tab = open_numbered(shortened, "1-100")
  expect lack(tab) == lacks_nothing and counts(tab) == "100 0 0 100 0 0"
  tab.click("Swap the editions")
  expect answer(tab, 1, "1:25") == [missing, "Only your edition has Ep 1 · 1:22–1:28 (5 s)."]
  expect rows_of(tab, "Trims only in yours")
    == [["Part of a shot", "Ep 1 · 1:22–1:28", "5 s", "After Ep 1 · 1:22"]]
}

test "trims are measured at the edition's speed, and don't alter it" {
  tab = open_numbered("1-100", "1-20×0.96 21=4.00×0.96 22×0.96 23=2.00×0.96 24-100×0.96")
  expect ["1:35", "1:50", "1:39", "1:53"].map(time => headline(tab, 1, time))
    == ["Episode 1 at 1:31", "Episode 1 at 1:42", missing, missing]
  expect lack(tab) == "Your edition lacks 9 s, in 2 trims."
  expect speed(tab) == "It plays 4.2% faster than your friends'."
}

test "a shorter shot and a longer one, side by side, are other footage" {
  tab = open_numbered("1-100", "1-20 21=4.00 22=9.00 23-100")
  expect lack(tab) == "Your edition lacks 15 s, in 1 place." and counts(tab) == "98 0 2 98 0 2"
}

test "trims can be sorted, downloaded and asked about" {
  tab = open_numbered("1-100", "1-17 18=3.00 19-20 21=7.06 22-100")
  tab.click("Trimmed from yours")
  tab.click("Length")
  expect table_rows(tab).map(row => row[2]) == ["under 1 s", "5 s"]
  tab.click("Download this list")
  expect tab.downloads()[0].name == "Trimmed from yours.csv"
  expect tab.downloads()[0].text().lines()[1..] == [
    "Part of a shot,Ep 1 · 1:22–1:28,5.2,After Ep 1 · 1:22",
    "Part of a shot,Ep 1 · 1:40–1:41,0.3,After Ep 1 · 1:35",
  ]
  tab.click(css("tbody tr:first-child .row-link"))
  expect tab.texts(css(".headline")) == [missing]
}

test "a trim takes its scene's name from either list" {
  (before, after) = ("6.0 6.9 7.4 8.5 3.9 8.4 1.2 4.7", "8.2 1.9 4.8 3.0 5.4 5.6 1.1 2.7")
  tab = open_with("{before} 9 {after}", "{before}\n# The pier\n4 {after}")
  expect rows_of(tab, "Trimmed from yours")[0][0] == "The pier"
}

test "a recap of a shortened shot is answered as the shot is, and adds nothing to what I lack" {
  tab = open_numbered("1-100 | 11-30 101-200", "1-17 18=3.00 19-200")
  expect answer(tab, 2, "0:40") == ["Episode 1 at 1:21", "You asked about a recap of Ep 1 · 1:21."]
  expect answer(tab, 2, "0:44")[..2] == [missing, "You asked about a recap of Ep 1 · 1:25."]
  expect lack(tab) == "Your edition lacks 5 s, in 1 trim."
  expect rows_of(tab, "Episode guide").map(row => row[3]) == ["5 s", "Nothing"]
  expect rows_of(tab, "Their recaps")[0][0] == "20 shots"
}

test "hundreds of trims don't bury a real cut" {
  theirs = numbered_lengths(13_000)
  mine = List.filled_by(13_000, i => {
    if (i + 1) % 30 == 0 and theirs[i] > 2000 { theirs[i] - 1000 } else { theirs[i] }
  })

  tab = open_with(list_of([theirs]), list_of([mine[..5020] + mine[5060..]]))
  expect lack(tab) == "Your edition lacks 8 min 48 s, in 1 place and 350 trims."
  expect cells(tab).size == 4 and cells(tab)[0] == "40 shots" and cells(tab)[2] == "2 min 58 s"
  expect speed(tab) == "The two play at the same speed."
  expect counts(tab) == "12,960 0 40 12,960 0 0"
}

test "the remainders at a cut's edges belong to that place" {
  tab = open_numbered("1-100", "1-46 47=3.00 59=2.00 60-100")
  expect lack(tab) == "Your edition lacks 54 s, in 1 place."
  expect cells(tab) == ["11 shots", "Ep 1 · 3:47–4:40", "54 s", "After Ep 1 · 3:47"]
  expect ["3:45", "3:49", "4:38", "4:41"].map(time => headline(tab, 1, time))
    == ["Episode 1 at 3:45", missing, missing, "Episode 1 at 3:47"]
  expect counts(tab) == "89 0 11 89 0 0" and rows_of(tab, "Trimmed from yours") == []
}

test "a divided shot is matched beside a shortened one" {
  tab = open_numbered("1-100", "1-20 21=4.00 21=3.36 22=5.00 23-100")
  expect ["1:39", "1:44", "1:47"].map(time => headline(tab, 1, time))
    == ["Episode 1 at 1:39", "Episode 1 at 1:44", missing]
  expect lack(tab) == "Your edition lacks 3 s, in 1 trim." and counts(tab) == "100 0 0 101 0 0"
}

test "and beside a cut" {
  tab = open_numbered("1-100", "1-20 21=4.00 21=3.36 41-100")
  expect lack(tab) == "Your edition lacks 1 min 35 s, in 1 place."
  expect counts(tab) == "81 0 19 82 0 0"
}

test "a remainder that ends an episode is a trim, though the next episode opens with a cut" {
  tab = open_numbered("1-50 | 51-100", "1-49 50=1.00 61-100")
  expect lack(tab) == "Your edition lacks 47 s, in 1 place and 1 trim."
}

test "a shot that my episodes split isn't missing, and I catch up only after its second part" {
  tab = open_numbered("1-98 | 99-200", "1-97 98=3.00 | 41-60 98=5.40 99-200")
  expect ["7:45", "7:49"].map(time => headline(tab, 1, time))
    == ["Episode 1 at 7:45", "Episode 2 at 1:36"]
  expect lack(tab) == lacks_nothing and counts(tab) == "200 0 0 201 20 0"
  expect rows_of(tab, "Episode guide")[0][2] == "Episode 2"
}

test "one that their episodes split is still one shot of mine" {
  tab = open_numbered("1-97 98=3.00 | 41-60 98=5.40 99-200", "1-98 | 99-200")
  expect headline(tab, 2, "1:36") == "Episode 1 at 7:49"
  expect lack(tab) == lacks_nothing and counts(tab) == "201 20 0 200 0 0"
  expect rows_of(tab, "Episode guide")[0][2] == "Episode 1"
}

test "a piece of a shot that my next episode shows whole is a preview of it" {
  tab = open_numbered("1-200", "1-97 98=3.00 | 88-200")
  tab.click("Swap the editions")
  expect answer(tab, 1, "7:45")
    == ["Episode 1 at 7:45", "You asked about a preview of Ep 2 · 0:49."]
  expect counts(tab) == "200 0 0 200 11 0"
}

fn clips(last: Str) -> Text {
  "1-100 | 21=3.00 22-32 33=2.00 59=4.00 60-67 68={last} 101-200"
}

test "a recap's clips may begin and end inside shots" {
  tab = open_numbered("1-200", clips("1.50"))
  tab.click("Swap the editions")
  for (time, original) in [("0:01", "1:39"), ("0:57", "2:35"), ("1:00", "4:40")] {
    expect answer(tab, 2, time)
      == ["Episode 1 at {original}", "You asked about a recap of Ep 1 · {original}."]
  }

  expect counts(tab) == "200 0 0 200 23 0"
  expect rows_of(tab, "Your recaps").map(row => row[0]) == ["13 shots", "10 shots"]
}

test "but a shot that's longer than the original's isn't part of one" {
  expect counts(open_numbered("1-200", clips("9.00"))) == "200 0 0 200 22 1"
}

test "a scene that moved is listed and labeled once, though each edition has a trim in it" {
  tab = open_numbered("1-100", "1-20 41-100 21-24 25=7.00 26-29 30=0.50 31-40")
  expect lack(tab) == "Your edition lacks 6 s, in 1 trim."
  expect rows_of(tab, "Moved")
    == [["20 shots", "Ep 1 · 1:33–3:16", "1 min 42 s", "Later, at Ep 1 · 6:16–7:54"]]
  expect tab.texts(css(".mine .callout small")) == ["moved · 1 min 38 s"]
  tab.click("20 shots")
  expect tab.texts(css(".headline"))[0].starts_with("Episode 1 at")
}

test "but a cut or the end of an episode still divides it" {
  tab = open_numbered("1-100", "1-20 41-100 21-29 {each("31-40", "30=0.50 | 31-40")}")
  expect rows_of(tab, "Moved").size == 2
}

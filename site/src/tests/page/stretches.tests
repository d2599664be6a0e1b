// Asking the page about a stretch, from one time to another.
import test_tabs { BrowserTab, css, open_tab }

import ../helpers/page { answer, ask, lack, lacks_nothing, open_example, open_numbered }

with test_tabs

fn open_cut() -> BrowserTab { open_numbered("1-100", "1-20 41-100") }

test "a stretch says where to start and stop, however its times are joined" {
  tab = open_cut()
  for typed in ["4:00-5:30", "4:00 – 5:30", "4:00 to 5:30"] {
    expect answer(tab, 1, typed) == ["Episode 1 at 2:18–3:48", "It takes 1 min 30 s."]
  }

  expect answer(tab, 1, "4-6") == ["Episode 1 at 2:18–4:18", "It takes 2 min."]
  expect tab.attribute("Time", "placeholder") == "23:14–25:40"
}

test "a stretch can be asked from my edition" {
  tab = open_cut()
  tab.click("Swap the editions")
  expect answer(tab, 1, "3:00-3:45") == ["Episode 1 at 4:42–5:27", "It takes 45 s."]
  expect tab.texts(css(".verdict .eyebrow")) == ["In your friends' edition"]
}

test "a stretch takes less time in a faster edition" {
  expect answer(open_numbered("1-100", "1-100×0.96"), 1, "1:10-6:10")
    == ["Episode 1 at 1:07–5:55", "It takes 4 min 48 s."]
}

test "a stretch has a part in each episode that it crosses" {
  expect answer(open_numbered("1-100", "1-30 | 31-60 | 61-100"), 1, "2:00-5:30") == [
    "Episode 1 at 2:00–2:31",
    "Episode 2 at 0:00–2:18",
    "Episode 3 at 0:00–0:40",
    "It takes 3 min 30 s in all.",
  ]
}

test "both times are in the chosen episode, and stay when another is chosen" {
  tab = open_numbered("1-50 | 51-100", "1-100")
  expect answer(tab, 2, "0:10-1:10") == ["Episode 1 at 4:14–5:14", "It takes 1 min."]
  tab.type("Episode", "1")
  expect tab.texts(css(".headline")) == ["Episode 1 at 0:10–1:10"]
}

test "a stretch that's still being typed is a single time" {
  tab = open_cut()
  for typed in ["4:00-", "4:00 to"] {
    ask(tab, 1, "4:00-5:30")
    expect answer(tab, 1, typed) == ["Episode 1 at 2:18"] and tab.value("Time") == typed
  }
}

test "the round button takes the stretch's start" {
  tab = open_cut()
  ask(tab, 1, "4:00-5:30")
  tab.click("Swap the editions")
  expect tab.texts(css(".question .eyebrow")) == ["In your edition"]
  expect (tab.value("Episode"), tab.value("Time")) == ("1", "2:18")
  expect tab.texts(css(".verdict p"))[1..] == ["Episode 1 at 4:00"]
}

test "a row goes back to a single time" {
  tab = open_example()
  ask(tab, 1, "0:10-2:30")
  tab.click(css(".row-link", text: "Pier"))
  expect not tab.value("Time").has('-')
    and tab.texts(css(".headline")) == ["This moment is missing"]
}

test "a stretch that's refused says why, and leaves no stale answer" {
  tab = open_cut()
  unreadable = "Type a time such as 23:14 or 1:02:30, or just the minute."
  for (typed, message) in [
    ("5:30-4:00", "The second time must be later than the first."),
    ("4:00-4:00", "The second time must be later than the first."),
    ("4:00-9:00", "Episode 1 ends at 7:59."),
    ("9:00-4:00", "Episode 1 ends at 7:59."),
    ("4:00-soon", unreadable),
    ("-5:30", unreadable),
    ("4-5-6", unreadable),
  ] {
    ask(tab, 1, "4:00-5:30")
    ask(tab, 1, typed)
    expect tab.texts(css(".problem")) == [message] and tab.count(css(".verdict")) == 0
  }
}

test "what a stretch lacks is reported with its neighbors, which can be visited" {
  tab = open_example()
  expect answer(tab, 1, "0:30-2:30") == ["Episode 1 at 0:29–1:26", "It takes 58 s."]
  expect tab.texts(css(".gap p, .gap strong")) == [
    "Missing",
    "Only your friends' edition has Ep 1 · 1:00–2:00 (1 min).",
    "Ep 1 · 0:57",
    "Ep 1 · 0:57",
  ]
  expect answer(tab, 1, "1:10-1:40") == ["This stretch is missing"]
  expect tab.texts(css(".gap .note")) == ["Only your friends' edition has Ep 1 · 1:10–1:40 (30 s)."]
  tab.click(css(".survivor:last-child"))
  expect tab.value("Time") == "2:00" and tab.texts(css(".headline")) == ["Episode 1 at 0:57"]
}

test "a part that moved says so" {
  tab = open_example()
  expect answer(tab, 1, "2:30-3:30")
    == ["Episode 1 at 1:26–1:55", "Episode 3 at 0:57–1:26", "It takes 58 s in all."]
  expect tab.texts(css(".parts li:last-child small")) == ["moved"]
  expect tab.count(css(".parts small")) == 1
}

test "a recap in a stretch points back to its original" {
  tab = open_example()
  tab.click("Swap the editions")
  expect answer(tab, 2, "0:24.0-1:26.4") == [
    "Episode 1 at 2:25–3:00",
    "Episode 2 at 1:00–1:30",
    "It takes 1 min 5 s in all.",
    "It includes a recap of Ep 1 · 1:21–1:55.",
  ]
  expect tab.texts(css(".parts small")) == ["recapped"]
  tab.click("Ep 1 · 1:21–1:55")
  expect tab.value("Time") == "1:21" and tab.texts(css(".headline")) == ["Episode 1 at 2:25"]
}

test "the field stays put while a long answer grows beside it" {
  set_time_limit(120s)
  tab = open_numbered("1-200", "1-20 31-50 61-80 | 91-110 121-140 | 151-170 181-200")
  ask(tab, 1, "0:10")
  field = tab.bounding_box("Time")
  ask(tab, 1, "0:10-15:00")
  expect tab.count(css(".gap")) == 6 and tab.bounding_box("Time") == field
  expect tab.bounding_box(css(".answer")).height < 450.0
}

test "titles and a preview in a stretch each say what they are" {
  tab = open_numbered(
    "301-310 1-40 | 301-310 41-80 161-168 221-228 | 301-310 101-290 | 301-310 401-440",
    "301-310 1-80 101-290 401-440",
  )
  ask(tab, 2, "0:00-5:00")
  expect tab.texts(css(".parts small")) == ["titles or credits", "previewed", "previewed"]
  notes = tab.texts(css(".repeat"))
  expect notes.size == 2 and notes[0].starts_with("It includes a preview of Ep 3")
  expect notes[1].starts_with("It includes titles or credits, also shown at Ep 1 · 0:00")
}

test "opening a shorter series forgets the stretch" {
  set_time_limit(120s)
  tab = open_tab("/")
  tab.set_frame_rate(5)
  ask(tab, 7, "23:14–25:40")
  tab.click("Use your own lists")
  tab.type("Your friends' edition", "4 2")
  tab.type("Your edition", "3")
  tab.click("Match them")
  expect tab.value("Time") == "0:03" and tab.count(css(".stretch")) == 0
  expect tab.texts(css(".headline")) == ["This moment is missing"]
}

fn gaps(tab: BrowserTab) -> List<Text> { tab.texts(css(".gap .note")) }

const the_cut = "Only your friends' edition has Ep 1 · 1:33–3:16 (1 min 42 s)."

test "a cut's own times are missing, with its neighbors" {
  tab = open_cut()
  expect answer(tab, 1, "1:33-3:16") == ["This stretch is missing"] and gaps(tab) == [the_cut]
  expect tab.texts(css(".gap strong")) == ["Ep 1 · 1:33", "Ep 1 · 1:33"]
  tab.click("Copy for the chat")
  expect tab.copied() == "Your series: your episode 1 at 1:33–3:16 isn't in my edition."
}

test "so they are in the invented series" {
  expect answer(open_tab("/"), 7, "24:24-27:35") == ["This stretch is missing"]
}

test "a second more on each side isn't left out, and nor is what a fraction takes in" {
  tab = open_cut()
  expect answer(tab, 1, "1:32-3:17")[0] == "Episode 1 at 1:32–1:35" and gaps(tab) == [the_cut]
  expect answer(tab, 1, "1:33.5-3:16.5")[0] == "Episode 1 at 1:33–1:34" and gaps(tab) == [the_cut]
}

test "a stretch that ends where an episode or a cut does takes in nothing of what follows" {
  tab = open_numbered("1-100", each("1-50 | 51-100", "1-50 61-100"))
  expect answer(tab, 1, "3:00-4:04") == ["Episode 1 at 3:00–4:04", "It takes 1 min 4 s."]
  expect gaps(tab) == []
}

test "times may run past the hour" {
  tab = open_numbered("1-1000", "1-800 821-1000")
  expect answer(tab, 1, "70") == ["Episode 1 at 1:08:12"]
  expect answer(tab, 1, "58-1:10:00") == ["Episode 1 at 58:00–1:08:12", "It takes 10 min 12 s."]
  expect gaps(tab) == ["Only your friends' edition has Ep 1 · 59:52–1:01:41 (1 min 48 s)."]
}

test "two times that are joined as a chat might join them are unreadable" {
  tab = open_numbered("1-1000", "1-800 821-1000")
  for joiner in [" To ", "—", "\u{a0}to\u{a0}"] {
    ask(tab, 1, "4:00-5:30")
    ask(tab, 1, "4:00{joiner}5:30")
    expect tab.texts(css(".problem"))
      == ["Type a time such as 23:14 or 1:02:30, or just the minute."]
  }
}

test "a flashback is answered by its original, though both editions have it in the same place" {
  both = "1-60 | 61-80 21-30 81-120"
  tab = open_numbered(both, both)
  expect answer(tab, 2, "1-4") == [
    "Episode 2 at 1:00–1:37",
    "Episode 1 at 1:33–2:31",
    "Episode 2 at 2:35–4:00",
    "It takes 3 min in all.",
    "It includes a recap of Ep 1 · 1:33–2:31.",
  ]
  expect tab.texts(css(".parts small")) == ["recapped"]
  expect tab.texts(css(".parts li:nth-child(2) small")) == ["recapped"]
}

test "a part plays on through a trim, however long it is" {
  tab = open_numbered("1-50 51=5.00 52-100", "1-50 51=180.00 52-100")
  expect answer(tab, 1, "4:00-4:20") == ["Episode 1 at 4:00–7:15", "It takes 3 min 15 s."]
  expect gaps(tab) == [] and lack(tab) == lacks_nothing
}

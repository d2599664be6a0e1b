import test_tabs { BrowserTab }

import ./tests/helpers/page { ask, open_example, open_numbered }

with test_tabs

test "the answer is copied in words that the friends can use" {
  tab = open_example()
  ask(tab, 2, "2:50")
  tab.click("Copy for the chat")
  expect tab.copied() == "Your series: your episode 2 at 2:50 is my episode 2 at 2:43."
  ask(tab, 1, "1:30")
  tab.click("Copy for the chat")
  expect tab.copied() == "Your series: your episode 1 at 1:30 isn't in my edition."
  tab.click("Swap the editions")
  ask(tab, 2, "0:25")
  tab.click("Copy for the chat")
  expect tab.copied() == "Your series: my episode 2 at 0:25 repeats your episode 1 at 2:26."
}

fn copied_for(tab: BrowserTab, episode: Int, time: Str) -> Text {
  ask(tab, episode, time)
  tab.click("Copy for the chat")
  (tab.copied() else panic("something was copied")).replace("Your series: ", "")
}

test "a stretch is copied with each of its parts, and how long they take" {
  expect copied_for(open_numbered("1-100", "1-20 41-100"), 1, "4:00 to 5:30")
    == "your episode 1 at 4:00–5:30 is my episode 1 at 2:18–3:48. It takes 1 min 30 s."
  expect copied_for(open_example(), 1, "2:30-3:30")
    == "your episode 1 at 2:30–3:30 is my episode 1 at 1:26–1:55, "
      + "then my episode 3 at 0:57–1:26 (moved). It takes 58 s in all."
}

test "a copied stretch says what's missing, and what's a recap" {
  tab = open_example()
  expect copied_for(tab, 1, "1:10-1:40") == "your episode 1 at 1:10–1:40 isn't in my edition."
  expect copied_for(tab, 1, "0:30-2:30")
    == "your episode 1 at 0:30–2:30 is my episode 1 at 0:29–1:26. It takes 58 s. "
      + "Missing from my edition: your episode 1 at 1:00–2:00 (1 min)."
  expect copied_for(tab, 2, "0:10-0:40")
    == "your episode 2 at 0:10–0:40 isn't in my edition. "
      + "It includes a recap of your Ep 1 · 1:10–1:40. "
      + "Missing from my edition: your episode 1 at 1:10–1:40 (30 s)."
  tab.click("Swap the editions")
  expect copied_for(tab, 2, "0:24.0-0:48.0")
    == "my episode 2 at 0:24–0:48 is your episode 1 at 2:25–2:50 (recapped). It takes 25 s. "
      + "It includes a recap of my Ep 1 · 1:21–1:45."
}

import test_tabs

import ./example { ask, open_example }

with test_tabs

test "the answer is copied in words that the friends can use" {
  tab = open_example()
  ask(tab, 2, "2:50")
  tab.click("Copy for the chat")
  expect tab.copied() == "Your series: your episode 2 at 2:50 is my episode 2 at 2:43."
  ask(tab, 1, "1:30")
  tab.click("Copy for the chat")
  expect tab.copied() == "Your series: your episode 1 at 1:30 isn't in my edition."
  tab.click("Swap the editions")
  ask(tab, 2, "0:25")
  tab.click("Copy for the chat")
  expect tab.copied() == "Your series: my episode 2 at 0:25 repeats your episode 1 at 2:26."
}

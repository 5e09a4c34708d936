// One stray press doesn't cost a round.
import test_tabs { open_tab, wait }

import ./helpers { answer, open_at_walk, press, shown }

with test_tabs

test "once the round is over, a Clear is taken back only with a yes" {
  tab = open_at_walk()
  answer(tab, "ccccccc")
  for button in ["Finish the round", "Take back Drawing room"] { press(tab, button) }
  expect tab.is_visible("Take back the Clear for Drawing room?")
  expect tab.is_visible("The round is over, so only another round can clear it again.")
  press(tab, "Cancel")
  expect shown(tab, ".stamp") == "Passed"
  for button in ["Take back Drawing room", "Take it back"] { press(tab, button) }
  expect shown(tab, ".stamp, .missed .typed") == "Incomplete | Drawing room"
}

test "a No access is taken back in one press, even after the round" {
  tab = open_at_walk()
  answer(tab, "ncccccc")
  for button in ["Finish the round", "Take back Parlour hearth"] { press(tab, button) }
  expect shown(tab, "dialog, .missed li") == "Parlour hearth Ground floor, not reached"
}

test "Take back asks as soon as the smoke has run out, though the walk is still showing" {
  set_time_limit(120s)
  tab = open_at_walk()
  answer(tab, "c")
  wait(0.2s)
  tab.reload()  // The page now ends the round 0.2 seconds after the smoke thins.
  wait(144.9s)
  expect tab.is_visible("Leave till last")
  press(tab, "Take back Parlour hearth")
  expect shown(tab, ".tally span") == "1 of 7 checked"
  press(tab, "Take it back")
  expect shown(tab, ".tally span") == "0 of 7 checked"
}

test "a yes doesn't take back a Clear that another tab has won in a later round" {
  tab = open_at_walk()
  answer(tab, "ccccccc")
  for button in ["Finish the round", "Take back Nursery"] { press(tab, button) }
  other = open_tab("/")
  for button in [
    "Take back Nursery", "Take it back", "Start round 2", "It's warm enough", "Smoke is lit",
    "Start the walk", "Clear", "Finish the round",
  ] {
    press(other, button)
  }

  press(tab, "Take it back")
  expect shown(tab, ".stamp") == "Passed"
  expect tab.is_visible("That wasn't done, as the sheet has changed since you asked.")
}

// One stray press doesn't cost a round.
import test_tabs { css, open_tab, wait }

import ./helpers {
  add_place, answer, end_round_early, fall_behind, fit_all, note_leak, open_at_sealing,
  open_at_walk, press, shown, walk_again, warm_and_light,
}

with test_tabs

test "once the round is over, a Clear is taken back only with a yes" {
  set_time_limit(120s)
  tab = open_at_walk()
  answer(tab, "ccccccc")
  for button in ["Finish the round", "Take back Drawing room"] { press(tab, button) }
  expect tab.is_visible("Take back the Clear for Drawing room?")
  expect tab.is_visible("The round is over, so only another round can clear it again.")
  press(tab, "Cancel")
  expect shown(tab, ".stamp") == "Passed"
  for button in ["Take back Drawing room", "Take it back"] { press(tab, button) }
  expect shown(tab, ".stamp, .missed .typed") == "Incomplete | Drawing room"
}

test "a No access is taken back in one press, even after the round" {
  tab = open_at_walk()
  answer(tab, "ncccccc")
  for button in ["Finish the round", "Take back Parlour hearth"] { press(tab, button) }
  expect shown(tab, "dialog, .missed li") == "Parlour hearth Ground floor, not reached"
}

test "Take back asks as soon as the smoke has run out, though the walk is still showing" {
  set_time_limit(120s)
  tab = open_at_walk()
  answer(tab, "c")
  wait(0.2s)
  tab.reload()  // The page now ends the round 0.2 seconds after the smoke thins.
  wait(144.9s)
  expect tab.is_visible("Leave till last")
  press(tab, "Take back Parlour hearth")
  expect shown(tab, ".tally span") == "1 of 7 checked"
  press(tab, "Take it back")
  expect shown(tab, ".tally span") == "0 of 7 checked"
}

test "a yes doesn't take back a Clear that another tab has won in a later round" {
  set_time_limit(120s)
  tab = open_at_walk()
  answer(tab, "ccccccc")
  for button in ["Finish the round", "Take back Nursery"] { press(tab, button) }
  other = open_tab("/")
  for button in ["Take back Nursery", "Take it back"] { press(other, button) }
  warm_and_light(other, round: 2)
  for button in ["Start the walk", "Clear", "Finish the round"] { press(other, button) }
  press(tab, "Take it back")
  expect shown(tab, ".stamp") == "Passed"
  expect tab.is_visible("That wasn't done, as the sheet has changed since you asked.")
}

const question = "End the round now?"

test "Smoke has gone asks while the timer runs on, and the question goes with the smoke" {
  set_time_limit(120s)
  tab = open_at_walk()
  wait(86.5s)
  expect shown(tab, ".digits") == "1:00"
  tab.click("Smoke has gone")
  wait(5s)
  tab.click("Cancel")
  expect shown(tab, ".digits, .called") == "0:55 | Parlour hearth"
  wait(1s)
  press(tab, "Smoke has gone")
  expect tab.is_visible(question)
  wait(54s)
  expect not tab.is_visible(question)
  warm_and_light(tab, round: 2)
  for button in ["Start the walk", "Smoke has gone"] { press(tab, button) }
  tab.click("End the round")
  expect tab.is_visible("Start round 3")
}

test "Smoke has gone asks during sealing too, unless no stops are left" {
  set_time_limit(120s)
  tab = open_at_sealing()
  press(tab, "Smoke has gone")
  expect tab.is_visible("That leaves 7 stops for another round. The timer is still running.")
  press(tab, "Cancel")
  fit_all(tab)
  press(tab, "Start the walk")
  answer(tab, "cccccnc")
  press(tab, "Finish the round")
  warm_and_light(tab, round: 2)
  note_leak(tab, "Nursery, Third floor")
  press(tab, "Smoke has gone")
  expect shown(tab, ".stamp") == "Failed" and not tab.is_visible(question)
}

test "when another tab starts the walk, Smoke has gone's question stays, and its yes counts" {
  set_time_limit(120s)
  tab = open_at_sealing()
  fit_all(tab)
  press(tab, "Smoke has gone")
  press(open_tab("/"), "Start the walk")
  expect tab.is_visible(question) and shown(tab, ".called") == "Parlour hearth"
  press(tab, "End the round")
  expect tab.is_visible("Start round 2")
}

test "with no stop to ask about, Smoke has gone still doesn't end a round that a tab slept through" {
  set_time_limit(120s)
  tab = open_tab("/")
  press(tab, "Start a blank sheet")
  add_place(tab, "Stove")
  warm_and_light(tab)
  note_leak(tab, "Stove, Ground floor")
  no_stops = tab.stored(:unsent, "sheet")
  for button in ["Smoke has gone", css("summary")[..]] { press(tab, button) }
  add_place(tab, "Hall")
  warm_and_light(tab, round: 2)
  second_round = tab.stored(:unsent, "sheet")
  fall_behind(tab, no_stops)
  press(tab, "Smoke has gone")
  expect tab.is_visible("That wasn't done, as the sheet has changed since you asked.")
  expect tab.stored(:unsent, "sheet") == second_round
}

test "another tab's tick leaves the question open, but a yes never ends its later round" {
  set_time_limit(120s)
  tab = open_at_walk()
  press(tab, "Smoke has gone")
  other = open_tab("/")
  answer(other, "c")
  expect tab.is_visible(question)
  first_round = tab.stored(:unsent, "sheet")
  walk_again(other)
  expect not tab.is_visible(question)
  other.close()
  fall_behind(tab, first_round)
  end_round_early(tab)
  expect tab.is_visible("Round 2") and shown(tab, ".called") == "Hall cupboard"
}

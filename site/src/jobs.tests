// Short jobs that cross several subjects, each from the untouched sample.
import test_tabs { css, open_tab }

import ./helpers {
  add_place, add_seal, answer, end_round_early, fit_all, note_leak, on_record, open_at_sealing,
  open_at_walk_of, press, shown, strike_out, unseal_and_close, warm_and_light,
}

with test_tabs

test "README.md's example runs as it's shown" {
  set_time_limit(120s)
  tab = open_tab("/")
  expect tab.count(css(".places li")) == 7 and tab.value("Smoke time") == "2:30"
  for button in ["Try the sample", "It's warm enough", "Smoke is lit"] { press(tab, button) }
  fit_all(tab)
  press(tab, "Start the walk")
  expect shown(tab, ".called") == "Parlour hearth"
  answer(tab, "cccccc")
  expect shown(tab, ".called") == "Stack in the loft"
  for button in ["No access", "Finish the round"] { press(tab, button) }
  expect shown(tab, ".stamp") == "Incomplete"
  warm_and_light(tab, round: 2)
  press(tab, "Start the walk")
  expect shown(tab, ".called, .next") == "Stack in the loft | This is the last stop."
  for button in ["Clear", "Finish the round", "Soot door removed"] { press(tab, button) }
  unseal_and_close(tab)
  press(tab, "See the customer's copy")
  expect shown(tab, ".stamp, .round span") == "Passed | Round 1 | Round 2"
  expect tab.is_visible("Print or save as PDF")
}

test "a blank sheet's plan and Record say that nothing is listed" {
  set_time_limit(120s)
  tab = open_tab("/")
  press(tab, "Start a blank sheet")
  expect shown(tab, ".estimate") == "List at least one place, and the test can begin."
  press(tab, "Record")
  expect shown(tab, ".stamp, .reason") == "Incomplete | No places have been listed."
  expect tab.is_visible("No places are listed.") and tab.is_visible("No seals were fitted.")
}

test "the last stop can't be put off, and No access there leaves it for round 2" {
  set_time_limit(120s)
  tab = open_at_sealing()
  fit_all(tab)
  press(tab, "Start the walk")
  answer(tab, "cccccc")
  expect shown(tab, ".called, .next") == "Stack in the loft | This is the last stop."
  expect tab.is_disabled("Leave till last")
  answer(tab, "n")
  expect shown(tab, ".outlook") == "No stops are left on this round."
  press(tab, "Finish the round")
  expect tab.is_visible("Round 2: only what you missed")
  expect shown(tab, ".missed li") == "Stack in the loft Loft, no access"
}

test "taking back round 2's only Clear names its floor, and ends the pass" {
  set_time_limit(120s)
  tab = open_at_walk_of([
    ("Hearth", "Ground floor"), ("Bedroom", "First floor"), ("bedroom", "Second floor"),
  ])
  answer(tab, "cc")
  press(tab, "Smoke has gone")
  expect tab.is_visible("That leaves 1 stop for another round. The timer is still running.")
  press(tab, "End the round")
  warm_and_light(tab, round: 2)
  for button in ["Start the walk", "Clear", "Finish the round"] { press(tab, button) }
  expect shown(tab, ".stamp") == "Passed" and tab.count(css("td button", text: "Take back")) == 1
  press(tab, "Take back bedroom")
  expect tab.is_visible("Take back the Clear for Second floor bedroom?")
  press(tab, "Take it back")
  expect shown(tab, ".stamp, .reason")
    == "Incomplete | Not checked while there was smoke to see: Second floor bedroom."
  expect tab.is_enabled("Start round 3")
}

test "a false start after a reload frees its own seal, but not one that round 1 left open" {
  set_time_limit(120s)
  tab = open_at_sealing()
  add_seal(tab, "Vent")
  press(tab, "Vent left open: Not needed")
  fit_all(tab)
  for button in ["Start the walk", "Clear"] { press(tab, button) }
  end_round_early(tab)
  warm_and_light(tab, round: 2)
  press(tab, "Vent left open: Wouldn't seal")
  add_seal(tab, "Hatch")
  press(tab, "Hatch left open: Not needed")
  tab.reload()
  strike_out(tab)
  expect tab.is_enabled("Drop Hatch")
  expect tab.is_visible("Vent fitted") and not tab.is_visible("Drop Vent")
  expect on_record(tab, ".round span") == "Round 1"
  expect on_record(tab, ".reason")
    .ends_with("Stack in the loft. Vent was left open in round 1 (Not needed).")
}

test "a listed seal's name can't be added again, and holds the start until its box is empty" {
  set_time_limit(120s)
  tab = open_tab("/")
  tab.type("New seal", " Soot door ")
  expect tab.is_visible("That one's listed. Give each seal its own name.")
  expect shown(tab, ".unadded") == "“Soot door” hasn't been added. Add it, or empty its box."
  for button in ["Add seal", "Try the sample", "Start warming"] { expect tab.is_disabled(button) }
  tab.type("New seal", "")
  expect tab.is_enabled("Try the sample") and tab.is_enabled("Start warming")
}

test "a leak on the plan holds the sheet in hand until it's closed as failed" {
  set_time_limit(120s)
  tab = open_tab("/")
  press(tab, "Start a blank sheet")
  add_place(tab, "Stove")
  note_leak(tab, "Stove, Ground floor")
  press(tab, "File")
  expect shown(tab, ".busy") == "No. 0002 is under way. Take out its seals and close it first."
  for button in ["Sheet", "Close the sheet"] { press(tab, button) }
  expect tab.is_visible("Close this sheet as failed?")
  press(tab, "Close it")
  expect tab.is_visible("This sheet is closed, with no seal left in the flue.")
  expect on_record(tab, ".small-print").starts_with("Closed Mar 1, 2027, 9:00 AM. ")
}

test "the drawing shortens a long name, and the findings give it whole" {
  set_time_limit(120s)
  tab = open_tab("/")
  add_place(tab, "The cupboard under the stairs", floor: "Ground floor")
  add_place(tab, "Upper linen landing", floor: "Second floor")
  press(tab, "Record")
  drawn = tab.texts(css(".spot"))
  expect drawn.has("The cupboard under…") and drawn.has("Upper linen landing")
  expect tab.texts(css("tr", showing: "The cupboard under"))
    == ["The cupboard under the stairs Ground floor Not checked"]
}

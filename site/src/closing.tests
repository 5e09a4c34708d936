import test_tabs { css, open_tab, wait }

import ./helpers {
  add_place, answer, end_round_early, note_leak, open_at_sealing, open_at_walk, press, shown,
  unseal, unseal_and_close, walk_again, warm_and_light,
}

with test_tabs

test "the second round calls only the missed places, and a leak survives it" {
  set_time_limit(120s)
  tab = open_at_walk()
  answer(tab, "cnscc")
  wait(5m)
  expect shown(tab, ".missed li")
    == "Hall cupboard Ground floor, no access | Nursery Third floor, not reached | Stack in the loft Loft, not reached"
  expect shown(tab, ".estimate").starts_with("Sealing and a walk of 3 stops take 1:40 of")
  press(tab, "Start round 2")
  expect tab.is_visible("The flue is still sealed. Open it before you put any heat in.")
  for button in ["It's warm enough", "Smoke is lit", "Start the walk"] { press(tab, button) }
  for place in ["Hall cupboard", "Nursery", "Stack in the loft"] {
    expect shown(tab, ".called") == place
    answer(tab, "c")
  }

  press(tab, "Finish the round")
  expect shown(tab, ".stamp") == "Failed" and shown(tab, ".missed li") == ""
  expect shown(tab, ".leak").starts_with("Leak: Drawing room (Skirting). Noted Mar 1, 2027")
}

test "one locked door makes the result incomplete" {
  tab = open_at_walk()
  answer(tab, "ccccncc")
  press(tab, "Finish the round")
  expect shown(tab, ".stamp, .reason")
    == "Incomplete | Not checked while there was smoke to see: Linen press."
}

test "a tick can be taken back, but a leak can't" {
  tab = open_at_walk()
  answer(tab, "csc")
  expect tab.count(css("button", text: "Take back")) == 2
  press(tab, "Take back Parlour hearth")
  expect shown(tab, ".call") == "Ground floor · Down 1 flight Parlour hearth"
}

test "taking back a tick in round 2 shows round 1's finding again" {
  tab = open_at_walk()
  answer(tab, "cn")
  walk_again(tab)
  answer(tab, "c")
  expect tab.count(css("button", text: "Take back")) == 1
  press(tab, "Take back Hall cupboard")
  expect tab.texts(css("tbody tr:has(.entry)"))[..2] == [
    "Parlour hearth Ground floor Clear Round 1, 0:04 after lighting",
    "Hall cupboard Ground floor No access Round 1, 0:05 after lighting",
  ]
}

test "a place that's added after a pass has to be checked too" {
  tab = open_at_walk()
  answer(tab, "ccccccc")
  press(tab, "Finish the round")
  expect shown(tab, ".stamp") == "Passed"
  press(tab, css("summary"))
  add_place(tab, "Priest hole")
  expect shown(tab, ".stamp, .missed li") == "Incomplete | Priest hole Ground floor, not reached"
}

test "the sheet closes only when every fitted seal is out" {
  tab = open_at_walk()
  end_round_early(tab)
  expect shown(tab, ".still-in").ends_with(": Fireplace opening, Chimney pot.")
  press(tab, "Fireplace opening removed")
  expect tab.is_disabled("Close the sheet") and shown(tab, ".still-in").ends_with(": Chimney pot.")
  press(tab, "Chimney pot removed")
  for button in ["Close the sheet", "Cancel"] { press(tab, button) }
  expect tab.is_enabled("Close the sheet")
  press(tab, "Chimney pot removed")
  expect tab.is_disabled("Close the sheet")
}

test "a seal that goes back in for round 2 has to come out again" {
  tab = open_at_walk()
  end_round_early(tab)
  unseal(tab)
  warm_and_light(tab, round: 2)
  expect tab.is_disabled("Start the walk")
  for button in [
    "Fireplace opening left open: Not needed",
    "Chimney pot removed",
    "Start the walk",
  ] {
    press(tab, button)
  }

  end_round_early(tab)
  expect tab.is_disabled("Close the sheet") and shown(tab, ".still-in").ends_with(": Chimney pot.")
  press(tab, "Chimney pot removed")
  expect tab.is_enabled("Close the sheet")
}

test "a leak that's seen on the way out fails a sheet that was closed as passed" {
  tab = open_at_walk()
  answer(tab, "ccccccc")
  press(tab, "Finish the round")
  unseal_and_close(tab)
  expect shown(tab, ".stamp") == "Passed"
  note_leak(tab, "Nursery, Third floor")
  expect shown(tab, ".stamp") == "Failed"
  expect shown(tab, ".leak").ends_with(", after the sheet was closed.")
}

test "a sheet that he agreed to close as passed isn't closed as incomplete" {
  tab = open_at_walk()
  answer(tab, "ccccccc")
  press(tab, "Finish the round")
  unseal(tab)
  press(tab, "Close the sheet")
  other = open_tab("/")
  for button in ["Take back Nursery", "Take it back"] { press(other, button) }
  expect tab.is_visible("Close this sheet as passed?")
  press(tab, "Close it")
  expect tab.is_visible("Start round 2")
}

test "a yes does nothing, and he's told, if the sheet has changed since the question" {
  set_time_limit(120s)
  tab = open_at_sealing()
  end_round_early(tab)
  (ply, ask, agree) =
    each(("Sheet", "Close the sheet", "Close it"), ("File", "Start a blank sheet", "Throw it away"))
  for button in [ply, ask] { press(tab, button) }
  other = open_tab("/")
  if each(true, false) {
    note_leak(other, "Nursery, Third floor")
  } else {
    press(other, "Soot door fitted")
  }

  changed = tab.stored(:unsent, "sheet")
  press(tab, agree)
  expect tab.stored(:unsent, "sheet") == changed
  expect tab.is_visible("That wasn't done, as the sheet has changed since you asked.")
}

test "a sheet with changes that couldn't be saved can still be closed" {
  tab = open_at_walk()
  tab.set_storage_full(true)
  end_round_early(tab)
  unseal_and_close(tab)
  expect tab.is_visible("See the customer's copy")
}

import test_tabs { css, open_tab, wait }

import ./helpers {
  answer, end_round_early, fall_behind, note_leak, open_at_walk, press, shown, walk_again,
  warm_and_light,
}

with test_tabs

test "each stop is called with its stairs, and the last clear passes the flue" {
  tab = open_at_walk()
  expect shown(tab, ".call") == "Ground floor · No stairs Parlour hearth"
  answer(tab, "cc")
  expect shown(tab, ".call, .next") == "First floor · Up 1 flight Drawing room | Then: Main bedroom"
  wait(0.5s)
  expect shown(tab, ".outlook") == "On time. 1:30 needed for 5 stops, with 0:54 to spare."
  answer(tab, "cccc")
  expect shown(tab, ".verdict, .tally") == "Incomplete | 6 of 7 checked 2 seals in"
  answer(tab, "c")
  expect shown(tab, ".verdict") == "Passed" and tab.is_visible("Finish the round")
}

test "a double tap clears only one room" {
  tab = open_at_walk()
  tab.double_click("Clear")
  wait(0.4s)
  tab.click("Clear")
  expect shown(tab, ".called") == "Hall cupboard"
}

test "the boxes go when the smoke does" {
  set_time_limit(120s)
  tab = open_at_walk()
  wait(145s)
  expect tab.is_visible("Clear")
  wait(1.5s)
  expect not tab.is_visible("Clear")
}

test "a tick is timed by the clock, though the boxes haven't yet been taken away" {
  set_time_limit(120s)
  tab = open_at_walk()
  wait(0.2s)
  tab.reload()  // The page now redraws its timer 0.2 seconds after the smoke thins.
  wait(145.9s)
  tab.click("Clear")
  expect shown(tab, ".tally") == "0 of 7 checked 2 seals in"
}

test "a stop that's left till last is called from the top of the house" {
  tab = open_at_walk()
  press(tab, "Leave till last")
  answer(tab, "cccccc")
  expect shown(tab, ".call") == "Ground floor · Down 4 flights Parlour hearth"
  expect shown(tab, ".outlook").starts_with("On time. 0:50 needed for 1 stop,")
}

test "round 2's call and warning count the stairs from the hearth" {
  tab = open_at_walk()
  answer(tab, "cccccc")
  walk_again(tab)
  expect shown(tab, ".call") == "Loft · Up 4 flights Stack in the loft"
  wait(98.5s)
  expect shown(tab, ".outlook") == "On time. 0:50 needed for 1 stop, with 0:00 to spare."
  wait(1s)
  expect shown(tab, ".outlook").starts_with("These stops won't fit the smoke.")
}

test "a leak that's noted from another floor doesn't move the sweep, or change the warning" {
  set_time_limit(120s)
  tab = open_at_walk()
  answer(tab, "cccccc")
  wait(102.5s)  // That leaves 0:36 once the leak has been noted.
  note_leak(tab, "Parlour hearth, Ground floor")
  for _ in 0..2 {
    expect shown(tab, ".outlook, .way")
      == "On time. 0:20 needed for 1 stop, with 0:16 to spare. | Loft · Up 1 flight"
    tab.reload()
  }

  wait(1m)
  warm_and_light(tab, round: 2)
  press(tab, "Start the walk")
  wait(110.5s)
  note_leak(tab, "Nursery, Third floor")
  for _ in 0..2 {
    expect shown(tab, ".digits, .way") == "0:36 | Loft · Up 4 flights"
    expect shown(tab, ".outlook").starts_with("These stops won't fit the smoke. 0:50 needed")
    tab.reload()
  }
}

test "a leak at the called stop moves the sweep there, whichever button notes it" {
  set_time_limit(120s)
  tab = open_at_walk()
  answer(tab, "cc")
  if each(true, false) { answer(tab, "s") } else { note_leak(tab, "Drawing room, First floor") }
  expect shown(tab, ".call") == "Second floor · Up 1 flight Main bedroom"
  expect shown(tab, ".outlook").starts_with("On time. 1:10 needed for 4 stops,")
}

test "a leak that's canceled leaves no trace, and one that outlasts the smoke is still taken" {
  set_time_limit(120s)
  tab = open_at_walk()
  for button in ["Smoke seen", "Skirting", "Cancel"] { press(tab, button) }
  expect shown(tab, ".called, .verdict") == "Parlour hearth | Incomplete"
  press(tab, "Smoke seen")
  expect tab.value("Where exactly (optional)") == ""
  wait(5m)
  press(tab, "Record leak")
  expect shown(tab, ".verdict") == "Failed"
}

test "a leak can be noted before any smoke, and its place can't then be removed" {
  tab = open_tab("/")
  note_leak(tab, "Nursery, Third floor")
  expect shown(tab, ".verdict") == "Failed"
  expect tab.is_disabled("Remove Nursery") and tab.is_enabled("Remove Linen press")
}

test "two tabs work on one sheet, and neither loses the other's marks" {
  tab = open_at_walk()
  other = open_tab("/")
  other.click("Smoke seen")
  answer(tab, "cc")
  press(other, "Record leak")
  for either in [tab, other] {
    expect shown(either, ".called, .verdict, .tally")
      == "Drawing room | Failed | 2 of 7 checked 2 seals in"
  }
}

test "the drawing shows the marks, the called stop, the seals and what's out of reach" {
  tab = open_at_walk()
  answer(tab, "cns")
  wait(95s)  // That leaves 46 seconds, for legs of 20, 10, 20 and 20.
  expect shown(tab, ".spot.clear") == "Parlour hearth"
  expect shown(tab, ".spot.no_access") == "Hall cupboard"
  expect shown(tab, ".spot.smoke") == "Drawing room"
  expect shown(tab, ".spot.here") == "Main bedroom"
  expect shown(tab, ".spot.late") == "Stack in the loft | Nursery"
  end_round_early(tab)
  press(tab, "Chimney pot removed")
  expect tab.count(css("svg .seal")) == 1 and tab.count(css("svg .seal.bottom")) == 1
}

test "a leak isn't dropped in silence when another tab has removed its place" {
  tab = open_tab("/")
  press(tab, "Note a leak")
  tab.type(css("dialog select"), "Nursery, Third floor")
  press(open_tab("/"), "Remove Nursery")
  press(tab, "Record leak")
  expect tab.is_disabled("Record leak")
}

test "the test goes on, and the smoke still ends, when the device is full" {
  tab = open_at_walk()
  tab.set_storage_full(true)
  answer(tab, "cs")
  wait(3m)
  expect shown(tab, ".stamp, .tally") == "Failed | 2 of 7 checked 2 seals in"
}

test "nothing that's pressed at random during a walk breaks the page" {
  set_time_limit(120s)
  open_at_walk().run_random_steps(80)
}

test "a tab that slept through the first round doesn't end the second" {
  set_time_limit(120s)
  tab = open_at_walk()
  first_round = tab.stored(:unsent, "sheet")
  wait(2m)
  walk_again(tab)
  fall_behind(tab, first_round)
  wait(1m)
  expect tab.is_visible("Round 2") and shown(tab, ".called") == "Parlour hearth"
}

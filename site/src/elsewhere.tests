// Leaks at places that aren't listed.
import test_tabs { BrowserTab, css, wait }

import ./helpers { answer, open_at_walk, press, shown }

with test_tabs

fn describe_place(tab: BrowserTab, name: Str, floor: Str) {
  press(tab, "Note a leak")
  tab.type(css("dialog select"), "Somewhere else")
  tab.type("Name of the place", name)
  tab.type("Floor of the place", floor)
}

fn note_leak_elsewhere(tab: BrowserTab, name: Str, floor: Str) {
  describe_place(tab, name, floor)
  press(tab, "Record leak")
}

test "a leak next door is noted on the walk, and the round goes on as it was" {
  tab = open_at_walk()
  answer(tab, "cc")
  note_leak_elsewhere(tab, "Next door's bedroom", "Second floor")
  expect shown(tab, ".call, .verdict, .tally")
    == "First floor · Up 1 flight Drawing room | Failed | 3 of 8 checked 2 seals in"
  expect shown(tab, ".outlook").starts_with("On time. 1:30 needed for 5 stops,")
  wait(3m)
  expect shown(tab, ".missed .typed")
    == "Drawing room | Main bedroom | Linen press | Nursery | Stack in the loft"
}

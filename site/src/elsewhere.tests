// Leaks at places that aren't listed.
import test_tabs { BrowserTab, css, open_tab, wait }

import ./helpers { answer, open_at_walk, press, shown }

with test_tabs

fn describe_place(tab: BrowserTab, name: Str, floor: Str) {
  press(tab, "Note a leak")
  tab.type(css("dialog select"), "Somewhere else")
  tab.type("Name of the place", name)
  tab.type("Floor of the place", floor)
}

fn note_leak_elsewhere(tab: BrowserTab, name: Str, floor: Str) {
  describe_place(tab, name, floor)
  press(tab, "Record leak")
}

test "a leak next door is noted on the walk, and the round goes on as it was" {
  tab = open_at_walk()
  answer(tab, "cc")
  note_leak_elsewhere(tab, "Next door's bedroom", "Second floor")
  expect shown(tab, ".call, .verdict, .tally")
    == "First floor · Up 1 flight Drawing room | Failed | 3 of 8 checked 2 seals in"
  expect shown(tab, ".outlook").starts_with("On time. 1:30 needed for 5 stops,")
  wait(3m)
  expect shown(tab, ".missed .typed")
    == "Drawing room | Main bedroom | Linen press | Nursery | Stack in the loft"
}

test "an unlisted leak is taken and kept at every stage, from an empty sheet to a closed one" {
  set_time_limit(120s)
  tab = open_tab("/")
  press(tab, "Start a blank sheet")
  tab.type("New place", "Stove")
  var leaks = List<Text>()
  for at, way_on in [
    ["Sheet"][..],
    ["Add place", "Start warming"][..],
    ["It's warm enough"][..],
    ["Smoke is lit"][..],
    ["Chimney pot fitted", "Start the walk"][..],
    ["Clear", "Finish the round"][..],
    ["Chimney pot removed", "Close the sheet", "Close it"][..],
  ] {
    for button in way_on { press(tab, button) }
    note_leak_elsewhere(tab, "Attic {at}", "Loft")
    leaks.push("Leak: Attic {at}.")
    press(tab, "Record")
    expect tab.texts(css(".leak .typed")) == leaks
    press(tab, "Sheet")
  }

  tab.reload()
  expect tab.texts(css(".leak .typed")) == leaks and tab.is_visible("See the customer's copy")
}

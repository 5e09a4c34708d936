// Leaks at places that aren't listed.
import test_tabs { css, open_tab, wait }

import ./helpers {
  answer, ask_elsewhere, describe_place, enter, note_leak_elsewhere, open_at_walk, press, shown,
  unseal_and_close,
}

with test_tabs

test "a leak next door is noted on the walk, and the round goes on as it was" {
  set_time_limit(120s)
  tab = open_at_walk()
  answer(tab, "cc")
  note_leak_elsewhere(tab, "Next door's bedroom", "Second floor")
  expect shown(tab, ".call, .verdict, .tally")
    == "First floor · Up 1 flight Drawing room | Failed | 3 of 8 checked 2 seals in"
  expect shown(tab, ".outlook").starts_with("On time. 1:30 needed for 5 stops,")
  wait(3m)
  expect shown(tab, ".missed .typed")
    == "Drawing room | Main bedroom | Linen press | Nursery | Stack in the loft"
}

test "an unlisted leak is taken and kept at every stage, from an empty sheet to a closed one" {
  set_time_limit(120s)
  tab = open_tab("/")
  press(tab, "Start a blank sheet")
  tab.type("New place", "Stove")
  var leaks = List<Text>()
  for at, way_on in [
    ["Sheet"][..],
    ["Add place", "Start warming"][..],
    ["It's warm enough"][..],
    ["Smoke is lit"][..],
    ["Fireplace opening left open: Not needed", "Chimney pot fitted", "Start the walk"][..],
    ["Clear", "Finish the round"][..],
    ["Chimney pot removed", "Close the sheet", "Close it"][..],
  ] {
    for button in way_on { press(tab, button) }
    note_leak_elsewhere(tab, "Attic {at}", "Loft")
    leaks.push("Leak: Attic {at}.")
    press(tab, "Record")
    expect tab.texts(css(".leak .typed")) == leaks
    press(tab, "Sheet")
  }

  tab.reload()
  expect tab.texts(css(".leak .typed")) == leaks and tab.is_visible("See the customer's copy")
}

test "a sheet that was closed as passed gains a leak and its place, and is filed with both" {
  set_time_limit(120s)
  tab = open_at_walk()
  answer(tab, "ccccccc")
  press(tab, "Finish the round")
  unseal_and_close(tab)
  note_leak_elsewhere(tab, "Landing cupboard", "First floor")
  expect shown(tab, ".stamp") == "Failed" and tab.is_visible("See the customer's copy")
  press(tab, "Record")
  expect shown(tab, ".reason").starts_with("Smoke was seen at: Landing cupboard. ")
  expect shown(tab, ".leak").ends_with(", after the sheet was closed.")
  record = shown(tab, ".reason, .leak")
  tab.reload()
  press(tab, "Record")
  expect shown(tab, ".reason, .leak") == record
  for button in ["Sheet", "Test this flue again"] { press(tab, button) }
  expect tab.count(css(".places li")) == 8
  for button in ["File", "No. 0001"] { press(tab, button) }
  expect shown(tab, ".reason, .leak") == record and not tab.is_visible("Note a leak")
}

test "a blank name can't be recorded, and Cancel leaves neither a place nor a leak" {
  tab = open_tab("/")
  describe_place(tab, "   ", "First floor")
  expect tab.is_disabled("Record leak")
  tab.type("Name of the place", "Porch")
  expect tab.is_enabled("Record leak")
  press(tab, "Cancel")
  expect shown(tab, ".verdict, .tally") == "Incomplete | 0 of 7 checked"
  expect tab.is_enabled("Start warming")
  press(tab, "Note a leak")
  tab.type(css("dialog select"), "Somewhere else")
  expect tab.value("Name of the place") == ""
}

test "a listed name means that place on its own floor, and a new place on another" {
  tab = open_tab("/")
  note_leak_elsewhere(tab, " nursery ", "Third floor")
  expect shown(tab, ".tally") == "1 of 7 checked" and tab.is_disabled("Remove Nursery")
  describe_place(tab, "Nursery ", "First floor")
  for button in ["Skirting", "Record leak"] { press(tab, button) }
  expect shown(tab, ".tally") == "2 of 8 checked"
  press(tab, "Record")
  expect shown(tab, ".reason")
    .starts_with("Smoke was seen at: First floor Nursery, Third floor Nursery. ")
  expect shown(tab, ".leak .typed")
    == "Leak: Third floor Nursery. | Leak: First floor Nursery (Skirting)."
}

test "two tabs that name the same new place list it once, and keep both leaks" {
  (tab, other) = (open_tab("/"), open_tab("/"))
  for either in [tab, other] { describe_place(either, "Porch", "Ground floor") }
  for either in [tab, other] { press(either, "Record leak") }
  expect shown(tab, ".tally") == "1 of 8 checked"
  press(tab, "Record")
  expect shown(tab, ".leak .typed") == "Leak: Porch. | Leak: Porch."
}

test "Enter doesn't record a leak next door until he has chosen its floor" {
  set_time_limit(120s)
  tab = open_tab("/")
  ask_elsewhere(tab)
  enter(tab, "Name of the place", "Next door attic")
  expect shown(tab, ".verdict, .tally") == "Incomplete | 0 of 7 checked"
  expect tab.value("Name of the place") == "Next door attic"
  expect tab.is_focused("Floor of the place") and tab.is_disabled("Record leak")
  tab.type("Floor of the place", "Loft")
  press(tab, "Record leak")
  expect shown(tab, ".verdict") == "Failed" and tab.value("Floor of Next door attic") == "loft"
  ask_elsewhere(tab)
  expect tab.value("Floor of the place") == ""
  tab.type("Floor of the place", "Ground floor")
  enter(tab, "Name of the place", "Scullery")
  press(tab, "Record")
  expect tab.texts(css("tr", showing: "Smoke seen")) == [
    "Scullery Ground floor Smoke seen Outside a timed round",
    "Next door attic Loft Smoke seen Outside a timed round",
  ]
}

type Entry = name(Text) | floor(Text)

// Each visit to the dialog follows one that was recorded or canceled, and may have left something.
const visits: List<List<Entry>> = [
  [:name("Porch")],
  [:floor("Loft")],
  [:name("Shed")],
  [:name("Vault"), :floor("Cellar")],
  [:name("Annex")],
  [],
  [:floor("Ground floor"), :name("Lobby")],
  [:floor("Loft"), :name("Eaves"), :floor("Choose a floor")],
  [:floor("Loft"), :name("Study"), :floor("First floor")],
]

test "however it's sent, a leak is recorded at just the name and floor that he gave, or waits" {
  set_time_limit(120s)
  sender = each("Name of the place", "Where exactly (optional)", "Record leak")
  tab = open_tab("/")
  for entries in visits {
    ask_elsewhere(tab)
    var name = "", floor = "Choose a floor"
    for entry in entries {
      match entry {
        :name(typed) => {
          name = typed
          tab.type("Name of the place", typed)
        }
        :floor(chosen) => {
          floor = chosen
          tab.type("Floor of the place", chosen)
        }
      }
    }

    if sender != "Record leak" {
      tab.press_in(sender, "enter")
    } else if tab.is_enabled(sender) {
      press(tab, sender)
    }

    is_waiting = name == "" or floor == "Choose a floor"
    expect tab.is_visible("Where did you see smoke?") == is_waiting
    if is_waiting {
      expect tab.value("Name of the place") == name and tab.is_disabled("Record leak")
      if floor == "Choose a floor" and sender != "Record leak" {
        expect tab.is_focused("Floor of the place")
      }

      press(tab, "Cancel")
    }
  }

  press(tab, "Record")
  expect tab.texts(css("tr:has(.smoke) td:first-child"))
    == ["Vault Cellar", "Lobby Ground floor", "Study First floor"]
}

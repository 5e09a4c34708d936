// Hearth up and Top down.
import test_tabs { BrowserTab, css, open_tab, wait }

import ./helpers {
  answer, close_sheet, end_round_early, enter, fall_behind, fit_all, note_leak_elsewhere,
  open_at_sealing, press, shown, warm_and_light,
}

with test_tabs

fn chosen(tab: BrowserTab) -> Text { shown(tab, "[aria-label^=Direction] [aria-pressed=true]") }

test "the plan takes as long either way, but the smoke runs out at a different stop" {
  tab = open_tab("/")
  expect chosen(tab) == "Hearth up"
  press(tab, "Top down")
  expect shown(tab, ".estimate").contains("take 2:20 of your 2:30")
  enter(tab, "Sealing time", "1:20")
  expect shown(tab, ".estimate").ends_with("Expect to leave 3 stops for another round.")
}

test "Top down calls the stops in reverse, and the next round can go either way" {
  set_time_limit(120s)
  tab = open_at_sealing()
  press(tab, "Top down")
  fit_all(tab)
  press(tab, "Start the walk")
  for (call, letter) in [
    ("Loft · No stairs Stack in the loft", "c"),
    ("Third floor · Down 1 flight Nursery", "n"),
    ("Second floor · Down 1 flight Linen press", "c"),
    ("Second floor · No stairs Main bedroom", "n"),
    ("First floor · Down 1 flight Drawing room", "c"),
    ("Ground floor · Down 1 flight Hall cupboard", "c"),
    ("Ground floor · No stairs Parlour hearth", "c"),
  ] {
    expect shown(tab, ".call") == call
    answer(tab, letter)
  }

  press(tab, "Finish the round")
  expect shown(tab, ".missed .typed") == "Nursery | Main bedroom"
  expect shown(tab, ".estimate").contains("take 1:10 of")
  press(tab, "Hearth up")
  expect shown(tab, ".missed .typed") == "Main bedroom | Nursery"
  expect shown(tab, ".estimate").contains("take 1:20 of")
  press(tab, "Record")
  expect shown(tab, ".walked")
    == "Top down. Seals in place: Fireplace opening, Chimney pot, Soot door."
  expect tab.texts(css("tbody tr:has(.entry)"))[0].starts_with("Parlour hearth")
}

test "a leak above the top doesn't move this round's start, but does move the next one's" {
  set_time_limit(120s)
  tab = open_tab("/")
  for button in ["Remove Stack in the loft", "Top down"] { press(tab, button) }
  warm_and_light(tab)
  fit_all(tab)
  press(tab, "Start the walk")
  for turn in 0..3 {
    if turn == 1 { note_leak_elsewhere(tab, "Attic", "Fourth floor") }
    if turn == 2 { tab.reload() }
    expect shown(tab, ".call") == "Third floor · No stairs Nursery"
    expect shown(tab, ".outlook").contains("1:30 needed for 6 stops")
  }

  press(tab, "Leave till last")
  expect shown(tab, ".call") == "Second floor · Down 1 flight Linen press"
  expect shown(tab, ".outlook").contains("2:00 needed for 6 stops")
  wait(3m)
  expect shown(tab, ".estimate").contains("take 2:10 of")
}

test "a tab that still shows the sealing can't turn a walk that has started" {
  tab = open_at_sealing()
  fit_all(tab)
  sealing = tab.stored(:unsent, "sheet")
  press(tab, "Start the walk")
  fall_behind(tab, sealing)
  press(tab, "Top down")
  expect shown(tab, ".called") == "Parlour hearth" and chosen(tab) == ""
  end_round_early(tab)
  expect chosen(tab) == "Hearth up"
}

test "the choice stays for the same flue, but not for a blank sheet" {
  set_time_limit(120s)
  tab = open_tab("/")
  tab.type("Address", "1 Mill Lane")
  note_leak_elsewhere(tab, "Porch", "Ground floor")
  (start, direction) =
    each(("Test this flue again", "Top down"), ("Start a blank sheet", "Hearth up"))
  press(tab, "Top down")
  close_sheet(tab)
  press(tab, start)
  expect chosen(tab) == direction
}

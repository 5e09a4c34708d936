// Accounting for every opening.
import test_tabs { BrowserTab, css, open_tab, wait }

import ./helpers {
  end_round_early, fall_behind, fit_all, open_at_sealing, open_at_walk, press, shown,
}

with test_tabs

fn add_seal(tab: BrowserTab, name: Str) {
  tab.type("New seal", name)
  press(tab, "Add seal")
}

test "a seal can be dropped only until the first lighting that it's listed at" {
  set_time_limit(120s)
  tab = open_tab("/")
  expect tab.is_visible("Drop Soot door")
  for button in ["Start warming", "It's warm enough", "Smoke is lit"] { press(tab, button) }
  expect not tab.is_visible("Drop Soot door")
  add_seal(tab, "Air brick")
  end_round_early(tab)
  expect tab.is_visible("Drop Air brick") and not tab.is_visible("Drop Soot door")
  review = tab.stored(:unsent, "sheet")
  for button in ["Start round 2", "It's warm enough", "Smoke is lit"] { press(tab, button) }
  fall_behind(tab, review)
  press(tab, "Drop Air brick")
  expect tab.is_visible("Air brick fitted") and not tab.is_visible("Drop Air brick")
}

test "a tab that still shows the sealing can't change a seal during the walk, and he's told" {
  set_time_limit(120s)
  tab = open_at_sealing()
  fit_all(tab)
  sealing = tab.stored(:unsent, "sheet")
  press(tab, "Start the walk")
  walking = tab.stored(:unsent, "sheet")
  fall_behind(tab, sealing)
  if each(true, false) { press(tab, "Soot door removed") } else { add_seal(tab, "Air brick") }
  expect tab.stored(:unsent, "sheet") == walking and shown(tab, ".tally mark") == "3 seals in"
  expect tab.is_visible("That wasn't written down, as seals can't be changed during the walk.")
}

test "the Light screen warns of seals that are still in, until they're ticked out" {
  set_time_limit(120s)
  warning = "The flue is still sealed. Open it before you light the smoke."
  tab = open_at_walk()
  end_round_early(tab)
  for button in ["Start round 2", "It's warm enough"] { press(tab, button) }
  for button in ["Fireplace opening removed", "Chimney pot removed"] {
    expect tab.is_visible(warning) and tab.is_enabled("Smoke is lit")
    press(tab, button)
  }

  expect not tab.is_visible(warning)
}

fn expect_held_for(tab: BrowserTab, names: Str) {
  expect tab.is_disabled("Start the walk")
  expect shown(tab, ".held") == "The walk is waiting for these to be fitted or left open: {names}."
}

test "the walk waits until every opening is accounted for, and one is sealed" {
  set_time_limit(120s)
  tab = open_at_sealing()
  for button in [
    "Fireplace opening left open: Not needed",
    "Fireplace opening left open: Wouldn't seal",
    "Chimney pot left open: No safe access",
    "Soot door left open: Not needed",
  ] {
    press(tab, button)
  }

  expect shown(tab, "li [aria-pressed=true]") == "Wouldn't seal | No safe access | Not needed"
  expect tab.is_disabled("Start the walk")
  expect shown(tab, ".held") == "The walk needs at least one seal in place."
  press(tab, "Chimney pot fitted")
  expect shown(tab, "li [aria-pressed=true]") == "Wouldn't seal | Not needed"
  expect tab.is_enabled("Start the walk")
  add_seal(tab, "Air brick")
  expect_held_for(tab, "Air brick")
  press(tab, "Drop Air brick")
  expect tab.is_enabled("Start the walk") and shown(tab, ".held") == ""
  press(tab, "Record")
  expect shown(tab, ".walked") == "Its walk hasn't started."
  press(tab, "Sheet")
  wait(3m)
  expect tab.is_disabled("Close the sheet") and tab.count(css("li .choices")) == 0
  for button in ["Chimney pot removed", "Close the sheet", "Close it"] { press(tab, button) }
  press(tab, "See the customer's copy")
  expect shown(tab, ".walked") == "It ended during sealing, and wasn't walked."
}

test "a tab that hasn't heard of a new seal can't start the walk without it" {
  set_time_limit(120s)
  tab = open_at_sealing()
  fit_all(tab)
  ready = tab.stored(:unsent, "sheet")
  add_seal(open_tab("/"), "Air brick")
  fall_behind(tab, ready)
  press(tab, "Start the walk")
  expect_held_for(tab, "Air brick")
}

test "on a small phone, each reason and direction is a large press" {
  tab = open_at_sealing()
  tab.resize(320, 568)
  boxes = tab.bounding_boxes(css(".choices button"))
  expect boxes.size == 11 and boxes.all(box => box.height >= 56.0 and box.width >= 80.0)
  expect not tab.overflows_horizontally(css("html"))
}

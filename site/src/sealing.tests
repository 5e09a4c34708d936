// Accounting for every opening.
import test_tabs { BrowserTab, open_tab }

import ./helpers {
  end_round_early, fall_behind, fit_all, open_at_sealing, open_at_walk, press, shown,
}

with test_tabs

fn add_seal(tab: BrowserTab, name: Str) {
  tab.type("New seal", name)
  press(tab, "Add seal")
}

test "a seal can be dropped only until the first lighting that it's listed at" {
  set_time_limit(120s)
  tab = open_tab("/")
  expect tab.is_visible("Drop Soot door")
  for button in ["Start warming", "It's warm enough", "Smoke is lit"] { press(tab, button) }
  expect not tab.is_visible("Drop Soot door")
  add_seal(tab, "Air brick")
  end_round_early(tab)
  expect tab.is_visible("Drop Air brick") and not tab.is_visible("Drop Soot door")
  review = tab.stored(:unsent, "sheet")
  for button in ["Start round 2", "It's warm enough", "Smoke is lit"] { press(tab, button) }
  fall_behind(tab, review)
  press(tab, "Drop Air brick")
  expect tab.is_visible("Air brick fitted") and not tab.is_visible("Drop Air brick")
}

test "a tab that still shows the sealing can't change a seal during the walk, and he's told" {
  set_time_limit(120s)
  tab = open_at_sealing()
  fit_all(tab)
  sealing = tab.stored(:unsent, "sheet")
  press(tab, "Start the walk")
  walking = tab.stored(:unsent, "sheet")
  fall_behind(tab, sealing)
  if each(true, false) { press(tab, "Soot door removed") } else { add_seal(tab, "Air brick") }
  expect tab.stored(:unsent, "sheet") == walking and shown(tab, ".tally mark") == "3 seals in"
  expect tab.is_visible("That wasn't written down, as seals can't be changed during the walk.")
}

test "the Light screen warns of seals that are still in, until they're ticked out" {
  set_time_limit(120s)
  warning = "The flue is still sealed. Open it before you light the smoke."
  tab = open_at_walk()
  end_round_early(tab)
  for button in ["Start round 2", "It's warm enough"] { press(tab, button) }
  for button in ["Fireplace opening removed", "Chimney pot removed"] {
    expect tab.is_visible(warning) and tab.is_enabled("Smoke is lit")
    press(tab, button)
  }

  expect not tab.is_visible(warning)
}

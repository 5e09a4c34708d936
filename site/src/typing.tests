import test_tabs { open_tab }

import ./helpers { open_at_walk, press }

with test_tabs

test "the test doesn't start without a place that's typed but not yet added" {
  tab = open_tab("/")
  tab.type("New place", "Box room")
  expect tab.is_disabled("Start warming")
  press(tab, "Add place")
  expect tab.is_enabled("Start warming")
}

test "a usual spot is added to the sweep's own words, but takes the place of another" {
  tab = open_at_walk()
  for button in ["Smoke seen", "Floorboards", "Skirting"] { press(tab, button) }
  expect tab.value("Where exactly (optional)") == "Skirting"
  tab.type("Where exactly (optional)", "Behind the wardrobe")
  for button in ["Skirting", "Skirting"] { press(tab, button) }
  expect tab.value("Where exactly (optional)") == "Behind the wardrobe, Skirting"
}

import test_tabs { css, open_tab, wait }

import ./helpers { end_round_early, fit_all, open_at_sealing, open_at_walk, press, shown, unseal }

with test_tabs

test "the test doesn't start without a place that's typed but not yet added" {
  tab = open_tab("/")
  tab.type("New place", "Box room")
  expect tab.is_disabled("Start warming")
  press(tab, "Add place")
  expect tab.is_enabled("Start warming")
}

test "a usual spot is added to the sweep's own words, but takes the place of another" {
  tab = open_at_walk()
  for button in ["Smoke seen", "Floorboards", "Skirting"] { press(tab, button) }
  expect tab.value("Where exactly (optional)") == "Skirting"
  tab.type("Where exactly (optional)", "Behind the wardrobe")
  for button in ["Skirting", "Skirting"] { press(tab, button) }
  expect tab.value("Where exactly (optional)") == "Behind the wardrobe, Skirting"
}

test "a name that's still to be added is kept, and holds each way on until it's dealt with" {
  set_time_limit(120s)
  is_planning = each(true, false)
  tab = if is_planning { open_tab("/") } else { open_at_sealing() }
  if not is_planning {
    end_round_early(tab)
    press(tab, css("summary"))
  }

  ways_on = if is_planning {
    ["Try the sample", "Start warming"]
  } else {
    ["Start round 2", "Close the sheet"]
  }

  field = each("New place", "New seal")
  tab.type(field, "Hatch")
  for button in ["Record", "Sheet"] { press(tab, button) }
  expect ways_on.all(button => tab.is_disabled(button))
  expect shown(tab, ".unadded").starts_with("“Hatch” hasn't been added.")
  if not is_planning { press(tab, css("summary")) }
  expect tab.value(field) == "Hatch"
  tab.type(field, " ")
  expect ways_on.all(button => tab.is_enabled(button)) and shown(tab, ".unadded") == ""
}

test "a seal's name outlasts the smoke without holding up the walk, but not its sheet" {
  set_time_limit(120s)
  tab = open_at_sealing()
  tab.type("New seal", "Air brick")
  fit_all(tab)
  press(tab, "Start the walk")
  wait(3m)
  expect tab.value("New seal") == "Air brick"
  unseal(tab)
  for button in ["Soot door removed", "File", "Start a blank sheet", "Throw it away"] {
    press(tab, button)
  }

  expect tab.value("New seal") == ""
}

test "a place that's still to be added keeps its floor too" {
  tab = open_tab("/")
  tab.type("New place", "Box room")
  tab.type("Floor of the new place", "Third floor")
  for button in ["Record", "Sheet", "Add place"] { press(tab, button) }
  expect tab.value("Floor of Box room") == tab.value("Floor of Nursery")
}

import test_tabs { css, open_tab, wait }

import ./helpers {
  add_seal, end_round_early, fit_all, open_at_sealing, open_at_walk, press, shown, unseal, warm,
}

with test_tabs

test "warming counts down through a reload, and then waits for the smoke to be lit" {
  tab = open_tab("/")
  tab.click("Start warming")
  wait(10.3s)
  tab.reload()
  expect shown(tab, ".digits") == "0:20"
  wait(10m)
  expect shown(tab, "[aria-current=step]").lower_ascii() == "light"
  tab.click("Smoke is lit")
  expect shown(tab, ".digits") == "2:30"
}

test "he can go back to the plan until the smoke is lit" {
  tab = open_tab("/")
  press(tab, "Start warming")
  press(tab, "Go back")
  expect tab.is_enabled("Remove Nursery")
}

test "smoke that goes during sealing ends the round, and Go back then returns to its review" {
  tab = open_at_sealing()
  end_round_early(tab)
  warm(tab, round: 2)
  press(tab, "Go back")
  expect tab.count(css(".missed li")) == 7 and tab.is_enabled("Start round 2")
  press(tab, "Record")
  expect shown(tab, ".round").ends_with("and timed for 0:02.")
}

test "the flue is warmed for the sweep's own time" {
  tab = open_tab("/")
  for button in ["Warming time: more", "Start warming"] { press(tab, button) }
  wait(58.5s)
  expect shown(tab, ".digits") == "0:01"
  wait(1s)
  expect tab.is_visible("Smoke is lit")
}

test "sealing uses up smoke, and the warning comes as soon as the walk won't fit" {
  tab = open_at_sealing()
  wait(9.5s)
  expect shown(tab, ".outlook, .sealing-left")
    == "On time. 2:10 needed for 7 stops, with 0:10 to spare. | That includes 0:20 more for sealing."
  wait(25s)
  expect shown(tab, ".outlook") == "On time. 1:50 needed for 7 stops, with 0:05 to spare."
  wait(5s)
  expect shown(tab, ".outlook") == "On time. 1:50 needed for 7 stops, with 0:00 to spare."
  wait(1s)
  expect shown(tab, ".digits") == "1:49"
  expect shown(tab, ".outlook")
    == "These stops won't fit the smoke. 1:50 needed for 7 stops. There's time for 6."
  expect tab.is_visible("Start the walk")
}

test "the sealing time that he doesn't use is his to spare on the walk" {
  tab = open_at_sealing()
  fit_all(tab)
  wait(6.5s)
  tab.click("Start the walk")
  expect shown(tab, ".outlook") == "On time. 1:50 needed for 7 stops, with 0:30 to spare."
}

test "the walk waits for a seal, which can't be unticked or dropped" {
  tab = open_at_sealing()
  expect tab.is_disabled("Start the walk")
  tab.type("New seal", "Soot door")
  expect tab.is_disabled("Add seal")
  add_seal(tab, "Air brick")
  expect tab.is_visible("Drop Air brick")
  fit_all(tab)
  press(tab, "Air brick fitted")
  expect tab.is_enabled("Start the walk")
  expect tab.is_disabled("Air brick fitted") and not tab.is_visible("Drop Air brick")
}

test "the gauge draws the smoke that's left and the walk on one scale" {
  tab = open_at_sealing()
  wait(29.5s)  // That leaves 120 of the 150 seconds, and the walk needs 110.
  expect (tab.attribute(css(".gauge .left"), "style") else "").contains("80")
  expect (tab.attribute(css(".gauge .needed"), "style") else "").contains("73.3")
}

test "a seal that came out for round 2's warming is ticked as fitted when it goes back in" {
  tab = open_at_walk()
  end_round_early(tab)
  press(tab, "Start round 2")
  unseal(tab)
  for button in ["It's warm enough", "Smoke is lit"] { press(tab, button) }
  expect not tab.is_checked("Chimney pot fitted")
  for button in [
    "Fireplace opening left open: Not needed",
    "Chimney pot fitted",
    "Start the walk",
  ] {
    press(tab, button)
  }

  end_round_early(tab)
  expect tab.is_disabled("Close the sheet") and shown(tab, ".still-in").ends_with(": Chimney pot.")
}

test "wherever seals are listed, ticking what he did leaves the sheet agreeing with the flue" {
  set_time_limit(120s)
  tab = open_tab("/")
  for way_on in [
    ["Sheet"][..],
    ["Start warming"][..],
    ["It's warm enough", "Smoke is lit"][..],
    ["Smoke has gone", "End the round"][..],
  ] {
    for button in way_on { press(tab, button) }
    for is_in in [true, false, true, false] {
      box = if is_in { "Soot door fitted" } else { "Soot door removed" }
      expect not tab.is_checked(box)
      press(tab, box)
      expect tab.is_checked(box)
        and shown(tab, ".tally mark") == if is_in { "1 seal in" } else { "" }
    }
  }
}

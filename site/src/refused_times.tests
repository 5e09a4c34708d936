import test_tabs { css, open_tab, wait }

import ./helpers { press, shown }

with test_tabs

test "the test doesn't start on the old smoke time when a new one has been refused" {
  set_time_limit(120s)
  tab = open_tab("/")
  tab.type("Smoke time", "1.5")
  press(tab, "Start warming")
  expect shown(tab, "[aria-current=step]").lower_ascii() == "plan"
  expect shown(tab, ".refused-time").starts_with("Smoke time was refused.")
  for (box, text) in [("Smoke time", "1:-0"), ("Each look", "5")] {
    tab.type(box, text)
    tab.press("enter")
    expect tab.is_disabled("Start warming") and tab.is_disabled("Try the sample")
  }

  tab.type("Smoke time", "1:30")
  for button in ["Start warming", "It's warm enough"] { press(tab, button) }
  tab.click("Smoke is lit")
  expect shown(tab, ".digits") == "1:30"
  press(tab, "Soot door fitted")
  wait(2m)
  press(tab, css("summary"))
  tab.type("Each look", "601")
  press(tab, "Soot door removed")
  expect tab.is_disabled("Start round 2")
  expect shown(tab, ".refused-time").starts_with("Each look was refused.")
  for button in ["Close the sheet", "Close it"] { press(tab, button) }
  expect tab.is_visible("See the customer's copy")
}

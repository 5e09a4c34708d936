import test_tabs { css, open_tab, wait }

import ./helpers {
  close_sheet, end_round_early, enter, note_leak, open_at_sealing, press, shown, warm,
}

with test_tabs

test "the test doesn't start on the old smoke time when a new one has been refused" {
  set_time_limit(120s)
  tab = open_tab("/")
  tab.type("Smoke time", "1.5")
  press(tab, "Start warming")
  expect shown(tab, "[aria-current=step]").lower_ascii() == "plan"
  expect shown(tab, ".refused-time").starts_with("Smoke time was refused.")
  for (box, text) in [("Smoke time", "1:-0"), ("Each look", "5")] {
    enter(tab, box, text)
    expect tab.is_disabled("Start warming") and tab.is_disabled("Try the sample")
  }

  tab.type("Smoke time", "1:30")
  warm(tab)
  tab.click("Smoke is lit")
  expect shown(tab, ".digits") == "1:30"
  press(tab, "Soot door fitted")
  wait(2m)
  press(tab, css("summary"))
  tab.type("Each look", "601")
  press(tab, "Soot door removed")
  expect tab.is_disabled("Start round 2")
  expect shown(tab, ".refused-time").starts_with("Each look was refused.")
  close_sheet(tab)
  expect tab.is_visible("See the customer's copy")
}

const boxes = ["Warming time", "Smoke time", "Sealing time", "Each flight of stairs", "Each look"]

test "each box holds up each way to start, until it takes its old time again or a nudge" {
  set_time_limit(120s)
  is_planning = each(true, false)
  tab = if is_planning { open_tab("/") } else { open_at_sealing() }
  if not is_planning {
    wait(150s)
    press(tab, css("summary"))
  }

  starts = if is_planning { ["Try the sample", "Start warming"][..] } else { ["Start round 2"][..] }
  for box in boxes {
    for mend in ["retype", "less", "more"] {
      good = tab.value(box)
      enter(tab, box, "1.5")
      expect starts.all(button => tab.is_disabled(button))
      expect tab.texts(css(".refused-time strong")) == starts.map(_ => "{box} was refused.")
      if mend == "retype" { enter(tab, box, good) } else { press(tab, "{box}: {mend}") }
      expect starts.all(button => tab.is_enabled(button)) and shown(tab, ".refused-time") == ""
    }
  }
}

test "a refusal outlasts its box and another box's mending, but not a reload or a new sheet" {
  set_time_limit(120s)
  tab = open_tab("/")
  for box in boxes { enter(tab, box, "soon") }
  for button in ["Each look: more", "Each look: less", "Record", "Sheet"] { press(tab, button) }
  expect tab.value("Smoke time") == "soon" and tab.is_disabled("Start warming")
  expect shown(tab, ".refused-time")
    .starts_with("Warming time, Smoke time, Sealing time, Each flight of stairs were refused.")
  is_reloaded = each(true, false)
  if is_reloaded { tab.reload() } else { press(tab, "Start a blank sheet") }
  expect tab.value("Smoke time") == if is_reloaded { "2:30" } else { "5:00" }
  enter(tab, "New place", "Stove")
  expect tab.is_enabled("Start warming") and shown(tab, ".refused-time, .refusal") == ""
}

test "a refused time holds up the lighting if another tab began the warming, but never a leak" {
  set_time_limit(120s)
  tab = open_tab("/")
  press(tab, "Start warming")
  warming = tab.stored(:unsent, "sheet")
  press(tab, "Go back")
  enter(tab, "Smoke time", "1.5")
  if each(false, true) { tab.type("Smoke time", "1:30") }  // Its box goes before this is taken.
  tab.store(:unsent, "sheet", warming)
  press(tab, "It's warm enough")
  expect tab.is_disabled("Smoke is lit")
  expect shown(tab, ".refused-time").starts_with("Smoke time was refused.")
  note_leak(tab, "Nursery, Third floor")
  expect shown(tab, ".verdict") == "Failed"
}

test "a button that can go no further neither starts a hold nor ends one" {
  tab = open_tab("/")
  enter(tab, "Each look", "600")
  press(tab, "Each look: more")
  expect shown(tab, ".refusal") == "Give up to 600 seconds, such as 15."
  expect tab.value("Each look") == "10:00" and tab.is_enabled("Start warming")
  enter(tab, "Each look", "601")
  press(tab, "Each look: more")
  expect tab.value("Each look") == "601" and tab.is_disabled("Start warming")
}

test "typing the same refused time again leaves it held, though its first digit is a good time" {
  tab = open_tab("/")
  for _ in 0..2 { enter(tab, "Smoke time", "1.5") }
  press(tab, "Sheet")
  expect tab.is_disabled("Start warming") and shown(tab, ".estimate").contains("your 2:30 of smoke")
}

test "a press on a seal or on Close the sheet counts, though it's what has the time refused" {
  set_time_limit(120s)
  tab = open_at_sealing()
  tab.resize(each(375, 1280), 800)
  press(tab, "Soot door fitted")
  end_round_early(tab)
  press(tab, css("summary"))
  tab.type("Each look", "601")
  press(tab, "Soot door removed")
  tab.type("Smoke time", "1.5")
  close_sheet(tab)
  expect tab.is_visible("See the customer's copy")
}

// Accounting for every opening.
import test_tabs { BrowserTab, css, open_tab, wait }

import ./helpers {
  add_seal, answer, close_sheet, end_round_early, fall_behind, fit_all, note_leak, open_at_sealing,
  open_at_walk, press, shown, warm, warm_and_light,
}

with test_tabs

test "a seal can be dropped only until the first lighting that it's listed at" {
  set_time_limit(120s)
  tab = open_tab("/")
  expect tab.is_visible("Drop Soot door")
  warm_and_light(tab)
  expect not tab.is_visible("Drop Soot door")
  add_seal(tab, "Air brick")
  end_round_early(tab)
  expect tab.is_visible("Drop Air brick") and not tab.is_visible("Drop Soot door")
  review = tab.stored(:unsent, "sheet")
  warm_and_light(tab, round: 2)
  fall_behind(tab, review)
  press(tab, "Drop Air brick")
  expect tab.is_visible("Air brick fitted") and not tab.is_visible("Drop Air brick")
}

test "a tab that still shows the sealing can't change a seal during the walk, and he's told" {
  set_time_limit(120s)
  tab = open_at_sealing()
  fit_all(tab)
  sealing = tab.stored(:unsent, "sheet")
  press(tab, "Start the walk")
  walking = tab.stored(:unsent, "sheet")
  fall_behind(tab, sealing)
  if each(true, false) { press(tab, "Soot door removed") } else { add_seal(tab, "Air brick") }
  expect tab.stored(:unsent, "sheet") == walking and shown(tab, ".tally mark") == "3 seals in"
  expect tab.is_visible("That wasn't written down, as seals can't be changed during the walk.")
}

test "the Light screen warns of seals that are still in, until they're ticked out" {
  set_time_limit(120s)
  warning = "The flue is still sealed. Open it before you light the smoke."
  tab = open_at_walk()
  end_round_early(tab)
  warm(tab, round: 2)
  for button in ["Fireplace opening removed", "Chimney pot removed"] {
    expect tab.is_visible(warning) and tab.is_enabled("Smoke is lit")
    press(tab, button)
  }

  expect not tab.is_visible(warning)
}

fn expect_held_for(tab: BrowserTab, names: Str) {
  expect tab.is_disabled("Start the walk")
  expect shown(tab, ".held") == "The walk is waiting for these to be fitted or left open: {names}."
}

test "the walk waits until every opening is accounted for, and one is sealed" {
  set_time_limit(120s)
  tab = open_at_sealing()
  for button in [
    "Fireplace opening left open: Not needed",
    "Fireplace opening left open: Wouldn't seal",
    "Chimney pot left open: No safe access",
    "Soot door left open: Not needed",
  ] {
    press(tab, button)
  }

  expect shown(tab, "li [aria-pressed=true]") == "Wouldn't seal | No safe access | Not needed"
  expect tab.is_disabled("Start the walk")
  expect shown(tab, ".held") == "The walk needs at least one seal in place."
  press(tab, "Chimney pot fitted")
  expect shown(tab, "li [aria-pressed=true]") == "Wouldn't seal | Not needed"
  expect tab.is_enabled("Start the walk")
  add_seal(tab, "Air brick")
  expect_held_for(tab, "Air brick")
  press(tab, "Drop Air brick")
  expect tab.is_enabled("Start the walk") and shown(tab, ".held") == ""
  press(tab, "Record")
  expect shown(tab, ".walked") == "Its walk hasn't started."
  press(tab, "Sheet")
  wait(3m)
  expect tab.is_disabled("Close the sheet") and tab.count(css("li .choices")) == 0
  press(tab, "Chimney pot removed")
  close_sheet(tab)
  press(tab, "See the customer's copy")
  expect shown(tab, ".walked") == "It ended during sealing, and wasn't walked."
  expect not shown(tab, ".reason").contains("left open")
}

test "a tab that hasn't heard of a new seal can't start the walk without it" {
  set_time_limit(120s)
  tab = open_at_sealing()
  fit_all(tab)
  ready = tab.stored(:unsent, "sheet")
  add_seal(open_tab("/"), "Air brick")
  fall_behind(tab, ready)
  press(tab, "Start the walk")
  expect_held_for(tab, "Air brick")
}

test "on a small phone, each reason and direction is a large press, and a long name wraps" {
  set_time_limit(120s)
  tab = open_at_sealing()
  tab.resize(320, 568)
  boxes = tab.bounding_boxes(css(".choices button"))
  expect boxes.size == 11 and boxes.all(box => box.height >= 56.0 and box.width >= 80.0)
  add_seal(tab, "Vent".repeat(20))
  expect not tab.overflows_horizontally(css("html"))
}

const passed =
  "Every listed place was checked while there was smoke in the flue, and none was seen to leak."

const open_pot = "Chimney pot was left open in round 1 (No safe access)."
const first_walk = "Hearth up. Seals in place: Fireplace opening, Soot door. Left open: Chimney pot (No safe access)."

fn walk_with_the_pot_open() -> BrowserTab {
  tab = open_at_sealing()
  press(tab, "Soot door fitted")
  expect_held_for(tab, "Fireplace opening, Chimney pot")
  expect not tab.is_visible("Drop Fireplace opening") and not tab.is_visible("Drop Chimney pot")
  for button in [
    "Fireplace opening fitted",
    "Chimney pot left open: No safe access",
    "Start the walk",
  ] {
    press(tab, button)
  }

  tab
}

test "a pass with the pot open says so on every copy, and a retest starts afresh" {
  set_time_limit(120s)
  tab = walk_with_the_pot_open()
  answer(tab, "ccccccc")
  outcome = "Passed | {passed} {open_pot}"
  for button in ["Finish the round", "Soot door removed"] {
    press(tab, button)
    expect shown(tab, ".stamp, .reason") == outcome and tab.is_disabled("Close the sheet")
  }

  press(tab, "Fireplace opening removed")
  close_sheet(tab)
  tab.reload()
  expect shown(tab, ".stamp, .reason") == outcome
  press(tab, "Record")
  expect shown(tab, ".stamp, .reason, .walked") == "{outcome} | {first_walk}"
  for button in ["Sheet", "Test this flue again", "File", "No. 0001"] { press(tab, button) }
  expect shown(tab, ".stamp, .reason, .walked") == "{outcome} | {first_walk}"
  press(tab, "Sheet")
  expect tab.is_visible("Drop Chimney pot")
  warm_and_light(tab)
  expect shown(tab, ".notice.held").ends_with(": Fireplace opening, Chimney pot, Soot door.")
}

test "the sentence names round 1's open pot only while a Clear from that round stands" {
  set_time_limit(120s)
  tab = walk_with_the_pot_open()
  answer(tab, "c")
  is_taken_back = each(false, true)
  if is_taken_back { press(tab, "Take back Parlour hearth") }
  wait(3m)
  warm(tab, round: 2)
  expect shown(tab, ".notice").starts_with("The flue is still sealed.")
  press(tab, "Smoke is lit")
  expect_held_for(tab, "Chimney pot")
  for button in ["Chimney pot fitted", "Start the walk"] { press(tab, button) }
  answer(tab, if is_taken_back { "ccccccc" } else { "cccccc" })
  press(tab, "Record")
  expect shown(tab, ".walked")
    == "{first_walk} | Hearth up. Seals in place: Fireplace opening, Chimney pot, Soot door."
  expect shown(tab, ".reason") == if is_taken_back { passed } else { "{passed} {open_pot}" }
}

test "an incomplete or failed result names it too, until a leak overrules the last Clear" {
  set_time_limit(120s)
  tab = walk_with_the_pot_open()
  answer(tab, "cn")
  end_round_early(tab)
  expect shown(tab, ".stamp") == "Incomplete" and shown(tab, ".reason").ends_with(open_pot)
  note_leak(tab, "Nursery, Third floor")
  expect shown(tab, ".stamp") == "Failed" and shown(tab, ".reason").ends_with(open_pot)
  note_leak(tab, "Parlour hearth, Ground floor")
  expect not shown(tab, ".reason").contains("left open")
}

fn expect_start_in_sight(tab: BrowserTab, width: Int, height: Int) {
  (start, leak) = (tab.bounding_box("Start the walk"), tab.bounding_box("Note a leak"))
  expect tab.is_enabled("Start the walk") and not start.overlaps(leak)
  for box in [start, leak] {
    expect box.x >= 0.0 and box.x + box.width <= F64(width)
    expect box.y >= 0.0 and box.y + box.height <= F64(height)
  }
}

test "on a phone, Start the walk is in sight once it can be pressed, and hides nothing for good" {
  set_time_limit(120s)
  (width, height) = each((390, 800), (360, 640))
  tab = open_tab("/")
  tab.resize(width, height)
  warm_and_light(tab)
  fit_all(tab)
  expect_start_in_sight(tab, width, height)
  for pixels in [5000.0, -5000.0] {
    tab.scroll_by("Note a leak", 0.0, pixels)
    wait(1s)
    expect_start_in_sight(tab, width, height)
  }

  for button in ["Top down", "Smoke has gone", "Cancel", "False start", "Strike it out"] {
    press(tab, button)
  }

  // The seals are still in, so the next lighting can be walked at once.
  press(tab, "Smoke is lit")
  expect_start_in_sight(tab, width, height)
  press(tab, "Start the walk")
  expect shown(tab, ".called") == "Stack in the loft"
}

test "a double tap on the last seal doesn't start the walk, though the button comes up under it" {
  set_time_limit(120s)
  tab = open_at_sealing()
  tab.resize(360, 700)
  for button in ["Fireplace opening fitted", "Chimney pot fitted"] { press(tab, button) }
  target = each("Soot door fitted", css("li:last-child label .caption"))
  last = tab.bounding_box(target)
  tab.double_click(target)
  wait(1s)
  expect tab.is_enabled("Start the walk") and not tab.is_visible("Round 1")
  start = tab.bounding_box("Start the walk")
  expect start.y < last.y + last.height / 2.0 < start.y + start.height
}

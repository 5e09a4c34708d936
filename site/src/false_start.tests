// Striking out a lighting.
import test_tabs { BrowserTab, css, open_tab, wait }

import ./helpers {
  answer, close_sheet, end_round_early, fit_all, note_leak, on_record, open_at_sealing, press,
  shown, strike_out, warm, warm_and_light,
}

with test_tabs

const question = "Strike out this lighting?"

fn expect_unlit(tab: BrowserTab) {
  expect tab.is_enabled("Smoke is lit") and not tab.is_visible("False start")
  expect on_record(tab, "[aria-label=Smoke] p") == "No timed round was run."
}

test "a false start leaves no round, and the next lighting has its warming and all of the smoke" {
  set_time_limit(120s)
  tab = open_tab("/")
  tab.click("Start warming")
  wait(31s)
  tab.click("Smoke is lit")
  wait(20s)
  strike_out(tab)
  expect_unlit(tab)
  wait(5m)
  tab.reload()
  expect_unlit(tab)
  tab.click("Smoke is lit")
  expect shown(tab, ".digits, .outlook")
    == "2:30 | On time. 2:20 needed for 7 stops, with 0:10 to spare."
  wait(1s)
  fit_all(tab)
  press(tab, "Start the walk")
  answer(tab, "ccccccc")
  for button in ["Finish the round", "Record"] { press(tab, button) }
  expect shown(tab, ".stamp, .round")
    == "Passed | Round 1 Warmed for 0:30. Lit Mar 1, 2027, 9:05 AM, and timed for 0:12."
  expect tab.texts(css("td + td small"))
    == ["05", "06", "07", "08", "09", "10", "11"].map(it => "Round 1, 0:{it} after lighting")
}

test "False start asks while the timer runs on, and the question goes with the smoke" {
  set_time_limit(120s)
  tab = open_at_sealing()
  wait(9s)
  tab.click("False start")
  wait(10s)
  tab.click("Cancel")
  expect shown(tab, ".digits, .outlook")
    == "2:10 | On time. 2:00 needed for 7 stops, with 0:10 to spare."
  wait(1s)
  tab.click("False start")
  wait(128s)
  expect tab.is_visible(question)
  wait(2s)
  expect not tab.is_visible(question) and not tab.is_visible("False start")
  expect on_record(tab, ".round span, .walked")
    == "Round 1 | It ended during sealing, and wasn't walked."
}

test "false starts keep the direction, and forget what was left open" {
  set_time_limit(120s)
  tab = open_at_sealing()
  for button in ["Top down", "Chimney pot left open: No safe access"] { press(tab, button) }
  for _ in 0..2 {
    strike_out(tab)
    press(tab, "Smoke is lit")
  }

  expect shown(tab, "#stage [aria-pressed=true]") == "Top down"
  expect shown(tab, ".notice.held").ends_with(": Fireplace opening, Chimney pot, Soot door.")
  fit_all(tab)
  press(tab, "Start the walk")
  expect tab.is_visible("Round 1") and not tab.is_visible("False start")
  expect shown(tab, ".call") == "Loft · No stairs Stack in the loft"
}

test "Go back leads to the plan, whose places and seals are free again" {
  set_time_limit(120s)
  tab = open_at_sealing()
  strike_out(tab)
  for button in ["Go back", "Remove Linen press", "Drop Soot door"] { press(tab, button) }
  expect tab.is_visible("Start warming") and not tab.is_visible("Soot door fitted")
  expect shown(tab, ".estimate").starts_with("Sealing and a walk of 6 stops take 2:10 of")
}

test "Go back from round 2 leads to round 1's review, with the Record as it was" {
  set_time_limit(120s)
  tab = open_at_sealing()
  fit_all(tab)
  press(tab, "Start the walk")
  answer(tab, "cccccnn")
  press(tab, "Finish the round")
  for seal in ["Fireplace opening", "Chimney pot", "Soot door"] { press(tab, "{seal} removed") }
  before = on_record(tab, ".record")
  warm_and_light(tab, round: 2)
  strike_out(tab)
  press(tab, "Go back")
  expect shown(tab, ".missed li")
    == "Nursery Third floor, no access | Stack in the loft Loft, no access"
  expect shown(tab, ".estimate").contains("take 1:30 of")
  expect tab.count(css("td button", text: "Take back")) == 7
  expect on_record(tab, ".record") == before
  warm_and_light(tab, round: 2)
  fit_all(tab)
  press(tab, "Start the walk")
  answer(tab, "cc")
  expect on_record(tab, ".stamp, .round span") == "Passed | Round 1 | Round 2"
}

test "a leak and a fitted seal outlast a false start" {
  set_time_limit(120s)
  tab = open_at_sealing()
  press(tab, "Fireplace opening fitted")
  note_leak(tab, "Hall cupboard, Ground floor")
  expect on_record(tab, "td + td small") == "Round 1, 0:03 after lighting"
  strike_out(tab)
  expect_unlit(tab)
  expect tab.is_visible("The flue is still sealed. Open it before you light the smoke.")
  press(tab, "Smoke is lit")
  expect on_record(tab, ".stamp, td + td small") == "Failed | Outside a timed round"
  strike_out(tab)
  press(tab, "Go back")
  expect tab.is_disabled("Remove Hall cupboard") and tab.is_disabled("Close the sheet")
  expect not tab.is_visible("Drop Fireplace opening") and tab.is_visible("Drop Chimney pot")
}

const too_late = "That wasn't done, as the sheet has changed since you asked."

test "the question goes when another tab starts the walk, and a slept tab's yes does nothing" {
  set_time_limit(120s)
  tab = open_at_sealing()
  sealing = tab.stored(:unsent, "sheet")
  press(tab, "False start")
  other = open_tab("/")
  fit_all(other)
  expect tab.is_visible(question)
  press(other, "Start the walk")
  expect not tab.is_visible(question) and not tab.is_visible("False start")
  if each(false, true) { end_round_early(other) }
  other.close()
  newest = tab.stored(:unsent, "sheet")

  // It sleeps through all of that, with its question open.
  tab.store(:unsent, "sheet", sealing)
  press(tab, "False start")
  tab.store(:unsent, "sheet", newest, is_heard: false)
  press(tab, "Strike it out")
  expect tab.is_visible(too_late) and tab.stored(:unsent, "sheet") == newest
}

test "a question about a lighting that's been struck out never counts for the next" {
  set_time_limit(120s)
  (button, yes) = each(("False start", "Strike it out"), ("Smoke has gone", "End the round"))
  tab = open_at_sealing()
  first = tab.stored(:unsent, "sheet")
  strike_out(tab)
  press(tab, "Smoke is lit")
  second = tab.stored(:unsent, "sheet")
  tab.store(:unsent, "sheet", first)
  press(tab, button)
  expect tab.is_visible(yes)
  is_heard = each(true, false)
  tab.store(:unsent, "sheet", second, is_heard: is_heard)
  wait(1s)
  if is_heard {
    expect not tab.is_visible(yes)
  } else {
    press(tab, yes)
    expect tab.is_visible(too_late)
  }

  expect tab.stored(:unsent, "sheet") == second
}

test "a record of smoke that was seen in a false start doesn't say that none was lit" {
  set_time_limit(120s)
  tab = open_tab("/")
  expect on_record(tab, "[aria-label=Smoke] p") == "No timed round was run."
  warm_and_light(tab)
  note_leak(tab, "Nursery, Third floor")
  strike_out(tab)
  press(tab, "Go back")
  close_sheet(tab)
  for way in [["Record"][..], ["File", "Start a blank sheet", "File", "No. 0001"][..]] {
    for button in way { press(tab, button) }
    expect shown(tab, ".stamp, [aria-label=Smoke] p") == "Failed | No timed round was run."
    expect shown(tab, ".reason").starts_with("Smoke was seen at: Nursery. ")
    expect not shown(tab, ".record").lower_ascii().contains("no smoke")
  }
}

// A struck lighting leaves nothing on the sheet, so the Record can speak only of rounds.
test "whatever was lit and struck out, the Record's Smoke lists the rounds or says that none was run" {
  set_time_limit(120s)
  has_leak = each(false, true)
  tab = open_tab("/")
  warm(tab)
  for rounds in 0..=1 {
    before = on_record(tab, "[aria-label=Smoke] p")
    expect (before == "No timed round was run.") == (rounds == 0)
    press(tab, "Smoke is lit")
    if has_leak { note_leak(tab, "Nursery, Third floor") }
    strike_out(tab)
    expect on_record(tab, "[aria-label=Smoke] p") == before
    press(tab, "Smoke is lit")
    end_round_early(tab)
    warm(tab, round: rounds + 2)
  }
}

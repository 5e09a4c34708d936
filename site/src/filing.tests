import test_tabs { BrowserTab, css, open_tab, wait }

import ./helpers {
  add_place, answer, close_sheet, end_round_early, fall_behind, go_to_walk, note_leak, open_at_walk,
  press, shown, unseal_and_close,
}

with test_tabs

// Starts a real job at an address, and fails it with a leak in its only place.
fn start_leaky_job(tab: BrowserTab, address: Str) {
  press(tab, "Start a blank sheet")
  tab.type("Address", address)
  add_place(tab, "Stove")
  note_leak(tab, "Stove, Ground floor")
}

test "a blank sheet needs a place, and isn't thrown away unasked" {
  tab = open_tab("/")
  press(tab, "Start a blank sheet")
  expect tab.is_disabled("Start warming") and shown(tab, ".verdict") == "Incomplete"
  expect tab.value("Sweep") == "" and tab.value("Warming time") == "10:00"
  expect tab.value("Sealing time") == "1:00"
  tab.type("Customer", "Mr Ash")
  for button in ["File", "Practise on the sample", "Cancel", "Sheet"] { press(tab, button) }
  expect tab.value("Customer") == "Mr Ash"
}

test "a test that's under way can't be swapped for a new sheet" {
  tab = open_tab("/")
  start_leaky_job(tab, "1 Mill Lane")
  press(tab, "File")
  expect tab.is_disabled("Start a blank sheet") and tab.is_disabled("Practise on the sample")
}

test "closed sheets are filed, and can be found, tested again and deleted" {
  set_time_limit(120s)
  tab = open_tab("/")
  for address in ["1 Mill Lane", "2 Kiln Yard"] {
    start_leaky_job(tab, address)
    tab.type("Sweep", "Bert")
    for button in ["Smoke time: more", "Sealing time: more"] { press(tab, button) }
    close_sheet(tab)
  }

  for button in ["File", "Practise on the sample", "Start a blank sheet"] { press(tab, button) }
  expect tab.value("Sweep") == "Bert" and tab.value("Smoke time") == "5:30"
  expect tab.value("Sealing time") == "1:30"
  tab.reload()
  press(tab, "File")
  expect shown(tab, "tbody tr")
    == "No. 0003 2 Kiln Yard Mar 1, 2027 Failed | No. 0002 1 Mill Lane Mar 1, 2027 Failed"
  for button in ["No. 0002", "Test this flue again", "Throw it away"] { press(tab, button) }
  expect tab.value("Address") == "1 Mill Lane" and tab.value("Sealing time") == "1:15"
  expect shown(tab, ".serial, .verdict, .tally") == "No. 0006 | Incomplete | 0 of 1 checked"
  for button in ["File", "No. 0002", "Delete", "Cancel", "All sheets"] { press(tab, button) }
  for button in ["No. 0003", "Delete", "Delete it"] { press(tab, button) }
  expect shown(tab, "tbody button") == "No. 0002"
}

test "a sheet that can't be filed stays in hand, and is filed at the next try" {
  tab = open_tab("/")
  start_leaky_job(tab, "1 Mill Lane")
  close_sheet(tab)
  tab.set_storage_full(true)
  press(tab, "Start a blank sheet")
  wait(3s)
  expect tab.is_visible("The sheet couldn't be filed, so it's still in hand.")
  expect shown(tab, ".serial, .stamp") == "No. 0002 | Failed"
  tab.set_storage_full(false)
  press(tab, "Start a blank sheet")
  expect shown(tab, ".serial") == "No. 0003"
}

test "the sweep is told if his saved sheet can't be read" {
  tab = open_tab("/")
  tab.store(:unsent, "sheet", "soot")
  tab.reload()
  expect shown(tab, ".unreadable").starts_with("The saved sheet couldn't be read")
}

test "a saved sheet that breaks a rule isn't believed" {
  tab = open_at_walk()
  saved = tab.stored(:unsent, "sheet") else panic("the sheet wasn't saved")
  tab.store(:unsent, "sheet", saved.replace("walking", "review"))  // Its timer is still running.
  tab.reload()
  expect shown(tab, ".unreadable").starts_with("The saved sheet couldn't be read")
}

test "a tab that slept through a late leak doesn't file its own copy over it" {
  set_time_limit(120s)
  tab = open_at_walk()
  answer(tab, "ccccccc")
  press(tab, "Finish the round")
  unseal_and_close(tab)
  passed = tab.stored(:unsent, "sheet")
  note_leak(tab, "Nursery, Third floor")
  press(tab, "Start a blank sheet")
  fall_behind(tab, passed)
  for button in ["Start a blank sheet", "Cancel", "File"] { press(tab, button) }
  expect shown(tab, "tbody .finding") == "Failed"
}

test "a tab that slept through a change of sheet doesn't tick a room on the new one" {
  set_time_limit(120s)
  tab = open_at_walk()
  first_sheet = tab.stored(:unsent, "sheet")
  end_round_early(tab)
  unseal_and_close(tab)
  press(tab, "Start a blank sheet")
  add_place(tab, "Stove")
  go_to_walk(tab)
  fall_behind(tab, first_sheet)
  expect shown(tab, ".called") == "Parlour hearth"
  press(tab, "Clear")
  expect shown(tab, ".serial, .called, .verdict") == "No. 0002 | Stove | Incomplete"
  expect tab.is_visible("That wasn't written down, as another tab has started a new sheet.")
}

test "a leak that was noted while the device was full is still filed" {
  set_time_limit(120s)
  tab = open_at_walk()
  end_round_early(tab)
  unseal_and_close(tab)
  tab.set_storage_full(true)
  note_leak(tab, "Nursery, Third floor")
  tab.set_storage_full(false)
  for button in ["Start a blank sheet", "File"] { press(tab, button) }
  expect shown(tab, "tbody .finding") == "Failed"
}

test "a real job that was typed over the sample can't be thrown away with its leak" {
  tab = open_tab("/")
  tab.type("Customer", "Mr Ash")
  note_leak(tab, "Nursery, Third floor")
  expect tab.is_disabled("Start a blank sheet")
}

test "the sweep is told of a filed sheet that can't be read" {
  tab = open_tab("/")
  tab.store_file("filed/7-1", "soot".bytes)
  tab.reload()
  press(tab, "File")
  expect shown(tab, ".unreadable") == "1 filed sheet couldn't be read, and can't be listed."
  expect not tab.is_visible("Nothing has been filed yet.")
}

test "a sheet that couldn't be filed isn't in the File, where it would miss a later leak" {
  tab = open_at_walk()
  answer(tab, "ccccccc")
  press(tab, "Finish the round")
  unseal_and_close(tab)
  tab.set_storage_full(true)
  press(tab, "Start a blank sheet")
  wait(3s)
  note_leak(tab, "Nursery, Third floor")
  press(tab, "File")
  expect shown(tab, "tbody .finding") == "" and tab.is_visible("Nothing has been filed yet.")
}

test "however filing is held up, the File never has a copy that lacks a leak" {
  set_time_limit(120s)
  tab = open_tab("/")
  start_leaky_job(tab, "1 Mill Lane")
  close_sheet(tab)
  tab.set_storage_full(true)
  tab.click("Start a blank sheet")
  wait(each(1s, 4s))  // The second leak comes while filing waits, or after it has given up.
  tab.set_storage_full(each(false, true))
  note_leak(tab, "Stove, Ground floor")
  wait(3s)
  press(tab, "File")
  expect shown(tab, "tbody button") == ""
  tab.set_storage_full(false)
  press(tab, "Start a blank sheet")
  tab.reload()
  for button in ["File", "No. 0002"] { press(tab, button) }
  expect tab.count(css(".leak")) == 2
}

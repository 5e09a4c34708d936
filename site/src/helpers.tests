// Steps that many page tests share. They work on the sample house.
import test_tabs { BrowserTab, css, open_tab, wait }

// Presses a button, and then takes a second, as a person would.
pub fn press(tab: BrowserTab, target: Str) {
  tab.click(target)
  wait(1s)
}

pub fn enter(tab: BrowserTab, field: Str, text: Str) {
  tab.type(field, text)
  tab.press("enter")
}

pub fn shown(tab: BrowserTab, selector: Str) -> Text { tab.texts(css(selector)).join(" | ") }

// Opens the page and lights the smoke, which has been burning for a second when this returns.
pub fn open_at_sealing() -> BrowserTab {
  tab = open_tab("/")
  for button in ["Start warming", "It's warm enough", "Smoke is lit"] { press(tab, button) }
  tab
}

// Drops the soot door, fits the other two seals and starts the walk, four seconds into the smoke.
pub fn open_at_walk() -> BrowserTab {
  tab = open_tab("/")
  for button in [
    "Drop Soot door",
    "Start warming",
    "It's warm enough",
    "Smoke is lit",
    "Fireplace opening fitted",
    "Chimney pot fitted",
    "Start the walk",
  ] {
    press(tab, button)
  }

  tab
}

pub fn fit_all(tab: BrowserTab) {
  for seal in ["Fireplace opening", "Chimney pot", "Soot door"] { press(tab, "{seal} fitted") }
}

pub fn end_round_early(tab: BrowserTab) {
  for button in ["Smoke has gone", "End the round"] { press(tab, button) }
}

pub fn strike_out(tab: BrowserTab) {
  for button in ["False start", "Strike it out"] { press(tab, button) }
}

// Ends the first round early, and goes on to the second round's walk, two seconds into its smoke.
pub fn walk_again(tab: BrowserTab) {
  end_round_early(tab)
  for button in ["Start round 2", "It's warm enough", "Smoke is lit", "Start the walk"] {
    press(tab, button)
  }
}

// Answers a stop for each letter: c for clear, s for smoke seen, n for no access and l for later.
pub fn answer(tab: BrowserTab, letters: Str) {
  for letter in letters.chars {
    match letter {
      'c' => press(tab, "Clear")
      'n' => press(tab, "No access")
      'l' => press(tab, "Leave till last")
      else => for button in ["Smoke seen", "Skirting", "Record leak"] { press(tab, button) }
    }
  }
}

pub fn note_leak(tab: BrowserTab, place: Str) {
  press(tab, "Note a leak")
  tab.type(css("dialog select"), place)
  press(tab, "Record leak")
}

pub fn ask_elsewhere(tab: BrowserTab) {
  press(tab, "Note a leak")
  tab.type(css("dialog select"), "Somewhere else")
}

pub fn describe_place(tab: BrowserTab, name: Str, floor: Str) {
  ask_elsewhere(tab)
  tab.type("Name of the place", name)
  tab.type("Floor of the place", floor)
}

pub fn note_leak_elsewhere(tab: BrowserTab, name: Str, floor: Str) {
  describe_place(tab, name, floor)
  press(tab, "Record leak")
}

pub fn unseal_and_close(tab: BrowserTab) {
  for button in [
    "Fireplace opening removed",
    "Chimney pot removed",
    "Close the sheet",
    "Close it",
  ] {
    press(tab, button)
  }
}

// Leaves the tab showing an earlier save, as if it had slept while another tab did the rest.
pub fn fall_behind(tab: BrowserTab, earlier: Str?) {
  newest = tab.stored(:unsent, "sheet")
  tab.store(:unsent, "sheet", earlier)
  tab.store(:unsent, "sheet", newest, is_heard: false)
}

// Opens a blank sheet, lists these places by name and floor, and starts the walk.
pub fn open_at_walk_of(places: [(Str, Str)]) -> BrowserTab {
  tab = open_tab("/")
  press(tab, "Start a blank sheet")
  for (name, floor) in places {
    tab.type("New place", name)
    tab.type("Floor of the new place", floor)
    press(tab, "Add place")
  }

  for button in [
    "Start warming",
    "It's warm enough",
    "Smoke is lit",
    "Fireplace opening fitted",
    "Chimney pot fitted",
    "Start the walk",
  ] {
    press(tab, button)
  }

  tab
}

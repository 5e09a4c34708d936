// What the page tests share, in the order of a job. Each helper works on whatever sheet the tab
// shows, unless it says that it needs the sample.
import test_tabs { BrowserTab, css, open_tab, wait }

// Pressing and reading

// Presses a button, and then takes a second, as a person would.
pub fn press(tab: BrowserTab, target: Str) {
  tab.click(target)
  wait(1s)
}

pub fn enter(tab: BrowserTab, field: Str, text: Str) {
  tab.type(field, text)
  tab.press("enter")
}

pub fn shown(tab: BrowserTab, selector: Str) -> Text { tab.texts(css(selector)).join(" | ") }

// Returns what the customer's copy says in these places, and turns back to the sheet.
pub fn on_record(tab: BrowserTab, selector: Str) -> Text {
  press(tab, "Record")
  text = shown(tab, selector)
  press(tab, "Sheet")
  text
}

// The plan

// With no floor, this leaves that box as it is.
pub fn add_place(tab: BrowserTab, name: Str, floor: Str? = none) {
  tab.type("New place", name)
  if floor is some(chosen) { tab.type("Floor of the new place", chosen) }
  press(tab, "Add place")
}

pub fn add_seal(tab: BrowserTab, name: Str) {
  tab.type("New seal", name)
  press(tab, "Add seal")
}

// A round

// Starts the round with this number, and cuts its warming short after a second.
pub fn warm(tab: BrowserTab, round: Int = 1) {
  press(tab, if round == 1 { "Start warming" } else { "Start round {round}" })
  press(tab, "It's warm enough")
}

// The smoke has been burning for a second when this returns.
pub fn warm_and_light(tab: BrowserTab, round: Int = 1) {
  warm(tab, round: round)
  press(tab, "Smoke is lit")
}

// Fits the sample's three seals.
pub fn fit_all(tab: BrowserTab) {
  for seal in ["Fireplace opening", "Chimney pot", "Soot door"] { press(tab, "{seal} fitted") }
}

// Goes from a plan with just the two usual seals to the walk, four seconds into the smoke.
pub fn go_to_walk(tab: BrowserTab) {
  warm_and_light(tab)
  for button in ["Fireplace opening fitted", "Chimney pot fitted", "Start the walk"] {
    press(tab, button)
  }
}

// Answers a stop for each letter: c for clear, s for smoke seen, n for no access and l for later.
pub fn answer(tab: BrowserTab, letters: Str) {
  for letter in letters.chars {
    match letter {
      'c' => press(tab, "Clear")
      's' => for button in ["Smoke seen", "Skirting", "Record leak"] { press(tab, button) }
      'n' => press(tab, "No access")
      'l' => press(tab, "Leave till last")
      else => panic("an answer is c, s, n or l")
    }
  }
}

pub fn end_round_early(tab: BrowserTab) {
  for button in ["Smoke has gone", "End the round"] { press(tab, button) }
}

pub fn strike_out(tab: BrowserTab) {
  for button in ["False start", "Strike it out"] { press(tab, button) }
}

// Ends the first round early, and goes on to the second round's walk, two seconds into its smoke.
pub fn walk_again(tab: BrowserTab) {
  end_round_early(tab)
  warm_and_light(tab, round: 2)
  press(tab, "Start the walk")
}

// Leaks

pub fn note_leak(tab: BrowserTab, place: Str) {
  press(tab, "Note a leak")
  tab.type(css("dialog select"), place)
  press(tab, "Record leak")
}

pub fn ask_elsewhere(tab: BrowserTab) {
  press(tab, "Note a leak")
  tab.type(css("dialog select"), "Somewhere else")
}

pub fn describe_place(tab: BrowserTab, name: Str, floor: Str) {
  ask_elsewhere(tab)
  tab.type("Name of the place", name)
  tab.type("Floor of the place", floor)
}

pub fn note_leak_elsewhere(tab: BrowserTab, name: Str, floor: Str) {
  describe_place(tab, name, floor)
  press(tab, "Record leak")
}

// Closing

// Takes out the two usual seals.
pub fn unseal(tab: BrowserTab) {
  for seal in ["Fireplace opening", "Chimney pot"] { press(tab, "{seal} removed") }
}

pub fn close_sheet(tab: BrowserTab) {
  for button in ["Close the sheet", "Close it"] { press(tab, button) }
}

pub fn unseal_and_close(tab: BrowserTab) {
  unseal(tab)
  close_sheet(tab)
}

// Tabs

// Opens the sample, and lights the smoke.
pub fn open_at_sealing() -> BrowserTab {
  tab = open_tab("/")
  warm_and_light(tab)
  tab
}

// Opens the sample, drops its soot door and goes to the walk.
pub fn open_at_walk() -> BrowserTab {
  tab = open_tab("/")
  press(tab, "Drop Soot door")
  go_to_walk(tab)
  tab
}

// Opens a blank sheet, lists these places by name and floor, and goes to the walk.
pub fn open_at_walk_of(places: [(Str, Str)]) -> BrowserTab {
  tab = open_tab("/")
  press(tab, "Start a blank sheet")
  for (name, floor) in places { add_place(tab, name, floor: floor) }
  go_to_walk(tab)
  tab
}

// Leaves the tab showing an earlier save, as if it had slept while another tab did the rest.
pub fn fall_behind(tab: BrowserTab, earlier: Str?) {
  newest = tab.stored(:unsent, "sheet")
  tab.store(:unsent, "sheet", earlier)
  tab.store(:unsent, "sheet", newest, is_heard: false)
}

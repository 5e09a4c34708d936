// Sheets in the form that earlier releases saved. They have to go on opening as they did.
import test_tabs { BrowserTab, open_tab }

import ./helpers { answer, note_leak_elsewhere, press, shown, strike_out, warm_and_light }

with test_tabs

// The hearth is clear and the bedroom has leaked. The smoke was lit a minute before a test begins.
const on_the_walk =
  `{"number":7,"job":{"customer":"","address":"","flue":"","sweep":"","remarks":""},`
    + `"pace":{"warming":60,"smoke":120,"per_flight":20,"per_look":15},`
    + `"house":{"places":[{"id":0,"name":"Hearth","floor":"ground"},`
    + `{"id":1,"name":"Bedroom","floor":"first"},{"id":2,"name":"Loft","floor":"loft"}],"next_id":3},`
    + `"seals":[{"name":"pot","state":"planned"}],`
    + `"log":{"rounds":[{"warmed_seconds":0,"lit_at":"2027-03-01T08:59:00.000Z",`
    + `"thins_at":"2027-03-01T09:01:00.000Z","stops":[0,1,2]}],`
    + `"marks":[{"place":0,"finding":"clear","at":"2027-03-01T08:59:05.000Z","round":0,"note":""},`
    + `{"place":1,"finding":"smoke","at":"2027-03-01T08:59:09.000Z","round":0,"note":"Skirting"}]},`
    + `"stage":"walking"}`

const closed = on_the_walk
  .replace(`"stops"`, `"ended_at":"2027-03-01T08:59:20.000Z","stops"`)
  .replace(`"walking"`, `{"closed":"2027-03-01T08:59:40.000Z"}`)

test "a walk that an earlier release saved goes on from where it was" {
  tab = open_saved(on_the_walk)
  expect shown(tab, ".call, .verdict, .tally")
    == "Loft · Up 1 flight Loft | Failed | 2 of 3 checked"
}

test "a sheet that an earlier release filed has the same record" {
  tab = open_tab("/")
  tab.store_file("filed/7-1", closed.bytes)
  tab.reload()
  for button in ["File", "No. 0007"] { press(tab, button) }
  expect shown(tab, ".stamp, .leak")
    == "Failed | Leak: Bedroom (Skirting). Noted Mar 1, 2027, 8:59 AM."
  expect shown(tab, ".reason").ends_with("Not checked while there was smoke to see: Loft.")
  expect shown(tab, ".walked") == "Hearth up. Its seals weren't recorded."
}

// The sample, as the release before Left open saved it, ten seconds into its smoke.
const sample_at_sealing =
  `{"number":1,"job":{"customer":"Mrs Edith Marlowe","address":"9 Sample Terrace, Soothill",`
    + `"flue":"Parlour open fire, brick flue","sweep":"Tom Grimes","remarks":""},`
    + `"pace":{"warming":30,"smoke":150,"per_flight":10,"per_look":10},`
    + `"house":{"places":[{"id":0,"name":"Parlour hearth","floor":"ground"},`
    + `{"id":1,"name":"Hall cupboard","floor":"ground"},`
    + `{"id":2,"name":"Drawing room","floor":"first"},`
    + `{"id":3,"name":"Main bedroom","floor":"second"},`
    + `{"id":4,"name":"Linen press","floor":"second"},{"id":5,"name":"Nursery","floor":"third"},`
    + `{"id":6,"name":"Stack in the loft","floor":"loft"}],"next_id":7},`
    + `"seals":[{"name":"Fireplace opening","state":{"fitted":"2027-03-01T08:59:51.000Z"}},`
    + `{"name":"Chimney pot","state":"planned"},{"name":"Soot door","state":"planned"}],`
    + `"log":{"rounds":[{"warmed_seconds":1,"lit_at":"2027-03-01T08:59:50.000Z",`
    + `"thins_at":"2027-03-01T09:02:20.000Z","stops":[0,1,2,3,4,5,6]}],"marks":[]},`
    + `"stage":"sealing"}`

const two_clears =
  `{"place":0,"finding":"clear","at":"2027-03-01T08:59:53.000Z","round":0,"note":"",`
    + `"was_called":true},`
    + `{"place":1,"finding":"clear","at":"2027-03-01T08:59:54.000Z","round":0,"note":"",`
    + `"was_called":true}`

const sample_on_the_walk =
  sample_at_sealing.replace("[]", "[{two_clears}]").replace(`"sealing"`, `"walking"`)

fn open_saved(saved: Str) -> BrowserTab {
  tab = open_tab("/")
  tab.store(:unsent, "sheet", saved)
  tab.reload()
  tab
}

test "a walk that was saved with only one of its seals in goes on, but the next one is held" {
  set_time_limit(120s)
  tab = open_saved(sample_on_the_walk)
  expect shown(tab, ".called") == "Drawing room"
  expect shown(tab, ".outlook").starts_with("On time. 1:30 needed for 5 stops,")
  answer(tab, "ccccn")
  for button in ["Finish the round", "Record"] { press(tab, button) }
  expect shown(tab, ".walked") == "Hearth up. Its seals weren't recorded."
  expect shown(tab, ".reason") == "Not checked while there was smoke to see: Stack in the loft."
  press(tab, "Sheet")
  expect shown(tab, ".estimate").contains("take 0:50 of") and not tab.is_visible("Drop Soot door")
  warm_and_light(tab, round: 2)
  expect tab.is_disabled("Start the walk")
    and shown(tab, ".held").ends_with(": Chimney pot, Soot door.")
}

test "a round that was saved during sealing can turn, and counts from its top at lighting" {
  set_time_limit(120s)
  tab = open_saved(sample_at_sealing.replace(`"floor":"loft"`, `"floor":"third"`))
  expect tab.attribute("Hearth up", "aria-pressed") == "true"
  note_leak_elsewhere(tab, "Attic", "Sixth floor")
  press(tab, "Top down")
  expect tab.attribute("Top down", "aria-pressed") == "true"
  expect shown(tab, ".outlook").starts_with("On time. 1:40 needed for 7 stops,")
  for button in [
    "Chimney pot fitted",
    "Soot door left open: Wouldn't seal",
    "Start the walk",
    "Record",
  ] {
    press(tab, button)
  }

  expect shown(tab, ".walked")
    == "Top down. Seals in place: Fireplace opening, Chimney pot. Left open: Soot door (Wouldn't seal)."
}

test "a round that was saved during sealing can be struck out" {
  set_time_limit(120s)
  tab = open_saved(sample_at_sealing)
  strike_out(tab)
  for button in ["Smoke is lit", "Record"] { press(tab, button) }
  expect shown(tab, ".round") == "Round 1 Warmed for 0:01. Lit Mar 1, 2027, 9:00 AM."
}

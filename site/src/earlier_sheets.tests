// Sheets in the form that earlier releases saved. They have to go on opening as they did.
import test_tabs { open_tab }

import ./helpers { press, shown }

with test_tabs

// The hearth is clear and the bedroom has leaked. The smoke was lit a minute before a test begins.
const on_the_walk =
  `{"number":7,"job":{"customer":"","address":"","flue":"","sweep":"","remarks":""},`
    + `"pace":{"warming":60,"smoke":120,"per_flight":20,"per_look":15},`
    + `"house":{"places":[{"id":0,"name":"Hearth","floor":"ground"},`
    + `{"id":1,"name":"Bedroom","floor":"first"},{"id":2,"name":"Loft","floor":"loft"}],"next_id":3},`
    + `"seals":[{"name":"pot","state":"planned"}],`
    + `"log":{"rounds":[{"warmed_seconds":0,"lit_at":"2027-03-01T08:59:00.000Z",`
    + `"thins_at":"2027-03-01T09:01:00.000Z","stops":[0,1,2]}],`
    + `"marks":[{"place":0,"finding":"clear","at":"2027-03-01T08:59:05.000Z","round":0,"note":""},`
    + `{"place":1,"finding":"smoke","at":"2027-03-01T08:59:09.000Z","round":0,"note":"Skirting"}]},`
    + `"stage":"walking"}`

const closed = on_the_walk
  .replace(`"stops"`, `"ended_at":"2027-03-01T08:59:20.000Z","stops"`)
  .replace(`"walking"`, `{"closed":"2027-03-01T08:59:40.000Z"}`)

test "a walk that an earlier release saved goes on from where it was" {
  tab = open_tab("/")
  tab.store(:unsent, "sheet", on_the_walk)
  tab.reload()
  expect shown(tab, ".call, .verdict, .tally")
    == "Loft · Up 1 flight Loft | Failed | 2 of 3 checked"
}

test "a sheet that an earlier release filed has the same record" {
  tab = open_tab("/")
  tab.store_file("filed/7-1", closed.bytes)
  tab.reload()
  for button in ["File", "No. 0007"] { press(tab, button) }
  expect shown(tab, ".stamp, .leak")
    == "Failed | Leak: Bedroom (Skirting). Noted Mar 1, 2027, 8:59 AM."
  expect shown(tab, ".reason").ends_with("Not checked while there was smoke to see: Loft.")
}

import test_tabs { css, open_tab, wait }

import ./helpers {
  answer, end_round_early, fit_all, note_leak, note_leak_elsewhere, open_at_walk, open_at_walk_of,
  press, shown, unseal_and_close, walk_again, warm_and_light,
}

with test_tabs

const draft = "Draft. This sheet hasn't been closed, so it isn't a record yet."
const advice = "Don't use this flue until it has been repaired and tested again."
const not_checked = "Not checked while there was smoke to see:"
const sample_seals = ["Fireplace opening", "Chimney pot", "Soot door"]

test "the customer's copy tells what happened, and when" {
  set_time_limit(120s)
  tab = open_at_walk()
  wait(6s)
  answer(tab, "cns")
  wait(5m)
  tab.type("Remarks for the customer", "Needs a liner.")
  unseal_and_close(tab)
  press(tab, "See the customer's copy")
  expect not tab.is_visible(draft)
  expect shown(tab, "dl > div").starts_with(
    "Customer Mrs Edith Marlowe | Address 9 Sample Terrace, Soothill | Flue tested Parlour open fire, brick flue | Sweep Tom Grimes"
  )
  expect shown(tab, ".stamp, .remarks") == "Failed | Needs a liner."
  expect shown(tab, ".reason").starts_with("Smoke was seen at: Drawing room. Don't use this flue")
  expect tab.texts(css("tbody tr:has(.entry)")) == [
    "Parlour hearth Ground floor Clear Round 1, 0:10 after lighting",
    "Hall cupboard Ground floor No access Round 1, 0:11 after lighting",
    "Drawing room First floor Smoke seen Round 1, 0:14 after lighting",
    "Main bedroom Second floor Not checked",
    "Linen press Second floor Not checked",
    "Nursery Third floor Not checked",
    "Stack in the loft Loft Not checked",
  ]
  expect shown(tab, ".round")
    == "Round 1 Warmed for 0:01. Lit Mar 1, 2027, 9:00 AM, and timed for 2:30."
  times = "First fitted Mar 1, 2027, 9:00 AM, last removed Mar 1, 2027, 9:05 AM."
  expect shown(tab, ".sealed") == "Fireplace opening {times} | Chimney pot {times}"
}

test "an open sheet prints as a draft that warns of its seals, with no buttons" {
  tab = open_at_walk()
  press(tab, "Record")
  expect tab.is_visible("Print or save as PDF")
  tab.set_printing(true)
  expect tab.is_visible(draft) and not tab.is_visible("Print or save as PDF")
  expect shown(tab, ".sealed").ends_with("Chimney pot Still in place. Don't light a fire.")
}

test "each round has its own times, and a failed record still names what was missed" {
  set_time_limit(120s)
  tab = open_at_walk()
  answer(tab, "scccc")
  end_round_early(tab)
  press(tab, "Start round 2")
  wait(1m)
  for button in ["Smoke is lit", "Start the walk", "Clear"] { press(tab, button) }
  end_round_early(tab)
  press(tab, "Record")
  expect tab.texts(css(".round")) == [
    "Round 1 Warmed for 0:01. Lit Mar 1, 2027, 9:00 AM, and timed for 0:12.",
    "Round 2 Warmed for 0:30. Lit Mar 1, 2027, 9:01 AM, and timed for 0:04.",
  ]
  expect tab.texts(css("tr", showing: "Nursery"))
    == ["Nursery Third floor Clear Round 2, 0:02 after lighting"]
  expect shown(tab, ".reason")
    .ends_with("Not checked while there was smoke to see: Stack in the loft.")
}

test "the record has every leak, from each round and from after them" {
  set_time_limit(120s)
  tab = open_at_walk()
  answer(tab, "sc")
  walk_again(tab)
  answer(tab, "s")
  end_round_early(tab)
  note_leak(tab, "Hall cupboard, Ground floor")
  press(tab, "Record")
  expect tab.texts(css(".leak")) == [
    "Leak: Parlour hearth (Skirting). Noted Mar 1, 2027, 9:00 AM.",
    "Leak: Drawing room (Skirting). Noted Mar 1, 2027, 9:00 AM.",
    "Leak: Hall cupboard. Noted Mar 1, 2027, 9:00 AM.",
  ]
  expect tab.texts(css("tr", showing: "Hall cupboard"))
    == ["Hall cupboard Ground floor Smoke seen Outside a timed round"]
  expect shown(tab, ".reason")
    .starts_with("Smoke was seen at: Parlour hearth, Hall cupboard, Drawing room. Don't")
}

test "the record says which of two Bedrooms leaked, and which was missed" {
  set_time_limit(120s)
  tab = open_at_walk_of([
    ("Hearth", "Ground floor"), ("Bedroom", "First floor"), ("Bedroom", "Second floor"),
  ])
  answer(tab, "nsn")
  press(tab, "Record")
  expect shown(tab, ".leak").starts_with("Leak: First floor Bedroom (Skirting).")
  expect shown(tab, ".reason").starts_with("Smoke was seen at: First floor Bedroom. Don't")
  expect shown(tab, ".reason").ends_with("smoke to see: Hearth, Second floor Bedroom.")
}

test "the record tells Back bedroom from Back Bedroom, and keeps each one's spelling" {
  set_time_limit(120s)
  tab = open_at_walk_of([
    ("Hearth", "Ground floor"), ("Back bedroom", "First floor"), ("Back Bedroom", "Second floor"),
  ])
  answer(tab, "cn")
  for button in ["Smoke seen", "Record leak", "Finish the round"] { press(tab, button) }
  unseal_and_close(tab)
  for way in [["Record"][..], ["File", "Start a blank sheet", "File", "No. 0002"][..]] {
    for button in way { press(tab, button) }
    expect shown(tab, ".reason")
      == "Smoke was seen at: Second floor Back Bedroom. {advice} {not_checked} First floor Back bedroom."
    expect shown(tab, ".leak .typed") == "Leak: Second floor Back Bedroom."
  }
}

test "a leak at a nursery on another floor gives both their floors" {
  tab = open_tab("/")
  note_leak_elsewhere(tab, "nursery", "First floor")
  press(tab, "Record")
  missed = "Parlour hearth, Hall cupboard, Drawing room, Main bedroom, Linen press, Third floor Nursery, Stack in the loft"
  expect shown(tab, ".reason")
    == "Smoke was seen at: First floor nursery. {advice} {not_checked} {missed}."
}

test "seals that were used on two days are recorded with both dates" {
  set_time_limit(120s)
  tab = open_tab("/")
  wait(6h)
  warm_and_light(tab)
  fit_all(tab)
  for button in ["Start the walk", "Clear"] { press(tab, button) }
  end_round_early(tab)
  for seal in sample_seals { press(tab, "{seal} removed") }
  wait(18h)
  warm_and_light(tab, round: 2)
  fit_all(tab)
  press(tab, "Start the walk")
  answer(tab, "cccccc")
  for button in ["Finish the round", "Soot door removed"] { press(tab, button) }
  unseal_and_close(tab)
  times = "First fitted Mar 1, 2027, 3:00 PM, last removed Mar 2, 2027, 9:00 AM."
  for way in [["Record"][..], ["File", "Start a blank sheet", "File", "No. 0001"][..]] {
    for button in way { press(tab, button) }
    expect tab.texts(css(".sealed")) == sample_seals.map(seal => "{seal} {times}")
  }
}

test "every time of day on the record has its own date, however long the job takes" {
  set_time_limit(120s)
  (pause, later) =
    each((5m, "Mar 1, 2027, 9:05"), (24h, "Mar 2, 2027, 9:00"), (24h * 366, "Mar 1, 2028, 9:00"))
  tab = open_at_walk()
  answer(tab, "s")
  end_round_early(tab)
  wait(pause)
  note_leak(tab, "Nursery, Third floor")
  unseal_and_close(tab)
  press(tab, "Record")
  words = shown(tab, ".record").split(' ').list()
  var stamps = List<Text>()
  for at, word in words {
    if word.starts_with("AM") or word.starts_with("PM") { stamps.push(words[at - 4..at].join(" ")) }
  }

  // These are the two leaks, the lighting, each seal's two times and the closing.
  first = "Mar 1, 2027, 9:00"
  expect stamps == [first, later, first, first, later, first, later, later]
}

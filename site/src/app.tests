import test_tabs { css, open_tab }

import ./helpers { open_at_walk, press }

with test_tabs

test "the page opens on the sample, and keeps what's written on it" {
  tab = open_tab("/")
  expect tab.texts(css(".serial")) == ["No. 0001"]
  expect tab.value("Customer") == "Mrs Edith Marlowe"
  fields = ["Customer", "Address", "Flue tested", "Sweep"]
  for field in fields { tab.type(field, "My {field}") }
  tab.reload()
  for field in fields { expect tab.value(field) == "My {field}" }
}

test "on a small phone, the three boxes are in reach and nothing runs off the side" {
  tab = open_at_walk()
  tab.resize(375, 667)
  foot = tab.bounding_box(css(".paper > footer"))
  for box in tab.bounding_boxes(css(".findings button")) {
    expect box.height >= 80.0 and box.y + box.height <= foot.y
  }

  for button in ["Clear", "Smoke has gone", "End the round", "Record", "File"] {
    press(tab, button)
    expect not tab.overflows_horizontally(css("html"))
  }
}

test "on a small phone, a refused time's notice and Record leak are in sight" {
  tab = open_tab("/")
  tab.resize(375, 667)
  tab.type("Smoke time", "1.5")
  press(tab, "Start warming")
  notice = tab.bounding_box(css(".estimate ~ .refused-time"))
  expect notice.y >= 0.0 and notice.y + notice.height <= tab.bounding_box(css(".paper > footer")).y
  press(tab, "Note a leak")
  tab.type(css("dialog select"), "Somewhere else")
  (button, frame) = (tab.bounding_box("Record leak"), tab.bounding_box(css("dialog")))
  expect button.y + button.height <= frame.y + frame.height
}

import test_tabs { BrowserTab, css, open_tab, role }

import ./helpers { enter }

with test_tabs

fn estimate(tab: BrowserTab) -> Text { tab.texts(css(".estimate")).join("") }

test "the estimate follows the places and the times" {
  tab = open_tab("/")
  expect estimate(tab)
    == "Sealing and a walk of 7 stops take 2:20 of your 2:30 of smoke. That leaves 0:10 to spare."
  tab.type("Floor of the new place", "Fourth floor")
  enter(tab, "New place", "Garret")
  expect estimate(tab).starts_with("Sealing and a walk of 8 stops take 2:40, and")
  tab.double_click("Remove Linen press")
  enter(tab, "Each flight of stairs", "40")
  tab.click("Each look: less")
  enter(tab, "Smoke time", "3")
  expect estimate(tab)
    == "Sealing and a walk of 7 stops take 4:25, and won't fit your 3:00 of smoke. Expect to leave 2 stops for another round."
}

test "a place can be renamed, put on another floor and moved" {
  tab = open_tab("/")
  enter(tab, "Name of Nursery", "Study")
  enter(tab, "Name of Study", " ")
  expect tab.value("Name of Study") == "Study"
  tab.type("Floor of Hall cupboard", "Cellar")
  expect estimate(tab).starts_with("Sealing and a walk of 7 stops take 2:40, and")

  // The drawing room goes before the cellar, so the flights are 1, 2, 3, 1 and 1.
  tab.press_in(css(".places li:nth-child(3) button:not(.ghost)"), "space")
  tab.press("up")
  tab.press("space")
  expect estimate(tab).starts_with("Sealing and a walk of 7 stops take 3:00, and")
}

test "a time that makes no sense is refused with a reason" {
  tab = open_tab("/")
  for text in ["0", "soon", "", "61"] {
    enter(tab, "Smoke time", text)
    expect tab.value("Smoke time") == text and estimate(tab).contains("your 2:30 of smoke")
    expect tab.texts(css(".refusal")) == ["Give 0:10 to 60 minutes, such as 5 or 4:30."]
  }

  tab.click("Smoke time: more")
  expect tab.value("Smoke time") == "2:45" and tab.count(css(".refusal")) == 0
}

test "the sealing time comes ahead of the first stop, and holds nothing up unless it's refused" {
  set_time_limit(120s)
  tab = open_tab("/")
  expect tab.value("Sealing time") == "0:30"
  for (typed, ending) in [
    ("0:00", "That leaves 0:40 to spare."),
    ("0:40", "That leaves 0:00 to spare."),
    ("0:41", "Expect to leave 1 stop for another round."),
    ("1:20", "Expect to leave 2 stops for another round."),
    ("60", "Expect to leave 7 stops for another round."),
    ("3", "Expect to leave 7 stops for another round."),
  ] {
    enter(tab, "Sealing time", typed)
    expect estimate(tab).ends_with(ending) and tab.is_enabled("Start warming")
  }

  expect tab.value("Sealing time") == "3:00"
  for typed in ["1.5", "61"] {
    enter(tab, "Sealing time", typed)
    expect tab.is_disabled("Start warming") and estimate(tab).contains("take 4:50")
  }
}

// The moment after a press on the walk, in which a second tap mustn't count.
import test_tabs { BrowserTab, css, open_tab, wait }

import ./helpers { fit_all, press, shown }

with test_tabs

fn open_sealed_on_a_phone() -> BrowserTab {
  tab = open_tab("/")
  tab.resize(360, 640)
  for button in ["Start warming", "It's warm enough", "Smoke is lit"] { press(tab, button) }
  fit_all(tab)
  tab
}

// Taps the right half of a button, and then whatever is at that spot of the screen.
fn tap_twice(tab: BrowserTab, button: Str, gap: Duration) {
  box = tab.bounding_box(button)
  for pause in [0s, gap] {
    wait(pause)
    page = tab.bounding_box(css("main"))
    tab.finger_down(
      css("main"),
      box.x + box.width * 0.75 - page.x,
      box.y + box.height / 2.0 - page.y,
    )
    tab.finger_up()
  }
}

test "a double tap on Start the walk or Leave till last counts once" {
  set_time_limit(120s)
  tab = open_sealed_on_a_phone()

  // Stet itself drops a tap on a button that has just come up, but only for half a second.
  tap_twice(tab, "Start the walk", each(0.6s, 0.4s))
  expect shown(tab, ".called") == "Parlour hearth"
    and not tab.is_visible("Take back Parlour hearth")
  wait(1s)
  tab.scroll_by("Note a leak", 0.0, 150.0)
  tap_twice(tab, "Leave till last", 0.15s)
  expect shown(tab, ".called, .next") == "Hall cupboard | Then: Drawing room"
  wait(1s)
  tab.tap("Clear")
  expect shown(tab, ".spot.clear") == "Hall cupboard" and tab.is_visible("Take back Hall cupboard")
}

test "Note a leak opens straight after any press on the walk" {
  set_time_limit(120s)
  tab = open_sealed_on_a_phone()
  for button in ["Start the walk", "Clear", "No access", "Leave till last"] {
    tab.tap(button)
    wait(0.15s)
    tab.tap("Note a leak")
    expect tab.is_visible("Where did you see smoke?")
    wait(1s)
    press(tab, "Cancel")
  }
}

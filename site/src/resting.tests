// The moment after a press on the walk, in which a second tap mustn't count.
import test_tabs { BrowserTab, css, wait }

import ./helpers { fit_all, open_at_sealing, press, shown }

with test_tabs

fn open_sealed_on_a_phone() -> BrowserTab {
  tab = open_at_sealing()
  tab.resize(360, 640)
  fit_all(tab)
  tab
}

// Taps the right half of a button, and then whatever is at that spot of the screen.
fn tap_twice(tab: BrowserTab, button: Str, gap: Duration) {
  box = tab.bounding_box(button)
  for pause in [0s, gap] {
    wait(pause)
    page = tab.bounding_box(css("main"))
    tab.finger_down(
      css("main"),
      box.x + box.width * 0.75 - page.x,
      box.y + box.height / 2.0 - page.y,
    )
    tab.finger_up()
  }
}

test "a double tap on Start the walk or Leave till last counts once" {
  set_time_limit(120s)
  tab = open_sealed_on_a_phone()

  // Stet itself drops a tap on a button that has just come up, but only for half a second.
  tap_twice(tab, "Start the walk", each(0.6s, 0.4s))
  expect shown(tab, ".called") == "Parlour hearth"
    and not tab.is_visible("Take back Parlour hearth")
  wait(1s)
  tab.scroll_by("Note a leak", 0.0, 150.0)
  tap_twice(tab, "Leave till last", 0.15s)
  expect shown(tab, ".called, .next") == "Hall cupboard | Then: Drawing room"
  wait(1s)
  tab.tap("Clear")
  expect shown(tab, ".spot.clear") == "Hall cupboard" and tab.is_visible("Take back Hall cupboard")
}

test "Note a leak opens straight after any press on the walk" {
  set_time_limit(120s)
  tab = open_sealed_on_a_phone()
  for button in ["Start the walk", "Clear", "No access", "Leave till last"] {
    tab.tap(button)
    wait(0.15s)
    tab.tap("Note a leak")
    expect tab.is_visible("Where did you see smoke?")
    wait(1s)
    press(tab, "Cancel")
  }
}

const answers: List<Text> = ["Clear", "No access", "Leave till last"]

// These go by the keyboard, since Stet drops none of its presses.
test "after any press that calls a stop, no answer counts for 0.8 seconds, and then each does" {
  set_time_limit(120s)
  tab = open_at_sealing()
  fit_all(tab)
  for button in ["Start the walk"] + answers + answers.reversed() {
    before = shown(tab, ".called")
    tab.press_in(button, "enter")
    expect shown(tab, ".called") != before
    after = tab.stored(:unsent, "sheet")
    for pause in [0s, 0.15s, 0.6s] {
      wait(pause)
      for again in answers {
        tab.press_in(again, "enter")
        expect tab.stored(:unsent, "sheet") == after
      }

      // Turning to another copy and back doesn't cut the rest short.
      for copy_name in ["Record", "Sheet"] { tab.click(copy_name) }
    }

    wait(0.1s)
  }
}

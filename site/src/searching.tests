// Finding a sheet in the File.
import json
import test_tabs { BrowserTab, css, open_tab, wait }

import ./helpers { press }
import ./rules/pad
import ./rules/sheet { Sheet }

with test_tabs

fn closed(take form: Sheet) -> Sheet {
  expect form.apply(:close, Clock.now())
  form
}

fn open_file_of(forms: [Sheet]) -> BrowserTab {
  tab = open_tab("/")
  for form in forms {
    tab.store_file("filed/{form.number}-1", json.encode(form).bytes)
  }

  tab.reload()
  press(tab, "File")
  tab
}

fn search(tab: BrowserTab, text: Str) -> List<Text> {
  tab.type("Search the file", text)
  wait(1s)
  tab.texts(css("tbody button"))
}

test "a sheet is found by the number that's printed on it, and the numbers stay in order" {
  set_time_limit(120s)
  tab = open_file_of(List.filled_by(11, i => closed(pad.blank(i + 2, []))))
  for text in ["0002", "No. 0002", "no. 0002"] { expect search(tab, text) == ["No. 0002"] }
  expect search(tab, "0012") == ["No. 0012"]
  expect search(tab, "0013").is_empty()
  expect search(tab, "")
    == ["12", "11", "10", "09", "08", "07", "06", "05", "04", "03", "02"].map(it => "No. 00{it}")
}

test "a sheet is found by anything that its row shows, however long its number is" {
  set_time_limit(120s)
  numbers = [123456, 10002, 9999, 1100, 999, 42, 7]
  tab = open_file_of(numbers.map(number => closed(pad.sample(number))))
  serials = search(tab, "")
  expect serials
    == ["123456", "10002", "9999", "1100", "0999", "0042", "0007"].map(it => "No. {it}")
  for at, number in numbers {
    for text in ["{number}", number.with_commas()] { expect search(tab, text).has(serials[at]) }
  }

  for serial in serials {
    for text in [serial, serial.upper_ascii(), serial.replace("No. ", "")] {
      expect search(tab, text) == [serial]
    }
  }

  expect search(tab, "No. 0042") == ["No. 0042"]
  cells = tab.texts(css("tbody td"))
  expect cells.size == 5
  for text in cells + [cells.join(" ")] { expect search(tab, text).has("No. 0042") }
}

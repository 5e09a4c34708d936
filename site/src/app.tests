import test_tabs { css, open_tab }

with test_tabs

test "the page opens on the sample, and keeps what's written on it" {
  tab = open_tab("/")
  expect tab.texts(css(".serial")) == ["No. 0001"]
  expect tab.value("Customer") == "Mrs Edith Marlowe"
  fields = ["Customer", "Address", "Flue tested", "Sweep"]
  for field in fields { tab.type(field, "My {field}") }
  tab.reload()
  for field in fields { expect tab.value(field) == "My {field}" }
}

import test_tabs { BrowserTab, css, open_tab }
import ../helpers { open_tally, record_move }

with test_tabs

const warning = "These replace the books of Tōtara Flats. To keep those, save a backup first."

fn is_warned(tab: BrowserTab) -> Bool {
  tab.click("Start your own farm")
  alerts = tab.texts(css("dialog .alert"))
  tab.click("Cancel")
  expect alerts.is_empty() or alerts == [warning]
  not alerts.is_empty()
}

fn count_bulls(tab: BrowserTab, head: Int) {
  open_tally(tab)
  tab.type("Bulls counted on the farm", "{head}")
  tab.press("enter")
}

test "the sample is only replaced without a warning while it's untouched" {
  tab = open_tab("/")
  expect not is_warned(tab)
  if each(true, false) {
    record_move(tab, "Milkers", "Died", 1, "2026-05-01")
  } else {
    count_bulls(tab, 5)
  }

  expect is_warned(tab)
  tab.reload()
  expect is_warned(tab)
}

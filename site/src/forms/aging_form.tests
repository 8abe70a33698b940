import test_tabs { css, open_tab }
import ../helpers { card, class_totals, open_second_season, record_move }

with test_tabs

test "the yearly move up leaves this season's calves, and finds nobody the second time" {
  tab = open_tab("/")
  tab.click("Yearly move up")
  expect tab.texts(css(".due-groups label")) == ["Autumn born: 14 from calves to yearlings"]
  tab.click("Move up 14 head")
  expect class_totals(tab) == ["76", "92", "68", "309", "4"]
  tab.click("Yearly move up")
  tab.type("Date", each("2026-05-31", "2025-06-01"))
  expect tab.is_visible("No group is due to move up on this date.")
  expect tab.is_disabled("Move up 0 head")
}

test "a backdated move up leaves the animals that die later, and a group can be unticked" {
  tab = open_tab("/")
  record_move(tab, "Autumn born", "Died", 2, "2025-10-01")
  tab.click("Yearly move up")
  tab.type("Date", "2025-07-01")
  expect tab.is_enabled("Move up 12 head")
  tab.click("Autumn born: 12 from calves to yearlings")
  expect tab.is_disabled("Move up 0 head")
  tab.click("Autumn born: 12 from calves to yearlings")
  tab.click("Move up 12 head")
  expect tab.value("Board date") == "2025-07-01"
  expect class_totals(tab) == ["2", "90", "132", "298", "4"]
}

test "a group stays unticked when the date is changed, and is still due afterwards" {
  tab = open_second_season()
  tab.click("Yearly move up")
  tab.click("Keeper bulls: 6 from yearlings to bulls")
  tab.type("Date", "2026-07-01")
  tab.click("Move up 230 head")
  expect class_totals(tab) == ["0", "96", "72", "377", "4"]
  expect tab.texts(card("Keeper bulls")) == ["Keeper bulls 6 Due to move up Males"]
}

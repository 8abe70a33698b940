import test_tabs { css, open_tab }
import ../helpers { class_totals }

with test_tabs

test "bought animals get a card from their date on" {
  tab = open_tab("/")
  tab.click("Add animals")
  tab.click("Bought")
  tab.type("Class", "Bulls")
  tab.type("How many", "3")
  tab.type("Group's name", "  ")
  expect tab.is_disabled("Record")
  tab.type("Group's name", "Angus")
  tab.type("Date", "2026-05-05")
  tab.click("They're away grazing")
  tab.click("Record")
  expect tab.texts(css(".of-bulls .at-away .mob-title")) == ["Angus 3"]
  tab.type("Board date", "2026-05-04")
  expect class_totals(tab)[4] == "4"
}

test "a birth can join a group that was born earlier" {
  tab = open_tab("/")
  tab.type("Board date", "2025-08-10")
  tab.click("Add animals")
  tab.type("Group's name", "bob")
  tab.click(css("[role=option]"))
  tab.type("How many", "7")
  tab.click("Record")
  expect tab.texts(css(".of-calves .mob-title"))
    == ["Autumn born 14", "Red tags 46", "Bobby calves 127"]
}

test "opening stock is there on 1 June, whatever the board's date" {
  tab = open_tab("/")
  tab.click("Add animals")
  tab.click("Opening stock")
  tab.type("Group's name", "House cows")
  tab.type("How many", "2")
  tab.click("Record")
  expect tab.value("Board date") == "2025-06-01" and class_totals(tab)[3] == "300"
}

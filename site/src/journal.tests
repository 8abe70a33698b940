import test_tabs { css, open_tab }
import ./helpers { class_totals, closing_counts, fill_move }

with test_tabs

test "the journal lists the newest entries first, and can be searched" {
  tab = open_tab("/")
  tab.click("Journal")
  tab.type("Search", "empties")
  expect tab.texts(css("tbody td")).filter(text => not text.is_empty()) == [
    "18 Mar 2026", "Empties", "Cows", "29", "sold", "Morrinsville sale",
    "20 Feb 2026", "Milkers", "Cows", "38", "split off to Empties", "After pregnancy testing",
  ]
}

test "an entry can be deleted, unless a later one rests on it" {
  tab = open_tab("/")
  tab.click("Journal")
  tab.click("Delete Herefords: 5 bought")
  expect tab.has_text(css(".toasts"), "That would leave Herefords 5 head short on 15 Jan 2026")
  tab.double_click("Delete Herefords: 5 sold")
  tab.click("Board")
  expect class_totals(tab)[4] == "9"
}

test "once the later entry is corrected, the backdated death goes in" {
  tab = open_tab("/")
  fill_move(tab, "Empties", "Died", 10, "2026-03-01")
  expect tab.is_disabled("Record")
  tab.click("Cancel")
  tab.click("Journal")
  tab.click("Change Empties: 29 sold")
  expect tab.value("How many") == "29" and tab.value("Note") == "Morrinsville sale"
  tab.type("How many", "28")
  tab.click("Save")
  tab.click("Board")
  fill_move(tab, "Empties", "Died", 10, "2026-03-01")
  tab.click("Record")
  tab.type("Board date", "2026-05-31")
  expect tab.texts(css(".gate b")) == ["311", "15", "0"]
}

test "saving an entry as it is changes nothing" {
  tab = open_tab("/")
  tab.click("Journal")
  tab.click(
    each(
      "Change Bobby calves: 96 born",
      "Change Herefords: 5 bought",
      "Change Milkers: 38 split off to Empties",
      "Change Carryovers: 12 on hand at opening",
    )
  )
  tab.click("Save")
  expect tab.count(css("dialog")) == 0 and tab.is_disabled("Undo")
}

test "each entry is filed under what happened" {
  (kind, entries) = each(("Moved up", 4), ("Grazing", 2), ("Sold", 6))
  tab = open_tab("/")
  tab.click("Journal")
  tab.click(css("button:not(table button)", showing: "What happened"))
  tab.click(css("label", showing: kind))
  expect tab.count(css(".entry-actions")) == entries
}

test "a second and third Enter on Delete take no other entry" {
  tab = open_tab("/")
  tab.click("Journal")
  tab.press_in("Delete Milkers: 21 sold", "enter")
  tab.press("enter")
  tab.press("enter")
  expect tab.is_visible("Delete Red tags: 76 sent to grazing")
  expect tab.count(css(".journal:focus-within")) == 1
  expect closing_counts(tab) == ["90", "78", "68", "330", "4"]
  expect tab.texts(css(".closing .aside td")).last() == "160"
}

test "after a delete, Tab goes on from the same place in the journal" {
  tab = open_tab("/")
  tab.click("Journal")
  tab.press_in("Delete Milkers: 21 sold", "enter")
  tab.press("tab")
  expect tab.is_focused("Change Red tags: 76 sent to grazing")
}

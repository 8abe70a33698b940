import test_tabs { css, open_tab }
import ./helpers { class_totals, fill_move, record_move }

with test_tabs

test "Undo and Redo say what they did" {
  tab = open_tab("/")
  record_move(tab, "Milkers", "Sold", 10, "2026-05-31")
  record_move(tab, "Jersey bulls", "Died", 1, "2026-05-31")
  tab.click("Undo")
  tab.press("ctrl+z")
  expect tab.is_visible("Undone. Milkers: 10 sold on 31 May 2026.")
  expect class_totals(tab) == ["90", "78", "68", "309", "4"]
  tab.click("Redo")
  expect tab.is_visible("Redone. Milkers: 10 sold on 31 May 2026.")
  tab.reload()
  expect class_totals(tab) == ["90", "78", "68", "299", "4"]
}

test "two tabs can't both move the same animals up, or undo each other's work" {
  (first, second) = (open_tab("/"), open_tab("/"))
  record_move(first, "Milkers", "Sold", 10, "2026-05-31")
  fill_move(first, "Autumn born", "Move up to yearlings", 14, "2026-05-31")
  record_move(second, "Autumn born", "Move up to yearlings", 14, "2026-05-31")
  expect first.is_disabled("Record")
  first.click("Cancel")
  expect first.is_disabled("Undo")
  expect class_totals(first) == ["76", "92", "68", "299", "4"]
}

test "Undo doesn't erase a save that this tab hasn't heard of yet" {
  tab = open_tab("/")
  record_move(tab, "Milkers", "Sold", 10, "2026-05-31")
  newer = (tab.stored(:unsent, "farm") else "").replace(`"head":10,`, `"head":11,`)
  tab.store(:unsent, "farm", newer, is_heard: false)
  tab.click("Undo")
  expect class_totals(tab)[3] == "298"
}

test "an entry that couldn't be saved isn't announced as if it had been" {
  tab = open_tab("/")
  tab.set_storage_full(true)
  record_move(tab, "Milkers", "Sold", 10, "2026-05-31")
  expect not tab.is_visible("Milkers: 10 sold on 31 May 2026.")
  expect tab.has_text(css("body"), "Your changes couldn't be saved on this device.")
}

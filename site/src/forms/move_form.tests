import test_tabs { css, open_tab }
import ../helpers { card, class_totals, fill_move, record_move }

with test_tabs

test "a sale counts from its date, and is still there after a reload" {
  tab = open_tab("/")
  record_move(tab, "Milkers", "Sold", 10, "2026-05-10")
  expect tab.is_visible("Milkers: 10 sold on 10 May 2026.")
  tab.reload()
  expect class_totals(tab) == ["90", "78", "68", "299", "4"]
  expect tab.texts(css(".gate b")) == ["322", "5", "0"]
  tab.type("Board date", "2026-05-09")
  expect class_totals(tab)[3] == "309"
}

test "a split needs a new name, and leaves the class's total alone" {
  tab = open_tab("/")
  fill_move(tab, "Green tags", "Split", 8, "2026-05-20")
  expect tab.is_disabled("Record")
  tab.type("Name for those split off", " Green tags ")
  expect tab.is_visible("Give the animals that are split off a different name.")
  tab.type("Name for those split off", "Lights")
  tab.click("Record")
  expect tab.texts(css(".of-heifers .mob-title")) == ["Green tags 60", "Lights 8"]
  expect class_totals(tab)[2] == "68"
}

test "a backdated death is refused if a later move needs the animal" {
  tab = open_tab("/")
  fill_move(tab, "Empties", "Died", 10, "2026-03-01")
  expect tab.is_visible(
    "That would leave Empties 1 head short on 18 Mar 2026, with 29 sold that day. "
      + "If that entry is wrong, change it in the journal first."
  )
  expect tab.is_disabled("Record")
  tab.press_in("How many", "enter")
  tab.type("How many", "9")
  tab.click("Record")
  expect tab.texts(css(".gate b"))[1] == "14"
}

test "a group that has moved up isn't offered it again" {
  set_time_limit(120s)
  tab = open_tab("/")
  record_move(tab, "Autumn born", "Move up to yearlings", 14, "2025-07-01")
  tab.click(card("Autumn born"))
  expect tab.texts(css(".choices label")) == [
    "Sold", "Died", "Missing", "Split", "Join another mob", "Send to grazing", "Reclass as calves",
  ]
}

test "the number follows the choice and the date until one is typed" {
  set_time_limit(120s)
  tab = open_tab("/")
  tab.click(card("Empties"))
  expect tab.value("How many") == "9" and tab.count(css(".choices :checked")) == 0
  tab.type("Date", "2026-03-01")
  expect tab.value("How many") == "38"
  tab.click("Split")
  expect tab.value("How many") == "19"
  tab.click("Died")
  expect tab.value("How many") == "1"
  tab.type("How many", "2")
  tab.type("How many", "1")
  tab.click("Sold")
  expect tab.value("How many") == "1"
}

test "a form with a bad number or date can't be sent, and Escape records nothing" {
  tab = open_tab("/")
  (field, text) =
    each(("How many", "0"), ("How many", "2.5"), ("How many", ""), ("Date", "2026-06-01"))
  tab.press_in(card("Milkers"), "enter")
  tab.click("Sold")
  expect tab.is_enabled("Record")
  tab.type(field, text)
  expect tab.is_disabled("Record")
  tab.press("escape")
  expect tab.count(css("dialog")) == 0 and tab.is_disabled("Undo")
}

test "animals that have moved up are warned of before a reclass, and keep their tag after it" {
  tab = open_tab("/")
  fill_move(tab, "Blue tags", "Reclass as older heifers", 5, "2026-05-31")
  expect tab.is_visible(
    "They won't be able to move up again this season. "
      + "To take back the move up itself, change it in the journal."
  )
  tab.click("Record")
  expect tab.texts(card("Blue tags")) == ["Blue tags 5 Moved up", "Blue tags 59 Moved up"]
  expect tab.texts(css(".of-yearlings .at-home .tags > span")) == ["Moved up", "Males"]
  expect tab.texts(card("Keeper bulls")) == ["Keeper bulls 6 Moved up Males"]
  expect tab.texts(card("Jersey bulls")) == ["Jersey bulls 4"]
}

test "a sale that's changed to a split keeps its number, and its name while she looks at a join" {
  name = "Name for those split off"
  tab = open_tab("/")
  tab.click("Journal")
  tab.click("Change Milkers: 21 sold")
  tab.click("Split")
  expect tab.value("How many") == "21" and tab.is_disabled("Save")
  tab.type(name, "Culls")
  expect tab.is_enabled("Save")
  tab.click("Join another mob")
  expect tab.texts(css(".mobs label")) == ["Blue tags 64 Moved up", "Empties 9"]
  expect tab.is_disabled("Save")
  tab.click("Split")
  expect tab.value(name) == "Culls"
  tab.click("Save")
  tab.click("Board")
  tab.type("Board date", "2026-05-31")
  expect class_totals(tab)[3] == "330"
  expect tab.texts(css(".of-cows .at-home .mob-title"))
    == ["Milkers 224", "Blue tags 64", "Empties 9", "Culls 21"]
}

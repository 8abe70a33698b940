import test_tabs { BrowserTab, css, open_tab }
import ./helpers { class_totals, fill_move, open_tally, record_move }

with test_tabs

fn open_second_season() -> BrowserTab {
  tab = open_tab("/")
  tab.click("Season 2025/26")
  tab.click("Carry the herd into 2026/27")
  tab
}

fn show_season(tab: BrowserTab, from: Str, to: Str) {
  tab.click("Season {from}")
  tab.click(to)
}

fn lose_a_bull_last_season(tab: BrowserTab) {
  show_season(tab, "2026/27", "2025/26")
  record_move(tab, "Jersey bulls", "Died", 1, "2026-05-01")
  show_season(tab, "2025/26", "2026/27")
}

fn add_calves(tab: BrowserTab, arrival: Str, head: Int, date: Str) {
  tab.click("Add animals")
  tab.click("Bought")
  tab.type("Class", "Calves")
  tab.click(css(".choices label", text: arrival))
  tab.type("Group's name", "Pink tags")
  tab.type("How many", "{head}")
  tab.type("Date", date)
  tab.click("Record")
}

test "a new season opens with the closing herd, which may all move up again" {
  tab = open_second_season()
  expect tab.value("Board date") == "2026-06-01" and tab.is_visible("5 to count")
  expect class_totals(tab) == ["90", "78", "68", "309", "4"]
  tab.click("Yearly move up")
  tab.click("Move up 236 head")
  expect class_totals(tab) == ["0", "90", "72", "377", "10"]
  expect tab.is_visible("549 head owned, 160 of them away")
}

test "a late change to last season is noticed, and can be carried forward" {
  tab = open_second_season()
  lose_a_bull_last_season(tab)
  expect tab.is_visible("This season's opening count of bulls isn't what 2025/26 closed with.")
  tab.click("Carry forward again")
  expect class_totals(tab) == ["90", "78", "68", "309", "3"]
  expect not tab.is_visible("Carry forward again")
}

test "carrying forward again is refused if this season has sold those animals" {
  tab = open_second_season()
  lose_a_bull_last_season(tab)
  record_move(tab, "Jersey bulls", "Sold", 4, "2026-07-01")
  tab.click("Carry forward again")
  expect tab.has_text(css(".toasts"), "That would leave Jersey bulls 1 head short on 1 Jul 2026")
}

test "carrying forward again keeps what has been entered this season" {
  arrival = each("Born", "Bought", "Found")
  tab = open_second_season()
  add_calves(tab, arrival, 7, "2026-08-01")
  record_move(tab, "Milkers", "Sold", 10, "2026-09-01")
  lose_a_bull_last_season(tab)
  tab.click("Carry forward again")
  expect class_totals(tab) == ["97", "78", "68", "299", "3"]
}

test "the farmer's count goes in the season that's showing" {
  tab = open_second_season()
  show_season(tab, "2026/27", "2025/26")
  open_tally(tab)
  tab.type("Bulls counted on the farm", "9")
  tab.press("enter")
  expect tab.texts(css(".counted .balance td")) == ["76", "92", "68", "296", "9", "541"]
  show_season(tab, "2025/26", "2026/27")
  expect tab.is_visible("5 to count")
}

test "a late purchase in last season is noticed too" {
  tab = open_second_season()
  show_season(tab, "2026/27", "2025/26")
  add_calves(tab, "Bought", 7, "2026-05-01")
  show_season(tab, "2025/26", "2026/27")
  expect tab.is_visible("This season's opening count of calves isn't what 2025/26 closed with.")
  tab.click("Carry forward again")
  expect class_totals(tab) == ["97", "78", "68", "309", "4"]
}

test "a third season opens with the second's closing herd, and is checked against it" {
  tab = open_second_season()
  record_move(tab, "Milkers", "Sold", 10, "2026-09-01")
  tab.click("Season 2026/27")
  tab.click("Carry the herd into 2027/28")
  expect class_totals(tab) == ["90", "78", "68", "299", "4"]
  expect not tab.is_visible("Carry forward again")
  show_season(tab, "2027/28", "2026/27")
  record_move(tab, "Jersey bulls", "Died", 1, "2027-05-01")
  show_season(tab, "2026/27", "2027/28")
  tab.click("Carry forward again")
  expect class_totals(tab) == ["90", "78", "68", "299", "3"]
}

test "a backdated death is refused if the next season has sold that animal" {
  tab = open_second_season()
  record_move(tab, "Jersey bulls", "Sold", 4, "2026-07-01")
  show_season(tab, "2026/27", "2025/26")
  fill_move(tab, "Jersey bulls", "Died", 1, "2026-05-01")
  expect tab.is_disabled("Record")
  expect tab.is_visible(
    "That would leave Jersey bulls 1 head short on 1 Jul 2026, with 4 sold that day. "
      + "If that entry is wrong, change it in the journal for 2026/27 first."
  )
}

test "a late trip to grazing in last season is noticed, though no class's count changes" {
  tab = open_second_season()
  show_season(tab, "2026/27", "2025/26")
  record_move(tab, "Milkers", "Send to grazing", 200, "2026-05-25")
  show_season(tab, "2025/26", "2026/27")
  expect tab.is_visible("This season's opening stock of Milkers isn't what 2025/26 closed with.")
  tab.click("Carry forward again")
  expect tab.is_visible("549 head owned, 360 of them away")
  expect not tab.is_visible("Carry forward again")
}

test "a late change is pointed out in every season, until it has been carried through them all" {
  tab = open_second_season()
  tab.click("Season 2026/27")
  tab.click("Carry the herd into 2027/28")
  show_season(tab, "2027/28", "2025/26")
  record_move(tab, "Jersey bulls", "Died", 1, "2026-05-01")
  tab.reload()
  expect tab.is_visible("Season 2027/28")
  expect tab.is_visible("2026/27's opening count of bulls isn't what 2025/26 closed with.")
  tab.click("Show 2026/27")
  tab.click("Carry forward again")
  expect tab.is_visible("2027/28's opening count of bulls isn't what 2026/27 closed with.")
  tab.click("Show 2027/28")
  tab.click("Carry forward again")
  expect class_totals(tab)[4] == "3" and tab.count(css(".notice.warns")) == 0
}

test "carrying forward again keeps a note on the opening stock" {
  tab = open_second_season()
  tab.click("Journal")
  tab.click("Change Jersey bulls: 4 on hand at opening")
  tab.type("Note", "Valued at $1,900 each")
  tab.click("Save")
  tab.click("Board")
  lose_a_bull_last_season(tab)
  tab.click("Carry forward again")
  tab.click("Journal")
  tab.click("Change Jersey bulls: 3 on hand at opening")
  expect tab.value("Note") == "Valued at $1,900 each"
}

import test_tabs { BrowserTab, css }
import ./helpers {
  add_animals, adjust, carry_forward, class_totals, closing_counts, enter_count, fill_move,
  open_farm, open_second_season, open_tally, record_move, refusal, show_season,
}
import ./rules/herd { Group }
import ./rules/moves { Move }
import ./rules/sample { sample_farm }

with test_tabs

fn lose_a_bull_last_season(tab: BrowserTab) {
  show_season(tab, "2026/27", "2025/26")
  record_move(tab, "Jersey bulls", "Died", 1, "2026-05-01")
  show_season(tab, "2025/26", "2026/27")
}

// Earlier versions of the page could save these books: 1 of 4 bulls died, and then all 4 were sold.
fn open_with_a_dead_bull_sold() -> BrowserTab {
  group = Group { name: "Jersey bulls", class: :bulls, sex: :male }
  var farm = sample_farm()
  farm.add_season()
  farm.seasons[0].apply(:record([Move { day: 334, head: 1, group, change: :leave(:died) }]))
  farm.seasons[1].apply(:record([Move { day: 30, head: 4, group, change: :leave(:sold) }]))
  tab = open_farm(farm)
  tab.reload()
  tab
}

test "a new season opens with the closing herd, which may all move up again" {
  tab = open_second_season()
  expect tab.value("Board date") == "2026-06-01" and tab.is_visible("5 to count")
  expect class_totals(tab) == ["90", "78", "68", "309", "4"]
  tab.click("Yearly move up")
  tab.click("Move up 236 head")
  expect class_totals(tab) == ["0", "90", "72", "377", "10"]
  expect tab.is_visible("549 head owned, 160 of them away")
}

test "a late change to last season is noticed, and can be carried forward" {
  tab = open_second_season()
  lose_a_bull_last_season(tab)
  expect tab.is_visible("This season's opening count of bulls isn't what 2025/26 closed with.")
  tab.click("Carry forward again")
  expect class_totals(tab) == ["90", "78", "68", "309", "3"]
  expect not tab.is_visible("Carry forward again")
}

test "carrying forward again is refused if this season has sold those animals" {
  tab = open_with_a_dead_bull_sold()
  tab.click("Carry forward again")
  expect tab.is_visible(
    "That would leave Jersey bulls 1 head short on 1 Jul 2026, with 4 sold that day."
  )
}

test "carrying forward again keeps what has been entered this season" {
  arrival = each("Born", "Bought", "Found")
  tab = open_second_season()
  add_animals(tab, arrival, "Pink tags", "Calves", 7, "2026-08-01")
  record_move(tab, "Milkers", "Sold", 10, "2026-09-01")
  lose_a_bull_last_season(tab)
  tab.click("Carry forward again")
  expect class_totals(tab) == ["97", "78", "68", "299", "3"]
}

test "the farmer's count goes in the season that's showing" {
  tab = open_second_season()
  show_season(tab, "2026/27", "2025/26")
  enter_count(tab, "Bulls", 9)
  expect tab.texts(css(".counted .balance td")) == ["76", "92", "68", "296", "9", "541"]
  show_season(tab, "2025/26", "2026/27")
  expect tab.is_visible("5 to count")
}

test "a late purchase in last season is noticed too" {
  tab = open_second_season()
  show_season(tab, "2026/27", "2025/26")
  add_animals(tab, "Bought", "Pink tags", "Calves", 7, "2026-05-01")
  show_season(tab, "2025/26", "2026/27")
  expect tab.is_visible("This season's opening count of calves isn't what 2025/26 closed with.")
  tab.click("Carry forward again")
  expect class_totals(tab) == ["97", "78", "68", "309", "4"]
}

test "a third season opens with the second's closing herd, and is checked against it" {
  tab = open_second_season()
  record_move(tab, "Milkers", "Sold", 10, "2026-09-01")
  carry_forward(tab, from: "2026/27", into: "2027/28")
  expect class_totals(tab) == ["90", "78", "68", "299", "4"]
  expect not tab.is_visible("Carry forward again")
  show_season(tab, "2027/28", "2026/27")
  record_move(tab, "Jersey bulls", "Died", 1, "2027-05-01")
  show_season(tab, "2026/27", "2027/28")
  tab.click("Carry forward again")
  expect class_totals(tab) == ["90", "78", "68", "299", "3"]
}

test "a backdated death is refused if the next season has sold that animal" {
  tab = open_second_season()
  record_move(tab, "Jersey bulls", "Sold", 4, "2026-07-01")
  show_season(tab, "2026/27", "2025/26")
  fill_move(tab, "Jersey bulls", "Died", 1, "2026-05-01")
  expect tab.is_disabled("Record")
  expect tab.is_visible(
    "That would leave Jersey bulls 1 head short on 1 Jul 2026, with 4 sold that day. "
      + "If that entry is wrong, change it in the journal for 2026/27 first."
  )
}

test "a late trip to grazing in last season is noticed, though no class's count changes" {
  tab = open_second_season()
  show_season(tab, "2026/27", "2025/26")
  record_move(tab, "Milkers", "Send to grazing", 200, "2026-05-25")
  show_season(tab, "2025/26", "2026/27")
  expect tab.is_visible("This season's opening stock of Milkers isn't what 2025/26 closed with.")
  tab.click("Carry forward again")
  expect tab.is_visible("549 head owned, 360 of them away")
  expect not tab.is_visible("Carry forward again")
}

test "a late change is pointed out in every season, until it has been carried through them all" {
  tab = open_second_season()
  carry_forward(tab, from: "2026/27", into: "2027/28")
  show_season(tab, "2027/28", "2025/26")
  record_move(tab, "Jersey bulls", "Died", 1, "2026-05-01")
  tab.reload()
  expect tab.is_visible("Season 2027/28")
  expect tab.is_visible("2026/27's opening count of bulls isn't what 2025/26 closed with.")
  tab.click("Show 2026/27")
  tab.click("Carry forward again")
  expect tab.is_visible("2027/28's opening count of bulls isn't what 2026/27 closed with.")
  tab.click("Show 2027/28")
  tab.click("Carry forward again")
  expect class_totals(tab)[4] == "3" and tab.count(css(".notice.warns")) == 0
}

test "carrying forward again keeps a note on the opening stock" {
  tab = open_second_season()
  tab.click("Journal")
  tab.click("Change Jersey bulls: 4 on hand at opening")
  tab.type("Note", "Valued at $1,900 each")
  tab.click("Save")
  tab.click("Board")
  lose_a_bull_last_season(tab)
  tab.click("Carry forward again")
  tab.click("Journal")
  tab.click("Change Jersey bulls: 3 on hand at opening")
  expect tab.value("Note") == "Valued at $1,900 each"
}

fn expect_refused(tab: BrowserTab, reason: Str) {
  expect refusal(tab) == [reason] and tab.is_disabled("Record") and not tab.is_visible(adjust)
  tab.click("Cancel")
}

// What the CSV has below the table's last row.
fn end_of_csv(tab: BrowserTab) -> List<Text> {
  open_tally(tab)
  tab.click("Download CSV")
  tab.click("Board")
  text = (tab.downloads().last()?.text() else "").replace("\"", "")
  lines = text.lines()
  last_row =
    lines.find_where(line => line.starts_with("Counted less")) else panic("it has no table")
  lines[last_row + 1..].map(line => "{line}")
}

const carry_again =
  "The opening stock for 2026/27 is out of step, so carry forward again in that season."

const csv_warning = "Warning: the opening stock for 2026/27 is out of step with the season before. "
  + "Carry forward again before relying on these figures.,,,,,,"

test "a bull that died last season can't be sold, though the herd hasn't been carried again" {
  tab = open_second_season()
  lose_a_bull_last_season(tab)
  fill_move(tab, "Jersey bulls", "Sold", 4, "2026-07-01")
  expect_refused(
    tab,
    "That would leave Jersey bulls 1 head short on 1 Jul 2026, with 4 sold that day. {carry_again}",
  )
  record_move(tab, "Jersey bulls", "Sold", 3, "2026-07-01")
  show_season(tab, "2026/27", "2025/26")
  fill_move(tab, "Jersey bulls", "Sold", 1, "2026-05-02")
  expect_refused(
    tab,
    "That would leave Jersey bulls 1 head short on 1 Jul 2026, with 3 sold that day. "
      + "If that entry is wrong, change it in the journal for 2026/27 first.",
  )
  show_season(tab, "2025/26", "2026/27")
  tab.click("Carry forward again")
  expect closing_counts(tab)[4] == "0" and tab.texts(css("tbody.balance td"))[4] == "3"
}

fn open_third_season() -> BrowserTab {
  tab = open_second_season()
  carry_forward(tab, from: "2026/27", into: "2027/28")
  show_season(tab, "2027/28", "2026/27")
  lose_a_bull_last_season(tab)
  show_season(tab, "2026/27", "2027/28")
  tab
}

test "nor can it be sold two seasons on, and the refusal names the season that's out of step" {
  tab = open_third_season()
  fill_move(tab, "Jersey bulls", "Sold", 4, "2027-07-01")
  expect_refused(
    tab,
    "That would leave Jersey bulls 1 head short on 1 Jul 2027, with 4 sold that day. {carry_again}",
  )
  record_move(tab, "Jersey bulls", "Sold", 3, "2027-07-01")
  expect class_totals(tab)[4] == "1"
}

test "opening stock that's renamed can't be sold under its new name, but other groups can" {
  tab = open_second_season()
  tab.click("Journal")
  tab.click("Change Jersey bulls: 4 on hand at opening")
  tab.type("Group's name", "Old bulls")
  tab.click("Save")
  tab.click("Board")
  fill_move(tab, "Old bulls", "Sold", 1, "2026-07-01")
  expect_refused(
    tab,
    "That would leave Old bulls 1 head short on 1 Jul 2026, with 1 sold that day. {carry_again}",
  )
  record_move(tab, "Milkers", "Died", 1, "2026-07-01")
  expect class_totals(tab)[3] == "308"
}

test "a refusal says to carry forward again just if that group's opening stock is out of step" {
  tab = open_second_season()
  show_season(tab, "2026/27", "2025/26")
  tab.click("Journal")
  tab.click("Delete Milkers: 3 died")
  tab.click("Board")
  show_season(tab, "2025/26", "2026/27")
  fill_move(tab, "Milkers", "Sold", 227, "2026-07-01")
  expect_refused(
    tab,
    "That would leave Milkers 3 head short on 1 Jul 2026, with 227 sold that day. {carry_again}",
  )
  fill_move(tab, "Jersey bulls", "Sold", 5, "2026-07-01")
  expect_refused(
    tab,
    "That would leave Jersey bulls 1 head short on 1 Jul 2026, with 5 sold that day.",
  )
}

test "of two seasons that are out of step, the refusal names the one that's the reason" {
  tab = open_third_season()
  show_season(tab, "2027/28", "2026/27")
  record_move(tab, "Empties", "Died", 1, "2027-05-01")
  show_season(tab, "2026/27", "2027/28")
  (group, head, year) = each(("Jersey bulls", 4, "2026/27"), ("Empties", 9, "2027/28"))
  fill_move(tab, group, "Sold", head, "2027-07-01")
  expect refusal(tab)[0].ends_with(carry_again.replace("2026/27", year))
}

test "books that sold a dead bull still open, can't be made worse, and can be put right" {
  tab = open_with_a_dead_bull_sold()
  expect closing_counts(tab)[4] == "0"
  show_season(tab, "2026/27", "2025/26")
  expect closing_counts(tab)[4] == "3"
  tab.click("Board")
  fill_move(tab, "Jersey bulls", "Sold", 3, "2026-05-02")
  expect_refused(
    tab,
    "That would leave Jersey bulls 4 head short on 1 Jul 2026, with 4 sold that day. "
      + "If that entry is wrong, change it in the journal for 2026/27 first.",
  )
  show_season(tab, "2025/26", "2026/27")
  tab.click("Journal")
  tab.click("Change Jersey bulls: 4 sold")
  tab.type("How many", "3")
  tab.click("Save")
  tab.click("Carry forward again")
  expect closing_counts(tab)[4] == "0" and tab.count(css(".notice.warns")) == 0
}

test "the CSV ends with a warning just while its season, or one before it, is out of step" {
  tab = open_third_season()
  expect end_of_csv(tab) == [csv_warning]
  show_season(tab, "2027/28", "2025/26")
  expect end_of_csv(tab).is_empty()
  show_season(tab, "2025/26", "2026/27")
  expect end_of_csv(tab) == [csv_warning]
  tab.click("Carry forward again")
  expect end_of_csv(tab).is_empty()
  show_season(tab, "2026/27", "2027/28")
  expect end_of_csv(tab) == [csv_warning.replace("2026/27", "2027/28")]
  tab.click("Carry forward again")
  expect end_of_csv(tab).is_empty()
}

test "the CSV's warning names every season up to its own that's out of step" {
  tab = open_third_season()
  show_season(tab, "2027/28", "2026/27")
  record_move(tab, "Empties", "Died", 1, "2027-05-01")
  expect end_of_csv(tab) == [csv_warning]
  show_season(tab, "2026/27", "2027/28")
  expect end_of_csv(tab) == [csv_warning.replace("2026/27", "2026/27 and 2027/28")]
}

test "undoing “Carry forward again” leaves the season out of step, and redoing it doesn't" {
  notice = "This season's opening count of bulls isn't what 2025/26 closed with."
  tab = open_second_season()
  lose_a_bull_last_season(tab)
  tab.click("Carry forward again")
  tab.click("Undo")
  expect tab.is_visible(notice)
  if each(true, false) {
    fill_move(tab, "Jersey bulls", "Sold", 4, "2026-07-01")
    expect_refused(
      tab,
      "That would leave Jersey bulls 1 head short on 1 Jul 2026, with 4 sold that day. {carry_again}",
    )
  } else {
    tab.press("ctrl+shift+z")
    expect tab.count(css(".notice.warns")) == 0 and class_totals(tab)[4] == "3"
  }
}

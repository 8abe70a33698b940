// README.md's example and its advice, followed as they're written.
import test_tabs { BrowserTab, css, open_tab }
import ./helpers {
  class_totals, differences, open_second_season, open_tally, record_move, refusal, show_season,
}

with test_tabs

fn closing_row(tab: BrowserTab) -> List<Text> { tab.texts(css(".closing .balance td")) }

fn farmers_row(tab: BrowserTab) -> List<Text> { tab.texts(css(".counted .balance td")) }

test "the example puts the sample right, with the figures that it gives" {
  tab = open_tab("/")
  open_tally(tab)
  expect tab.is_visible("3 classes differ")
  expect closing_row(tab) == ["90", "78", "68", "309", "4", "549"]
  expect farmers_row(tab) == ["76", "92", "68", "296", "4", "536"]
  expect differences(tab) == ["−14", "+14", "0", "−13", "0", "−13"]

  tab.click("Record the move up")
  expect closing_row(tab)[..2] == ["76", "92"] and differences(tab)[..2] == ["0", "0"]

  tab.click("Add them to the count")
  expect farmers_row(tab)[3] == "308" and differences(tab)[3] == "−1"

  tab.click("Record as missing")
  tab.click("From Milkers (224)")
  expect tab.is_checked("Missing") and tab.value("How many") == "1"
  expect tab.value("Date") == "2026-05-31"
  tab.click("Record")
  expect tab.is_visible("Every animal is accounted for") and tab.is_visible("Agrees")
  expect closing_row(tab) == ["76", "92", "68", "308", "4", "548"]
  expect farmers_row(tab) == closing_row(tab)

  for _ in 0..3 { tab.click("Undo") }
  expect differences(tab) == ["−14", "+14", "0", "−13", "0", "−13"] and tab.is_disabled("Undo")
}

test "if the next season needs some of a due group, the others can move up from their card" {
  tab = open_second_season()
  record_move(tab, "Autumn born", "Died", 2, "2026-07-01")
  show_season(tab, "2026/27", "2025/26")
  tab.click("Yearly move up")
  expect tab.is_disabled("Move up 14 head") and refusal(tab)[0].contains("Autumn born 2 head short")
  tab.click("Cancel")
  record_move(tab, "Autumn born", "Move up to yearlings", 12, "2026-05-31")
  expect class_totals(tab)[..2] == ["78", "90"]
}

test "if the season is out of step, the yearly move up goes in once it's carried forward again" {
  tab = open_second_season()
  show_season(tab, "2026/27", "2025/26")
  record_move(tab, "Autumn born", "Died", 1, "2026-05-01")
  show_season(tab, "2025/26", "2026/27")
  tab.click("Yearly move up")
  expect tab.is_disabled("Move up 236 head") and refusal(tab)[0].contains("2026/27 is out of step")
  tab.click("Cancel")
  tab.click("Carry forward again")
  tab.click("Yearly move up")
  tab.click("Move up 235 head")
  expect class_totals(tab) == ["0", "89", "72", "377", "10"]
}

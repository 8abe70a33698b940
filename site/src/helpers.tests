import json
import test_tabs { BrowserTab, css }
import ./rules/farm { Farm }
import ./rules/sample { sample_farm }

pub fn saved_farm(tab: BrowserTab) -> Farm {
  json.decode<Farm>(tab.stored(:unsent, "farm") else return sample_farm())
}

pub fn card(name: Str) -> Text { css(".board .mob", showing: name) }

pub fn class_totals(tab: BrowserTab) -> List<Text> { tab.texts(css(".column h2 b")) }

// Fills in a card's form, and leaves it open.
pub fn fill_move(tab: BrowserTab, group: Str, choice: Str, head: Int, date: Str) {
  tab.press_in(card(group), "enter")
  tab.click(choice)
  tab.type("Date", date)
  tab.type("How many", "{head}")
}

pub fn record_move(tab: BrowserTab, group: Str, choice: Str, head: Int, date: Str) {
  fill_move(tab, group, choice, head, date)
  tab.click("Record")
}

pub fn open_tally(tab: BrowserTab) { tab.click(css("[role=tab]", showing: "Year-end tally")) }

pub fn differences(tab: BrowserTab) -> List<Text> { tab.texts(css(".statement tfoot td")) }

pub fn closing_counts(tab: BrowserTab) -> List<Text> {
  open_tally(tab)
  tab.texts(css(".closing .balance td"))[..5]
}

pub fn start_books(tab: BrowserTab, name: Str) {
  tab.click("Books")
  tab.click("Start new books")
  tab.type("Farm's name", name)
  tab.type("Opening on 1 June of", "2025")
  tab.click("Start")
}

pub fn open_backup(tab: BrowserTab, contents: [u8]) {
  tab.add_file("backup.json", "application/json", contents)
  tab.click("Books")
  tab.click("Open a backup")
  tab.drop_files(css(".drop-zone"), ["backup.json"])
}

pub const adjust = "Record and adjust later entries"

// The offer's list: each season's heading, and then its rows.
pub fn listed(tab: BrowserTab) -> List<Text> { tab.texts(css(".offer h3, .offer tbody tr")) }

import json
import test_tabs { BrowserTab, css, open_tab }
import ./rules/farm { Farm }

// Saves the farm as another tab would. Without `is_heard`, the news hasn't reached this tab yet.
pub fn store_farm(tab: BrowserTab, farm: Farm, is_heard: Bool = true) {
  tab.store(:unsent, "farm", json.encode(farm), is_heard: is_heard)
}

pub fn open_farm(farm: Farm) -> BrowserTab {
  tab = open_tab("/")
  store_farm(tab, farm)
  tab
}

// The sample isn't saved until it's changed, so this fails where `is_nothing_saved`.
pub fn saved_farm(tab: BrowserTab) -> Farm {
  json.decode<Farm>(tab.stored(:unsent, "farm") else panic("no farm is saved"))
}

pub fn is_nothing_saved(tab: BrowserTab) -> Bool { tab.stored(:unsent, "farm") is none }

pub fn card(name: Str) -> Text { css(".board .mob", showing: name) }

pub fn class_totals(tab: BrowserTab) -> List<Text> { tab.texts(css(".column h2 b")) }

// Fills in a card's form, and leaves it open.
pub fn fill_move(tab: BrowserTab, group: Str, choice: Str, head: Int, date: Str) {
  tab.press_in(card(group), "enter")
  tab.click(choice)
  tab.type("Date", date)
  tab.type("How many", "{head}")
}

pub fn record_move(tab: BrowserTab, group: Str, choice: Str, head: Int, date: Str) {
  fill_move(tab, group, choice, head, date)
  tab.click("Record")
}

pub fn add_animals(tab: BrowserTab, arrival: Str, name: Str, class: Str, head: Int, date: Str) {
  tab.click("Add animals")

  // The class can't be chosen for those that are born.
  tab.click("Bought")
  tab.type("Class", class)
  tab.click(css(".choices label", text: arrival))
  tab.type("Group's name", name)
  tab.type("How many", "{head}")
  tab.type("Date", date)
  tab.click("Record")
}

// What the open form says against its entry.
pub fn refusal(tab: BrowserTab) -> List<Text> { tab.texts(css("dialog [role=alert]")) }

// The labels of the open form's radio buttons that are on.
pub fn chosen(tab: BrowserTab) -> List<Text> { tab.texts(css(".choices label:has(:checked)")) }

pub fn open_tally(tab: BrowserTab) { tab.click(css("[role=tab]", showing: "Year-end tally")) }

// Opens the tally, and enters how many of the class were counted on the farm.
pub fn enter_count(tab: BrowserTab, class: Str, head: Int) {
  open_tally(tab)
  tab.type("{class} counted on the farm", "{head}")
  tab.press("enter")
}

pub fn differences(tab: BrowserTab) -> List<Text> { tab.texts(css(".statement tfoot td")) }

pub fn closing_counts(tab: BrowserTab) -> List<Text> {
  open_tally(tab)
  tab.texts(css(".closing .balance td"))[..5]
}

pub fn show_season(tab: BrowserTab, from: Str, to: Str) {
  tab.click("Season {from}")
  tab.click(to)
}

pub fn carry_forward(tab: BrowserTab, from: Str = "2025/26", into: Str = "2026/27") {
  tab.click("Season {from}")
  tab.click("Carry the herd into {into}")
}

pub fn open_second_season() -> BrowserTab {
  tab = open_tab("/")
  carry_forward(tab)
  tab
}

pub fn start_books(tab: BrowserTab, name: Str) {
  tab.click("Books")
  tab.click("Start new books")
  tab.type("Farm's name", name)
  tab.type("Opening on 1 June of", "2025")
  tab.click("Start")
}

pub fn open_backup(tab: BrowserTab, contents: [u8]) {
  tab.add_file("backup.json", "application/json", contents)
  tab.click("Books")
  tab.click("Open a backup")
  tab.drop_files(css(".drop-zone"), ["backup.json"])
}

pub const adjust = "Record and adjust later entries"

// The offer's list: each season's heading, and then its rows.
pub fn listed(tab: BrowserTab) -> List<Text> { tab.texts(css(".offer h3, .offer tbody tr")) }

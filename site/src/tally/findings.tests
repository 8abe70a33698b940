import json
import test_tabs { BrowserTab, css, in_row, open_tab }
import ../helpers {
  carry_forward, differences, enter_count, open_backup, open_farm, open_tally, record_move,
  show_season, start_books, store_farm,
}
import ../rules/farm { Farm }
import ../rules/fixtures { farm_of, season_with }
import ../rules/herd { Class, Group, Place }
import ../rules/moves { Head, Move }
import ../rules/sample { sample_farm }

with test_tabs

fn headlines(tab: BrowserTab) -> List<Text> { tab.texts(css(".finding h3")) }

test "the sample's three differences are explained and put right" {
  tab = open_tab("/")
  open_tally(tab)
  expect headlines(tab) == [
    "The 14 Autumn born may have been counted as yearlings",
    "The 12 Carryovers may have been left out of the count",
    "Cows: 1 short, still unexplained",
  ]
  tab.click("Record the move up")
  tab.click("Add them to the count")
  expect differences(tab) == ["0", "0", "0", "−1", "0", "−1"]
  expect not tab.is_visible("Every animal is accounted for")
  tab.click("Record as missing")
  tab.click("From Milkers (224)")
  expect tab.value("How many") == "1"

  // The number is the count's, so it stays if the cow turns out to have been sold.
  tab.click(css(".choices label", text: "Sold"))
  tab.click("Record")
  expect tab.is_visible("Every animal is accounted for") and tab.is_visible("Agrees")
  expect tab.texts(css(".closing .balance td")) == ["76", "92", "68", "308", "4", "548"]
}

test "if the books were right, the count is corrected and the books are left alone" {
  tab = open_tab("/")
  open_tally(tab)
  tab.click("Correct the count")
  expect tab.value("Calves counted on the farm") == "14"
  expect tab.value("Yearlings counted on the farm") == "6"
  expect tab.texts(css(".closing .balance td")) == ["90", "78", "68", "309", "4", "549"]
}

test "a suggestion never offers a second move up" {
  tab = open_tab("/")
  open_tally(tab)
  tab.click("Record the move up")
  enter_count(tab, "Older heifers", 0)
  enter_count(tab, "Cows", 377)
  expect headlines(tab) == ["The 68 Green tags may have been counted as cows"]
  expect tab.texts(css(".finding button")) == ["Correct the count", "Rule out"]
  expect tab.is_visible("2 classes differ")
}

test "ruling a group out brings up the next likeliest" {
  tab = open_tab("/")
  open_tally(tab)
  tab.click("Record the move up")
  enter_count(tab, "Older heifers", 77)
  enter_count(tab, "Cows", 300)
  expect headlines(tab) == ["The 9 Empties may have been counted as older heifers"]
  tab.click("Rule out")
  expect headlines(tab) == ["9 of the 64 Blue tags may have been counted as older heifers"]
  tab.click("Look again at what was ruled out")
  tab.click("Reclass them")
  expect tab.is_visible("Empties: 9 reclassed as older heifers.") and tab.is_visible("Agrees")
}

test "extra animals can be recorded as found, at the season's end" {
  tab = open_tab("/")
  tab.type("Board date", "2025-09-01")
  enter_count(tab, "Bulls", 6)
  expect headlines(tab).has("Bulls: 2 over, still unexplained")
  tab.click("Record as found")
  tab.type("Group's name", "Strays")
  tab.click("Record")
  expect tab.is_visible("Strays: 2 found on 31 May 2026.") and differences(tab)[4] == "0"
}

test "a fix is dated 31 May, and takes no more than its group has" {
  tab = open_tab("/")
  tab.type("Board date", "2025-09-01")
  open_tally(tab)
  tab.click("Record the move up")
  tab.click("Rule out")
  tab.click("Record as missing")
  tab.click("From Empties (9)")
  expect tab.value("How many") == "9"
  tab.click("Record")
  tab.click("Journal")
  expect tab.texts(css("tbody td:first-child"))[..3] == ["31 May 2026", "31 May 2026", "1 May 2026"]
}

// Books with 20 calves on the farm and some away, in either order. Other figures on the farm are 0.
fn open_two_mobs(grazing: Head, figures: List<(Class, Place, Int)>) -> BrowserTab {
  group = Group { name: "Home mob", class: :calves }
  home = Move { day: 0, head: 20, group, change: :arrive(:opening) }
  away = Move { ..home, head: grazing, group: Group { ..group, name: "Grazing mob", place: :away } }
  var season = season_with(if each(true, false) { [away, home] } else { [home, away] })
  for class in Class.all { season.count.set(class, :home, 0) }
  for (class, place, head) in figures { season.count.set(class, place, head) }
  tab = open_farm(farm_of([season]))
  open_tally(tab)
  tab
}

test "a mob that the grazier's count clears isn't named, and the other one is moved up" {
  tab = open_two_mobs(20, [(:calves, :away, 20), (:yearlings, :home, 20)])
  expect headlines(tab) == ["The 20 Home mob may have been counted as yearlings"]
  tab.click("Record the move up")
  expect tab.is_visible("Every animal is accounted for")
  expect tab.texts(css(".closing .aside td"))[..2] == ["20", "0"]
}

test "the grazing mob is named if it's the grazier who counted yearlings" {
  tab = open_two_mobs(20, [(:calves, :home, 20), (:calves, :away, 0), (:yearlings, :away, 20)])
  expect headlines(tab) == ["The 20 Grazing mob may have been counted as yearlings"]
}

test "part of a mob is named by place too, though the other mob is larger" {
  tab = open_two_mobs(60, [(:calves, :away, 60), (:calves, :home, 15), (:yearlings, :home, 5)])
  expect headlines(tab) == ["5 of the 20 Home mob may have been counted as yearlings"]
}

const autumn_born = "The 14 Autumn born may have been counted as yearlings"
const look_again = "Look again at what was ruled out"

fn rule_out_autumn_born(tab: BrowserTab) { tab.click(in_row(autumn_born, "Rule out")) }

fn is_ruled_out(tab: BrowserTab) -> Bool {
  open_tally(tab)
  expect tab.is_visible(look_again) != headlines(tab).has(autumn_born)
  tab.is_visible(look_again)
}

test "what's ruled out stays so on other screens, until she looks again" {
  tab = open_tab("/")
  open_tally(tab)
  rule_out_autumn_born(tab)
  tab.click("Journal")
  tab.click("Board")
  expect is_ruled_out(tab)
  tab.click(look_again)
  expect not is_ruled_out(tab)
}

test "what's ruled out in one season stays there when the herd is carried forward" {
  tab = open_tab("/")
  open_tally(tab)
  rule_out_autumn_born(tab)
  carry_forward(tab)
  expect not tab.is_visible(look_again)

  // The same group is suspected here, and looking again at it leaves last season's alone.
  enter_count(tab, "Calves", 76)
  enter_count(tab, "Yearlings", 92)
  expect not is_ruled_out(tab)
  rule_out_autumn_born(tab)
  tab.click(look_again)
  show_season(tab, "2026/27", "2025/26")
  expect is_ruled_out(tab)
}

table Event           | is_forgotten: Bool {
  entry               | false
  undo_and_redo       | false
  other_season        | false
  other_tabs_entry    | false
  other_tabs_season   | false
  new_books_canceled  | false
  backup_refused      | false
  reload              | true
  backup_of_same_farm | true
  new_books_undone    | true
  other_tabs_farm     | true
}

fn bring_about(tab: BrowserTab, event: Event) {
  match event {
    :entry => record_move(tab, "Milkers", "Died", 1, "2026-05-01")
    :undo_and_redo => {
      bring_about(tab, :entry)
      tab.click("Undo")
      tab.click("Redo")
    }
    :other_season => {
      carry_forward(tab)
      show_season(tab, "2026/27", "2025/26")
    }
    :other_tabs_entry => bring_about(open_tab("/"), :entry)
    :other_tabs_season => carry_forward(open_tab("/"))
    :new_books_canceled => {
      tab.click("Start your own farm")
      tab.click("Cancel")
    }
    :backup_refused => {
      open_backup(tab, "[]")
      tab.click("Cancel")
    }
    :reload => tab.reload()
    :backup_of_same_farm => open_backup(tab, json.encode(sample_farm()))
    :new_books_undone => {
      start_books(tab, "Tōtara Flats")
      tab.click("Undo")
    }
    :other_tabs_farm => store_farm(tab, Farm { ..sample_farm(), name: "Rimu Downs" })
  }
}

test "what's ruled out is never saved, and is forgotten just on a reload or with other books" {
  set_time_limit(120s)
  event = each(Event.all)
  tab = open_tab("/")
  open_tally(tab)
  rule_out_autumn_born(tab)
  expect tab.stored_keys(:unsent).is_empty() and tab.is_disabled("Undo")
  tab.click("Board")
  bring_about(tab, event)
  expect is_ruled_out(tab) != event.is_forgotten
}

test "what's ruled out in a backup isn't kept for the books that Undo or Redo puts in its place" {
  set_time_limit(120s)
  tab = open_tab("/")
  bring_about(tab, :entry)
  bring_about(tab, :backup_of_same_farm)
  open_tally(tab)
  for button in ["Undo", "Redo"] {
    rule_out_autumn_born(tab)
    tab.click(button)
    expect not is_ruled_out(tab)
  }
}

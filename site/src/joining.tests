import json
import test_tabs { BrowserTab, css, open_tab }
import ./helpers {
  add_animals, adjust, card, carry_forward, chosen, closing_counts, fill_move, is_nothing_saved,
  listed, open_backup, open_farm, open_tally, record_move, refusal, saved_farm, start_books,
  store_farm,
}
import ./rules/fixtures { farm_with, stock }
import ./rules/herd { Group }
import ./rules/moves { Move }
import ./rules/sample { sample_farm }
import ./rules/season { Season }

with test_tabs

const join = "Join another mob"

fn mob(name: Str) -> Text { css(".mobs label", showing: name) }

fn mobs(tab: BrowserTab) -> List<Text> { tab.texts(css(".mobs label")) }

fn cards_at_home(tab: BrowserTab, class: Str) -> List<Text> {
  tab.texts(css(".of-{class} .at-home .mob-title"))
}

fn open_join(tab: BrowserTab, group: Str, date: Str) {
  tab.type("Board date", date)
  tab.press_in(card(group), "enter")
  tab.click(join)
}

fn record_join(tab: BrowserTab, group: Str, other: Str, date: Str) {
  open_join(tab, group, date)
  tab.click(mob(other))
  tab.click("Record")
}

fn year_end_table(tab: BrowserTab) -> List<Text> {
  open_tally(tab)
  rows = tab.texts(css(".statement tr"))
  tab.click("Board")
  rows
}

test "the empties join the milkers as one entry, which leaves the year-end table as it was" {
  tab = open_tab("/")
  before = year_end_table(tab)
  open_join(tab, "Empties", "2026-05-31")
  expect mobs(tab) == ["Milkers 224", "Blue tags 64 Moved up"] and tab.is_disabled("Record")
  tab.click(mob("Milkers"))
  expect tab.value("How many") == "9"
  tab.click("Record")
  expect tab.is_visible("Empties: 9 joined Milkers on 31 May 2026.")
  expect cards_at_home(tab, "cows") == ["Milkers 233", "Blue tags 64"]
  expect tab.is_visible("549 head owned, 160 of them away") and year_end_table(tab) == before
  tab.type("Board date", "2026-05-30")
  expect cards_at_home(tab, "cows") == ["Milkers 224", "Blue tags 64", "Empties 9"]
  tab.click("Journal")
  expect tab.texts(css("tbody tr", showing: "joined Milkers"))
    == ["31 May 2026 Empties Cows 9 joined Milkers"]
  tab.click("Undo")
  expect saved_farm(tab) == sample_farm() and tab.is_disabled("Undo")
}

test "a join that leaves a later sale short is refused, with no offer" {
  tab = open_tab("/")
  open_join(tab, "Empties", "2026-03-01")
  tab.click(mob("Milkers"))
  expect tab.value("How many") == "38" and tab.is_disabled("Record") and not tab.is_visible(adjust)
  expect refusal(tab) == [
    "That would leave Empties 29 head short on 18 Mar 2026, with 29 sold that day. "
      + "If that entry is wrong, change it in the journal first.",
  ]
  tab.type("How many", "9")
  tab.click("Record")
  tab.type("Board date", "2026-05-31")
  expect cards_at_home(tab, "cows") == ["Milkers 233", "Blue tags 64"]
}

test "a late docket adjusts a join" {
  tab = open_tab("/")
  record_join(tab, "Empties", "Milkers", "2026-05-31")
  tab.type("Board date", "2026-04-01")
  fill_move(tab, "Empties", "Died", 2, "2026-04-01")
  expect listed(tab)
    == ["Season 2025/26", "31 May 2026 Empties Cows, on the farm joined Milkers 9 7"]
  expect refusal(tab)
    == ["That would leave Empties 2 head short on 31 May 2026, with 9 joined Milkers that day."]
  tab.click(adjust)
  tab.type("Board date", "2026-05-31")
  expect cards_at_home(tab, "cows") == ["Milkers 231", "Blue tags 64"]
  expect closing_counts(tab) == ["90", "78", "68", "307", "4"]
}

test "the form says if there's no card to join, and records nothing" {
  tab = open_tab("/")
  open_join(tab, each("Keeper bulls", "Jersey bulls"), "2025-06-10")
  expect tab.is_visible(
    "There's no card to join. No other of this class, sex and place has animals on 10 Jun 2025."
  )
  tab.press_in("How many", "enter")
  expect mobs(tab).is_empty() and tab.is_disabled("Record") and is_nothing_saved(tab)
}

test "the list follows the date, and a card that has dropped out of it can't be joined" {
  tab = open_tab("/")
  open_join(tab, "Blue tags", "2026-05-31")
  tab.click(mob("Empties"))
  tab.type("Date", "2026-03-01")
  expect mobs(tab) == ["Milkers 245", "Empties 38"] and not tab.is_disabled("Record")
  tab.type("Date", "2026-01-01")
  expect mobs(tab) == ["Milkers 283"] and tab.is_disabled("Record")
}

test "a join that a sale rests on can't be deleted, and the next season opens with one mob" {
  tab = open_tab("/")
  start_books(tab, "Rimu Downs")
  for (name, head) in [("Early", "20"), ("Late", "15")] {
    tab.click("Add animals")
    tab.type("Group's name", name)
    tab.type("Class", "Calves")
    tab.type("How many", head)
    tab.click("Record")
  }

  record_join(tab, "Late", "Early", "2025-07-01")
  record_move(tab, "Early", "Sold", 30, "2025-08-01")
  before = saved_farm(tab)
  tab.click("Journal")
  tab.click("Delete Late: 15 joined Early")
  expect tab.is_visible(
    "That would leave Early 10 head short on 1 Aug 2025, with 30 sold that day."
  )
  expect saved_farm(tab) == before
  tab.click("Board")
  carry_forward(tab)
  expect tab.texts(css(".board .mob-title")) == ["Early 5"]
}

test "a join comes back from a reload or a backup, and can then be changed and deleted" {
  set_time_limit(120s)
  var tab = open_tab("/")
  record_join(tab, "Empties", "Milkers", "2026-05-31")
  if each(true, false) {
    tab.reload()
  } else {
    backup = json.encode(saved_farm(tab))
    tab = open_tab("/", browser: "other")
    open_backup(tab, backup)
  }

  tab.click("Journal")
  tab.click("Change Empties: 9 joined Milkers")
  expect chosen(tab) == [join, "Milkers 233"]
  tab.click(mob("Blue tags"))
  tab.type("How many", "4")
  tab.click("Save")
  tab.click("Board")
  expect cards_at_home(tab, "cows") == ["Milkers 224", "Blue tags 68", "Empties 5"]
  tab.click("Journal")
  tab.click("Delete Empties: 4 joined Blue tags")
  expect saved_farm(tab) == sample_farm()
}

test "a join can be changed though its card was sold that day" {
  tab = open_tab("/")
  record_join(tab, "Empties", "Milkers", "2026-05-31")
  record_move(tab, "Milkers", "Sold", 233, "2026-05-31")
  tab.click("Journal")
  tab.click("Change Empties: 9 joined Milkers")
  expect mobs(tab) == ["Blue tags 64 Moved up", "Milkers 0"]
  tab.type("Note", "For the truck")
  tab.click("Save")
  expect tab.is_visible("For the truck")
}

test "two tabs can't both join the same animals" {
  (tab, other) = (open_tab("/"), open_tab("/", browser: "other"))
  open_join(tab, "Empties", "2026-05-31")
  tab.click(mob("Milkers"))
  record_join(other, "Empties", "Blue tags", "2026-05-31")
  store_farm(tab, saved_farm(other), is_heard: false)
  tab.click("Record")
  expect saved_farm(tab) == saved_farm(other)
  expect tab.has_text(css(".toast"), "That would leave Empties 9 head short on 31 May 2026")
}

test "the form says when a join changes whether the animals move up" {
  tab = open_tab("/")
  (group, other, caution) = each(
    ("Red tags", "Autumn born", "they'll be due to move up this season."),
    ("Autumn born", "Red tags", "they'll be left out of “Yearly move up”."),
  )
  open_join(tab, group, "2025-10-01")
  tab.click(mob(other))
  expect tab.is_visible("As part of {other}, {caution}")
}

test "yearlings that have moved up can't join those that haven't, and the other way round warns" {
  tab = open_tab("/")
  tab.type("Board date", "2025-06-10")
  record_move(tab, "Autumn born", "Move up to yearlings", 14, "2025-06-10")
  record_move(tab, "Autumn born", "Send to grazing", 14, "2025-06-10")
  open_join(tab, "Autumn born", "2025-06-20")
  tab.click(mob("Green tags"))
  expect tab.is_disabled("Record")
    and refusal(tab) == [
      "Autumn born can't join Green tags, which can still move up. "
        + "They have already moved up this season, and an animal only moves up once a year.",
    ]
  tab.click("Cancel")
  open_join(tab, "Green tags", "2025-06-20")
  tab.click(mob("Autumn born"))
  expect tab.is_visible("As part of Autumn born, they won't be able to move up this season.")
}

// Thirty of the milkers are reclassed once the first calvers are among them.
fn open_with_reclassed_milkers() -> BrowserTab {
  tab = open_tab("/")
  record_join(tab, "Blue tags", "Milkers", "2025-08-01")
  expect cards_at_home(tab, "cows") == ["Milkers 350"]
  fill_move(tab, "Milkers", "Reclass as older heifers", 30, "2026-05-20")
  expect tab.has_text(css("dialog"), "so they won't be able to move up this season.")
  tab.click("Record")
  tab
}

const reclassed = css(".of-heifers .mob", showing: "Milkers")

test "first calvers join the milkers, and none that are then reclassed move up until next season" {
  tab = open_with_reclassed_milkers()
  expect tab.texts(reclassed) == ["Milkers 30"]
  tab.press_in(reclassed, "enter")
  tab.click("Move up to cows")
  expect tab.is_disabled("Record")
    and refusal(tab) == [
      "After a join, Milkers may include animals that have already moved up or were found this "
        + "season. So the books can't have 30 moved up to cows on 20 May 2026.",
    ]
  tab.click("Cancel")
  tab.click("Yearly move up")
  expect tab.texts(css(".due-groups label")) == ["Autumn born: 14 from calves to yearlings"]
  tab.click("Cancel")
  carry_forward(tab)
  expect tab.texts(reclassed) == ["Milkers 30 Due to move up"]
}

test "no suggestion moves up a card that may have first calvers in it" {
  tab = open_with_reclassed_milkers()
  open_tally(tab)
  finding = css(".finding", showing: "The 30 Milkers may have been counted as cows")
  expect tab.texts(finding) == [
    "The 30 Milkers may have been counted as cows The books have them as older heifers. "
      + "Only the numbers point to this group. Correct the count Rule out",
  ]
}

// Two milkers are reclassed on 10 Aug, once first calvers are among them, so their card is held
// back.
fn open_with_a_held_back_card(more: List<Move> = []) -> BrowserTab {
  milkers = Group { name: "Milkers", class: :cows }
  blues = Group { name: "Blue tags", class: :heifers }
  calvers = Group { ..blues, class: :cows, standing: :moved_up }
  bought = Group { name: "Bought in", class: :heifers, standing: :new }
  moves: List<Move> = [
    Move { day: 0, head: 200, group: milkers, change: :arrive(:opening) },
    Move { day: 0, head: 40, group: blues, change: :arrive(:opening) },
    Move {
      day: 0,
      head: 10,
      group: Group { ..blues, name: "Late calvers" },
      change: :arrive(:opening),
    },
    Move { day: 49, head: 40, group: blues, change: :move_up(:cows) },
    Move { day: 61, head: 40, group: calvers, change: :join("Milkers", :carried_in) },
    Move { day: 70, head: 2, group: milkers, change: :move_back(:heifers) },
    Move { day: 72, head: 5, group: bought, change: :arrive(:bought) },
  ]
  open_farm(farm_with(moves + more))
}

fn cautions(tab: BrowserTab) -> List<Text> { tab.texts(css("dialog p", showing: "As part of")) }

const no_move_up = "As part of Milkers, they won't be able to move up this season."

test "the form says that animals won't move up if they join a card that's held back" {
  tab = open_with_a_held_back_card()
  (group, joined) = each(("Late calvers", "Milkers 12"), ("Bought in", "Milkers 7"))
  open_join(tab, group, "2025-08-15")
  tab.click(mob("Milkers"))
  expect cautions(tab) == [no_move_up]
  tab.click("Record")
  expect tab.texts(reclassed) == [joined]
}

test "bought heifers that join a card that's due are said to be due, and then are" {
  tab = open_with_a_held_back_card()
  open_join(tab, "Bought in", "2025-08-15")
  tab.click(mob("Late calvers"))
  expect cautions(tab) == ["As part of Late calvers, they'll be due to move up this season."]
  tab.click("Record")
  expect tab.texts(card("Late calvers")) == ["Late calvers 15 Due to move up"]
}

test "a split that puts animals on a held-back card says so too, and one that doesn't is silent" {
  tab = open_with_a_held_back_card()
  fill_move(tab, "Late calvers", "Split", 4, "2025-08-15")
  tab.type("Name for those split off", "Lights")
  expect cautions(tab).is_empty()
  tab.type("Name for those split off", "Milkers")
  tab.type("How many", "")
  expect cautions(tab) == [no_move_up]
}

test "a backdated join says from when its card will be held back" {
  group = Group { name: "Milkers", class: :heifers }
  tab = open_with_a_held_back_card(more: [
    Move { day: 0, head: 3, group, change: :arrive(:opening) },
  ])
  open_join(tab, "Late calvers", "2025-08-09")
  tab.click(mob("Milkers"))
  expect cautions(tab) == ["As part of Milkers, they won't be able to move up from 10 Aug 2025 on."]
}

test "a held-back card's join is refused as before, and isn't said to make it due" {
  tab = open_with_a_held_back_card()
  tab.type("Board date", "2025-08-15")
  tab.press_in(reclassed, "enter")
  tab.click(join)
  tab.click(mob(each("Late calvers", "Bought in")))
  expect cautions(tab).is_empty() and tab.is_disabled("Record")
  expect refusal(tab)[0].starts_with("After a join, Milkers may include animals")
}

test "a shift that puts a due mob on a held-back card says so, and they're then not due" {
  milkers = Group { name: "Milkers", class: :cows }
  tab = open_farm(farm_with([
    stock(200, milkers),
    stock(40, Group { name: "Blue tags", class: :heifers }),
    stock(6, Group { ..milkers, class: :heifers, place: :away }),
  ]))
  record_move(tab, "Blue tags", "Move up to cows", 40, "2025-07-20")
  record_join(tab, "Blue tags", "Milkers", "2025-08-01")
  record_move(tab, "240", "Reclass as older heifers", 2, "2025-08-10")
  tab.type("Board date", "2025-08-15")
  expect tab.texts(reclassed) == ["Milkers 2", "Milkers 6 Due to move up"]
  fill_move(tab, "Due to move up", "Bring home", 6, "2025-08-15")
  expect cautions(tab) == [no_move_up]
  tab.click("Record")
  expect tab.texts(css(".of-heifers .mob")) == ["Milkers 8"]
}

test "a found calf can't join calves that can move up, and those that join it are warned" {
  tab = open_tab("/")
  add_animals(tab, "Found", "Stray", "Calves", 1, "2025-10-01")
  open_join(tab, "Stray", "2025-10-01")
  tab.click(mob("Red tags"))
  expect tab.is_disabled("Record")
    and refusal(tab) == [
      "Stray can't join Red tags, which can still move up. "
        + "They were found this season, so they don't move up until the next.",
    ]
  tab.click("Cancel")
  open_join(tab, "Autumn born", "2025-10-01")
  expect mobs(tab) == ["Red tags 76 New this season", "Stray 1 Found this season"]
  tab.click(mob("Stray"))
  expect cautions(tab) == ["As part of Stray, they won't be able to move up this season."]
}

import test_tabs { BrowserTab, css, open_tab }
import ./helpers {
  carry_forward, class_totals, fill_move, open_farm, open_tally, record_move, saved_farm,
  store_farm,
}
import ./rules/herd { Group }
import ./rules/moves { Move }
import ./rules/statement { figure }

with test_tabs

test "Undo and Redo say what they did" {
  tab = open_tab("/")
  record_move(tab, "Milkers", "Sold", 10, "2026-05-31")
  record_move(tab, "Jersey bulls", "Died", 1, "2026-05-31")
  tab.click("Undo")
  tab.press("ctrl+z")
  expect tab.is_visible("Undone. Milkers: 10 sold on 31 May 2026.")
  expect class_totals(tab) == ["90", "78", "68", "309", "4"]
  tab.click("Redo")
  expect tab.is_visible("Redone. Milkers: 10 sold on 31 May 2026.")
  tab.reload()
  expect class_totals(tab) == ["90", "78", "68", "299", "4"]
}

test "two tabs can't both move the same animals up, or undo each other's work" {
  (first, second) = (open_tab("/"), open_tab("/"))
  record_move(first, "Milkers", "Sold", 10, "2026-05-31")
  fill_move(first, "Autumn born", "Move up to yearlings", 14, "2026-05-31")
  record_move(second, "Autumn born", "Move up to yearlings", 14, "2026-05-31")
  expect first.is_disabled("Record")
  first.click("Cancel")
  expect first.is_disabled("Undo")
  expect class_totals(first) == ["76", "92", "68", "299", "4"]
}

test "Undo doesn't erase a save that this tab hasn't heard of yet" {
  tab = open_tab("/")
  record_move(tab, "Milkers", "Sold", 10, "2026-05-31")
  newer = (tab.stored(:unsent, "farm") else "").replace(`"head":10,`, `"head":11,`)
  tab.store(:unsent, "farm", newer, is_heard: false)
  tab.click("Undo")
  expect class_totals(tab)[3] == "298"
}

test "an entry that couldn't be saved isn't announced as if it had been" {
  tab = open_tab("/")
  tab.set_storage_full(true)
  record_move(tab, "Milkers", "Sold", 10, "2026-05-31")
  expect not tab.is_visible("Milkers: 10 sold on 31 May 2026.")
  expect tab.has_text(css("body"), "Your changes couldn't be saved on this device.")
}

// Another tab carries the herd forward, and this one hasn't been told.
fn open_next_season_unheard(tab: BrowserTab) {
  var newer = sample_farm()
  newer.add_season()
  store_farm(tab, newer, is_heard: false)
}

test "an entry stays in its season if another tab has just opened the next" {
  tab = open_tab("/")
  fill_move(tab, "Milkers", "Sold", 10, "2026-05-10")
  open_next_season_unheard(tab)
  tab.click("Record")
  expect saved_farm(tab).seasons.map(it => it.ledger.moves.count(move => move.head == 10)) == [1, 0]
  expect tab.is_visible("Season 2025/26") and class_totals(tab)[3] == "299"
}

test "a count stays in its season if another tab has just opened the next" {
  tab = open_tab("/")
  open_tally(tab)
  tab.type("Bulls counted on the farm", "9")
  open_next_season_unheard(tab)
  tab.press("enter")
  expect saved_farm(tab).seasons.map(it => it.count.total(:bulls)) == [some(9), none]
  expect saved_farm(tab).seasons[0].count.total(:cows) == 296
}

test "two tabs that both carry the herd forward open one season between them" {
  tab = open_tab("/")
  tab.click("Season 2025/26")
  open_next_season_unheard(tab)
  tab.click("Carry the herd into 2026/27")
  expect saved_farm(tab).seasons.size == 2 and tab.is_visible("Season 2026/27")
}

test "an entry is refused if another tab has just started books for another year" {
  tab = open_tab("/")
  fill_move(tab, "Milkers", "Sold", 10, "2026-05-10")
  var other = sample_farm()
  other.seasons[0].calendar = Calendar { year: 2030 }
  store_farm(tab, other, is_heard: false)
  tab.click("Record")
  expect saved_farm(tab) == other
  expect tab.has_text(
    css(".toasts"),
    "Another tab has replaced the books that you were working on.",
  )
}

test "an entry that another tab has deleted can't be changed" {
  (tab, other) = (open_tab("/"), open_tab("/"))
  tab.click("Journal")
  tab.click("Change Milkers: 21 sold")
  other.click("Journal")
  other.click("Delete Milkers: 21 sold")
  expect tab.is_visible("That entry is no longer in the books.") and tab.is_disabled("Save")
}

test "an open form stays in its season when another tab opens the next" {
  (tab, other) = (open_tab("/"), open_tab("/"))
  tab.click("Journal")
  tab.click("Change Jersey bulls: 4 on hand at opening")
  tab.type("How many", "5")
  carry_forward(other)
  tab.click("Save")
  expect saved_farm(tab).seasons.map(it => figure(it.ledger, :opening, :bulls)) == [5, 4]
}

test "an open form doesn't put its animals on a farm that another tab has started" {
  (tab, other) = (open_tab("/"), open_tab("/"))
  tab.click("Add animals")
  tab.type("Group's name", "Pink tags")
  tab.type("How many", "12")
  other.click("Start your own farm")
  other.type("Farm's name", "Rimu Downs")
  other.type("Opening on 1 June of", "2025")
  other.click("Start")
  expect not tab.is_visible("Record") and saved_farm(tab).latest().ledger.moves.is_empty()
  expect tab.has_text(
    css(".toasts"),
    "Another tab has replaced the books that you were working on.",
  )
}

type Work = opening_stock | sale | change | yearly_move_up | deletion | count | next_season

// Does all but the last step, and returns the button that finishes it, or none for Enter.
fn begin(tab: BrowserTab, work: Work) -> Text? {
  match work {
    :opening_stock => {
      tab.click("Add animals")
      tab.click("Opening stock")
      tab.type("Group's name", "House cows")
      tab.type("How many", "2")
      "Record"
    }
    :sale => {
      fill_move(tab, "Milkers", "Sold", 10, "2026-05-10")
      "Record"
    }
    :change => {
      tab.click("Journal")
      tab.click("Change Jersey bulls: 4 on hand at opening")
      tab.type("How many", "5")
      "Save"
    }
    :yearly_move_up => {
      tab.click("Yearly move up")
      "Move up 14 head"
    }
    :deletion => {
      tab.click("Journal")
      "Delete Milkers: 21 sold"
    }
    :count => {
      open_tally(tab)
      tab.type("Bulls counted on the farm", "9")
      none
    }
    :next_season => {
      tab.click("Season 2025/26")
      "Carry the herd into 2026/27"
    }
  }
}

fn finish(tab: BrowserTab, button: Text?) {
  if button is some(label) { tab.click(label) } else { tab.press("enter") }
}

test "any work goes in the season that it began in, though another tab opens the next" {
  set_time_limit(120s)
  work = each(Work.opening_stock, :sale, :change, :yearly_move_up, :deletion, :count)
  (tab, alone) = (open_tab("/"), open_tab("/", browser: "alone"))
  finish(alone, begin(alone, work))
  button = begin(tab, work)
  var newer = sample_farm()
  newer.add_season()
  store_farm(tab, newer, is_heard: each(true, false))
  finish(tab, button)
  expect saved_farm(tab).seasons == [saved_farm(alone).seasons[0], newer.seasons[1]]
}

fn other_books(is_renamed: Bool) -> Farm {
  var other = sample_farm()
  if is_renamed {
    other.name = "Rimu Downs"
  } else {
    other.seasons[0].calendar = Calendar { year: 2030 }
  }

  other
}

test "no work goes in another farm's or year's books that have taken the place of its own" {
  set_time_limit(120s)
  tab = open_tab("/")
  button = begin(tab, each(Work.all))
  other = other_books(each(true, false))
  store_farm(tab, other, is_heard: false)
  finish(tab, button)
  expect saved_farm(tab) == other and tab.count(css("dialog")) == 0
  expect tab.texts(css(".toast"))
    == ["Another tab has replaced the books that you were working on. ×"]
}

test "correcting the count doesn't erase a figure that another tab has just saved" {
  tab = open_tab("/")
  open_tally(tab)
  var newer = sample_farm()
  newer.seasons[0].count.set(:bulls, :home, 9)
  store_farm(tab, newer, is_heard: false)
  tab.click("Correct the count")
  expect saved_farm(tab) == newer

  // The suggestion has now been worked out from the new figures.
  tab.click("Correct the count")
  expect Class.all.map(class => saved_farm(tab).latest().count.total(class) else 0)
    == [90, 78, 68, 296, 9]
}

// Last season has lost a bull since it was carried forward. This one's count has 3 calves as
// yearlings, and leaves out the Carryovers.
fn farm_with_every_offer() -> Farm {
  var newer = sample_farm()
  newer.add_season()
  bulls = Group { name: "Jersey bulls", class: :bulls, sex: :male }
  newer.seasons[0].apply(:record([Move { day: 300, head: 1, group: bulls, change: :leave(:died) }]))
  for class in Class.all {
    newer.seasons[1].count.set(class, :home, [87, 81, 68, 297, 4][Int(class)])
  }

  newer
}

test "no button makes an edit that was worked out from books that have since changed" {
  set_time_limit(120s)
  button =
    each("Record the move up", "Correct the count", "Add them to the count", "Carry forward again")
  var newer = farm_with_every_offer()
  tab = open_farm(newer)
  tab.reload()
  open_tally(tab)

  // Another tab changes the entries or the count, of this season or the last.
  edit changed = newer.seasons[each(0, 1)]
  if each(true, false) {
    changed.count.set(:bulls, :home, 9)
  } else {
    milkers = Group { name: "Milkers", class: :cows }
    changed.apply(:record([Move { day: 300, head: 1, group: milkers, change: :leave(:died) }]))
  }

  store_farm(tab, newer, is_heard: false)
  tab.click(button)
  expect saved_farm(tab) == newer
  expect tab.is_visible(
    "Another tab has just changed the books, so this wasn't done. Have another look."
  )
}

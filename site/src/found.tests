// Found animals don't move up in the season in which they're found.
import test_tabs { BrowserTab, css, open_tab }
import ./helpers {
  add_animals, card, carry_forward, closing_counts, enter_count, fill_move, open_backup,
  record_move, start_books,
}

with test_tabs

fn add_yearlings(tab: BrowserTab, arrival: Str, name: Str, head: Int) {
  add_animals(tab, arrival, name, "Yearlings", head, "2025-10-01")
}

fn offers_move_up(tab: BrowserTab, target: Str) -> Bool {
  tab.press_in(target, "enter")
  is_offered = tab.texts(css(".choices label")).any(it => it.starts_with("Move up"))
  tab.click("Cancel")
  is_offered
}

fn expect_no_move_up(tab: BrowserTab, name: Str) {
  expect not offers_move_up(tab, card(name)) and not tab.has_text(card(name), "Moved up")
  tab.drag(card(name), css(".of-heifers .at-home"))
  expect tab.count(css("dialog")) == 0
  expect tab.is_visible("{name} were found this season, so they don't move up until the next.")
}

test "a yearling that goes missing and is found doesn't move up again until next season" {
  set_time_limit(120s)
  tab = open_tab("/")
  tab.resize(1400, 1300)
  record_move(tab, "Yellow tags", "Missing", 1, "2025-09-10")
  add_yearlings(tab, "Found", "Back again", 1)
  expect_no_move_up(tab, "Back again")
  record_move(tab, "Back again", "Send to grazing", 1, "2025-10-02")
  fill_move(tab, "Back again", "Split", 1, "2025-10-03")
  tab.type("Name for those split off", "Wanderer")
  tab.click("Record")
  expect_no_move_up(tab, "Wanderer")
  expect closing_counts(tab) == ["90", "78", "68", "309", "4"]

  tab.click("Board")
  carry_forward(tab)
  tab.click("Yearly move up")
  tab.click("Move up 236 head")
  expect tab.texts(css(".of-heifers .at-away .mob-title")) == ["Yellow tags 71", "Wanderer 1"]
}

test "bought animals can move up though they share a name with found ones, which can't" {
  tab = open_tab("/")
  start_books(tab, "Rimu Downs")
  add_yearlings(tab, "Bought", "Strays", 3)
  add_yearlings(tab, "Found", "Strays", 2)
  expect tab.texts(css(".board .mob")) == ["Strays 3 New this season", "Strays 2 Found this season"]
  record_move(tab, "New this season", "Move up to older heifers", 3, "2025-11-01")
  expect not offers_move_up(tab, card("Found this season"))
  expect closing_counts(tab) == ["0", "2", "3", "0", "0"]
}

test "no suggestion moves found animals up, or says that the books did" {
  tab = open_tab("/")
  start_books(tab, "Rimu Downs")
  add_yearlings(tab, "Found", "Strays", 5)
  (class, noun, buttons) = each(
    ("Older heifers", "older heifers", "Correct the count, Rule out"),
    ("Calves", "calves", "Reclass them, Correct the count, Rule out"),
  )
  for title in ["Calves", "Yearlings", "Older heifers", "Cows", "Bulls"] {
    enter_count(tab, title, if title == class { 5 } else { 0 })
  }

  expect tab.texts(css(".finding h3, .finding p")) == [
    "The 5 Strays may have been counted as {noun}",
    "The books have them as yearlings. Only the numbers point to this group.",
  ]
  expect tab.texts(css(".finding button")).join(", ") == buttons
}

// The page saved this while found animals could still move up. Ten calves move up and one goes
// missing. Then one is found as a yearling, and moves up.
const older_books = concat([
  `{"name":"Rimu Downs","seasons":[{"stet_version":2,"calendar":{"year":2025},"ledger":[`,
  `{"day":0,"head":10,"group":{"name":"Reds","class":"calves","sex":"female","place":"home",`,
  `"standing":"carried_in"},"change":{"arrive":"opening"},"note":""},`,
  `{"day":30,"head":10,"group":{"name":"Reds","class":"calves","sex":"female","place":"home",`,
  `"standing":"carried_in"},"change":{"move_up":"yearlings"},"note":""},`,
  `{"day":101,"head":1,"group":{"name":"Reds","class":"yearlings","sex":"female","place":"home",`,
  `"standing":"moved_up"},"change":{"leave":"missing"},"note":""},`,
  `{"day":122,"head":1,"group":{"name":"Stray","class":"yearlings","sex":"female","place":"home",`,
  `"standing":"new"},"change":{"arrive":"found"},"note":""},`,
  `{"day":153,"head":1,"group":{"name":"Stray","class":"yearlings","sex":"female","place":"home",`,
  `"standing":"new"},"change":{"move_up":"heifers"},"note":""}],`,
  `"count":{"home":[],"away":[]}}],"is_sample":false}`,
]).utf8_lossy()

test "books in which a found animal has already moved up still open, with the same figures" {
  tab = open_tab("/")
  if each(true, false) {
    tab.store(:unsent, "farm", older_books)
    tab.reload()
  } else {
    open_backup(tab, older_books)
  }

  expect closing_counts(tab) == ["0", "9", "1", "0", "0"]
  tab.click("Journal")
  expect tab.count(css(".entry-actions")) == 5 and tab.stored(:unsent, "farm") == older_books
}

const advice =
  "Found animals don't move up this season, so enter them in the class that they'll end it in."

test "the form says which class to enter found animals in" {
  tab = open_tab("/")
  tab.click("Add animals")
  expect not tab.has_text(css("dialog"), advice)
  tab.click("Found")
  expect tab.has_text(css("dialog"), advice)
}

test "an entry that's changed to found comes under the rule, and one changed back doesn't" {
  tab = open_tab("/")
  add_yearlings(tab, "Bought", "Strays", 2)
  for (from, to, can_move_up) in [("bought", "Found", false), ("found", "Bought", true)] {
    tab.click("Journal")
    tab.click("Change Strays: 2 {from}")
    tab.click(css(".choices label", text: to))
    tab.click("Save")
    tab.click("Board")
    expect offers_move_up(tab, card("Strays")) == can_move_up
  }
}

test "a find in older books can still be changed, and a new one of that name is kept apart" {
  tab = open_tab("/")
  tab.store(:unsent, "farm", older_books)
  tab.click("Journal")
  tab.click("Change Stray: 1 found")
  expect not tab.has_text(css("dialog"), advice)
  tab.type("Note", "On the road")
  tab.click("Save")
  expect tab.is_visible("On the road")
  tab.click("Board")
  add_yearlings(tab, "Found", "Stray", 1)
  expect not offers_move_up(tab, card("Found this season"))
  tab.reload()
  expect closing_counts(tab) == ["0", "10", "1", "0", "0"]
}

import test_tabs { BoundingBox, BrowserTab, css, open_tab, wait }
import ./helpers {
  adjust, closing_counts, fill_move, is_nothing_saved, listed, open_farm, open_second_season,
  open_tally, record_move, refusal, saved_farm, show_season, start_books, store_farm,
}
import ./rules/fixtures { farm_with }
import ./rules/herd { Class, Group }
import ./rules/moves { Move, max_head }
import ./rules/sample { sample_farm }
import ./rules/season { Season }
import ./rules/statement { figure }

with test_tabs

// Fills in the form of the card that's on the board on that date.
fn fill_late(tab: BrowserTab, group: Str, choice: Str, head: Int, date: Str) {
  tab.type("Board date", date)
  fill_move(tab, group, choice, head, date)
}

fn deaths(tab: BrowserTab) -> List<Int> {
  Class.all.map(class => figure(saved_farm(tab).seasons[0].ledger, :died, class))
}

fn notes(tab: BrowserTab, search: Str) -> List<Text> {
  tab.click("Journal")
  tab.type("Search", search)
  tab.texts(css("tbody td:nth-child(6)")).filter(text => not text.is_empty())
}

fn head_away(tab: BrowserTab) -> Text? {
  open_tally(tab)
  tab.texts(css(".closing .aside td")).last()
}

const green_move_up =
  "1 Jul 2025 Green tags Yearlings, away grazing moved up to older heifers 68 67"

const green_home = "1 May 2026 Green tags Older heifers, away grazing brought home 68 67"

test "a late death goes in behind two later moves, as one change" {
  tab = open_tab("/")
  fill_late(tab, "Green tags", "Died", 1, "2025-06-10")
  for field in ["How many", "Note"] { tab.press_in(field, "enter") }
  expect tab.is_disabled("Record") and is_nothing_saved(tab)
  expect listed(tab) == ["Season 2025/26", green_move_up, green_home]
  tab.click(adjust)
  expect tab.is_visible("Green tags: 1 died on 10 Jun 2025. Adjusted 2 later entries.")
  expect closing_counts(tab) == ["90", "78", "67", "309", "4"] and deaths(tab) == [2, 1, 0, 3, 0]
  note = "Was 68, before 1 died on 10 Jun 2025."
  expect notes(tab, "Green") == [note, note]
  tab.click("Undo")
  expect saved_farm(tab) == sample_farm() and tab.is_disabled("Undo")
}

test "fewer births take a later shift down, which keeps its note" {
  tab = open_tab("/")
  tab.click("Journal")
  tab.click("Change Red tags: 46 born")
  tab.type("How many", "45")
  expect tab.is_disabled("Save")
  expect listed(tab)
    == ["Season 2025/26", "1 May 2026 Red tags Calves, on the farm sent to grazing 76 75"]
  expect tab.is_visible("1 entry would change.")
  if each(true, false) {
    tab.click("Cancel")
    expect is_nothing_saved(tab)
    return
  }

  tab.click(adjust)
  expect closing_counts(tab)[0] == "89" and head_away(tab) == "159"
  expect notes(tab, "Taupō")
    == ["To the grazier at Taupō. Was 76, before 46 born on 8 Aug 2025 was changed to 45."]
}

test "there's no offer if a sale would still be short" {
  tab = open_tab("/")
  (group, choice, head, date, short) = each(
    ("Herefords", "Died", 1, "2025-12-01", "Herefords 1 head short on 15 Jan 2026, with 5 sold"),
    ("Milkers", "Sold", 230, "2025-09-01", "Milkers 6 head short on 22 Apr 2026, with 21 sold"),
  )
  fill_late(tab, group, choice, head, date)
  expect tab.has_text(css("dialog [role=alert]"), short)
  expect tab.is_disabled("Record") and not tab.is_visible(adjust)
}

test "moves that are left with no animals are removed, and that day's sale stays" {
  tab = open_tab("/")
  start_books(tab, "Rimu Downs")
  tab.click("Add animals")
  tab.click("Opening stock")
  tab.type("Group's name", "Reds")
  tab.type("Class", "Yearlings")
  tab.type("How many", "10")
  tab.click("Record")
  record_move(tab, "Reds", "Send to grazing", 6, "2025-09-01")
  tab.type("Board date", "2025-08-01")
  fill_move(tab, "Reds", "Split", 3, "2025-09-01")
  tab.type("Name for those split off", "Smalls")
  tab.click("Record")
  record_move(tab, "Smalls", "Move up to older heifers", 3, "2025-10-01")
  tab.type("Board date", "2025-08-01")
  record_move(tab, "Reds", "Sold", 1, "2025-09-01")
  fill_late(tab, "Reds", "Died", 4, "2025-08-01")
  expect listed(tab) == [
    "Season 2025/26",
    "1 Sep 2025 Reds Yearlings, on the farm sent to grazing 6 5",
    "1 Sep 2025 Reds Yearlings, on the farm split off to Smalls 3 0 Removed",
    "1 Oct 2025 Smalls Yearlings, on the farm moved up to older heifers 3 0 Removed",
  ]
  tab.click(adjust)
  expect closing_counts(tab) == ["0", "5", "0", "0", "0"] and head_away(tab) == "5"
  expect saved_farm(tab).latest().ledger.moves.map(move => Int(move.head)) == [10, 5, 1, 4]
}

fn move_all_up(tab: BrowserTab) {
  tab.click("Yearly move up")
  tab.click("Move up 236 head")
}

test "the next season is carried forward and adjusted too, and one Undo restores both" {
  tab = open_second_season()
  move_all_up(tab)
  before = saved_farm(tab)
  show_season(tab, "2026/27", "2025/26")
  fill_late(tab, "Red tags", "Died", 2, "2025-10-01")
  expect listed(tab) == [
    "Season 2025/26",
    "1 May 2026 Red tags Calves, on the farm sent to grazing 76 74",
    "Season 2026/27",
    "1 Jun 2026 Red tags Calves, away grazing Opening stock 76 74",
    "1 Jun 2026 Red tags Calves, away grazing moved up to yearlings 76 74",
  ]
  tab.click(adjust)
  expect closing_counts(tab) == ["88", "78", "68", "309", "4"]
  show_season(tab, "2025/26", "2026/27")
  expect closing_counts(tab) == ["0", "88", "72", "377", "10"]
  expect tab.count(css(".notice.warns")) == 0
  tab.click("Undo")
  expect saved_farm(tab) == before
}

test "a refusal that comes with an offer doesn't send her to the journal, in either season" {
  tab = open_second_season()
  move_all_up(tab)
  show_season(tab, "2026/27", "2025/26")
  (group, short) = each(
    ("Red tags", "Red tags 1 head short on 1 May 2026, with 76 sent to grazing"),
    ("Autumn born", "Autumn born 1 head short on 1 Jun 2026, with 14 moved up to yearlings"),
  )
  fill_late(tab, group, "Died", 1, "2025-10-01")
  expect tab.is_visible(adjust)
  expect refusal(tab) == ["That would leave {short} that day."]
}

test "a sale in the next season that would still be short is named, with its season" {
  tab = open_second_season()
  move_all_up(tab)
  record_move(tab, "Red tags", "Sold", 76, "2026-08-01")
  show_season(tab, "2026/27", "2025/26")
  fill_late(tab, "Red tags", "Died", 2, "2025-10-01")
  expect not tab.is_visible(adjust)
    and tab.is_visible(
      "That would leave Red tags 2 head short on 1 Aug 2026, with 76 sold that day. "
        + "If that entry is wrong, change it in the journal for 2026/27 first."
    )
}

test "the tally's missing cow comes off next season's shift, and the count stays" {
  tab = open_second_season()
  record_move(tab, "Milkers", "Send to grazing", 224, "2026-06-02")
  show_season(tab, "2026/27", "2025/26")
  open_tally(tab)
  tab.click("Record as missing")
  tab.click("From Milkers (224)")
  expect listed(tab) == [
    "Season 2026/27",
    "1 Jun 2026 Milkers Cows, on the farm Opening stock 224 223",
    "2 Jun 2026 Milkers Cows, on the farm sent to grazing 224 223",
  ]
  tab.click(adjust)
  expect closing_counts(tab)[3] == "308"
  show_season(tab, "2025/26", "2026/27")
  expect closing_counts(tab)[3] == "308"
  expect saved_farm(tab).seasons[0].count == sample_farm().seasons[0].count
}

test "the list follows another tab's change, and nothing is recorded if it hadn't yet" {
  (tab, other) = (open_tab("/"), open_tab("/", browser: "other"))
  fill_late(tab, "Green tags", "Died", 1, "2025-06-10")
  other.click("Journal")
  other.click("Change Green tags: 68 brought home")
  other.type("How many", "60")
  other.click("Save")
  is_heard = each(true, false)
  store_farm(tab, saved_farm(other), is_heard: is_heard)
  if not is_heard {
    tab.click(adjust)
    expect saved_farm(tab) == saved_farm(other)
      and tab.is_visible(
        "Another tab has just changed the books, so this wasn't done. Have another look."
      )
  }

  expect listed(tab) == ["Season 2025/26", green_move_up]
  tab.click(adjust)
  expect closing_counts(tab)[2] == "67"
  expect saved_farm(tab).latest().ledger.moves.filter(it => it.change == :shift(:home))
    == saved_farm(other).latest().ledger.moves.filter(it => it.head == 60)
}

const delete_births = "Delete Red tags: 32 born"

test "deleting births takes a later shift down, unless it's cancelled" {
  tab = open_tab("/")
  tab.click("Journal")
  tab.click(delete_births)
  expect tab.is_disabled("Delete") and is_nothing_saved(tab)
  expect listed(tab)
    == ["Season 2025/26", "1 May 2026 Red tags Calves, on the farm sent to grazing 76 44"]
  if each(true, false) {
    tab.click("Cancel")
    expect is_nothing_saved(tab) and tab.is_disabled("Undo")
    return
  }

  tab.click(adjust)
  expect tab.texts(css(".toast")) == ["Deleted “Red tags: 32 born”. Adjusted 1 later entry. ×"]
  expect closing_counts(tab)[0] == "58" and head_away(tab) == "128"
  tab.click("Undo")
  expect saved_farm(tab) == sample_farm()
}

test "no key that's held or pressed again takes the offer, or deletes another entry after it" {
  key = each("enter", "space")
  tab = open_tab("/")
  tab.click("Journal")
  tab.focus(delete_births)
  tab.key_down(key)
  tab.key_repeat(key)
  tab.key_up(key)
  for pause in [0s, 1s] {
    wait(pause)
    tab.press(key)
    expect tab.is_visible(adjust) and is_nothing_saved(tab)
  }

  tab.press_in(adjust, key)
  once = saved_farm(tab)
  wait(1s)
  tab.press(key)
  expect once != sample_farm() and saved_farm(tab) == once
  expect tab.count(css("dialog")) == 0 and tab.count(css(".journal:focus-within")) == 1
}

test "deleting a move up gets no offer" {
  tab = open_tab("/")
  tab.click("Journal")
  tab.click("Delete Green tags: 68 moved up to older heifers")
  expect tab.count(css("dialog")) == 0 and is_nothing_saved(tab)
  expect tab.is_visible(
    "That would leave Green tags 68 head short on 1 May 2026, with 68 brought home that day."
  )
}

test "a delete that gets no offer names the sale in the way, and its season" {
  tab = open_second_season()
  record_move(tab, "Red tags", "Sold", 50, "2026-08-01")
  show_season(tab, "2026/27", "2025/26")
  tab.click("Journal")
  tab.click(delete_births)
  expect tab.count(css("dialog")) == 0
    and tab.is_visible(
      "That would leave Red tags 6 head short on 1 Aug 2026, with 50 sold that day. "
        + "If that entry is wrong, change it in the journal for 2026/27 first."
    )
}

test "if another tab makes room while a delete's offer shows, only the entry goes" {
  (tab, other) = (open_tab("/"), open_tab("/"))
  tab.click("Journal")
  tab.click(delete_births)
  other.click("Journal")
  other.click("Delete Red tags: 76 sent to grazing")
  expect not tab.is_visible(adjust)
  tab.click("Delete")
  expect closing_counts(tab)[0] == "58" and head_away(tab) == "84"
}

test "deleting the late entry afterwards doesn't grow the others back" {
  tab = open_tab("/")
  fill_late(tab, "Green tags", "Died", 1, "2025-06-10")
  tab.click(adjust)
  tab.click("Journal")
  tab.type("Search", "Green")
  tab.click("Delete Green tags: 1 died")
  expect closing_counts(tab) == ["90", "79", "67", "309", "4"]
}

test "the list's numbers aren't cut off, on a wide screen or a phone" {
  set_time_limit(120s)
  tab = open_tab("/")
  tab.resize(each(1280, 390), 800)
  fill_late(tab, "Green tags", "Died", 68, "2025-06-10")
  (form, last) = (tab.bounding_box(css("dialog")), css(".offer tr:last-child td:last-child"))
  expect tab.texts(last) == ["0 Removed"] and not tab.overflows_horizontally(css("dialog"))
  expect tab.bounding_box(last).x + tab.bounding_box(last).width <= form.x + form.width
}

test "nothing in the list is cut off or has to be scrolled to, with the longest numbers and names" {
  set_time_limit(120s)
  name = "Taumatawhakatangihangakoauauotamateapokaiwhenua"
  group = Group { name, class: :yearlings }
  tab = open_farm(farm_with([
    Move { day: 0, head: max_head, group, change: :arrive(:opening) },
    Move { day: 363, head: max_head, group, change: :split("{name}kitanatahu") },
  ]))
  fill_late(tab, name, "Died", 1, "2025-10-01")
  expect tab.texts(css(".offer td.numeric")) == ["99999", "99998"]
  for width in [1280, 700, 560, 390] {
    tab.resize(width, 800)
    expect not tab.overflows_horizontally(css(".offer :is([role=region], td)"))
  }
}

fn is_between(box: BoundingBox, top: F64, bottom: F64) -> Bool {
  top <= box.y and box.y + box.height <= bottom
}

test "the offer's buttons and its count stay in view, while every row is scrolled past them" {
  set_time_limit(120s)
  tab = open_second_season()
  is_phone = each(false, true)
  tab.resize(if is_phone { 390 } else { 1280 }, 800)
  move_all_up(tab)
  show_season(tab, "2026/27", "2025/26")
  fill_late(tab, "Red tags", "Died", 2, "2025-10-01")
  expect tab.texts(css(".take-offer p")) == ["3 entries would change."]
  form = tab.bounding_box(css("dialog"))
  expect is_between(form, 0.0, 800.0)
  var seen = Set<Int>()
  for step in 0..4 {
    for target in [adjust, "Cancel", css(".take-offer p")] {
      box = tab.bounding_box(target)
      expect is_between(box, form.y, form.y + form.height)

      // A phone's toasts lie along the whole of its bottom edge, until they fade.
      expect is_phone or tab.bounding_boxes(css(".toast")).all(toast => not toast.overlaps(box))
    }

    footer = tab.bounding_box(css("dialog footer"))
    for at, row in tab.bounding_boxes(css(".offer tbody tr")) {
      if is_between(row, form.y, footer.y) { seen.add(at) }
    }

    expect step > 0 or seen.size < 3
    tab.scroll_by(css("dialog footer"), 0.0, 200.0)
    wait(200ms)
  }

  expect seen.size == 3
}

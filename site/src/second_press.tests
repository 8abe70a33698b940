// A button that changes the books at one press mustn't leave the focus where another would too.
import test_tabs { BrowserTab, css, open_tab, wait }
import ./helpers { card, chosen, class_totals, is_nothing_saved, open_farm, open_tally, saved_farm }
import ./rules/fixtures { farm_of, season_with }
import ./rules/herd { Class, Group }
import ./rules/moves { Move }

with test_tabs

fn open_with(moves: List<Move>, counts: [Int]) -> BrowserTab {
  var season = season_with(moves)
  for at, head in counts { season.count.set(Class.all[at], :home, head) }
  open_farm(farm_of([season]))
}

fn saved_moves(tab: BrowserTab) -> List<Move> { saved_farm(tab).latest().ledger.moves }

// Presses the button, and expects that holding the key and pressing it again change nothing more.
fn press_again_and_again(tab: BrowserTab, button: Str, key: Str, area: Str) {
  before = tab.stored(:unsent, "farm")
  tab.focus(button)
  tab.key_down(key)
  tab.key_repeat(key)
  tab.key_repeat(key)
  tab.key_up(key)
  once = tab.stored(:unsent, "farm")
  expect once != before
  for pause in [0s, 1s] {
    wait(pause)
    tab.press(key)
    expect tab.stored(:unsent, "farm") == once and tab.count(css("dialog")) == 0
    expect tab.count(css("{area}:focus-within")) == 1
  }
}

fn purchase(day: Int, name: Str) -> Move {
  Move {
    day,
    head: 1,
    group: Group { name, class: :cows, standing: :new },
    change: :arrive(:bought),
  }
}

type OneOfTwo = Int where 0 <= it <= 1

// So few days and names make for ties, and for entries that are just the same.
type Purchases = List<(OneOfTwo, Bool)> where 1 <= it.size <= 5

test "whichever entry is deleted from the keyboard, it's the only one that goes" (
  purchases: Purchases,
  row: u8,
  is_searched: Bool,
  uses_space: Bool,
) {
  set_time_limit(120s)
  moves = purchases.map(((day, is_red)) => purchase(day, if is_red { "Reds" } else { "Blues" }))
  tab = open_with(moves, [])
  tab.click("Journal")
  if is_searched { tab.type("Search", moves[0].group.name) }
  number = row % tab.count(css(".entry-actions")) + 1
  button = css("tbody tr:nth-child({number}) [data-tip=Delete]")
  press_again_and_again(tab, button, if uses_space { "space" } else { "enter" }, ".journal")
  expect saved_moves(tab).size == moves.size - 1
}

test "an entry that another tab deletes doesn't hand its Delete, and the focus, to the next" {
  moves = [purchase(0, "Reds"), purchase(1, "Blues")]
  (tab, other) = (open_with(moves, []), open_tab("/"))
  tab.click("Journal")
  tab.focus("Delete Reds: 1 bought")
  other.click("Journal")
  other.click("Delete Reds: 1 bought")
  tab.press("enter")
  expect saved_moves(tab) == [moves[1]]
}

test "a suggestion is followed once, even if its group is then suspected again" {
  reds = Group { name: "Reds", class: :yearlings }
  tab = open_with(
    [Move { day: 0, head: 9, group: reds, change: :arrive(:opening) }],
    [2, 4, 3, 0, 0],
  )
  open_tally(tab)
  button = each("Record the move up", "Correct the count")
  press_again_and_again(tab, button, each("enter", "space"), ".findings")
}

test "of two entries that are just the same, only one goes" {
  tab = open_with([purchase(0, "Blues"), purchase(0, "Blues")], [])
  tab.click("Journal")
  button = css("tbody tr:nth-child({each(1, 2)}) [data-tip=Delete]")
  press_again_and_again(tab, button, "enter", ".journal")
  expect saved_moves(tab) == [purchase(0, "Blues")]
}

fn press_enter(tab: BrowserTab, times: Int) {
  for _ in 0..times {
    tab.press("enter")
    wait(120ms)
  }
}

test "Enter on a card opens its form with nothing chosen, and more presses record nothing" {
  tab = open_tab("/")
  tab.focus(card("Milkers"))
  press_enter(tab, 3)
  expect class_totals(tab)[3] == "309"
  expect tab.is_visible("What happened?") and chosen(tab).is_empty()
  tab.click("Died")
  expect chosen(tab) == ["Died"] and tab.value("How many") == "1"
  tab.click("Record")
  press_enter(tab, 2)
  expect class_totals(tab)[3] == "308" and tab.is_disabled("Record")
  tab.click("Cancel")
  tab.focus(card("Autumn born"))
  press_enter(tab, 2)
  expect class_totals(tab)[0] == "90" and tab.is_disabled("Record")
}

test "whichever card or button on the board has the focus, Enter alone never changes the books" {
  set_time_limit(120s)
  tab = open_tab("/")
  tab.type("Board date", each("2025-06-01", "2025-10-01", "2026-05-31"))
  cards = List.filled_by(tab.count(css(".board .mob")), at => css("#card-{at}"))
  for target in cards + ["Yearly move up", "Add animals"] {
    tab.focus(target)
    press_enter(tab, 3)
    expect tab.count(css("dialog")) == 1 and is_nothing_saved(tab)
    tab.click("Cancel")
  }
}

import test_tabs { css, open_tab, wait }
import ../helpers {
  adjust, card, chosen, closing_counts, fill_move, is_nothing_saved, listed, open_farm, saved_farm,
}
import ../rules/fixtures { farm_with }
import ../rules/herd { Class }
import ../rules/moves { Move }
import ../rules/statement { figure }

with test_tabs

const other_card = css(".other-cards button")

test "a death that's dated while the group was away is taken to the card that had them" {
  tab = open_tab("/")
  fill_move(tab, "Green tags", "Died", 1, "2025-12-10")
  tab.type("Note", "Bloat")
  expect tab.texts(other_card) == ["68 older heifers, away grazing Moved up"]
  tab.click(other_card)
  expect tab.is_visible("Older heifers, away grazing. 68 head on this date.")
  expect chosen(tab) == ["Died"] and tab.count(css(".other-cards")) == 0
  expect ["How many", "Date", "Note"].map(field => tab.value(field)) == ["1", "2025-12-10", "Bloat"]
  expect listed(tab)
    == ["Season 2025/26", "1 May 2026 Green tags Older heifers, away grazing brought home 68 67"]
  tab.click(adjust)
  expect closing_counts(tab) == ["90", "78", "67", "309", "4"]
  ledger = saved_farm(tab).latest().ledger
  expect Class.all.map(class => figure(ledger, :died, class)) == [2, 0, 1, 3, 0]
}

test "the number that's showing is kept, though she didn't type it" {
  tab = open_tab("/")
  tab.press_in(card("Green tags"), "enter")
  tab.click("Sold")
  tab.type("Date", "2025-12-10")
  expect tab.value("How many") == "1"
  tab.click(other_card)
  expect chosen(tab) == ["Sold"] and tab.value("How many") == "1"
}

test "if the other card doesn't allow what happened, she has to choose again" {
  tab = open_tab("/")
  fill_move(tab, "Green tags", "Send to grazing", 5, "2025-12-10")
  tab.click(other_card)
  expect chosen(tab).is_empty() and tab.is_visible("Choose what happened to these animals.")
  expect tab.is_disabled("Record") and not tab.is_visible(adjust)
  tab.click("Sold")
  expect tab.value("How many") == "5" and tab.is_visible(adjust)
}

test "a second Enter on the card that's chosen records nothing" {
  tab = open_tab("/")
  fill_move(tab, "Yellow tags", "Died", 1, "2025-06-10")
  tab.press_in(other_card, "enter")
  wait(1s)
  tab.press("enter")
  expect tab.count(css("dialog:focus-within")) == 1 and is_nothing_saved(tab)
}

test "the form says if no card had any, but not for a bad date or an entry that's being changed" {
  tab = open_tab("/")
  fill_move(tab, "Red tags", "Died", 1, "2025-07-01")
  expect tab.texts(css(".other-cards"))
    == ["This card has no animals on 1 Jul 2025, and nor has any other of that name and sex."]
  tab.type("Date", "2025-05-01")
  expect tab.count(css(".other-cards")) == 0
  tab.click("Cancel")
  tab.click("Journal")
  tab.click("Change Green tags: 68 brought home")
  expect tab.count(css(".other-cards")) == 0
}

test "every card of that name and sex is listed, and no other" {
  reds = Group { name: "Reds", class: :calves }
  opening = Move { day: 0, head: 1, group: reds, change: :arrive(:opening) }
  bought = Move {
    day: 0,
    head: 2,
    group: Group { ..reds, standing: :new },
    change: :arrive(:bought),
  }

  tab = open_farm(farm_with([
    opening,
    bought,
    Move { ..opening, group: Group { ..reds, sex: :male } },
    Move { ..opening, group: Group { ..reds, name: "Blues" } },
    Move { ..bought, day: 300, group: Group { ..bought.group, class: :cows } },
  ]))
  tab.press_in(css(".of-cows .mob"), "enter")
  tab.type("Date", "2025-07-01")
  expect tab.texts(other_card) == ["1 calf, on the farm", "2 calves, on the farm New this season"]
}

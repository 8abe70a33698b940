import json
import test_tabs { BrowserTab, css, open_tab }
import ../helpers { enter_count, record_move }
import ../rules/moves { Move }
import ../rules/sample { sample_farm }

with test_tabs

const warning = "These replace the books of Tōtara Flats. To keep those, save a backup first."

fn is_warned(tab: BrowserTab) -> Bool {
  tab.click("Start your own farm")
  alerts = tab.texts(css("dialog .alert"))
  tab.click("Cancel")
  expect alerts.is_empty() or alerts == [warning]
  not alerts.is_empty()
}

test "the sample is only replaced without a warning while it's untouched" {
  tab = open_tab("/")
  expect not is_warned(tab)
  if each(true, false) {
    record_move(tab, "Milkers", "Died", 1, "2026-05-01")
  } else {
    enter_count(tab, "Bulls", 5)
  }

  expect is_warned(tab)
  tab.reload()
  expect is_warned(tab)
}

test "a sample that has been put back as it came needs no warning" {
  tab = open_tab("/")
  enter_count(tab, "Bulls", 5)
  if each(true, false) { tab.click("Undo") } else { enter_count(tab, "Bulls", 4) }
  tab.reload()
  expect not is_warned(tab)
}

type Work = entry | note | deletion | count | blank | season | own_books | own_books_of_that_name

fn sample_with(work: Work) -> Farm {
  var farm = sample_farm()
  edit season = farm.seasons[0]
  sale = season.ledger.moves.last_where(move => move.change == :leave(:sold)) else panic("no sale")
  match work {
    :entry => season.apply(:record([sale]))
    :note => season.apply(:amend(sale, Move { ..sale, note: "Docket 12" }))
    :deletion => season.apply(:delete(sale))
    :count => season.count.set(:cows, :away, 0)
    :blank => season.count.set(:calves, :home, none)
    :season => farm.add_season()
    :own_books => farm = Farm { ..farm, name: "Rimu Downs", is_sample: false }
    :own_books_of_that_name => farm.is_sample = false
  }

  farm
}

type Saved = earlier | meanwhile | unheard

test "books with any work in them are only replaced once a warning has named them" {
  set_time_limit(120s)
  (worked, saved) = (sample_with(each(Work.all)), each(Saved.all))
  text = json.encode(worked)
  tab = open_tab("/")
  if saved == :earlier { tab.store(:unsent, "farm", text) }
  tab.click("Books")
  tab.click("Start new books")
  tab.type("Farm's name", "Kauri Ridge")
  if saved != :earlier {
    tab.store(:unsent, "farm", text, is_heard: saved == :meanwhile)
  }

  if saved == :unheard {
    tab.click("Start")
    expect tab.stored(:unsent, "farm") == text and tab.has_text(css(".toasts"), "Another tab has")
  }

  // The form closes if the books are now another farm's.
  if saved != :earlier and worked.name != "Tōtara Flats" {
    tab.click("Books")
    tab.click("Start new books")
    tab.type("Farm's name", "Kauri Ridge")
  }

  expect tab.texts(css("dialog .alert")) == [warning.replace("Tōtara Flats", worked.name)]
  tab.click("Start")
  expect tab.texts(css("h1")) == ["Kauri Ridge"]
}

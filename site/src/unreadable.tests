import json
import random
import test_tabs { BrowserTab, css, open_tab, wait }
import ./helpers { enter_count, open_backup, record_move, start_books }
import ./rules/sample { sample_farm }

with test_tabs

const damaged = `{"name":"Rimu Downs","seasons":[]}`

fn open_with(saved: Str) -> BrowserTab {
  tab = open_tab("/")
  tab.store(:unsent, "farm", saved)
  tab.reload()
  tab
}

fn warnings(tab: BrowserTab) -> Int { tab.count(css(".notice"), showing: "couldn't be read") }

// Presses a button of the warning at this position, and returns what that downloads.
fn press_in_warning(tab: BrowserTab, at: Int, button: Str) -> List<Text> {
  earlier = tab.downloads().size
  tab.click(css("main > .notice:nth-child({at + 1}) button", text: button))

  // Only ten downloads begin in 1.2 s.
  wait(200ms)
  tab.downloads()[earlier..].map(file => file.text())
}

fn on_offer(tab: BrowserTab) -> List<Text> {
  var offered = List<Text>()
  for at in 0..warnings(tab) { offered += press_in_warning(tab, at, "Download them") }
  offered
}

fn expect_on_offer(tab: BrowserTab, saved: Str) { expect on_offer(tab) == [saved] }

fn dismiss_first(tab: BrowserTab) { _ = press_in_warning(tab, 0, "Dismiss this warning") }

test "the warning about unreadable books stays, and offers them, until it's dismissed" {
  tab = open_with(damaged)
  record_move(tab, "Milkers", "Died", 1, "2026-05-01")
  expect_on_offer(tab, damaged)
  tab.reload()
  expect_on_offer(tab, damaged)
  start_books(tab, "Kauri Ridge")
  expect_on_offer(tab, damaged)
  tab.reload()
  expect_on_offer(tab, damaged)
  expect not tab.has_text(css(".notice"), "sample")
  dismiss_first(tab)
  expect warnings(tab) == 0
  tab.reload()
  expect warnings(tab) == 0 and tab.texts(css("h1")) == ["Kauri Ridge"]
}

type Step =
  | count
  | undo
  | reload
  | new_books
  | backup
  | other_tab
  | dismissal
  | damage
  | same_damage

// Checks after each step that just the texts that she hasn't dismissed are on offer, and that the
// sample is only said to stand in while it does.
fn follow(steps: [Step]) {
  tab = open_with(damaged)
  var owed = Set.of(["{damaged}"])
  for at, step in steps {
    match step {
      :count => enter_count(tab, "Bulls", 10 + at)
      :undo => tab.press("ctrl+z")
      :reload => tab.reload()
      :new_books => start_books(tab, "Farm {at}")
      :backup => open_backup(tab, json.encode(sample_farm()))
      :other_tab => {
        other = open_tab("/")
        enter_count(other, "Bulls", 10 + at)
        other.close()
      }
      :dismissal => if on_offer(tab).first() is some(text) {
        dismiss_first(tab)
        _ = owed.swap_remove(text)
      }
      :damage | :same_damage => {
        // New work is saved, and then lost in its turn.
        enter_count(tab, "Bulls", 10 + at)
        text: Text = if step == :damage { " \{\"Tōtara\r\n\t{at}\u{1f404} " } else { damaged }
        tab.store(:unsent, "farm", text)
        owed.add(text)
      }
    }

    expect on_offer(tab).sorted() == owed.keys().sorted()

    // A tab that's open when the damage is done keeps the books that it had.
    saved = tab.stored(:unsent, "farm") else ""
    expect tab.has_text(css("main"), "so this is the sample")
      == (owed.has(saved) and tab.texts(css("h1")) == ["Tōtara Flats"])
  }
}

test "whatever is done, all unreadable books are on offer until they're dismissed" {
  set_time_limit(180s)
  var steps: List<Step> = Step.all[..] + Step.all
  var rng = random.new(each(0..5))
  rng.shuffle(edit steps)
  follow(steps)
}

test "a warning that's dismissed before any edit stays away, but later damage gets its own" {
  set_time_limit(120s)
  follow([:dismissal, :reload, :count, :reload, each(Step.damage, :same_damage), :count, :reload])
}

test "books that are lost one after another are each on offer" {
  set_time_limit(120s)
  follow([:damage, :damage, :backup, :reload, :dismissal, :other_tab, :reload])
}

test "the text is downloaded just as it was saved, even if the browser has no room to copy it" {
  text = each("", "\u{feff}\{ \"name\": \"Tōtara\",\r\n")
  tab = open_with(text)
  tab.set_storage_full(each(true, false))
  record_move(tab, "Milkers", "Died", 1, "2026-05-01")
  tab.reload()
  expect warnings(tab) == 1
  tab.click("Download them")
  expect tab.downloads()[0].body == text.bytes
}

test "damage that this tab only meets as it saves is warned of too" {
  tab = open_tab("/")
  tab.store(:unsent, "farm", damaged, is_heard: false)
  record_move(tab, "Milkers", "Died", 1, "2026-05-01")
  expect_on_offer(tab, damaged)
}

test "other damage that takes the place of dismissed books gets its own warning" {
  tab = open_with(damaged)
  dismiss_first(tab)
  tab.store(:unsent, "farm", "[]")
  expect_on_offer(tab, "[]")
}

test "new books that couldn't be saved aren't called the sample" {
  tab = open_with(damaged)
  tab.set_storage_full(true)
  start_books(tab, "Kauri Ridge")
  expect tab.texts(css("h1")) == ["Kauri Ridge"] and not tab.has_text(css(".notice"), "sample")
  expect_on_offer(tab, damaged)
}

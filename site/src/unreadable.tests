import test_tabs { BrowserTab, css, open_tab }
import ./helpers { record_move, start_books }

with test_tabs

const damaged = `{"name":"Rimu Downs","seasons":[]}`

fn open_with(saved: Str) -> BrowserTab {
  tab = open_tab("/")
  tab.store(:unsent, "farm", saved)
  tab.reload()
  tab
}

fn warnings(tab: BrowserTab) -> Int { tab.count(css(".notice"), showing: "couldn't be read") }

fn expect_on_offer(tab: BrowserTab, saved: Str) {
  expect warnings(tab) == 1
  earlier = tab.downloads().size
  tab.click("Download them")
  expect tab.downloads()[earlier..].map(file => file.text()) == [saved]
}

fn dismiss(tab: BrowserTab) { tab.click("Dismiss this warning") }

test "the warning about unreadable books stays, and offers them, until it's dismissed" {
  tab = open_with(damaged)
  record_move(tab, "Milkers", "Died", 1, "2026-05-01")
  expect_on_offer(tab, damaged)
  tab.reload()
  expect_on_offer(tab, damaged)
  start_books(tab, "Kauri Ridge")
  expect_on_offer(tab, damaged)
  tab.reload()
  expect_on_offer(tab, damaged)
  expect not tab.has_text(css(".notice"), "sample")
  dismiss(tab)
  expect warnings(tab) == 0
  tab.reload()
  expect warnings(tab) == 0 and tab.texts(css("h1")) == ["Kauri Ridge"]
}

import test_tabs { css, open_blank_tab, open_tab, wait }
import ./helpers { card, open_tally }

with test_tabs

test "every screen fits a phone" {
  set_time_limit(120s)
  tab = open_tab("/")
  tab.resize(390, 800)
  expect not tab.overflows_horizontally(css("html"))
  open_tally(tab)
  expect not tab.overflows_horizontally(css("html"))
    and not tab.overflows_horizontally(css(".scrolls"))
  tab.click("Journal")
  expect not tab.overflows_horizontally(css("html"))
  expect not tab.bounding_box("Change Milkers: 21 sold")
    .overlaps(tab.bounding_box("Delete Milkers: 21 sold"))
}

test "a finger lifts a card by resting on it, and a touch that's interrupted drops nothing" {
  set_time_limit(120s)
  tab = open_blank_tab()
  tab.add_touch_screen()
  tab.resize(390, 1200)
  tab.visit("/")
  tab.finger_down(card("Autumn born"), 20.0, 20.0)
  wait(1s)
  tab.finger_move(css(".of-yearlings .at-home"), 30.0, 30.0)
  expect tab.texts(css(".aimed")) == ["Move up to yearlings"]
  is_interrupted = each(true, false)
  if is_interrupted { tab.cancel_touch() } else { tab.finger_up() }
  expect tab.count(css(".carried")) == 0 and tab.is_visible("Record") != is_interrupted
}

test "clicking and typing at random never breaks the page" {
  set_time_limit(180s)
  open_tab("/").run_random_steps(120)
}

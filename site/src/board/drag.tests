import test_tabs { BrowserTab, css, open_tab }
import ../helpers { card, class_totals }

with test_tabs

fn open_board() -> BrowserTab {
  tab = open_tab("/")
  tab.resize(1400, 1100)
  tab
}

test "a card dropped on the next column moves up on the board's date, and stays where it grazes" {
  set_time_limit(120s)
  tab = open_board()
  tab.type("Board date", "2026-05-02")
  tab.drag(card("Autumn born"), css(".of-yearlings .at-away"))
  expect tab.is_checked("Move up to yearlings") and tab.value("Date") == "2026-05-02"
  tab.type("How many", "10")
  tab.click("Record")
  expect tab.texts(css(".of-calves .at-home .mob-title")) == ["Autumn born 4"]
  expect tab.texts(css(".of-yearlings .at-home .mob-title")) == ["Keeper bulls 6", "Autumn born 10"]
}

test "cards go to the gates and over the fence, and those that graze away are still owned" {
  set_time_limit(120s)
  tab = open_board()
  tab.drag(card("Empties"), css(".to-sold"))
  expect tab.texts(css(".choices label:has(:checked)")) == ["Sold"] and tab.value("How many") == "9"
  tab.click("Record")
  tab.drag(card("Jersey bulls"), css(".to-died"))
  tab.click("Record")
  tab.drag(card("Green tags"), css(".of-heifers .at-away"))
  tab.click("Record")
  expect class_totals(tab) == ["90", "78", "68", "300", "3"]
  expect tab.is_visible("539 head owned, 228 of them away")
}

test "a drop that breaks a rule is turned down with the reason" {
  set_time_limit(120s)
  tab = open_board()
  tab.drag(card("Green tags"), css(".of-cows .at-home"))
  expect tab.is_visible(
    "Green tags have already moved up this season, and an animal only moves up once a year."
  )
  tab.drag(card("Autumn born"), css(".of-cows .at-home"))
  expect tab.is_visible("Autumn born can only move up to yearlings.")
  tab.drag(card("Milkers"), css(".of-bulls .at-home"))
  expect tab.is_visible("Milkers can't be bulls.") and tab.count(css("dialog")) == 0
}

test "a drag that's canceled, or ends where it began, opens nothing" {
  set_time_limit(120s)
  tab = open_board()
  tab.point_at(card("Autumn born"), 20.0, 20.0)
  tab.pointer_down()
  tab.point_at(css(".to-sold"), 30.0, 30.0)
  expect tab.texts(css(".drop-hint"))
    == ["Send to grazing", "Move up to yearlings", "Sold", "Died", "Missing"]
  expect tab.texts(css(".aimed")) == ["Sold"]
  if each(true, false) {
    tab.press("escape")
  } else {
    tab.point_at(card("Autumn born"), 30.0, 20.0)
  }

  tab.pointer_up()
  expect tab.count(css("dialog, .drop-hint, .carried")) == 0
}

test "a card dropped on another of its class, sex and place opens the form with that one chosen" {
  set_time_limit(120s)
  tab = open_board()
  tab.point_at(card("Empties"), 20.0, 20.0)
  tab.pointer_down()
  tab.point_at(card("Milkers"), 30.0, 30.0)
  expect tab.texts(css(".mob .drop-hint")) == ["Join Milkers", "Join Blue tags"]
  expect tab.texts(css(".aimed")) == ["Join Milkers"]
  tab.pointer_up()
  expect tab.texts(css(".choices label:has(:checked)")) == ["Join another mob", "Milkers 224"]
  expect tab.value("How many") == "9"
  tab.type("How many", "4")
  tab.click("Record")
  expect tab.texts(css(".of-cows .at-home .mob-title"))
    == ["Milkers 228", "Blue tags 64", "Empties 5"]
}

test "a drop on any other card is a drop on its paddock" {
  set_time_limit(120s)
  tab = open_board()
  for (other, choice) in [
    ("Carryovers", "Send to grazing"),
    ("Green tags", "Reclass as older heifers"),
  ] {
    tab.drag(card("Empties"), card(other))
    expect tab.texts(css(".choices label:has(:checked)")) == [choice]
    tab.click("Cancel")
  }

  tab.type("Board date", "2025-06-10")
  tab.drag(card("Keeper bulls"), card("Autumn born"))
  expect tab.count(css("dialog, .toast")) == 0
}

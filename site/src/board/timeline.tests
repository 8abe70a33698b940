import test_tabs { css, open_tab }

with test_tabs

test "the board shows the herd at the end of the chosen day" {
  tab = open_tab("/")
  expect tab.is_visible("549 head owned, 160 of them away")
  tab.type("Board date", "2025-08-15")
  expect tab.texts(css(".column h2 b")) == ["180", "78", "68", "359", "4"]
  expect tab.texts(css(".gate b")) == ["0", "3", "0"]
  tab.type("Day of the season", "0")
  expect tab.value("Board date") == "2025-06-01"
  expect tab.texts(css(".column h2 b")) == ["92", "68", "64", "298", "4"]
}

test "the arrows step through the days that have entries" {
  tab = open_tab("/")
  expect tab.is_disabled("Next entry")
  tab.click("Previous entry")
  tab.click("Previous entry")
  expect tab.value("Board date") == "2026-04-22"
  tab.click("Next entry")
  expect tab.value("Board date") == "2026-05-01"
}

test "a date outside the season leaves the board where it was" {
  tab = open_tab("/")
  tab.type("Board date", "2026-06-01")
  expect tab.is_visible("That date is outside 2025/26.")
  tab.focus("Day of the season")
  expect tab.value("Board date") == "2026-05-31"
}

test "the chart stacks each class's count on those after it" {
  tab = open_tab("/")
  bulls = tab.attribute(css(".chart .of-bulls"), "d") else ""
  expect bulls.contains("H120V-4H141V-9H228V-4")
  calves = tab.attribute(css(".chart .of-calves"), "d") else ""
  expect calves.starts_with("M0 0H0V-526H30V-526H49V-526H68V-692")
  expect calves.ends_with("H334V-549H365V0Z")

  // 1 December is 183 days into the 365.
  expect (tab.attribute(css(".months span", text: "Dec"), "style") else "").contains("50.13")
}

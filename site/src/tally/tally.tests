import test_tabs { BrowserTab, css, open_tab }
import ../helpers { differences, open_tally, record_move }

with test_tabs

fn rows(tab: BrowserTab, part: Str) -> List<Text> {
  tab.texts(css(".statement {part} :is(th, td)")).chunks(7).map(cells => cells.join(" "))
}

test "the table takes each class from opening to closing, and compares it with the count" {
  tab = open_tab("/")
  open_tally(tab)
  expect rows(tab, "tbody:not(.counted)") == [
    "Opening count 92 68 64 298 4 526",
    "Born 335 – – – – 335",
    "Bought – – – – 5 5",
    "Moved up into class – 78 68 64 – 210",
    "Sold 257 – – 50 5 312",
    "Died 2 – – 3 – 5",
    "Moved up out of class 78 68 64 – – 210",
    "Closing count 90 78 68 309 4 549",
    "of which away grazing 76 72 0 12 0 160",
  ]
  expect rows(tab, ".counted .balance") == ["Farmer's total 76 92 68 296 4 536"]
  expect differences(tab) == ["−14", "+14", "0", "−13", "0", "−13"]
  expect tab.is_visible("3 classes differ")
}

test "the rarer lines appear once they're used" {
  tab = open_tab("/")
  record_move(tab, "Blue tags", "Reclass as older heifers", 5, "2026-05-31")
  record_move(tab, "Red tags", "Missing", 1, "2026-05-31")
  open_tally(tab)
  expect rows(tab, ".arrivals").has("Reclassed into class – – 5 – – 5")
  expect rows(tab, ".departures").has("Reclassed out of class – – – 5 – 5")
  expect rows(tab, ".departures").has("Missing 1 – – – – 1")
  expect rows(tab, ".closing")[0] == "Closing count 89 78 73 304 4 548"
}

test "animals that are found have a line of their own" {
  tab = open_tab("/")
  tab.click("Add animals")
  tab.click("Found")
  tab.type("Group's name", "Strays")
  tab.type("How many", "2")
  tab.click("Record")
  open_tally(tab)
  expect rows(tab, ".arrivals")[1..3] == ["Bought – – – – 5 5", "Found – – – 2 – 2"]
}

test "a bull that dies is shown as dead, and not as sold" {
  tab = open_tab("/")
  record_move(tab, "Jersey bulls", "Died", 1, "2026-05-31")
  open_tally(tab)
  expect rows(tab, ".departures")[..2] == ["Sold 257 – – 50 5 312", "Died 2 – – 3 1 6"]
}

test "a figure lists the entries behind it" {
  tab = open_tab("/")
  open_tally(tab)
  tab.click("50")
  expect tab.texts(css(".behind li"))
    == ["18 Mar 2026 Empties: 29 sold", "22 Apr 2026 Milkers: 21 sold"]
}

test "a count is saved, a blank isn't zero, and nonsense is turned down" {
  tab = open_tab("/")
  open_tally(tab)
  for (field, text) in [
    ("Cows counted away grazing", "13"),
    ("Bulls counted on the farm", ""),
    ("Older heifers counted on the farm", "-3"),
  ] {
    tab.type(field, text)
    tab.press("enter")
  }

  tab.reload()
  open_tally(tab)
  expect differences(tab) == ["−14", "+14", "0", "0", "", ""]
}

test "the spreadsheet has the table's figures" {
  tab = open_tab("/")
  open_tally(tab)
  tab.click("Download CSV")
  file = tab.downloads()[0]
  expect file.name == "Tōtara Flats tally 2026-05-31.csv"
  lines = file.text().replace("\"", "").lines()
  expect lines.size == 12
  expect lines[0].ends_with("Tōtara Flats 2025/26,Calves,Yearlings,Older heifers,Cows,Bulls,Herd")
  expect lines[5] == "Sold,257,0,0,50,5,312"
  expect lines[8] == "Closing count,90,78,68,309,4,549"
  expect lines[11] == "Counted less books,-14,14,0,-13,0,-13"
}

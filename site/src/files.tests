import test_tabs { css, open_tab }
import ./helpers { class_totals, differences, open_backup, open_tally, record_move }
import ./rules/sample { sample_farm }

with test_tabs

test "a new farm starts empty on every screen, and asks for its opening stock" {
  tab = open_tab("/")
  tab.click("Start your own farm")
  expect tab.is_disabled("Start")
  tab.type("Farm's name", "Rimu Downs")
  tab.type("Opening on 1 June of", "2027")
  tab.click("Start")
  expect tab.texts(css("h1")) == ["Rimu Downs"] and not tab.is_visible("Start your own farm")
  expect tab.is_visible("Start by adding each group that the farm owned on 1 Jun 2027.")
  expect class_totals(tab) == ["0", "0", "0", "0", "0"]
  tab.click("Add animals")
  expect tab.is_checked("Opening stock")
  tab.click("Cancel")
  open_tally(tab)
  expect tab.is_visible("Enter the farmer's count") and differences(tab).all(it => it.is_empty())
  tab.click("Journal")
  expect tab.is_visible("Nothing has been recorded this season.")
  tab.click("Undo")
  expect tab.texts(css("h1")) == ["Tōtara Flats"]
}

test "a backup brings the books and the count to another browser" {
  tab = open_tab("/")
  record_move(tab, "Milkers", "Sold", 10, "2026-05-10")
  tab.click("Books")
  tab.click("Save a backup")
  other = open_tab("/", browser: "office")
  open_backup(other, tab.downloads()[0].body)
  open_tally(other)
  expect differences(other) == ["−14", "+14", "0", "−3", "0", "−3"]
}

test "a backup that's damaged, oversells, or has a date that can't be right is refused" {
  (good, bad) = each(
    (`"seasons"`, `"seasons`),
    (`"head":29`, `"head":39`),
    (`"day":325`, `"day":365`),
    (`"day":0,"head":12,`, `"day":100,"head":12,`),
  )
  tab = open_tab("/")
  open_backup(tab, json.encode(sample_farm()).replace(good, bad))
  expect tab.is_visible("That isn't a backup from this page, or its entries break the rules.")
  tab.click("Cancel")
  expect tab.is_disabled("Undo")
}

test "saved books that can't be read aren't passed over in silence" {
  tab = open_tab("/")
  tab.store(:unsent, "farm", `{"name":"Rimu Downs","seasons":[]}`)
  tab.reload()
  expect tab.has_text(css(".notice"), "The books saved in this browser couldn't be read")
}

// The first version of the page read and wrote this. Its ten cows are opening stock of 9 September,
// and fifty of them go to grazing and back on 29 September.
const first_version_books = concat([
  `{"name":"Rimu Downs","seasons":[{"calendar":{"year":2025},"ledger":[`,
  `{"day":100,"head":10,"group":{"name":"Milkers","class":"cows","sex":"female","place":"home",`,
  `"standing":"carried_in"},"change":{"arrive":"opening"},"note":""},`,
  `{"day":120,"head":50,"group":{"name":"Milkers","class":"cows","sex":"female","place":"home",`,
  `"standing":"carried_in"},"change":{"shift":"away"},"note":""},`,
  `{"day":120,"head":50,"group":{"name":"Milkers","class":"cows","sex":"female","place":"away",`,
  `"standing":"carried_in"},"change":{"shift":"home"},"note":""}],`,
  `"count":{"home":[["cows",9]],"away":[]}}],"is_sample":false}`,
]).utf8_lossy()

test "books from the first version still open, with their impossible entries mended" {
  tab = open_tab("/")
  if each(true, false) {
    tab.store(:unsent, "farm", first_version_books)
  } else {
    open_backup(tab, first_version_books)
  }

  tab.type("Board date", "2025-06-01")
  expect tab.texts(css("h1")) == ["Rimu Downs"] and class_totals(tab)[3] == "10"
  open_tally(tab)
  expect differences(tab)[3] == "−1"
  tab.click("Journal")
  cut = "Cut down, since the group never had so many."
  expect tab.texts(css("tbody td")).filter(text => not text.is_empty()) == [
    "29 Sep 2025",
    "Milkers",
    "Cows",
    "10",
    "brought home",
    cut,
    "29 Sep 2025",
    "Milkers",
    "Cows",
    "10",
    "sent to grazing",
    cut,
    "1 Jun 2025",
    "Milkers",
    "Cows",
    "10",
    "on hand at opening",
    "Moved to 1 June, since it's opening stock.",
  ]
}

test "only the first version's books are mended, and not if they oversell" {
  mended = json.encode(json.decode<Farm>(first_version_books))
  expect json.try_decode<Farm>(mended) == json.decode<Farm>(first_version_books)
  expect json.try_decode<Farm>(mended.replace(`"day":120,"head":10`, `"day":120,"head":50`)) is none
  expect json.try_decode<Farm>(mended.replace(`"day":0`, `"day":100`)) is none
  oversold = first_version_books.replace(`{"shift":"home"}`, `{"leave":"sold"}`)
  expect json.try_decode<Farm>(oversold) is none
}

test "the sample as the first version saved it reads back unchanged" {
  saved = json.encode(sample_farm())
  expect saved.contains(`"stet_version":2,`)
  expect json.try_decode<Farm>(saved.replace(`"stet_version":2,`, "")) == sample_farm()
}

test "a backup doesn't replace a farm that another tab has started since the dialog was drawn" {
  tab = open_tab("/")
  tab.add_file("backup.json", "application/json", json.encode(sample_farm()))
  tab.click("Books")
  tab.click("Open a backup")
  expect tab.is_visible("It replaces the books of Tōtara Flats.")
  tab.store(:unsent, "farm", first_version_books, is_heard: false)
  tab.drop_files(css(".drop-zone"), ["backup.json"])
  expect tab.stored(:unsent, "farm") == first_version_books
  expect tab.is_visible("It replaces the books of Rimu Downs.")
  tab.drop_files(css(".drop-zone"), ["backup.json"])
  expect tab.texts(css("h1")) == ["Tōtara Flats"]
}

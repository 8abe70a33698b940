import test_tabs { BrowserTab, css, open_tab }
import ./helpers { class_totals, differences, open_tally, record_move }
import ./rules/sample { sample_farm }

with test_tabs

fn open_backup(tab: BrowserTab, contents: [u8]) {
  tab.add_file("backup.json", "application/json", contents)
  tab.click("Books")
  tab.click("Open a backup")
  tab.drop_files(css(".drop-zone"), ["backup.json"])
}

test "a new farm starts empty on every screen, and asks for its opening stock" {
  tab = open_tab("/")
  tab.click("Start your own farm")
  expect tab.is_disabled("Start")
  tab.type("Farm's name", "Rimu Downs")
  tab.type("Opening on 1 June of", "2027")
  tab.click("Start")
  expect tab.texts(css("h1")) == ["Rimu Downs"] and not tab.is_visible("Start your own farm")
  expect tab.is_visible("Start by adding each group that the farm owned on 1 Jun 2027.")
  expect class_totals(tab) == ["0", "0", "0", "0", "0"]
  tab.click("Add animals")
  expect tab.is_checked("Opening stock")
  tab.click("Cancel")
  open_tally(tab)
  expect tab.is_visible("Enter the farmer's count") and differences(tab).all(it => it.is_empty())
  tab.click("Journal")
  expect tab.is_visible("Nothing has been recorded this season.")
  tab.click("Undo")
  expect tab.texts(css("h1")) == ["Tōtara Flats"]
}

test "a backup brings the books and the count to another browser" {
  tab = open_tab("/")
  record_move(tab, "Milkers", "Sold", 10, "2026-05-10")
  tab.click("Books")
  tab.click("Save a backup")
  other = open_tab("/", browser: "office")
  open_backup(other, tab.downloads()[0].body)
  open_tally(other)
  expect differences(other) == ["−14", "+14", "0", "−3", "0", "−3"]
}

test "a backup that's damaged, oversells, or has a date outside its season is refused" {
  (good, bad) =
    each((`"seasons"`, `"seasons`), (`"head":29`, `"head":39`), (`"day":325`, `"day":365`))
  tab = open_tab("/")
  open_backup(tab, json.encode(sample_farm()).replace(good, bad))
  expect tab.is_visible("That isn't a backup from this page, or its entries break the rules.")
  tab.click("Cancel")
  expect tab.is_disabled("Undo")
}

test "saved books that can't be read aren't passed over in silence" {
  tab = open_tab("/")
  tab.store(:unsent, "farm", `{"name":"Rimu Downs","seasons":[]}`)
  tab.reload()
  expect tab.has_text(css(".notice"), "The books saved in this browser couldn't be read")
}

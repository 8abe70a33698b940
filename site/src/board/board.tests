import test_tabs { css, open_tab }

with test_tabs

test "the board opens on the sample's last day, and counts the animals that are away" {
  tab = open_tab("/")
  expect tab.texts(css(".column h2 b")) == ["90", "78", "68", "309", "4"]
  expect tab.texts(css(".of-cows .at-home .mob-title"))
    == ["Milkers 224", "Blue tags 64", "Empties 9"]
  expect tab.texts(css(".of-cows .at-away .mob-title")) == ["Carryovers 12"]
  expect tab.texts(css(".of-calves .tags")) == ["Due to move up", "New this season"]
  expect tab.texts(css(".gate b")) == ["312", "5", "0"]
}

test "a card has a dot for each animal" {
  tab = open_tab("/")

  // The 68 heifers make two rows of 25, and one with dots at 0 to 17.
  expect tab.count(css(".of-heifers .dots line")) == 3
  expect tab.attribute(css(".of-heifers .dots line:first-child"), "x2") == "24.5"
  expect tab.attribute(css(".of-heifers .dots line:last-child"), "x2") == "17.5"
}

# Herd Class Tally

A page for the bookkeeper of a New Zealand dairy farm, who has to explain every animal at the end of the season on 31 May. It opens with a sample farm whose books don't yet agree with the farmer's count. There's no server, and the books stay in the browser.

It's written in Stet, whose pages are experimental. It has only been tried in Chromium.

    stet run --watch    # serves it at http://127.0.0.1:8080, with Node 22.15 or later
    stet prove          # proves the claims
    stet test           # runs the tests, some of them in Chromium
    stet release        # writes the site to site/dist

## Using it

- **Board.** Choose a date on the timeline. Drag a card to the next class, over the fence to grazing, or to Sold, Died or Missing, and say how many went. A click or Enter on a card opens the same form, which can also split a group. Splitting off all of a group renames it from that date.
- **Year-end tally.** The table takes each class from opening to closing, and an underlined figure opens the entries behind it. Enter the farmer's count under it. Where the two differ, the page suggests groups that could explain why, and offers to put the books or the count right.
- **Journal.** Search, change or delete any entry.
- **Season** carries the closing herd into the next year. **Books** starts your own farm, and saves or opens a backup. Undo lasts until the page is reloaded or another tab saves.

## The rules

These are proved, for every set of books.

| Rule | In site/src/rules/ |
|-|-|
| In every class, the opening count plus arrivals minus departures equals the closing count. | statement.stet |
| No group or class is below zero at the end of any day. Adding, changing or deleting an entry is refused if it would make one so, and the books are left as they were. If it breaks no rule, it's accepted. | ledger.stet |
| Whichever of a season's moves an animal takes part in, it moves up at most once, and ends at most one class older. Splitting, grazing and reclassing don't get round that. | moves.stet, ledger.stet |
| Animals that graze elsewhere are still owned: neither a shift nor a split changes any class's count. Moves between classes don't change the herd's size. | counts.stet |
| A class's cards add up to its count on every day. | ledger.stet |
| The books are said to agree only when all five classes have been counted, and each one matches. | paddock.stet |
| The opening stock that's carried forward equals last season's closing count, in every class. | carry_forward.stet |

The rest is only tested. That includes all that's drawn, such as which lines the table shows as arrivals and departures, its Herd column, its differences and the CSV. It also includes the suggestions, finding the groups that are due to move up, putting the carried stock into the next season, turning dates into days, dragging, the forms, Undo, saving, two tabs at once, and reading backups. The largest farm tested has three seasons of 1,500 entries.

## Decisions where the brief is silent

- Calves become yearlings. Female yearlings become older heifers and then cows, and males become bulls. Animals that arrived this season are left out of "Yearly move up", but can be moved up once by hand.
- Reclassing only goes to a younger class, since it would otherwise be a second way to move up.
- The books know groups and not ear tags. An animal that's sold and bought back counts as a new one.
- Counts are taken at the end of a day, so the order of one day's entries doesn't matter.
- A group can't go below zero even if its class wouldn't. To backdate a death in a group that was later moved whole, first make that later entry one smaller.
- The farmer's count is compared by class, with the farm and the grazier's added together.
- Suggestions come from the numbers alone. The search takes the best fit first, so it can be wrong, and can miss a combination.
- An earlier season can still be changed. The next one then says if its opening count no longer matches, and offers to carry the herd forward again.

## The code

site/src/rules/ has no vars or views. books.stet holds the state, and board/, forms/ and tally/ draw it.

The page uses Stet's look, data table, dragging, undo, uploads, icons, dialogs, toasts, tabs, menus, tooltips, shortcuts and combobox. Two parts were left:

- extra/sortable's board puts cards in order, and these have none. A drop here picks a place and opens a form, so the board uses only that package's `dragging`.
- extra/data_table draws the journal but not the year-end table. That's a fixed statement with row headings, totals and fields, which mustn't be sorted or filtered.

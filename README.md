# Herd Class Tally

A page for the bookkeeper of a New Zealand dairy farm, who has to explain every animal at the end of the season on 31 May. It opens with a sample farm whose books don't yet agree with the farmer's count. There's no server, and the books stay in the browser.

It's written in Stet, whose pages are experimental. It has only been tried in Chromium.

    stet run --watch    # serves it at http://127.0.0.1:8080, with Node 22.15 or later
    stet prove          # proves the claims
    stet test           # runs the tests, some of them in Chromium. --scripts adds one with scroll bars
    stet release        # writes the site to site/dist

## Using it

- **Board.** Choose a date on the timeline. Drag a card to the next class, over the fence to grazing, or to Sold, Died or Missing, and say how many went. A click or Enter on a card opens the same form, which can also split a group or join it to another. It then has nothing chosen, and records nothing until she says what happened. A second Enter on "Yearly move up" records nothing either. Splitting off all of a group renames it from that date.
- **Year-end tally.** The table takes each class from opening to closing, and an underlined figure opens the entries behind it. Enter the farmer's count under it. Where the two differ, the page suggests groups that could explain why, and offers to put the books or the count right.
- **Journal.** Search, change or delete any entry. Deleting an arrival that later moves rest on may bring up the offer below. After a delete the keyboard's focus stays in the journal, but not on a button, so a second Enter does nothing.
- **Season** carries the closing herd into the next year. **Books** starts your own farm, and saves or opens a backup. Undo goes back 100 changes, until the page is reloaded or another tab saves.

### Joining mobs

"Join another mob" lists the other cards of the same class, sex and place that have animals on the date typed, or says that there are none. Dropping a card on one of them opens the form with it chosen. The number starts at the whole card. From that date the animals are part of the chosen card, which keeps its name. It's one entry in the journal, and adds no line to the year-end table.

The books can't tell a card's animals apart, and none may move up twice, or in the season it's found. Those two rules outrank a join:

- Animals that have moved up or were found this season can't join a card that can still move up. It's listed, but the form refuses it and says why.
- They can join any card of cows or bulls, as first calvers do the milkers. From that day on, animals that are reclassed out of that card can't move up again that season, nor join a card that can. That follows them through splits, shifts and joins, and a backdated join is refused if a later entry would break it.
- Otherwise the animals move up, or don't, with the card that they join. The form says so where that's a change for them, including when that card is held back, or will be from a later date. It says the same if a split, a shift or a reclass puts them on such a card. It doesn't say if an entry holds back the animals on some other card.

### A season that's out of step

A late change to one season leaves the next out of step, until "Carry forward again" is pressed there. So does changing a later season's opening stock. Meanwhile, a season's entries must fit both its own opening stock and its *true herd*, which is what it would open with if each season in turn were carried forward again.

- A change that would break this is refused, with or without the offer below, and the refusal names the entry that would be short. If that group's opening stock is out of step, it also names the first season to carry forward again.
- While a season, or one before it, is out of step, its CSV ends with a line that says which.
- Books that were saved with an entry already short of the true herd still open, with the same figures. This check only refuses a change to them that leaves an entry short that wasn't, or leaves one shorter. So they can be put right an entry at a time, though an entry that rests on another may have to be changed first.
- **Until such books are put right, the check has two limits.** If an entry already moves more animals than there were onto another card, that card is taken to have them all, and they can be sold from it. And a round trip, or any move on from a card on the day that others were moved onto it, may only be checked against its season's own opening stock. Otherwise a trip couldn't always be taken out again.

### A late docket

Adding or changing a sale, death or missing entry, or reducing or deleting an arrival, is refused if it leaves a later entry short. But where these rules make it fit, the page lists every entry that would change, and offers "Record and adjust later entries". That takes a press of its own, and is one change for Undo. The button, Cancel and the number of entries that would change stay in view while the list scrolls. The refusal only advises changing an entry in the journal when there's no offer.

- Only moves up, reclasses, shifts, splits and joins are adjusted. They're only made smaller, and one that's left with no animals is removed, along with its note. The others keep their notes, and gain the old number and the cause.
- The days are taken in order, from her entry's own. Where a group would end a day below zero, just the shortfall comes off that day's adjustable entries out of it, starting with the one entered last. The groups that they led to are treated likewise.
- If that isn't enough there's no offer, and the refusal names the sale, death or missing entry that would still be short. An earlier day's entry is never made smaller to make room.
- A round trip within a day is never cut down as a whole, so such a day may get no offer. The refusal then names the first entry that's short as the books stand.
- The herd is carried forward again into each later season, whose entries are adjusted in the same way. That stops at a season that already couldn't take the herd carried into it, and leaves it and those after it alone.
- The adjusting goes by her season's own opening stock. If the result would leave an entry short of the true herd, or shorter than it was, there's no offer.
- Her edit and the listed changes are recorded together, or nothing is. No other sale, death, missing entry, birth, purchase or find is altered, and nor is the farmer's count. If another tab changes the books, the list follows them, or else nothing is recorded and the page says why.
- Deleting the late entry afterwards doesn't grow the others back. Only Undo does.

If a new entry's card has no animals on the date typed, the form lists the cards of that name and sex that do, or says that there are none. Choosing one keeps the date, number and note. It keeps what happened too, if that card allows it, and otherwise she has to choose again.

## The rules

These are proved for every set of books, including those that have been adjusted, or read from the browser or a backup. All the proofs share two limits:

- They stop at the figures and lists that the page works from. The forms, the wording and all that's drawn are only tested.
- They take as given which moves a group can make, and where each one puts its animals. That's only tested too.

A "round trip" goes out and back within one day, such as to grazing and home. The "offer" is a late docket's "Record and adjust later entries".

| Rule | Where the proof stops | In site/src/rules/ |
|-|-|-|
| In every class, the opening count plus arrivals minus departures equals the closing count. Each line of the table has just its own kind of entry. | | statement.stet, report.stet |
| Opening stock is dated 1 June, so the table opens with what the board has before that day's other entries. | | ledger.stet, statement.stet |
| No group or class is below zero at the end of any day, and no entry takes animals that aren't there. A change that would break this is refused, and leaves the books as they were. A season accepts any change that breaks no rule. | On a day with a round trip, only one order of the entries is tried, so a sound change can be refused. That it's accepted if they were entered as they happened is only tested. | ledger.stet, turns.stet |
| No change, with or without the offer, leaves an entry in any season taking animals that the true herd doesn't have at the end of that day, unless its group was already at least as short on that day. | Books that are already short have the exception for round trips that's given above, and finding whether they're short is only tested. So is that a round trip has its animals in the true herd, that this check refuses nothing else, that short books can be put right, and which entry and season a refusal names. Undo, and opening a backup, can bring back books that are short. | true_herd.stet, farm.stet, offer.stet |
| A change to an earlier season is also refused if the next one's entries fitted the closing herd that it shows, and no longer would. | It's only tested for the seasons after the next, for a change made by the offer, and that this check refuses nothing else. | farm.stet |
| No animal moves up twice in a season, or ends it more than one class older. Splitting, grazing, reclassing and joining don't get round that. | Each season stands alone, so an animal can move up on 31 May and again on 1 June. One that's bought back or found counts as a new animal. | animals.stet, mixing.stet |
| An animal that's entered as found doesn't move up in that season, even after a split, a shift, a reclass or a join. | Found entries that were saved before this rule are outside it, even once they've been changed. Their animals can still move up. | farm.stet, mixing.stet |
| A card is held back from the first day that its entries could have brought it an animal that has moved up or was found. It then can't move up, and can only join cows, bulls, or a card that's tagged as moved up or found. This refuses nothing else, and refuses no books that have no join. | That "Yearly move up", the "Due" tag and the suggestions leave such a card out is only tested. | mixing.stet, ledger.stet |
| What a form says about moving up as part of another card holds on every day from the entry's own, in the books as they'll be once it's recorded. No join, split, shift or reclass takes away their move up, or changes whether they're due, without its saying so. | It's only about the animals that the entry moves, if they could move up before it, and the card that it puts them on. The two warnings about reclassing animals that may have moved up are only tested. | outlook.stet |
| Animals that graze elsewhere are still owned: neither a shift nor a split changes any class's count. Moves between classes don't change the herd's size. | | counts.stet |
| A join changes no class's count, nor the number away grazing, on any day. It's on no line of the year-end table. | | counts.stet, statement.stet |
| Every group that has animals has a card with its count, and a class's cards add up to its count on every day. | | ledger.stet |
| The cards listed to join are just the others of that class, sex and place that have animals on the day. Those listed in place of an empty card are just the ones of that name and sex that do. Each has its true count. | The form for changing a join also lists the card that it joined, even if that's empty, which is only tested. | ledger.stet |
| The books are said to agree just when all five classes have been counted, and each one matches. A class's count is the farm's figure plus the grazier's, and if only one is entered, the other counts as 0. Each difference is that count less the closing count. | The number of classes on the badge is only tested. | paddock.stet, report.stet |
| Without the offer, a change alters only what it names, in only its own season. Carrying forward again keeps every entry but the opening stock. | It's only tested that the page passes the season on the screen and last season's herd, and that opening stock keeps its notes unless its group goes. | farm.stet |
| Taking the offer records her change and exactly those listed, or nothing if the books have changed meanwhile. The list is in date order. It only makes moves up, reclasses, shifts, splits and joins smaller, or changes a later season's opening stock. | The rest of "A late docket" is only tested, including when there's an offer, how much comes off which entry, and the herd that's carried into later seasons. | offer.stet, revisions.stet |
| The offer alters no other sale, death, missing entry, birth, purchase or find, and no farmer's count. On every day of her entry's season, the herd's size is what her change alone would make it. | | offer.stet, revisions.stet |
| A new season opens with the latest one's closing herd, by name, class, sex and place, and with nothing counted. That herd is always accepted, and earlier seasons are untouched. | | farm.stet, carry_forward.stet |
| A season is called out of step just when its opening stock isn't the herd that the one before closed with, group by group. | Which groups the notice names is only tested. | carry_forward.stet, farm.stet |

Two rules are checked as the page runs, on every change and every read: no entry is dated after its season's 31 May, and the seasons are in consecutive years.

The rest is only tested. That includes the number away that's shown, the chart and the CSV. It also includes the suggestions and what's ruled out, finding the groups that are due to move up, turning dates into days, dragging, the forms, the keyboard's focus, Undo, saving, two tabs at once, reading backups, opening older books with the same figures, the warnings about books that are unreadable or about to be replaced, and mending the first version's books. The offer is compared with a slow, plain version of its rules on generated farms. The largest farm tested has three seasons of 1,500 entries.

## Decisions where the brief is silent

- Calves become yearlings. Female yearlings become older heifers and then cows, and males become bulls. Animals that were born or bought this season are left out of "Yearly move up", but can be moved up once by hand.
- The books can't tell a stray from one of the farm's own, so found animals are entered in the class that they'll end the season in, and move up like any others in the next. Until then they have a card of their own, even if they share a name with others, unless she joins them to one. So an entry can't be changed to or from Found while later entries need its animals. Earlier versions of the page can't read books that have such a card.
- Reclassing only goes to a younger class, since it would otherwise be a second way to move up.
- The books know groups and not ear tags. So once first calvers have joined the milkers, any that are reclassed from that card on that day or later might be among them, however few they are. If those land on a card that's already there, none of that card can move up either.
- The form only joins a card that has animals on the date. If other entries later empty that card, the join stands, and it can still be changed. A join's own form shows the cards as the board has them, with the joined animals included. Earlier versions of the page can't read books that have a join.
- Counts are taken at the end of a day, so the order of one day's entries doesn't matter, unless that day has a round trip, such as to grazing and back. A round trip can only take animals that are there. That day's shifts, splits and joins are taken as they were entered, and one whose animals haven't come yet waits for them. So are its moves up and reclasses, if it has a join between cards that differ in having moved up, been found or being new. Only that one order is tried, so an entry can be refused as short though another order would work. If so, enter them in the order that they happened.
- A group can't go below zero even if its class wouldn't.
- A changed entry gets the offer to adjust if it's a sale, death or missing entry both before and after, or an arrival that has fewer animals and stays on its card. Its own day is the one that she has now given it.
- A later season "already couldn't take the herd" if it would refuse both what the season before it closes with now, and what that one would close with once it was carried forward again. A season that was out of step is put in step by the offer, so its opening stock can grow too. Opening stock keeps its note and gains none, and an entry of it that's removed takes its note with it unless it's merged into another.
- The farmer's count is compared by class, with the farm and the grazier's added together. So the books can agree though some animals are in the wrong place.
- Suggestions come from the numbers alone. The search takes the best fit first, so it can be wrong, and can miss a combination.
- Of the groups that explain the class totals at least as well as that fit, the one that leaves the least difference by place is named. That outranks being due to move up, and being a whole group. A class is only compared by place if its grazier's figure has been entered, and a blank for the farm then counts as 0.
- **The count can't always settle which mob it was.** It can't tell apart two mobs in one place, or any two if neither class has a grazier's figure, and a shift that wasn't recorded can point to the wrong one. A mob that the grazier's count clears is still named if no other explains the class totals as well. So check the mob before following a suggestion.
- "Rule out" holds for that season in that tab, until she looks again, reloads the page or replaces the books. Undoing or redoing a replacement counts as one. Books that another tab puts in their place only count if the farm's name differs. It isn't saved with the books or in a backup.
- An earlier season can still be changed, so long as the later ones keep the animals that their entries need. A notice then says if the next one's opening stock no longer matches, and that season offers to carry the herd forward again. To regroup without the notice, split on 1 June, and leave the opening stock as it is.
- Each tab stays on its own season. If another tab takes that season away, or puts another farm in its place, an open form is closed and nothing is recorded. Farms are told apart by name.
- Starting new books warns that it replaces the present ones, unless they're the sample just as it came. Opening a backup always says so. If another tab has just saved work that the warning didn't cover, nothing is replaced.
- If the saved books can't be read, the sample stands in, though a tab that's already open keeps the books that it had. A warning stays until it's dismissed, whatever else is done, and downloads the text exactly as it was saved. Each unreadable text has its own warning. Dismissing one erases nothing: the text stays in the browser's storage, but the page no longer offers it.
- The first version of the page accepted opening stock with a later date, and round trips of more animals than there were. Its books are mended as they're read, and not refused: the stock goes back to 1 June, and the trip is cut down, or dropped if there were no animals. Since only one order is tried, a trip can be cut down when it needn't be. An entry that's changed says so in its note, and no figure in the table changes. The first version can't read what this one saves.

## The code

site/src/rules/ has no vars or views. books.stet holds the state, and board/, forms/ and tally/ draw it. unreadable.stet looks after saved books that can't be read.

The page uses Stet's look, data table, dragging, undo, uploads, icons, dialogs, toasts, tabs, menus, tooltips, shortcuts and combobox. Two parts were left:

- extra/sortable's board puts cards in order, and these have none. A drop here picks a place and opens a form, so the board uses only that package's `dragging`.
- extra/data_table draws the journal and the offer's list, but not the year-end table. That's a fixed statement with row headings, totals and fields, which mustn't be sorted or filtered.

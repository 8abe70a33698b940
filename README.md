# Herd Class Tally

This page is for the bookkeeper of a New Zealand dairy farm, who has to explain every animal when the season ends on 31 May. You record what happened to each group of cattle. The page takes each age class from its opening count to its closing count, compares that with the farmer's count, and suggests what could explain any difference. There's no server, and the books stay in your browser.

To start it, you need Stet, and Node 22.15 or later. Run this in the project's folder, and open http://127.0.0.1:8080.

    stet run --watch

## An example: putting the sample right

The page opens with a sample farm, Tōtara Flats. Press **Year-end tally**, whose badge says "3 classes differ". These rows are near the foot of the table.

| | Calves | Yearlings | Older heifers | Cows | Bulls | Herd |
|-|-|-|-|-|-|-|
| Closing count | 90 | 78 | 68 | 309 | 4 | 549 |
| Farmer's total | 76 | 92 | 68 | 296 | 4 | 536 |
| Counted less books | −14 | +14 | 0 | −13 | 0 | −13 |

The page lists three things to look at.

1. It says "The 14 Autumn born may have been counted as yearlings". The farmer is right, since the books never moved them up. Press **Record the move up**. The books now close with 76 calves and 92 yearlings, and both differences are 0.
2. It says "The 12 Carryovers may have been left out of the count". Those cows are at the grazier's, but the farm still owns them. Press **Add them to the count**. The farmer's total of cows becomes 308, and the difference is −1.
3. It says "Cows: 1 short, still unexplained". One cow has really gone. Press **Record as missing**, and choose **From Milkers (224)**. The form opens with 1 missing on 31 May 2026. Press **Record**.

The page now says "Every animal is accounted for", and the badge says "Agrees". The books and the farmer both have 76 calves, 92 yearlings, 68 older heifers, 308 cows and 4 bulls, which is 548 head. Press **Undo** three times to get the sample back.

## Keeping your own books

1. Open the **Books** menu, and choose **Start new books**. That menu also saves and opens backups.
2. On the **Board**, press **Add animals** for each group that the farm owned on 1 June. Use it later for animals that are born, bought or found.
3. To record what happened to a group, choose a date on the timeline. Drag its card to the next class, over the fence to grazing, or to Sold, Died or Missing, and say how many went. A click or Enter on a card opens the same form, which can also split the group or join it to another.
4. Press **Yearly move up** to put last season's young stock in their next class, all at once.
5. Use the **Journal** to search, change or delete any entry.
6. At the season's end, enter the farmer's count under the table in **Year-end tally**, and settle any differences as in the example. An underlined figure opens the entries behind it. You can print the table, or download it as a CSV.
7. Open the **Season** menu to carry the closing herd into the next year.

## The words used here

- A **season** runs from 1 June to 31 May. Its **opening stock** is what the farm owned as it began.
- A **card** is a group, or mob, whose animals share a name, a class, a sex and a place. Animals that are new, found or have moved up this season have separate cards, which are tagged so.
- An **entry** is a line in the journal. A **move up** takes animals to the next class, and a **reclass** corrects their class. A **shift** takes them to grazing or home. A **split** gives some of them another name, and a **join** puts them on another card.
- A card is **held back** if it has, or may have, an animal that has moved up or was found this season. The books know groups and not ear tags, so they can't tell which animal that is.
- A card is **due** to move up if it's of this season's opening stock, isn't fully grown, and isn't held back.
- An entry is **short** if it takes more animals than its group has.
- A **round trip** goes out and back within one day, such as to grazing and home.
- A season is **out of step** if it doesn't open with the herd that the one before closed with. Pressing "Carry forward again" in that season puts it in step.
- A season's **true herd** is what it would open with if each season in turn were carried forward again.
- A **late docket** is a change that you learn of after later entries have been made, such as a death last spring. **The offer** is the page's proposal to make those entries smaller so that it fits.

## Rules that are proved

These hold for every set of books, including those that the offer has adjusted, and those read from the browser or a backup. The proofs stop at the figures and lists that the page works from, so the forms, the wording and all that's drawn are only tested. They also take as given which moves a group can make, and where each one puts its animals. The second column says what else each proof leaves out.

| Rule | Where the proof stops | In site/src/rules/ |
|-|-|-|
| In every class, the opening count plus arrivals minus departures equals the closing count. Each line of the table has just its own kind of entry. | | statement.stet, report.stet |
| Opening stock is dated 1 June, so the table opens with what the board has before that day's other entries. | | ledger.stet, statement.stet |
| No group or class is below zero at the end of any day, and no entry takes animals that aren't there. A change that would break this is refused, and leaves the books as they were. A season accepts any change that breaks no rule. | A day with a round trip is only tried in one order. That it's accepted if its entries were made as they happened is only tested. | ledger.stet, turns.stet, season.stet |
| No change, with or without the offer, leaves an entry in any season taking animals that the true herd doesn't have at the end of that day, unless its group was already at least as short on that day. | It leaves out round trips in books that are already short, and Undo and backups, as the limits below say. It's only tested that such books are recognized, that a round trip has its animals in the true herd, and that this check refuses nothing else. | true_herd.stet, across_seasons.stet, farm.stet, offer.stet |
| A change to an earlier season is also refused if the next one's entries fitted the closing herd that it shows, and no longer would. | It's only tested for the seasons after the next, for a change made by the offer, and that this check refuses nothing else. | across_seasons.stet, farm.stet |
| No animal moves up twice in a season, or ends it more than one class older. Splitting, grazing, reclassing and joining don't get round that. | Each season stands alone, and an animal that comes back is a new one. | animals.stet, held_back.stet |
| An animal that's entered as found doesn't move up in that season, even after a split, a shift, a reclass or a join. | It leaves out finds that were saved before this rule. | found.stet, held_back.stet |
| A card is held back from the first day that its entries could have brought it an animal that has moved up or was found. It then can't move up, and can only join cows, bulls, or a card that's tagged as moved up or found. This refuses nothing else, and refuses no books that have no join. | That "Yearly move up", the "Due to move up" tag and the suggestions leave such a card out is only tested. | held_back.stet, ledger.stet |
| What a form says about moving up as part of another card holds on every day from the entry's own, in the books as they'll be once it's recorded. No join, split, shift or reclass takes away the animals' move up, or changes whether they're due, without the form's saying so. | It's only about the animals that the entry moves, if they could move up before it, and the card that it puts them on. The two warnings about reclassing animals that may have moved up are only tested. | outlook.stet |
| Animals that graze elsewhere are still owned, so neither a shift nor a split changes any class's count. Moves between classes don't change the herd's size. | | counts.stet |
| A join changes no class's count, nor the number away grazing, on any day. It's on no line of the year-end table. | | counts.stet, statement.stet |
| Every group that has animals has a card with its count, and a class's cards add up to its count on every day. | | ledger.stet |
| The cards listed to join are just the others of that class, sex and place that have animals on the day. Those listed in place of an empty card are just the ones of that name and sex that do. Each has its true count. | The form for changing a join also lists the card that it joined, even if that's empty, which is only tested. | ledger.stet |
| The books are said to agree just when all five classes have been counted, and each one matches. A class's count is the farm's figure plus the grazier's, and if only one is entered, the other counts as 0. Each difference is that count less the closing count. | The number of classes on the badge is only tested. | paddock.stet, report.stet |
| Without the offer, a change alters only what it names, in only its own season. Carrying forward again keeps every entry but the opening stock. | It's only tested that the page passes the season on the screen and last season's herd, and that opening stock keeps its notes unless its group goes. | season.stet, farm.stet |
| Taking the offer records your change and exactly those listed, or nothing if the books have changed meanwhile. The list is in date order. It only makes moves up, reclasses, shifts, splits and joins smaller, or changes a later season's opening stock. | When there's an offer, how much comes off which entry, and the herd that's carried into later seasons are only tested. | offer.stet, revisions.stet |
| The offer alters no other sale, death, missing entry, birth, purchase or find, and no farmer's count. On every day of your entry's season, the herd's size is what your change alone would make it. | | offer.stet, revisions.stet |
| A new season opens with the latest one's closing herd, by name, class, sex and place, and with nothing counted. That herd is always accepted, and earlier seasons are untouched. | | farm.stet, carry_forward.stet |
| A season is called out of step just when its opening stock isn't the herd that the one before closed with, group by group. | Which groups the notice names is only tested. | carry_forward.stet, farm.stet |

Two more rules are checked as the page runs, on every change and every read. No entry is dated after its season's 31 May, and the seasons are in consecutive years.

## Rules that are only tested

Everything in this section is tested and not proved. So are the number away that's shown, the chart, the CSV, dragging, and turning dates into days. The offer is compared with a slow, plain version of its rules on generated farms.

### Entries and forms

- A card's form opens with nothing chosen, unless you dragged the card, and records nothing until you say what happened. A second Enter on "Yearly move up" records nothing either. After a delete, the keyboard's focus stays in the journal but not on a button, so a second Enter does nothing there.
- If a new entry's card has no animals on the date typed, the form lists its namesakes that do, or says that there are none. Choosing one keeps the date, number and note. It keeps what happened too, if that card allows it, and otherwise you choose again.
- Splitting off all of a group renames it from that date.
- Counts are taken at the end of a day, so the order of a day's entries only matters if it has a round trip. That day's shifts, splits and joins are taken as they were entered, and one whose animals haven't come yet waits for them. So are its moves up and reclasses, if it has a join between cards that differ in having moved up, been found or being new.

### Moving up

- Calves become yearlings. Female yearlings become older heifers and then cows, and males become bulls.
- "Yearly move up" lists the cards that are due, less any animals that a later entry in that season needs, and you can untick any of them. Animals that were born or bought this season are left out, but can be moved up by hand.
- A reclass only goes to a younger class, since it would otherwise be a second way to move up.
- A stray may be one of the farm's own, so enter found animals in the class that they'll end the season in. They move up like any others in the next. Until then they have a card of their own, even if they share a name with others, unless you join them to one. So an entry can't be changed to or from Found while later entries need its animals.

### Joining mobs

- Choose "Join another mob", which says if there's no card to join, or drop a card on another. The number starts at the whole card. The join is one entry in the journal. From its date the animals are part of the chosen card, which keeps its name, and they move up, or don't, with that card.
- A card that can still move up is listed even for held-back animals, but the form refuses that join and says why. A backdated join is refused too, if it would hold back animals that a later entry moves up, or joins to a card that can move up.
- The form only joins a card that has animals on the date. If other entries later empty that card, the join stands, and can still be changed. A join's own form shows the cards as the board has them, with the joined animals included.

### Seasons

- A late change to one season leaves the next out of step, and so does changing a later season's opening stock. A notice then says so. To regroup without the notice, split on 1 June, and leave the opening stock as it is.
- A refusal names the entry that would be short. If that group's opening stock is out of step, it also names the first season to carry forward again.
- While a season, or one before it, is out of step, its CSV ends with a line that says which.
- Books that were saved with an entry already short of the true herd still open, with the same figures. They can be put right an entry at a time, though an entry that rests on another may have to be changed first.

### A late docket

The offer is for adding a sale, death or missing entry, or changing one so that it's still one of those. It's also for deleting an arrival, or reducing one that stays on its card. If such a change leaves a later entry short, and the rules below make it fit, the form lists every entry that would change. The refusal only advises changing an entry in the journal when there's no offer.

"Record and adjust later entries" takes a press of its own, and is one change for Undo. That button, Cancel and the number of entries that would change stay in view while the list scrolls. If another tab changes the books, the list follows them, or else the page says why nothing was recorded.

- The days are taken in order, from the date that your entry now has, so an earlier day's entry is never made smaller. Where a group would end a day below zero, just the shortfall comes off that day's moves up, reclasses, shifts, splits and joins out of it, starting with the one entered last. The groups that they led to are treated likewise.
- An entry that's left with no animals is removed, along with its note. The others keep their notes, and gain the old number and the cause.
- If that isn't enough, there's no offer, and the refusal names the sale, death or missing entry that would still be short.
- The herd is carried forward again into each later season, whose entries are adjusted in the same way. One that was out of step is put in step, so its opening stock can grow too. Opening stock keeps its note and gains none. An entry of it that's removed takes its note with it, unless it's merged into another.
- That stops at a season that already couldn't take the herd, which is left alone with those after it. Such a season would refuse both what the one before closes with now, and what that one would close with once it was carried forward again.
- The adjusting goes by your season's own opening stock. If the result would leave an entry short of the true herd, or shorter than it was, there's no offer.
- Deleting the late entry afterwards doesn't grow the others back. Only Undo does.

### Suggestions

- The search takes the best fit to the class totals first. Of the groups that explain those totals at least as well as that fit, it names the one that leaves the least difference by place. That outranks being due to move up, and being a whole group. A class is only compared by place if its grazier's figure has been entered, and a blank for the farm then counts as 0.
- "Rule out" holds for that season in that tab, until you look again, reload the page or replace the books. Undoing or redoing a replacement counts as one. Books that another tab puts in their place only count if the farm's name differs. It isn't saved with the books or in a backup.

### Saving, tabs and older books

- Undo goes back 100 changes, until the page is reloaded or another tab saves.
- Each tab stays on its own season. If another tab takes that season away, or puts another farm in its place, an open form is closed and nothing is recorded. Farms are told apart by name.
- Starting new books warns that it replaces the present ones, unless they're the sample just as it came. Opening a backup always says so. If another tab has just saved work that the warning didn't cover, nothing is replaced.
- If the saved books can't be read, the sample stands in, though a tab that's already open keeps the books that it had. Each unreadable text has its own warning, which stays until it's dismissed, whatever else is done, and downloads the text exactly as it was saved. Dismissing one erases nothing. The text stays in the browser's storage, but the page no longer offers it.
- The first version of the page accepted opening stock with a later date, and round trips of more animals than there were. Its books are mended as they're read. The stock goes back to 1 June, and the trip is cut down, or dropped if there were no animals. An entry that's changed says so in its note, and no figure in the table changes.

## Limits

### Moving up

- "Yearly move up" goes by its own season alone, so it can refuse its own list. If the next season needs some of those animals, untick their group, and then move up as many as can go from its card. If this season is out of step, press "Carry forward again" in the season that the refusal names, and try again.
- "Yearly move up" lists cards that differ only in place with the same words. To move up just one of them, use its card.
- One animal can hold back a whole card. Once first calvers have joined the milkers, any that are reclassed from that card on that day or later might be among them, however few they are. If those land on a card that's already there, none of that card can move up either. The form doesn't say if an entry holds back the animals on some other card.
- An animal can move up on 31 May and again on 1 June, since those are different seasons. One that's bought back or found counts as a new animal.
- Animals that were saved as found before there was a rule for them can still move up, even once their entry has been changed.

### Round trips

- Only one order of the day's entries is tried, so an entry can be refused as short though another order would work. If so, enter them in the order that they happened. For the same reason, a trip in the first version's books can be cut down when it needn't be.
- The offer never cuts down a round trip as a whole, so such a day may get no offer. The refusal then names the first entry that's short as the books stand.

### Books that are already short of the true herd

- If an entry already moves more animals than there were onto another card, that card is taken to have them all, and they can be sold from it.
- A round trip, or any move on from a card on the day that others were moved onto it, may only be checked against its season's own opening stock. Otherwise a trip couldn't always be taken out again.
- Those two limits end once the books are put right, but Undo, or opening a backup, can bring back books that are short.

### The farmer's count

- The count is compared by class, so the books can agree though some animals are in the wrong place.
- Suggestions come from the numbers alone, so they can be wrong, and can miss a combination.
- The count can't always settle which mob it was, so check the mob before you follow a suggestion. It can't tell apart two mobs in one place, or any two if neither class has a grazier's figure. A shift that wasn't recorded can point to the wrong one. A mob that the grazier's count clears is still named if no other explains the class totals as well.
- Repeated Enter on the tally's "Record as missing" records the entry, since its form opens ready to record. Undo takes it back.

### Files and browsers

- A repaired file with "ledger" misspelt opens with that season empty, and with no warning. So look at each season after you open one.
- A very large unreadable text can leave no room to save. The page then says that your changes couldn't be saved, so save a backup before you close it.
- The first version of the page can't read what this one saves. Other earlier versions can't read books that have a join, or a card of found animals.
- On a phone, toasts (the brief messages at the foot of the screen) can cover the offer's buttons until they fade.
- Stet's pages are experimental, and this one has only been tried in Chromium. The largest farm tested has three seasons of 1,500 entries.

## The code

    stet prove          # proves the claims
    stet test           # runs the tests, some of them in Chromium. --scripts adds one with scroll bars
    stet release        # writes the site to site/dist

The code is in site/src/. The files in rules/ have no vars or views. Read herd.stet, moves.stet and ledger.stet there first, and then follow an edit through edits.stet, season.stet, farm.stet and across_seasons.stet. The wording that the screens share is in words.stet and refusals.stet.

books.stet holds the state and saves every change, and board/, forms/ and tally/ draw it. unreadable.stet looks after saved books that can't be read. Page tests share their steps in helpers.tests, and tests build their farms with rules/fixtures.tests. readme.tests follows the example above.

The page uses Stet's look, data table, dragging, undo, uploads, icons, dialogs, toasts, tabs, menus, tooltips, shortcuts and combobox. Two parts were left:

- extra/sortable's board puts cards in order, and these have none. A drop here picks a place and opens a form, so the board uses only that package's `dragging`.
- extra/data_table draws the journal and the offer's list, but not the year-end table. That's a fixed statement with row headings, totals and fields, which mustn't be sorted or filtered.

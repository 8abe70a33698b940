# Reviews

## 8 Jan 2027, at c1b2d99

I tried the released site in Chromium, on New Zealand time, and found two bugs. Neither loses data.

What I tried, and found nothing else in:

- About 2,500 random entries and deletions through the page, on 42 farms of three seasons. Which new entries were accepted, the cards, the lists to join and the closing figures were compared with a model written apart from the code. They differed only on two entries that were refused in books with a round trip, which the model doesn't judge. Some 230 offers were taken, undone and redone, and none altered another sale, death or arrival.
- Twelve counts with one known group miscounted. Each group was named, and following the suggestion made the books agree.
- Dragging, double clicks, dates typed key by key, odd names and counts, the journal's search, the CSV and printing.
- Two tabs at once, full storage, saved books and backups cut short, and undoing new books.
- Twelve seasons of 520 entries. An offer of 155 changes took under two seconds to show, and less to record.

### Bugs, worst first

**1. A join can take away a mob's move up with no warning, or after promising the opposite.**

Start books for 2025/26 with this opening stock: Milkers, 200 cows; Blue tags, 40 older heifers; and Late calvers, 10 older heifers. Move Blue tags up on 20 Jul 2025, and join them to Milkers on 1 Aug. Reclass 2 Milkers as older heifers on 10 Aug. That card of 2 now can't move up, as README.md says. On 15 Aug, join Late calvers, which are tagged "Due to move up", to it.

- The right answer: the form warns that they won't be able to move up this season, as it does for a card that has moved up. README.md says that animals move up, or don't, with the card that they join, and "The form says so where that's a change for them."
- What it did: it listed a plain "Milkers 2", gave no warning, and recorded the join. "Yearly move up" then said "No group is due to move up on this date", and moving the 10 up by hand was refused. So they close the season as older heifers.
- Or buy 5 older heifers on 12 Aug, and join those to the same card. The form says "As part of Milkers, they'll be due to move up this season." They aren't due once it's recorded, and that card can't move up at all.

**2. The offer's list cuts the last digit of each new number, where scroll bars take up room.**

Follow the ticket's case 7: carry the sample into 2026/27, move up all 236 head, and back in 2025/26 enter 2 Red tags died on 1 Oct 2025. Use a browser whose scroll bars take up width. Chromium's here were 15 px.

- The right answer: the row reads 76 under "Was" and 74 under "Now". That's the number that she's asked to agree to, and the window has room for it.
- What it did: the right edge cuts through the 4 of 74 and the w of "Now", until the season's table is scrolled sideways. Rows also show through beside the offer's buttons. The number is cut by the same 5 px at 1280 by 800, 1366 by 650 and 1920 by 950.

### For the owner to decide

README.md allows each of these. I saw each, and each could hurt.

1. **Dead animals can be sold in the next season.** Carry the sample forward, and enter 1 Jersey bull died on 1 May 2026. Without carrying forward again, sell all 4 on 1 Jul 2026, which is accepted. The check on backdated moves is then off for every group, so the other 3 can also be sold on 2 May 2026. That's 8 departures from 4 bulls. Renaming their opening stock in 2026/27 and selling them under that name turns the check off too. A notice shows throughout, but the CSV has none, and opens 2026/27 with 4 bulls. Should an out-of-step season refuse entries that last season's herd can't cover?
2. **One reclassed cow can hold back a whole mob.** Open with 200 cows and 40 older heifers, both called Main mob. Join 5 first calvers to the cows, and then reclass 1 cow as an older heifer. None of the 41 can move up. The form's warning reads as if it's about the one, and the card only loses its tag. A backdated join does this with no warning: in the sample, reclass 30 Milkers as older heifers on 20 May 2026, and then join Blue tags to Milkers on 1 Aug 2025. The 30 stop being due.
3. **An animal can move up on two days running.** In the sample, move Red tags up on 31 May 2026, and carry the herd forward. "Yearly move up" on 1 June has them ticked to become older heifers, at under ten months old.
4. **An animal can move up twice in a season if it comes back.** Keeper bulls, moved up on 1 Jul 2025, sold, and bought back as yearlings, can move up to bulls on 1 Nov. So can an animal that moved up, went missing, and was entered as found by an earlier version of the page.
5. **A found calf can't go back in with the calves.** In the sample, a calf found on 1 Oct 2025 is refused when it joins Red tags, though "Yearly move up" leaves them out too.
6. **A day trip can block a true entry.** In the sample, send the 4 Jersey bulls to grazing and home on 1 Aug 2025. A death on 1 Jul is then refused with no offer. And in a mob of 10 that all make a day trip, a split of 6 that was entered first can't be redated to that day, though it fits after the trip.

## 8 Jan 2027, a second review, at bad38ff

I tried the released site in Chromium, where the review above hadn't, and found one small bug. It loses no data and records nothing wrong. The code hasn't changed since that review, and I didn't repeat its findings.

What I tried, and found nothing else in:

- About 1,600 entries opened from the journal, on 69 random farms of two seasons, and saved with a new number, date or kind, or as they were. What was accepted and what was saved matched a model written apart from the code. All 49 offers left sound books that were in step, and Undo put every change back. None of these farms had a round trip.
- Killing the browser just after an entry and just after an Undo, blocked storage, going Back to a page that another tab had changed, and 100 Undos and Redos.
- Backups with a byte order mark, in UTF-16, from a later version, and pasted in twice.
- A season with a 29 February, on Chile's time.
- Enter held down, Ctrl+Z in a form and in a count, and the journal's filters and pages across a change of season.
- A herd of 3,000, in the print layout at A4's width, and a figure with 90 entries behind it.
- Suggestions for 200 cards of one animal each, and "Yearly move up" with day trips in three seasons of 1,500 entries. Each took under a second.

### Bug

**"Yearly move up" doesn't leave out the animals that the next season needs, though it says that it does.**

Carry the sample into 2026/27, and enter 2 Autumn born died on 1 Jul 2026. Go back to 2025/26, and open "Yearly move up" on 31 May 2026.

- The right answer: it offers to move up 12. The form says "Any that a later entry needs in their present group are left out", and it does offer 12 if the deaths are later in the same season. Moving the 12 up from their card is accepted.
- What it did: it listed all 14, refused its own list, and disabled "Move up 14 head". The refusal points her to the deaths in 2026/27's journal. The form has no way to make the number smaller.

### For the owner to decide

I saw each of these, and each could hurt. README.md allows the first two, and is silent on the rest.

1. **A suggestion can name a mob that the grazier's count clears.** Open with 20 calves away, "Grazing mob", and then 20 on the farm, "Home mob". Count 20 calves away and 20 yearlings on the farm, and 0 for the rest. Only Home mob fits, but the page names Grazing mob. "Record the move up" ages the wrong mob, and the page then says "Every animal is accounted for". Should suggestions use where the animals were counted?
2. **Five short at the grazier's can pass for agreement.** Put the sample right, and then count its calves as 71 away and 5 on the farm. The books have all 76 away, and the page still says "Every animal is accounted for". Should it mention a difference by place?
3. **Two presses of Enter on a card sell the whole mob.** With the focus on the sample's Milkers, press Enter twice, 0.12 seconds apart. That records 224 sold. The focus goes back to the card after an entry, so two extra presses after recording 1 death sold the other 223. A toast says so, and there's Undo. Holding the key down is safe.
4. **A slip in a repaired file can drop a season's entries with no warning.** The page suggests repairing unreadable books and opening the file. In a backup of the sample, misspell `"ledger"`. It says "Opened the backup", and shows 0 head. With `"place"` misspelt, animals that are away open as on the farm. Should a file with an unknown field be refused?
5. **"Yearly move up" can list two cards that look the same.** In the sample, send 7 Autumn born to grazing. Both lines read "Autumn born: 7 from calves to yearlings", so she can't tell which to untick to hold back those that are away.

# Reviews

## 8 Jan 2027, at c1b2d99

I tried the released site in Chromium, on New Zealand time, and found two bugs. Neither loses data.

What I tried, and found nothing else in:

- About 2,500 random entries and deletions through the page, on 42 farms of three seasons. Which new entries were accepted, the cards, the lists to join and the closing figures were compared with a model written apart from the code. They differed only on two entries that were refused in books with a round trip, which the model doesn't judge. Some 230 offers were taken, undone and redone, and none altered another sale, death or arrival.
- Twelve counts with one known group miscounted. Each group was named, and following the suggestion made the books agree.
- Dragging, double clicks, dates typed key by key, odd names and counts, the journal's search, the CSV and printing.
- Two tabs at once, full storage, saved books and backups cut short, and undoing new books.
- Twelve seasons of 520 entries. An offer of 155 changes took under two seconds to show, and less to record.

### Bugs, worst first

**1. A join can take away a mob's move up with no warning, or after promising the opposite.**

Start books for 2025/26 with this opening stock: Milkers, 200 cows; Blue tags, 40 older heifers; and Late calvers, 10 older heifers. Move Blue tags up on 20 Jul 2025, and join them to Milkers on 1 Aug. Reclass 2 Milkers as older heifers on 10 Aug. That card of 2 now can't move up, as README.md says. On 15 Aug, join Late calvers, which are tagged "Due to move up", to it.

- The right answer: the form warns that they won't be able to move up this season, as it does for a card that has moved up. README.md says that animals move up, or don't, with the card that they join, and "The form says so where that's a change for them."
- What it did: it listed a plain "Milkers 2", gave no warning, and recorded the join. "Yearly move up" then said "No group is due to move up on this date", and moving the 10 up by hand was refused. So they close the season as older heifers.
- Or buy 5 older heifers on 12 Aug, and join those to the same card. The form says "As part of Milkers, they'll be due to move up this season." They aren't due once it's recorded, and that card can't move up at all.

**2. The offer's list cuts the last digit of each new number, where scroll bars take up room.**

Follow the ticket's case 7: carry the sample into 2026/27, move up all 236 head, and back in 2025/26 enter 2 Red tags died on 1 Oct 2025. Use a browser whose scroll bars take up width. Chromium's here were 15 px.

- The right answer: the row reads 76 under "Was" and 74 under "Now". That's the number that she's asked to agree to, and the window has room for it.
- What it did: the right edge cuts through the 4 of 74 and the w of "Now", until the season's table is scrolled sideways. Rows also show through beside the offer's buttons. The number is cut by the same 5 px at 1280 by 800, 1366 by 650 and 1920 by 950.

### For the owner to decide

README.md allows each of these. I saw each, and each could hurt.

1. **Dead animals can be sold in the next season.** Carry the sample forward, and enter 1 Jersey bull died on 1 May 2026. Without carrying forward again, sell all 4 on 1 Jul 2026, which is accepted. The check on backdated moves is then off for every group, so the other 3 can also be sold on 2 May 2026. That's 8 departures from 4 bulls. Renaming their opening stock in 2026/27 and selling them under that name turns the check off too. A notice shows throughout, but the CSV has none, and opens 2026/27 with 4 bulls. Should an out-of-step season refuse entries that last season's herd can't cover?
2. **One reclassed cow can hold back a whole mob.** Open with 200 cows and 40 older heifers, both called Main mob. Join 5 first calvers to the cows, and then reclass 1 cow as an older heifer. None of the 41 can move up. The form's warning reads as if it's about the one, and the card only loses its tag. A backdated join does this with no warning: in the sample, reclass 30 Milkers as older heifers on 20 May 2026, and then join Blue tags to Milkers on 1 Aug 2025. The 30 stop being due.
3. **An animal can move up on two days running.** In the sample, move Red tags up on 31 May 2026, and carry the herd forward. "Yearly move up" on 1 June has them ticked to become older heifers, at under ten months old.
4. **An animal can move up twice in a season if it comes back.** Keeper bulls, moved up on 1 Jul 2025, sold, and bought back as yearlings, can move up to bulls on 1 Nov. So can an animal that moved up, went missing, and was entered as found by an earlier version of the page.
5. **A found calf can't go back in with the calves.** In the sample, a calf found on 1 Oct 2025 is refused when it joins Red tags, though "Yearly move up" leaves them out too.
6. **A day trip can block a true entry.** In the sample, send the 4 Jersey bulls to grazing and home on 1 Aug 2025. A death on 1 Jul is then refused with no offer. And in a mob of 10 that all make a day trip, a split of 6 that was entered first can't be redated to that day, though it fits after the trip.

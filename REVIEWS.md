# Reviews

## 8 January 2027, at 5265f1d

I tried the built page in Chromium, with real key presses and clicks.

- 160 random diaries of 14 supplies, restored as backups, against a separate model. They had guesses, empty shelves, queries, late goods, workshops, overdue trucks and orders on several trucks. The dates, cartons, queries, "guess" marks and lists for town all agreed.
- Odd guesses, cartons, dates and names, the largest amounts, a phone's width, double clicks, two tabs over midnight, damaged backups, full storage and a killed browser.
- Ten years of 30 supplies, or 16,705 entries. Restoring took about a second, and each screen or count under half a second.

In every case below, today is Monday 1 March 2027, and the studio opens Monday to Friday. Trucks are due on 8 March and 5 April, the usual gap is 28 days, the notice is 0, and the cushion is one truck. Teal comes in cartons of 6 tubs.

### Bugs, worst first

**1. A double click on "We found more" also accepts the supply's next queried count, unseen.**

- Input: count Teal as 20 on 1 February, 10 on 15 February, 14 on 22 February, and 90 today, a slip for 9. Outlook asks about the 14. Double-click "We found more".
- Right answer: what one click gives. The 14 is accepted, the 90 is asked about, and the draft is 6 cartons. SPEC.md has a count that rises queried, and README.md sets it aside until it's answered. The question that was answered didn't mention the 90.
- What it did: both counts were confirmed, and no query was left. Teal has "90 tubs" under "Enough for now", and the draft is 0 cartons.

**2. While "Counted on" holds an impossible or unfinished date, counts are saved under another day, and can overwrite its count.**

- Input: count Teal as 30 on 2 February and 21 on 15 February, which drafts 6 cartons. On Count, type 02/29/2027, month first, into "Counted on". There's no such day. Then enter 12 for Teal.
- Right answer: nothing is saved until there's a real date, and the count of 2 February stays 30. The coordinator never chose that day.
- What it did: a message said that the date was invalid, but the field kept showing 02/29/2027, and Teal said "Counted". The 30 of 2 February was replaced by 12, with no Undo. Teal lost its rate, and the draft was 0 cartons.
- Likewise, 02/30/2027 saved the 12 under 3 February, and drafted 120 cartons. Typing 02/15 and then deleting a part of it overwrote the count of 15 February.

### For the owner to decide

These follow the rules as they're written, but could leave the studio short or order goods twice.

1. **Should one open day be enough to end a guess?** Guess 0.5 and count 3 on Friday 26 February: Teal goes short on 9 March, and the draft is 4 cartons. Count 3 again today, as one might with a tub half used. Teal is now "0 a day" with no date, and Order says "Nothing more to order", and that every counted supply with an estimate is covered.
2. **Should the cushion count on goods that are on the truck it's meant to do without?** Count 20 on 15 February and 10 today, with 24 tubs on order for 5 April. The draft is 3 cartons, "with a cushion in case that one can't get through", and once that's marked, Teal is "Enough for now". If the truck of 5 April doesn't come until 3 May, Teal is short from 9 April.
3. **Should removing a truck's delivery move the trucks back?** Here trucks are due on 3 and 31 March, with 24 tubs on order for the first and 36 for the second. Log a delivery today, which starts ticked as the truck, and then remove it in the diary. Both orders are now for 31 March. Put the dates back, and both are for 3 March, so the 36 are counted on four weeks early until that order is moved by hand.
4. **Should goods that nobody logged an order for fill a later truck's order?** With 36 tubs on order for 5 April, log 24 today that aren't a gift, as from an order placed before the diary began. Only 12 are then on order, though the supplier will still send 36.
5. **Should an earlier "Shelf was empty" tick be able to end a guess?** Guess 3. Count 10 on 1 February and 14 on 8 February, and leave that query unanswered. 12 come on 22 February, and today's count is 11. Unticked, the rate is the guess, and the draft is 20 cartons. Ticked, it's 0.55 a day and 3 cartons. README.md names this gap.
6. **Should an earlier count of 0 be able to lower a rate, with no query?** Count 30 on 19 January. 2 come on 22 February, with the tick, and the count on the 23rd is 0. That's "2+ a day" and 14 cartons. Add a count of 0 for the 22nd, and it's "1.33+ a day" and 9 cartons. This is the same gap.

I left out the three limits that the owner has already accepted.

## 8 January 2027, second review, at 62da693

The review above checked the sums, so I looked at what the forms ask and write, in the built page in Chromium. Its two bugs are still open, since no code has changed.

- One day's events entered in different orders, late and missed trucks, corrected dates, open days and removing a supply.
- Forms left open while another tab changes the diary, Undo under a form, a clock that jumps, and a tab that's still on an older release. That tab says that it can't save, and the newer diary is unharmed.
- Double taps, a held Enter, a button pressed straight after typing, dates typed day first, and the first and last minutes of a day in Darwin.
- The rain slider, the diary's pages and search, the longest gap and notice, and five years of 30 shelves that ran out every week. Each screen took under half a second.

The cases have the same setting as those above, except where they say otherwise.

### Bugs, worst first

**1. If a shelf is counted before its delivery is logged, "Shelf was empty" isn't offered, and the empty shelf lowers the estimate.**

- Input: trucks are due today and on 29 March. Count Teal as 10 on 25 January and 5 on 1 February, and order 24 on 1 February. Outlook says "Likely empty", and it is. The truck comes today. Unpack, and count 24. That's queried, so answer "A delivery came", and save.
- Right answer: 1 a day, short on 5 April, and 6 cartons. That's what the page gives if the delivery is logged first, with the tick, and the 24 is counted afterwards. SPEC.md says that a stretch that ended with an empty shelf never lowers the estimate, and README.md that "a delivery asks whether each was empty".
- What it did: the form had only "In that day's count", and no way to say that the shelf was empty, though the count was just what came. The stretch was "Counted in full". Teal was **0.4 a day, "Enough for now" until 25 May, with 0 cartons**, and there was no warning. "Log a delivery" does the same, and correcting the delivery doesn't offer the tick either.
- Counting 0 before unpacking doesn't help. The 24 overwrites that 0, with the same result.
- A tick that was given can also be lost. Count the 24 today, and log the delivery for 26 February with the tick. Then correct its date to today, and say that it's in the count. The tick is dropped, with the same result.

**2. The first press after the computer wakes can mark an order that was never on the screen.**

- Input: the notice is 7 days. Count 20 on 15 February and 10 today. Order shows 6 cartons for 8 March, so send that, and leave the page open. Next morning it still shows that draft. Press "Mark as ordered" before anything else, within the minute that the page takes to notice the date. I moved the clock on 16 hours to stand for the sleep, with no change of visibility.
- Right answer: either the 36 tubs for 8 March that were showing are recorded, or nothing is, and the new draft is shown first.
- What it did: it said "Marked as ordered", and recorded **42 tubs for 5 April**, which the supplier was never sent. Nothing was on order for 8 March, and the draft for 5 April was empty. A mouse and a tap both did this.

**3. "Yes, log it" leaves out what was ordered while the truck was overdue.**

- Input: trucks were due on 22 February and 22 March. Count 30 on 1 February and 20 on 15 February, and order 12 on the 15th. On 24 February the truck hasn't come, so mark the draft, which is 18 tubs for that same truck. It brings all 30 today. Press "Yes, log it", and change "Arrived on" to today.
- Right answer: the form has 30, as it does from "Log a delivery". README.md says that it "starts with what's expected on the next truck", and Order lists both orders for that truck.
- What it did: the form had 12. Saved so, the shelf is "about 22 tubs" and not 40, and 18 tubs that have come are expected again on 29 March, marked "A delivery came without these".

**4. A correction that's left open while another tab restores a backup overwrites an unrelated entry.** This one is rare.

- Input: in a new diary, count 20 on 15 February and 10 today, and open the correction of the 10. In a second tab, restore a backup of another diary of Teal, whose two entries are the same first count and an order of 24. Press Save in the first tab.
- Right answer: the order stays, whether the count is added or refused.
- What it did: it said "Count saved", and the order was gone, with the count in its place. Undo is offered, but nothing says that an order went.

### For the owner to decide

1. **Should a supply be "Enough for now" when it runs out before any order can reach it?** Trucks come weekly from 8 March, and the notice is 28 days. Count 25 on 15 February and 15 today. Outlook has Teal under "Enough for now", going short on 23 March, while Order says to get 5 tubs from town. README.md says that the headings go by the next two trucks.
2. **Should a very long closure be questioned?** Count 20 on 15 February and 10 today, and log a closure from 8 March 2027 to 12 March 2028, a slip for 2027. Teal is "Enough for now" for "Over a year", and Order says "Nothing more to order" without mentioning the closure. The trucks' dates do have a check for a mistyped year.
3. **Should a draft that was sent on its cut-off day be markable the next morning?** Even with bug 2 mended, the draft has moved to the next truck by then, and "Mark as ordered" records that one. The order that was sent has to be typed in under "Log another order".

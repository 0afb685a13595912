# Reviews

## 8 January 2027, at 5265f1d

I tried the built page in Chromium, with real key presses and clicks.

- 160 random diaries of 14 supplies, restored as backups, against a separate model. They had guesses, empty shelves, queries, late goods, workshops, overdue trucks and orders on several trucks. The dates, cartons, queries, "guess" marks and lists for town all agreed.
- Odd guesses, cartons, dates and names, the largest amounts, a phone's width, double clicks, two tabs over midnight, damaged backups, full storage and a killed browser.
- Ten years of 30 supplies, or 16,705 entries. Restoring took about a second, and each screen or count under half a second.

In every case below, today is Monday 1 March 2027, and the studio opens Monday to Friday. Trucks are due on 8 March and 5 April, the usual gap is 28 days, the notice is 0, and the cushion is one truck. Teal comes in cartons of 6 tubs.

### Bugs, worst first

**1. A double click on "We found more" also accepts the supply's next queried count, unseen.**

- Input: count Teal as 20 on 1 February, 10 on 15 February, 14 on 22 February, and 90 today, a slip for 9. Outlook asks about the 14. Double-click "We found more".
- Right answer: what one click gives. The 14 is accepted, the 90 is asked about, and the draft is 6 cartons. SPEC.md has a count that rises queried, and README.md sets it aside until it's answered. The question that was answered didn't mention the 90.
- What it did: both counts were confirmed, and no query was left. Teal has "90 tubs" under "Enough for now", and the draft is 0 cartons.

**2. While "Counted on" holds an impossible or unfinished date, counts are saved under another day, and can overwrite its count.**

- Input: count Teal as 30 on 2 February and 21 on 15 February, which drafts 6 cartons. On Count, type 02/29/2027, month first, into "Counted on". There's no such day. Then enter 12 for Teal.
- Right answer: nothing is saved until there's a real date, and the count of 2 February stays 30. The coordinator never chose that day.
- What it did: a message said that the date was invalid, but the field kept showing 02/29/2027, and Teal said "Counted". The 30 of 2 February was replaced by 12, with no Undo. Teal lost its rate, and the draft was 0 cartons.
- Likewise, 02/30/2027 saved the 12 under 3 February, and drafted 120 cartons. Typing 02/15 and then deleting a part of it overwrote the count of 15 February.

### For the owner to decide

These follow the rules as they're written, but could leave the studio short or order goods twice.

1. **Should one open day be enough to end a guess?** Guess 0.5 and count 3 on Friday 26 February: Teal goes short on 9 March, and the draft is 4 cartons. Count 3 again today, as one might with a tub half used. Teal is now "0 a day" with no date, and Order says "Nothing more to order", and that every counted supply with an estimate is covered.
2. **Should the cushion count on goods that are on the truck it's meant to do without?** Count 20 on 15 February and 10 today, with 24 tubs on order for 5 April. The draft is 3 cartons, "with a cushion in case that one can't get through", and once that's marked, Teal is "Enough for now". If the truck of 5 April doesn't come until 3 May, Teal is short from 9 April.
3. **Should removing a truck's delivery move the trucks back?** Here trucks are due on 3 and 31 March, with 24 tubs on order for the first and 36 for the second. Log a delivery today, which starts ticked as the truck, and then remove it in the diary. Both orders are now for 31 March. Put the dates back, and both are for 3 March, so the 36 are counted on four weeks early until that order is moved by hand.
4. **Should goods that nobody logged an order for fill a later truck's order?** With 36 tubs on order for 5 April, log 24 today that aren't a gift, as from an order placed before the diary began. Only 12 are then on order, though the supplier will still send 36.
5. **Should an earlier "Shelf was empty" tick be able to end a guess?** Guess 3. Count 10 on 1 February and 14 on 8 February, and leave that query unanswered. 12 come on 22 February, and today's count is 11. Unticked, the rate is the guess, and the draft is 20 cartons. Ticked, it's 0.55 a day and 3 cartons. README.md names this gap.
6. **Should an earlier count of 0 be able to lower a rate, with no query?** Count 30 on 19 January. 2 come on 22 February, with the tick, and the count on the 23rd is 0. That's "2+ a day" and 14 cartons. Add a count of 0 for the 22nd, and it's "1.33+ a day" and 9 cartons. This is the same gap.

I left out the three limits that the owner has already accepted.

# Art Center Paint Shelf

This is a shelf-count diary for an art center whose supplies come on an occasional truck. You count a few shelves whenever there's time. The page learns how fast each color and canvas width is used, shows what will run out first, and drafts an order in whole cartons, with a cushion for a missed truck.

It's a web page with no server, written in Stet. Stet's pages are experimental, and this one has been tried only in Chromium. The diary stays in the browser, so save a backup now and then, under **Studio**.

## Running it

You need Stet, and Node 22.15 or later.

    stet run --watch    # serves the page, and prints its address
    stet release        # writes the site to site/dist

Serve site/dist at the top of a site, with index.html for any path that isn't a file. Use HTTPS, or the browser won't keep the page for when there's no network.

## Your first order

The first visit shows a made-up studio. These steps replace it, and give the same figures on any day.

1. Press **Start my own diary**. Set "Next truck" to one week from today, and "The truck after" to five weeks from today. Keep 28 days between trucks and 0 days' notice. Untick "Keep the list of colors and canvas widths", and press **Start**.
2. Press **Add a supply**, name it Teal, and press **Save**. It comes in cartons of 6 tubs, unless you say otherwise.
3. Go to **Count**. Set "Counted on" to two weeks ago, type 20 under Teal, and press Enter. Set the date back to today, type 10, and press Enter.
4. Go to **Outlook**. The studio opens Monday to Friday, so 10 tubs went in 10 open days. Teal shows "10 tubs · 1 a day", under "Runs out before the truck after".
5. Go to **Order**. Teal needs 20 tubs between the two trucks, and 20 more as a cushion. It will have 5 left on arrival, and has 0 on order, so it's short by 35. The draft is 6 cartons, and the supplier's message says "Teal: 6 cartons of 6 tubs".
6. Press **Copy**, send the message, and press **Mark as ordered**. The page says "Nothing more to order", and lists "Teal, 36 tubs" as already on order. On Outlook, Teal is now under "Enough for now".

When the truck comes, press **Log a delivery**, and change whatever differs from the order.

On Outlook, a slider asks what happens if rain closes the road, and a supply's name leads to the counts behind its estimate. On Order you can change any line's cartons, and on a phone its sum is behind **Sum**. **Diary** logs workshops and closures, and corrects any entry. **Studio** has the supplies, the trucks and the open days. If you give a supply a guess of its daily use there, one count is enough to start.

## What's proved, and what's only tested

The sums that lead from the diary to the outlook and the draft are proved:

- An empty shelf at the latest count never lowers the estimate, apart from a few cases with goods that were logged late.
- Paint that went while the studio was shut still counts.
- A guess stands in until the counts show the real rate, and is flagged as a guess.
- A count that rises without a delivery is queried.
- The draft suggests the fewest whole cartons that last from its truck to the end of the cushion.
- Goods that are on order aren't ordered again, or counted on before their truck.
- A supply's date is the first day that it goes short.

Everything that you see and press is only tested. That includes what the forms fill in and write, what the screens pass to the sums, Undo, saving, backups and working without a network.

The proofs don't rule out a panic, and don't say that an estimate is close. It may come from a guess or from a single open day, and it may be 0. What they say of the days ahead holds at the estimated rate, and if each order comes on its own truck. The rules below give each proof's exact terms and exceptions.

## The rules

A rule is proved only where it's listed under "Proved". The rules use these words:

- A count is **trusted** unless it's queried.
- A **tick** is a delivery's "Shelf was empty". It's a trusted count of 0 just before the goods came.
- **Late goods** are those that a delivery says are "In that day's count".
- A **stretch** runs from one trusted count of a shelf to the next. It **ran out** if the shelf held something and ended empty. It's **measured** if something was left, no count in it is queried, and no extra stock was found. Any other is **left out**, days and all.
- A **least rate**, such as "1+ a day", says only that at least so much was needed.
- The **cushion** is the extra time that an order has to last, in case one truck is missed, or two.
- A truck's **cut-off** is the supplier's notice before it's expected. An order on that day still makes it.

Counts and deliveries are taken to happen at the close of their day.

### Counts and queries

Proved:

- A shelf's entries are read by date, and then as they were written. Late goods come just before the day's last count that was written before their delivery, or the count before it if that's cleared. With a tick too, the shelf was empty, the goods came, and then it was counted.
- A count that isn't confirmed is queried just when it's above some earlier count plus all the deliveries logged since, with no confirmed count between them. So a correct count can be queried, if an earlier one was wrong or a delivery is missing.
- Until it's answered, a queried count is left out of what's on the shelf, and its stretch isn't measured.
- Confirming a count changes no other entry, and a recount can overwrite only a count of that shelf on that day.

Only tested:

- The screens choose which count is confirmed, and which earlier one a query names. A confirmed count is asked about again if it's changed.
- A count is saved on leaving its field or the page, for the day that "Counted on" shows. That follows today until another day is chosen. While it shows no real day from 2000 up to today, the count fields are blank and locked, and a notice says why.
- The stock and the rate come out right when deliveries are logged late.
- Entries dated after today are trusted. While there's such a count, delivery or order, Outlook and Order say how many, and link to the diary.

### Estimates and open days

Proved:

- The rate from the counts is the total use over the total open days of the stretches that it goes by. Those include every measured stretch until it's forgotten, which takes 100 newer open days, and none that's left out.
- The counts give a rate once a stretch that's measured or ran out has an open day, and not before. It's a least rate just when none of the open days that it goes by is in a measured stretch.
- All that went between two trusted counts is in their stretch. One with no open days adds its use until it's forgotten, unless a count in it is queried and the shelf didn't run out.
- The days that a shelf stood empty before a delivery aren't days of use.
- A workshop makes each of its open days count for more. With "Open every day of it", it also opens those of its days that are usually shut. A closure outranks it, and where workshops overlap the busiest counts, whichever of them opens every day.
- Carrying open days back to the start of the diary removes only the changes of open days up to their date.

Only tested:

- An estimate goes back a whole stretch at a time, until 100 open days have been counted in full.
- A workshop's day counts as 1.5, 2 or 3, in the past, in the forecast, and toward every number of open days that an estimate needs. "Open every day of it" starts unticked.
- A change of open days holds until the next one. "It was like this before then too" carries it back to the start of the diary, and so does any change before the first count or tick.

### Empty shelves

A shelf can run out unseen, so a delivery asks whether each was empty. Without the tick, the stretch counts as an ordinary one.

A stretch that ran out is taken in whichever of three ways gives the highest estimate. It may be counted in full, so that its days push older stretches out of the 100. It may be added to the totals and push nothing out, or it may be passed over. If several ran out, the best mix is taken. It's forgotten like any other, so an earlier tick may change the rate then.

Proved, with any guess or none:

- After a shelf's first count, each count of 0 and each tick ends a stretch in which all that the shelf held was used. With the other stretches unchanged, the rate is no lower than without that stretch. If the shelf held anything, it's also no lower than if that stretch had been measured, with the same use or less.
- At a shelf's latest count, a 0 gives no lower a rate than any other number would, or than not counting. A tick there gives no lower a rate than the same delivery unticked, if that lists the supply once, as the form does.
- Counting a shelf and then logging its delivery, with both boxes ticked, gives the same stretches and estimate as logging it with the tick and then counting. If that's the shelf's latest count, the tick gives no lower a rate than "In that day's count" alone.

Those proofs have these exceptions:

- If late goods are in the latest 0, the comparison with not counting leaves out two kinds of day. On the first, the shelf has another count, which is confirmed. On the second, a count ends a stretch that has a query in it, and a tick follows.
- They leave out a latest 0 or tick that's followed that day by a delivery with both boxes ticked. A 0 there is only tested, as its day's only count.
- Counting first is proved for the diary as it stands once the two are entered, with only other shelves' counts between them.
- An earlier 0 or tick also begins the next stretch, so it can lower the rate, or help to end a guess.

Only tested:

- A latest 0 or tick gives no fewer cartons.
- The rate is no higher than the best of the three ways makes it.
- An earlier tick lowers the rate only if there's a query. That's tested for a tick after the first count, with some goods delivered and nothing forgotten.

### Guesses

A guess is how much of a supply is used on an ordinary open day.

Proved:

- Until a supply's measured stretches add up to 10 open days, its estimate is the guess or the counts' rate, whichever is higher. It's flagged as a guess unless the counts' is higher. A stretch that ran out can raise it, but adds nothing toward the 10 days.
- From then on the guess changes neither the estimate nor the stock, however old those stretches are. So it returns only if the diary is corrected so that they add up to less.
- An estimate is either just what the counts give, or else the guess and flagged as one. The stock, the outlook and the draft go by either alike, so there's no date or suggestion until the shelf has been counted once.
- A flagged estimate is never under "Enough for now", and a line of the draft is flagged just when its estimate is.

Only tested:

- A flagged rate says "guess" on Outlook, on the supply's page and on its line of the draft, and never in the supplier's message.
- The form takes 0.01 to 999, with two decimals at most, or a blank for none.
- A guess stays in the form once the counts have taken over. Backups keep it, and so does "Start my own diary" if that keeps the supplies.

### The outlook

Proved:

- Unless its shelf is empty already, a supply's date is the first day that needs more than is left, with what's on order. A supply with a sooner date ranks higher.
- A supply is under "Enough for now" only if its estimate goes by 10 open days of measured stretches, and with those it's never "Still learning".
- A supply under "Enough for now" has no day short to the end of the next truck's cushion, if that's within the forecast's two years. Nor has one that's "Still learning", if it has an estimate and a count, so no warning waits for the 10 days. Without both, only an empty shelf gets a warning.
- The outlook and the draft go by the same forecast, but for the rounding that's among the limits below.

Only tested:

- A supply that's "Still learning" has no date, but is drafted for all the same.
- The headings go by the next truck and the one after, whichever the draft is for.
- Each order is drawn from its own truck, with a gap for any days without paint.
- The rain slider holds up every truck with its orders, and moves no cut-off.

### The draft

Proved:

- The draft is for the first truck whose cut-off hasn't passed, and its cushion is the usual gap for each missed truck.
- For each supply with an estimate and a count, the suggested cartons are the fewest that leave no day short after that truck's day, until the truck after it and then to the end of the cushion. The shelf is worked forward from its last trusted count, and the line's sum comes to just what would be missed without them.
- Goods on an earlier truck are in what's left on arrival. Those on a later one count only for the days after they come.
- Chosen cartons count only for their own truck. When a truck comes, or the dates or the notice change, they're dropped if the draft moves to another truck, and kept if it doesn't. Changing a supply or its guess keeps them. Until it's dropped, a choice stands, even if it's too few to last.
- "Order by" is a warning just when the draft isn't empty, and the studio opens on three or fewer days from today through the cut-off.
- There's something to get from town just when a day up to and including the truck's is short, since those days aren't ordered for. It's dated from the first such day, and is the fewest whole units that would cover them all if bought today.

Only tested:

- The notes beside a sum show what's on earlier trucks, and what's "too late" on later ones.
- Chosen cartons don't return if the draft moves back. Typed ones show in the draft at once, and are saved on leaving their field.
- "Order by" is shown if the notice is above 0.
- "Get from town" asks about each supply with an estimate, for the draft's truck, and isn't in the supplier's message. Today's use is over, so a shelf that's out now is short from the next open day.

### Orders

Proved:

- Marking records the truck and the amounts that it's told were showing, just when those are still the draft, and otherwise changes nothing. A truck whose date has moved is still the same truck. The only other refusal is for a line that's too large to record.
- The order has just the cartons that were chosen, or else suggested, and all of it goes on the draft's truck. That day's draft then has only what was taken off the suggestion, which is nothing if no line was lowered.
- All of an order that's logged by hand for today goes on order. Logging or correcting one drops the chosen cartons for just those supplies whose lines are new or changed.
- What an order is still owed is expected at the close of its own truck's day, or of the next truck's if its own has come.
- Goods stay on order until a later delivery that isn't a gift fills them, the earliest truck's first, and of those the oldest. So if a truck brings more than was ordered for it, the rest comes off the orders for later trucks.
- Moving an order changes no amount owed, on it or any other. Saying that it isn't coming takes just what it was still owed off the total.

Only tested:

- "Mark as ordered" hands over the draft that was showing when the press began. If the date or another tab has changed its truck or its cartons, the new draft is shown, with a notice that an order that's already sent goes under "Log another order".
- An order is dated the day that it's marked. If the computer's clock is behind a delivery that isn't a gift, an order that's marked or logged for today takes that delivery's date, so that goods which have already come can't fill it.
- An order that's logged by hand starts on the first truck whose cut-off its date meets. Its form offers each truck up to the one after the draft's, and the order's own.
- A delivery goes by where the trucks and the orders were when it was logged.
- Giving up on one order leaves each of the others as it was.

### Trucks and deliveries

Proved:

- The trucks are the next, the one after, and then one every usual gap. An overdue truck is expected today, and holds up all the others by as long.
- Once a truck has come, the next is the one that was due after it, put back by as many days as this one was late, unless another date is given. The one after is a usual gap later.
- An order keeps its truck's place in line when the dates or the notice change. When a truck comes, all move up one.

Only tested:

- The notice is 0 to 90 days. It starts at 0 in one's own diary, and the made-up studio has 7.
- The two trucks' dates can't be set over 360 days apart, which catches a mistyped year.
- A new delivery that isn't a gift is taken for the truck from three days before that's due, until its box is changed by hand.
- When a late truck is logged, the form offers a date for the next, and takes any from 1 to 360 days after the arrival. "Yes, log it" starts from the day that the truck was due, so it's late only once that date is changed.
- A truck that brought nothing can be logged with its amounts blank, if an order is waiting on a later one. That moves the trucks up, and writes no entry. Just changing the dates would leave that order a truck too late.
- A new delivery is filled in for its "Arrived on", and follows that date. Each amount is what's expected on the next truck from orders placed by that day. No amounts are filled in for a gift, or for "A delivery came" if none of that supply was expected.
- "In that day's count" is ticked for you if that day's count is queried. "Shelf was empty" is ticked while the goods are in that day's count and the count is no more than what came. Whatever has been typed, cleared or ticked by hand stays as it was left.
- A correction starts with the boxes that were saved, and keeps "Shelf was empty" whatever its date.
- There's no tick for a supply of which none came, so count that shelf as 0.

### Presses and saving

Proved:

- No change gives two entries one id. A backup or a saved diary is checked for that as it's read, and so are the ranges of amounts, guesses, dates and orders' trucks.

Only tested:

- A press or a count changes only what the screen was showing, but for the last of the limits below. A double click answers one query, and a press on a line of yesterday's draft chooses no cartons for a later truck.
- Undo is offered for ten seconds, or until the next change in any tab.
- Older diaries and backups open, with their dates and cartons. An order from before orders had trucks is on the next one.
- A saved diary that can't be read is reported on every screen, with its exact text to download, until you confirm discarding it.
- Lasting storage is asked for when a diary is started or restored. A refusal changes nothing, and there are no reminders to save a backup.
- After one visit, the page opens without a network. Picking up a new release after that works in Chromium, but has only been tried by hand.

## Limits that the owner has accepted

- **Use on shut days can pile up on a few open days,** on a shelf that nearly always runs out. Say that 10 tubs run out in 10 open days, and 3 more go on the day that the truck comes, twelve times over. That's 1.3 a day in all, but the estimate is "4.6+". An empty shelf may never lower the estimate, so eleven of those stretches are passed over, while all 36 tubs still count. It makes an order too large, never too small, and it eases as stretches that didn't run out are counted.
- **A 0 with late goods in it can give a lower rate than no count would,** on the second kind of day under "Empty shelves".
- **A supply may be dated a hundredth short, with no carton drafted for it.** The outlook rounds use down once, from today. The draft does so twice, before the next truck and after it. So when the draft is for the next truck, and that brings none of a supply, the two can differ by 0.01. With 14.99 tubs at a third of a tub a day, the draft is empty and the outlook names the cushion's last day.
- **The cushion counts on goods that are on the truck it's meant to do without.** If a later truck with an order on it is missed, a supply can run out before the cushion ends. With 24 tubs on order for the truck after, it can be "Enough for now" and still go short if that truck is missed.
- **Removing a truck's delivery doesn't move the trucks back.** Its orders and the following truck's are then all on the next truck, so some are counted on too early until they're moved by hand. Undo, while it's offered, does move them back.
- **Goods that nobody logged an order for fill a later truck's order,** unless they're marked as a gift. With 36 tubs on order, a delivery of 24 others leaves 12, though the supplier will still send 36.
- **An earlier tick can end a guess.** If a query is unanswered, the days after the tick are measured where they'd otherwise be left out. Once they add up to 10, a guess of 3 a day can give way to 0.55.
- **An earlier count of 0 can lower a least rate, with no query.** A 0 added on the day of a ticked delivery can leave the next day out, and turn "2+ a day" into "1.33+".
- **With a long notice, a supply can be "Enough for now" and still run out before any order can reach it,** since the headings go by the next two trucks. Order lists it under "Get from town".
- **A very long closure isn't questioned.** A slip in its last year makes supplies "Enough for now" and empties the draft, and Order doesn't mention the closure.
- **A draft can't be marked once its cut-off has passed.** An order that was sent in time has to be typed in under "Log another order".
- **A correction that's left open while another tab restores a different diary can overwrite an unrelated entry.** Undo is offered, but nothing says what went.

## Working on the code

    stet prove --thorough
    stet test --thorough --scripts    # the script and some page tests need Chromium

| Where | What's there |
|-|-|
| site/src/rules | These are the rules, with their own claims, and no vars or views. A `_spec` file says what some code should mean, and is kept apart from that code on purpose. |
| site/src/promises | These are the claims that run from a whole diary to its figures, with a file for each promise: empty shelves, shut days, guessing and drafting. The lemmas about empty shelves are in steps/. None of it is built. |
| site/src/views | These are the screens and forms. presses.stet explains the order of a press's events. |
| site/src/state.stet | This holds the saved diary, today's date and Undo. |
| site/test/offline.mjs | This restarts Chromium with the server stalled, and with it gone. |

Tests are beside the promise, rule or view that they test. They share rules/helpers.tests and views/pages.tests, and app.tests follows "Your first order" on each day of the week.

The page uses Stet's starter look, data_table, dialog, toasts, tooltips, uploads and icons. It leaves out these parts:

- It has no tabs, since each screen has an address of its own.
- It has no combobox, since the forms list every supply, to be checked off against a shelf or a docket.
- It doesn't use extra/undo, since only the latest change can be undone, from its toast. Older ones are corrected in the diary.
- The outlook isn't a data_table, since it's a chart with the trucks' lines running through every row.

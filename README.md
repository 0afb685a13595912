# Art Center Paint Shelf

A shelf-count diary for an art center whose supplies come on an occasional truck. It learns how fast each color and canvas width is used per open day, shows what will run out first, and drafts an order in whole cartons.

It's a web page with no server, written in Stet. Stet's pages are experimental, and this one has been tried only in Chromium. The diary stays in the browser, so save a backup now and then.

## Using it

The first visit shows a made-up studio. **Start my own diary** clears it.

- **Outlook** draws how long each supply will last, against the trucks. A slider asks what happens if rain closes the road. A supply's name leads to the counts behind its estimate.
- **Count** as many shelves as there's time for. Each is saved on leaving its field or the page, and two counts with an open day between them give a rate, if the shelf held anything. With a guess, one count is enough to start.
- **Order** has the draft for the first truck that the supplier can still make, its cut-off, and what to get from town until then. Adjust it, copy it for the supplier, and mark it as ordered. Each line has its sum, which on a phone is behind **Sum**.
- **Diary** logs deliveries, workshops and closures, and corrects any entry.
- **Studio** has the supplies, each with an optional guess of its daily use, and the truck dates, the supplier's notice, open days and backups.

To run it, with Node 22.15 or later:

    stet run --watch                  # serves it, and prints the address
    stet prove --thorough
    stet test --thorough --scripts    # the script and some page tests need Chromium
    stet release                      # writes site/dist

Serve site/dist at the top of a site, with index.html for any path that isn't a file. Use HTTPS, or the browser won't keep the page for when there's no network.

## The rules that it keeps

The rules are in site/src/rules, which has no vars or views. The proofs run from a diary's entries to its outlook and its draft. They all have these limits:

- They cover no screen, and don't rule out a panic.
- What they say of the days ahead holds at the estimated rate, and if each order comes on its own truck. They don't say that the estimate is close. It may come from a guess. With no guess, it may come from a single open day, and may be 0.

A few words are used throughout:

- A count is **trusted** unless it's queried. A **tick** is a delivery's "Shelf was empty", which is a trusted count of 0 just before the goods came.
- A **stretch** runs from one trusted count of a shelf to the next. It **ran out** if the shelf held something and ended empty. It's **measured** if something was left, no count in it is queried, and no extra stock was found. Any other is **left out**.
- A **least rate** is one that says only that at least so much was needed.
- Where open days are added up for an estimate, a workshop's day counts as 1.5, 2 or 3.

**A stretch that ended with an empty shelf is the least that was needed, and never lowers the estimate** (estimate.stet, empty_shelves.stet, latest_count.stet, last_day.stet, counted_first.stet).

- Proved: after a shelf's first count, each count of 0 and each tick ends a stretch in which all that the shelf held was used. With the other stretches unchanged, the rate is no lower than without that stretch. If the shelf held anything, it's also no lower than if that stretch had been measured, with the same use or less.
- Proved: at a shelf's latest count, a 0 gives no lower a rate than any other number would, or than not counting. A tick there gives no lower a rate than the same delivery unticked, if that lists the supply once, as the form does.
- If a delivery's goods are said to be in that 0, the comparison with not counting leaves out two kinds of day. On the first, the shelf has another count, which is confirmed. On the second, a count ends a stretch that has a query in it, and a tick follows.
- Proved: counting a shelf and then logging its delivery, with both boxes ticked, gives the same stretches and estimate as logging it with the tick and then counting. If that's the shelf's latest count, the tick gives no lower a rate than "In that day's count" alone. Both are proved for the diary as it stands once the two are entered, with only other shelves' counts between them.
- The proofs about a latest 0 or tick leave out one that's followed that day by a delivery with both boxes ticked. A 0 there is only tested, as its day's only count.
- Proved: the rate from the counts is the total use over the total open days of the stretches that it goes by. Those include every measured stretch until it's forgotten, which takes 100 newer open days, and none that's left out.
- An earlier 0 or tick also begins the next stretch, so it can lower the rate, or help to end a guess. For a tick after the first count, with some goods delivered and nothing forgotten, it's tested that a lower rate takes a query.
- Only tested: which boxes the form offers and ticks, that a latest 0 or tick gives no fewer cartons, and that the rate is no higher than the rule for "A stretch that ran out", below, makes it.

**Paint that went between two trusted counts is never left out just because the studio was shut** (shut_days.stet, estimate.stet).

- Proved: all that went between two trusted counts is in their stretch. One with no open days is counted until it's forgotten, unless a count in it is queried and the shelf didn't run out.
- Proved: the counts give a rate once a stretch that's measured or ran out has an open day, and not before. It's a least rate just when none of the open days that it goes by is in a measured stretch.

**A guess stands in until the counts show the real rate, and never passes for one that was learned** (guesses.stet, outlook.stet, draft.stet).

- Proved: a supply with no guess has just the estimate that its counts give.
- Proved: a guess changes neither the estimate nor the stock once the measured stretches add up to 10 open days, however old they are.
- Proved: until then, the supply never goes by less than its guess. The estimate is the guess or the counts' rate, whichever is higher, and is flagged as a guess unless the counts' is higher. The stock, the outlook and the draft go by it as by any other, and the proofs about empty shelves above hold with any guess.
- Proved: an estimate is either just what the counts give, or else the guess and flagged as one. A flagged one is never under "Enough for now". A line of the draft is flagged just when its estimate is.
- Proved: changing a supply leaves the chosen cartons as they were.
- Only tested: that each screen turns the flag into the word "guess", that the supplier's message doesn't, what the form accepts, and that backups keep a guess.

**A count that rises without a delivery is queried** (stretches.stet, shelf_spec.stet, late_goods.stet).

- Proved: a shelf's entries are read by date, and then as they were written. Goods that are "In that day's count" come just before that count.
- Proved: a count that isn't confirmed is queried just when it's above some earlier count plus all the deliveries logged since, with no confirmed count between them. So a correct count can be queried, if an earlier one was wrong or a delivery is missing.
- Proved: a queried count is left out of what's on the shelf, and its stretch isn't measured.
- Proved: confirming a count changes no other entry, and a recount can overwrite only a count of that shelf on that day. Which count is confirmed, and which day a count is for, are up to the screens.
- Only tested: that the stock and rate come out right when deliveries are logged late, which earlier count a query names, and asking again when a confirmed count is changed.

**An order is in whole cartons, and lasts from its truck until the one after, plus a cushion** (trucks.stet, forecast.stet, need.stet, draft.stet, draft_proofs.stet).

- Proved: the draft is for the first truck whose cut-off hasn't passed. "Order by", where it's shown, is a warning just when the draft isn't empty and three or fewer open days are left.
- Proved: for each supply with an estimate and a count, the suggested cartons are the fewest that leave no day short after that truck's day, to the end of the cushion. The line's sum comes to just what would be missed without them. The shelf is worked forward from its last trusted count, and the cushion is the usual gap for each missed truck.
- That counts on goods that are already ordered for later trucks. If one of those trucks is missed, the supply can run out before the cushion ends.
- Proved: the outlook and the draft go by the same forecast, but for rounding, which is among the accepted limits below.
- Proved: the order that's recorded has just the cartons that were chosen, or else suggested. It's refused only if a line is too large to record, or the draft has changed.
- Proved: marking records the truck and the amounts that it's told were showing, just when those are still the draft, and otherwise changes nothing. That the screen tells it what was showing is only tested.
- Proved: once a truck has come, the next is the one that was due after it, put back by as many days as this one was late, unless the coordinator gives another date. The one after is a usual gap later.
- Proved: chosen cartons count only for their own truck. When a truck comes, or the dates or the notice change, they're dropped if the draft moves, and kept if it doesn't. Until then a choice stands, even if it's too few to last.
- Proved: what a workshop or a closure does to a day. Carrying open days back to the start of the diary removes only the changes of open days up to their date.
- Only tested: the small notes beside a sum, which days the studio usually opens, which delivery is taken for the truck, and the check on the year of the next.

**Goods already ordered aren't ordered again, and are never counted on before their truck** (orders.stet, filling.stet, forecast.stet, draft.stet, draft_proofs.stet).

- Proved: in the outlook and the draft, what an order is still owed comes at the close of its own truck's day, or of the next truck's if its own has come.
- Proved: marking a draft as ordered puts all of it on the draft's truck. That day's draft then has only what the coordinator took off the suggestion, which is nothing if no line was lowered.
- Proved: goods stay on order until a later delivery that isn't a gift fills them, the earliest truck's first, and of those the oldest. So if a truck brings more than was ordered for it, the rest comes off the orders for later trucks.
- Proved: moving an order changes no amount owed, on it or any other. Giving up on an order takes just what it was still owed off the total.
- Proved: all of an order that's logged by hand for today goes on order. Logging or correcting one drops the chosen cartons for just those supplies whose lines are new or changed.
- Only tested: that a delivery is logged with the trucks as they then stood, and that giving up on one order leaves each of the others as it was.

**It shows what will run out first** (outlook.stet, forecast.stet, town.stet).

- Proved: unless its shelf is empty already, a supply's date is the first day that needs more than is left, with what's on order. A supply with a sooner date ranks higher.
- Proved: a supply is under "Enough for now" only if its estimate goes by 10 open days of measured stretches, and with those it's never "Still learning".
- Proved: a supply under "Enough for now" has no day short to the end of the next truck's cushion, if that's within the forecast's two years. Nor has one that's "Still learning", if it has an estimate and a count. Without both, only an empty shelf gets a warning.
- Proved: there's something to get from town just when a day up to the truck's is short. It's dated from the first such day, and is the fewest whole units that cover them all. That the list asks this of each supply, for the draft's truck, is only tested.
- Only tested: the strokes and their gaps, the other headings, and the rain slider.

It's also proved that no change gives two entries one id. A backup or a saved diary is checked for that as it's read, and so are the ranges of amounts, guesses, dates and orders' trucks. That an older diary has the same dates and cartons as before is only tested.

The rest is only tested: what the forms fill in and write, that a count goes to the day that "Counted on" shows, passing the diary and today's date to the rules, all that's shown, the count of entries dated after today, Undo, saving, keeping an unread diary and asking for lasting storage. So is opening without a network after one visit: site/test/offline.mjs restarts Chromium with the server stalled, and with it gone. Picking up a new release after that works in Chromium, but has only been tried by hand.

## The rules where the brief is silent

- **Estimates** are total use over total open days, going back a whole stretch at a time until 100 open days have been counted in full. Counts and deliveries are taken to happen at the close of their day. The days that a shelf stood empty before a delivery aren't days of use.
- **A stretch with no open days** adds its use to the totals, and no days. It's set aside by a query, and forgotten, as any stretch is. The counts give no rate until there's an open day.
- **A stretch in which the shelf held nothing at all** is left out, days and all.
- **A stretch that ran out** is taken in whichever of three ways gives the highest estimate. It's counted in full, so that its days push older stretches out of the 100. Or it's added to the totals and pushes nothing out, or it's passed over. If several ran out, the best mix is taken. It's forgotten after 100 newer open days, like any other, so an earlier tick may change the rate then. An estimate from the counts is shown as a least rate, such as "1+ a day", until it goes by an open day of a stretch that didn't run out.
- **A guess** is how much of a supply is used on an ordinary open day: 0.01 to 999, with two decimals at most, or blank for none. While it stands in, it's the supply's estimate, but there's no date or suggestion until the shelf has been counted once. It adds no open days toward "Enough for now". Changing it keeps chosen cartons, and "Start my own diary" keeps it if it keeps the supplies.
- **A guess stands in until the counts show the real rate,** which takes measured stretches that add up to 10 open days, weighted as for "Enough for now". From then on the guess changes nothing, even once those stretches are forgotten. It stays in the form, and returns only if the diary is corrected so that they add up to less.
- **Until then the counts can only raise a guess,** so the higher of the two is used. If they're equal, it's still called a guess. A stretch that ran out can raise it too, but adds nothing toward the 10 days.
- **A rate that's a guess says "guess"** on Outlook, on the supply's page and on its line of the draft, and never in the supplier's message.
- **A shelf can run out unseen,** so a delivery asks whether each was empty. A tick is a count of 0 just before the delivery, so it ends one stretch and begins another, as any count does. If it isn't ticked, the stretch counts as an ordinary one. There's no tick for a supply of which none came, so count that shelf as 0.
- **Goods that are "In that day's count"** came just before the last count of that day that was written before their delivery. If that count is cleared, they go to the day's count before it, if there's one. With a tick too, the shelf was empty, the goods came, and then it was counted.
- **A new delivery is ticked for the coordinator** while its goods are in that day's count and the count is no more than what came, until that box is changed by hand. A correction starts with the ticks that were saved, and keeps "Shelf was empty" whatever its date.
- **A workshop** makes each open day count as 1.5, 2 or 3, in the past, in the forecast and toward the 100 days. With "Open every day of it", which starts unticked, it also opens those of its days that are usually shut. A closure outranks it, and where workshops overlap the busiest counts, whichever has the tick.
- **A queried count** is set aside until it's answered, and so is the stretch that it's in, unless that ran out.
- **"Enough for now"** needs an estimate that goes by at least 10 open days of stretches that didn't run out. Until then the supply is "Still learning", with no date. Warnings of running out, and the draft, don't wait for that.
- **The trucks** are the next, the one after, and then one every usual gap. A truck's cut-off is the supplier's notice before it's expected, and an order on that day still makes it. The notice is 0 to 90 days. It starts at 0 in one's own diary, and the made-up studio has 7.
- **The draft** is for the first truck whose cut-off hasn't passed. It has the fewest cartons that leave no day short from that truck until the one after it, plus the cushion. Goods on an earlier truck are in what's left on arrival, and those on a later one count only for the days after they come. The sum shows the rest of those as "too late".
- **The cushion** is the usual gap between trucks, or twice that for two missed trucks.
- **Chosen cartons** go when the draft moves to another truck, and don't return if it moves back. They stay when an earlier truck comes, or when their own truck's date changes. Typed ones show in the draft at once, and are saved on leaving their field.
- **"Order by"** gives the draft's cut-off, if the notice is above 0. It's a warning when the draft isn't empty, and the studio opens on three or fewer days from today through the cut-off.
- **"Get from town"** has each supply with an estimate that goes short up to and including the draft's truck day, since those days aren't ordered for. It gives the first of them, and the least that would cover them all if bought today, in whole units. Today's use is over, so a shelf that's out now is short from the next open day. The list isn't in the supplier's message.
- **Each order has a truck.** A marked draft goes on the draft's, and an order from an older diary is on the next. One that's logged by hand starts on the first truck whose cut-off its date meets. Its form offers each truck up to the one after the draft's, and the order's own.
- **An order keeps its truck's place in line** when the dates or the notice change. When a truck comes, all move up one, and what it didn't bring is expected on the following one.
- **A new delivery is filled in for its "Arrived on",** and follows that date. Each amount is what's expected on the next truck from orders placed by that day, and "In that day's count" is ticked if that day's count is queried. Whatever has been typed, cleared or ticked by hand stays as it was left. No amounts are filled in for a gift, or for "A delivery came" if none of that supply was expected.
- **A truck that brought nothing** can be logged with its amounts blank, if an order is waiting on a later one. That moves the trucks up, and writes no entry. Just changing the dates would leave that order a truck too late.
- **Deliveries fill** the earliest truck's orders first, and of those the oldest. They go by where each order was when the delivery was logged, so moving an order changes no amount owed. A gift fills none. What's short stays on order until someone says that it isn't coming.
- **The outlook** counts and draws each order from its own truck, and a supply's date is its first day short. Its headings go by the next truck and the one after, whichever the draft is for. The rain slider holds up every truck with its orders, and moves no cut-off.
- **A press or a count changes only what the screen was showing,** but for the last of the accepted limits. A double click answers one query, and a press on a line of yesterday's draft chooses no cartons for a later truck.
- **"Mark as ordered"** records the draft that was showing when the press began, or nothing. If the date or another tab has changed its truck or its cartons, the new draft is shown, with a notice that an order that's already sent goes under "Log another order". A truck whose date has moved is still the same truck.
- **An order is dated** the day that it's marked. If the computer's clock is behind a delivery that isn't a gift, an order that's marked or logged for today takes that delivery's date, so that goods which have already come can't fill it.
- **"Counted on"** follows today until another day is chosen. While it shows no real day from 2000 up to today, the count fields are blank and locked, and a notice says why.
- **Entries dated after today** are trusted. While there's such a count, delivery or order, Outlook and Order say how many, and link to the diary.
- **An overdue truck** is expected today, and holds up all the others by as long. The two trucks' dates can't be set over 360 days apart, which catches a mistyped year.
- **When a late truck is logged,** its form asks when the next is expected. It offers the following truck's date, put back by as many days, and takes any from 1 to 360 days after the arrival. The truck after comes a usual gap later. "Yes, log it" starts from the day that the truck was due, so it's late only once that date is changed.
- **A change of open days** holds until the next one. "It was like this before then too" carries it back to the start of the diary, and so does any change before the first count or tick.
- **A saved diary that can't be read** is reported on every screen, with its exact text to download, until the coordinator confirms discarding it.
- **Lasting storage** is asked for when a diary is started or restored. A refusal changes nothing, and there are no reminders to save a backup.
- **Undo** is offered for ten seconds, or until the next change in any tab.

## Limits that the owner has accepted

- **Use on shut days can pile up on a few open days,** on a shelf that nearly always runs out. Say that 10 tubs run out in 10 open days, and 3 more go on the day that the truck comes, twelve times over. That's 1.3 a day in all, but the estimate is "4.6+". An empty shelf may never lower the estimate, so eleven of those stretches are passed over, while all 36 tubs still count. It makes an order too large, never too small, and it eases as stretches that didn't run out are counted.
- **The proof about a latest 0 leaves out two kinds of day,** which are described above. On the second, a 0 with late goods in it can give a lower rate than no count would.
- **A supply may be dated a hundredth short, with no carton drafted for it.** The outlook rounds use down once, from today. The draft does so twice, before the next truck and after it. So when the draft is for the next truck, and that brings none of a supply, the two can differ by 0.01. With 14.99 tubs at a third of a tub a day, the draft is empty and the outlook names the cushion's last day.
- **The cushion counts on goods that are on the truck it's meant to do without.** With 24 tubs on order for the truck after, a supply can be "Enough for now" and still go short if that truck is missed.
- **Removing a truck's delivery doesn't move the trucks back.** Its orders and the following truck's are then all on the next truck, so some are counted on too early until they're moved by hand. Undo, while it's offered, does move them back.
- **Goods that nobody logged an order for fill a later truck's order,** unless they're marked as a gift. With 36 tubs on order, a delivery of 24 others leaves 12, though the supplier will still send 36.
- **An earlier tick can end a guess.** If a query is unanswered, the days after the tick are measured where they'd otherwise be left out. Once they add up to 10, a guess of 3 a day can give way to 0.55.
- **An earlier count of 0 can lower a least rate, with no query.** A 0 added on the day of a ticked delivery can leave the next day out, and turn "2+ a day" into "1.33+".
- **With a long notice, a supply can be "Enough for now" and still run out before any order can reach it,** since the headings go by the next two trucks. Order lists it under "Get from town".
- **A very long closure isn't questioned.** A slip in its last year makes supplies "Enough for now" and empties the draft, and Order doesn't mention the closure.
- **A draft can't be marked once its cut-off has passed.** An order that was sent in time has to be typed in under "Log another order".
- **A correction that's left open while another tab restores a different diary can overwrite an unrelated entry.** Undo is offered, but nothing says what went.

## Stet's parts

The page uses the starter's look, data_table, dialog, toasts, tooltips, uploads and icons. It leaves these:

- tabs, since each screen has an address of its own.
- combobox, since the forms list every supply, to be checked off against a shelf or a docket.
- extra/undo, since only the latest change can be undone, from its toast. Older ones are corrected in the diary.
- data_table for the outlook, which is a chart with the trucks' lines running through every row.

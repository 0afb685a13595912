# Art Center Paint Shelf

A shelf-count diary for an art center whose supplies come on an occasional truck. It learns how fast each color and canvas width is used per open day, shows what will run out first, and drafts an order in whole cartons.

It's a web page with no server, written in Stet. Stet's pages are experimental, and this one has been tried only in Chromium. The diary stays in the browser, so save a backup now and then.

## Using it

The first visit shows a made-up studio. **Start my own diary** clears it.

- **Outlook** draws how long each supply will last, against the trucks. A slider asks what happens if rain closes the road. A supply's name leads to the counts behind its estimate.
- **Count** as many shelves as there's time for. Each is saved as it's entered, and two counts with an open day between them give a rate.
- **Order** has the draft and the sum behind each line. Adjust it, copy it for the supplier, and mark it as ordered.
- **Diary** logs deliveries, workshops and closures, and corrects any entry.
- **Studio** has the supplies, truck dates, open days and backups.

To run it, with Node 22.15 or later:

    stet run --watch                  # serves it, and prints the address
    stet prove --thorough
    stet test --thorough --scripts    # some page tests need Chromium
    stet release                      # writes site/dist

Serve site/dist at the top of a site, with index.html for any path that isn't a file.

## The rules that it keeps

The rules are in site/src/rules, which has no vars or views. The proofs are about calls that return, so they don't rule out a panic.

| Rule | Proved | Only tested |
|-|-|-|
| A stretch that ended with an empty shelf is the least that was needed, and never lowers the estimate. | Wherever it comes among a shelf's stretches, with the others unchanged, the estimate is at least what it would be without that stretch. It's also at least what it would be had the same use, or any less, been counted in full over the same days. | That the estimate is use over open days, and no higher than the rule below makes it. Both are compared with a plain model. That in a whole diary, a latest count of 0 gives no lower a rate, and no fewer cartons, than a higher count. Which stretches a supply's page says were counted. |
| A count that rises without a delivery is queried. | A count that's above the one before, with no delivery between, is queried unless it's been confirmed. | Putting the entries in order, querying a rise that's more than was delivered, and leaving fair counts alone. |
| An order is in whole cartons, and lasts until the truck after next, plus a cushion. | At the estimated rate, the suggested cartons, with the shelf and what's on order, cover every day from the next truck to the end of the cushion, and one fewer wouldn't. The cushion is at least the usual gap between trucks. | Which days are open or busy, what's on the shelf today, and passing each supply's own figures to the sum. |
| Goods already ordered aren't ordered again. | The total on order goes up by each order and down by each delivery that isn't a gift, never below nothing. Each carton on order takes one off the suggestion, down to none. | Reading the amounts from an entry, which order a delivery fills, and marking a draft as ordered. |

It's also proved that the day on which a given stock runs out is the first that it can't cover, and that no two entries share an id. The ranking, the charts, saving and all that the screens show are only tested. The page is set to open without a network after its first visit, and that isn't tested.

## What was decided where the brief is silent

- **Estimates** are total use over total open days, going back a whole stretch at a time until 100 open days have been counted in full. Counts and deliveries are taken to happen at the close of their day. The days that a shelf stood empty before a delivery aren't days of use.
- **A stretch that ran out** is taken in whichever of three ways gives the highest estimate. It's counted in full, so that its days push older stretches out of the 100. Or it's added to the totals and pushes nothing out, or it's passed over. If several ran out, the best mix is taken. An estimate that goes only by such stretches is shown as a least rate, such as "1+ a day".
- **A shelf can run out unseen,** so a delivery asks whether each was empty. A tick is a count of 0 just before the delivery, so it ends one stretch and begins another, as any count does. If it isn't ticked, the stretch counts as an ordinary one.
- **A workshop** makes each open day count as 1.5, 2 or 3, in the past, in the forecast and toward the 100 days. It doesn't open a day that's usually shut, and a closure outranks it.
- **A queried count** is set aside until it's answered, and so is the stretch that it's in, unless that ran out.
- **The cushion** is the usual gap between trucks, or twice that for two missed trucks. Days without paint before the next truck aren't ordered for.
- **All that's on order** is expected on the next truck. Deliveries fill the oldest order first, and a gift fills none. What's short stays on order until someone says that it isn't coming.
- **An overdue truck** is expected today, and holds up the one after by as long.
- **Undo** is offered for ten seconds, or until the next change in any tab.

## Stet's parts

The page uses the starter's look, data_table, dialog, toasts, tooltips, uploads and icons. It leaves these:

- tabs, since each screen has an address of its own.
- combobox, since the forms list every supply, to be checked off against a shelf or a docket.
- extra/undo, since only the latest change can be undone, from its toast. Older ones are corrected in the diary.
- data_table for the outlook, which is a chart with the trucks' lines running through every row.

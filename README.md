# What Sending Home Costs

A dashboard for a bank that wants to know whether its overseas payments are fairly priced. It adds each transfer's visible fee to the markup hidden in its exchange rate, for an invented year of 4,265 transfers by 250 customers to eight countries. It runs in the browser with no server, and is written in Stet, whose pages are experimental.

- **Click** destinations and payout methods, or **drag** across the histogram of amounts. The totals, cost curves, habits, customers and losses follow. The slider under the histogram does the same from a keyboard.
- **Turn off "Count the hidden markup"** to see how the methods compare on fees alone.
- **Click a customer** for their receipts, each with its rates and its cheaper alternative.
- **Choose a day and a destination** to see the amounts at which one method overtakes another, and to price any amount.

These need Node 22.15 or later, and some tests need Chromium.

    stet run --watch    # serves the page
    stet test           # runs the tests
    stet prove          # proves the claims
    stet release        # writes the site to site/dist

## The rules, and what's proved

**Fee and markup add up to the total cost, to the cent.** That's proved for every transfer, quote and sum. It's also proved that a transfer's markup is within half a cent of the exact figure, and is zero at the midmarket rate, and that in any total, every cent handed over either arrived or is counted as a cost.

**Different currencies are never added without conversion.** The number in a sum of foreign money is private to rules/money.stet, and the type has no `+`. It's proved that such a sum is converted only at a rate for its own currency, and that a total in one currency leaves the others out.

**A method is a cheaper alternative only if it was available for that destination on that day.** It's proved that a transfer is priced from its own destination's offers for its own day, that the alternative is one of those and would have saved exactly the loss, and that none of them would have saved more. A transfer is refused only if its own method wasn't on offer.

These are proved too:

- Each break-even is between two methods on offer, and the winner is cheaper at that amount and every larger one, and at no smaller one, before rounding. A method that's no dearer before rounding is no dearer after it.
- The stretches behind each "cheapest method" strip cover the chosen amounts, and no method on offer beats the one named.
- The overall totals are the sums of the receipts that they're given. Where the page totals receipts by group, the groups' counts, costs and losses add up to the whole.

## What's only tested

The rest is only tested: which transfers a selection picks, that each falls in the right group, that the list of break-evens has every pair, the percentages and average curves, the quotes' "Cheapest" badge, the invented records, and all that's drawn. The page tests read back figures, tables, bars and paths, and compare them with answers worked out apart from this program. It has been tried only in Chromium.

## Where the brief was silent

- Customers send whole US dollars, from $20 to $5,000, and pay the fee on top. Rates are quoted in a currency's smallest unit, so what arrives is exact and a cost is rounded only once.
- An alternative sends the same number of dollars. A tie is no loss, and filtering a method out doesn't stop it from being an alternative.
- A group's percentage is its cost divided by what it sent, so large transfers weigh more.
- The cost curves are averages over the selected transfers, so where they cross is only a guide. Break-evens come from one destination's prices on one day.
- The selection isn't kept after a reload.

## The code

In site/src, rules/ has the types, the arithmetic and the claims, with no vars or views. sample/ invents the records from a fixed seed, dashboard.stet holds the selection, charts/ draws axes and marks, and views/ has the panels.

The page uses Stet's look, data table, dialog, range slider and tooltips. It leaves out the combobox's MultiSelect, since the filters are also bar charts that should stay in view, and tabs, since the panels are meant to be seen changing together. This toolchain has no part for charts.

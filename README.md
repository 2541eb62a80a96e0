# What Sending Home Costs

A dashboard for a bank that wants to know whether its overseas payments are fairly priced. It adds each transfer's visible fee to the markup hidden in its exchange rate, for an invented year of 4,265 transfers by 250 customers to eight countries. It runs in the browser with no server, and is written in Stet, whose pages are experimental.

- **Click** destinations and payout methods, or **drag** across the histogram of amounts. The totals, cost curves, habits, customers and losses follow. The slider under the histogram does the same from a keyboard.
- **Point** at a column for its figures, tap it, or Tab to its chart and use the left and right arrows. A tap's figures stay until the next tap or change of selection, and scroll with their column. Point at the cost curves, or type an amount, to compare them there.
- **Turn off "Count the hidden markup"** to see how the methods compare on fees alone.
- **Click a customer** for their receipts, each with its destination, its rates and its cheaper alternative. Above them is the one method, if any, that would have saved them most.
- **Choose a day and a destination** to see the amounts at which one method overtakes another, and to price any amount. The day has a slider and a date field. A date outside 2026 leaves the day as it was.
- **Try a fairer price** to see what other fees, markups or a cap would cost the bank, and whom they would help.
- **Where the filters scroll away,** as on a phone, a line at the foot of the window says what's selected, and has Show all.

These need Node 22.15 or later, and some tests need Chromium. The scripts in test/ need Python 3.10 or later too.

    stet run --watch       # serves the page
    stet test --scripts    # runs the tests, and then the scripts
    stet prove             # proves the claims
    stet release           # writes the site to site/dist

## The owner's decisions

1. **A break-even is the first amount at which the winner is cheaper before rounding.** So the two quotes there may still tie, as they do at $145 to Mexico on Dec 31.
2. **The cost curves show what customers paid, so no transfer is left out.** Each averages its own method's transfers, and the page warns that the lowest curve isn't always the cheapest choice.
3. **The selection survives a reload, and is a link to share.** The next section has the rules.

## The selection in the address

The address holds the destinations, methods and amounts, as in `?to=kenya,mexico&by=cash&amounts=100-499`. Opening it gives that very selection, and no address breaks the page. Nothing else is kept but the trial, so the day, the search and the typed amounts start afresh.

- Destinations are in lower case, with `el_salvador` for El Salvador. Methods are `bank`, `cash` and `wallet`.
- The parts are written in that order, with their names in alphabetical order. A part is left out if nothing of its kind is chosen, so Show all leaves no query unless there's a trial. If every method or every destination is chosen, they're all written, though that narrows nothing. Otherwise the link would open with none of their buttons pressed.
- On reading, a comma may be escaped, and the order and repeats of names don't matter. An unknown name or part is ignored, and a list with no known name narrows nothing. If `to` or `by` comes twice, both count, and if `amounts` does, the first counts.
- Amounts are two whole numbers from 20 to 5,000, the first no larger than the second. They're widened to the whole bars that hold them. Anything else means all amounts.
- Changing the selection doesn't scroll, move the focus or add a step to Back. The page's own links keep the selection. Each of those is a step, so Back returns to the selection that it was followed from, and closes any open receipts if that's a different one.

## The trial

"Try a fairer price" reprices the selected transfers, with the same amounts, days and methods. Every other panel keeps the real prices.

- **A fee,** from $0 to $50, replaces that method's fee.
- **A markup,** from 0% to 10%, makes that method's rate the day's midmarket rate less that share, rounded up to the currency's smallest unit. El Salvador is paid in dollars, so it never has one.
- **The cap,** from 0% to 25%, applies last. A transfer's limit is that share of its amount, rounded down to a cent. The fee is cut just enough to meet it. If the markup alone is over the limit, the fee is zero and the rate rises by the fewest units that bring it within.
- Losses are worked out afresh, with each alternative priced by the same trial, cap included. A trial never puts a method on offer.
- A field takes up to two decimals. A blank one changes nothing, and zero isn't blank. A bad entry says what's allowed, and counts as blank.
- The trial follows the selection in the address, as in `?to=kenya&cash_fee=2.50&cap=5.00`. Its order is `bank_fee`, `bank_markup`, `cash_fee`, `cash_markup`, `wallet_fee`, `wallet_markup`, `cap`, with two decimals and no blanks. Reading accepts what the fields accept, ignores a bad value, and takes the first of a repeated part.
- Typing doesn't scroll, move the focus, add a step to Back or rewrite what's typed. Show all keeps the trial, and Clear trial keeps the selection.

Where the ticket was silent:

- An entry is digits and a decimal mark, so `2.` and `.5` are good, and `+1`, `1e1`, `$1` and `1.230` are bad. Spaces round it don't matter. The mark may be a comma, since some phones' keypads have no point.
- If the first of a repeated part is bad, the field is blank, as with `amounts`. A bad entry isn't in the address, so it goes at a reload. Back brings the trial that a link was followed from.
- Names that tie are sorted as if they had no accents. A new trial or selection returns the table to its first page, and keeps its order.

## Sticking to one method

"If they had stuck to one method" shows what a customer's selected transfers would have cost in all by each method, with the same amounts on the same days.

- Each transfer is priced and rounded as on a receipt, at the real prices, whatever is on trial. Choosing a method in the filters narrows the transfers, and not the methods that are compared.
- The cheapest comes first. Ties go in the order bank deposit, cash pickup, mobile wallet.
- A method that wasn't on offer for even one of the selected transfers has no figure. It's listed after the figures, as in "Not offered for 4 of 53 transfers".
- **A method's saving counts just the transfers that it was offered for,** including any where it was dearer. It's what those really cost, less what they'd have cost by that method.
- The advice names the method with the largest saving, if that's above zero. In a tie, one that was offered for every transfer wins, and then the order is bank deposit, cash pickup, mobile wallet.
- If it was offered for every transfer, the advice reads "Sticking to cash pickup would have saved $197.03." Otherwise it reads "Using mobile wallet whenever it was offered (26 of 27 transfers) would have saved $117.23."
- If no saving is above zero, it's "No single method would have cost less."

## Small screens, high contrast and paper

- **From 320 pixels up, every value in a table is whole, and has its label or its column's heading.** No table scrolls sideways, and no number breaks across lines. Where rows become cards, the day or the customer's name is the card's title, and has no label.
- From 960 to 1,087 pixels, each bar in "Who pays the most" is under its percentage.
- **A chart that has bars on an ordinary screen has them in high contrast and on paper,** in the colors of its key.
- In high contrast, what's chosen has a thick edge in the theme's highlight color. The columns outside the chosen amounts are hatched, and the extra-cost lines of methods that aren't chosen are dashed, where an ordinary screen fades them.
- Printing needs no background graphics, and no sheet is blank. While a customer's receipts are open, only they are printed. A table prints the page of rows that it shows.

## The rules, and what's proved

The proofs cover the calculations. That the page gives them the right records, and shows their answers correctly, is only tested. "Where the proofs stop" has more.

**Fee and markup add up to the total cost, to the cent.** That's proved for every transfer, quote and sum, on trial too. So are these:

- A transfer's markup is within half a cent of the exact figure, and is zero at the midmarket rate.
- In any total, every cent that was handed over either arrived or is counted as a cost.

**Different currencies are never added without conversion.** The compiler refuses to add foreign money to dollars, and these are proved:

- Foreign money is converted only at a rate for its own currency.
- A customer's receipts give one total for each currency that arrived, with all of that currency's money and none of another's.

**A method is a cheaper alternative only if it was available for that destination on that day.** That's proved, and so are these:

- Every receipt belongs to one of the bank's customers, and is priced from the bank's offers for its own destination and day. A transfer can be priced just when its own method was on offer.
- The alternative that's named would have saved exactly the loss, and no other offer would have saved more.
- A method has a quote just when it's on offer. It's marked "Cheapest" just when none of that day's offers costs less. Otherwise "$… more" is exactly how much more it costs than the cheapest.
- A quote and a receipt for the same transfer agree on the cost and the saving.
- Setting one destination's prices for a day leaves every other day and destination alone.
- The periods listed as "Unavailable" cover just the days when the method wasn't on offer. They're in order, and none is split in two.

**Under a cap, no transfer costs more than its limit, or more than it would without the cap. An empty trial reproduces every real cost and loss. The customers' changes add up to the bank's, to the cent.** Those are proved, and so are these:

- A trial's fee replaces the real one, its markup gives the rate that "The trial" describes, and its cap comes last.
- The cap leaves alone a transfer that's within the limit. Otherwise it cuts the fee just enough. It raises the rate only if the markup alone is over the limit, and no further than it has to.
- A transfer's alternatives on trial are that day's real offers, repriced in the same way. The one that's named would have saved exactly the loss, and no other would have saved more.
- The totals "As charged" and "On trial" are each the sum of their transfers.
- A customer is listed just when they sent one of the selected transfers, and their figures come from their own transfers alone. The counts of who pays less, more and the same agree with that list.
- A transfer counts as over 3% just when its total cost is more than 3% of its amount.
- No entry is negative, or above its field's maximum. That the maximums are $50, 10% and 25% is only tested. So is reading the right number from what's typed, and which field belongs to which method.

**The advice counts a method only for transfers that it was offered for. Its saving is exact to the cent, no other method's is larger, and it's never more than the receipts say was lost.** That's proved, and so are these:

- Each method is listed once. It has a figure just when it was on offer for every one of the transfers. Otherwise the page has the right count of those that it wasn't offered for.
- A method's figure is the sum of what each transfer would have cost by it, to the same destination on the same day, rounded as on a receipt.
- The figures go from the cheapest up. Ties go in the order bank deposit, cash pickup, mobile wallet.
- A method is advised just when some method's saving is above zero. In a tie, one that was offered for every transfer wins, and then that same order decides.
- The advice has the right count of the transfers that its method wasn't offered for, and that's never all of them. Turning the count into "26 of 27", or choosing "Sticking to", is only tested.
- No figure that's shown would have saved more than the advice. If the advised method has a figure, the saving is the total cost less that.

**A break-even is the first amount at which the winner is cheaper, before rounding.** That's proved, and so are these:

- The winner stays cheaper at every larger amount. Rounding to cents can make it tie, but never makes it dearer.
- Every break-even from $21 to $5,000 is listed, once, from the smallest up. Each is between two methods that were on offer.
- Each destination's strip names a method for every chosen amount, and no method on offer is cheaper there.

These are proved about the selection:

- It picks just the transfers that match its destinations, methods and amounts, and all of them if nothing is chosen.
- Turning one destination or method on or off leaves the others alone. Choosing bars of the histogram selects just the amounts that those bars count.
- The values that are written for `to`, `by` and `amounts` read back as the very same choices, and reading an address never crashes. Joining those values into an address, splitting it again and keeping it in the browser are only tested.
- Two numbers are accepted as `amounts` just when they're in order and from 20 to 5,000. The range then runs from the bar that holds the first to the bar that holds the second.

These are proved about the totals:

- A total is the sum of its transfers.
- In the totals by customer, destination, method or habit, every transfer is in one group, and a group's figures come from its own transfers alone. The groups' counts, costs and losses add up to the whole.
- Each part of a column, in the histogram or the chart of months, counts just its own transfers or their dollars.
- A cost's percentage of what was sent is rounded to the nearest tenth, and a half goes up. The percentages that are read off the curves are only tested.
- A ranking of losses has every group that lost anything, once, from the largest loss down.

## Where the proofs stop

- They're about the functions in rules/, and not about what the page passes to one or prints from its answer. So it's only tested that a quote gets the chosen day's prices, that the advice gets the customer's selected receipts and the real prices, and that a chart is grouped by the right thing, such as the month or the sender's habit. All wording is only tested too.
- New code could get round the rule about currencies, by multiplying an amount by a rate's bare number and calling the answer dollars. None does, but only tests would notice.
- They don't rule out a crash, except in reading an address. Some mistakes are caught only as the page runs, and would stop it rather than give a wrong figure: a sum that overflows, a column that doesn't exist, a method that's added twice to a day's prices, a day with no prices, or a trial of a transfer whose method wasn't on offer.
- The rules about groups and columns are proved separately for each grouping that the page uses, so a new grouping gets its own proof. A grouping can't read the page's state, which is why `Ledger.total_by_habit` is in rules/.

## What's only tested

Everything else is only tested:

- The average curves and their readout, and which transfers are over 3% in fees alone.
- Writing a trial in the address, and reading it back.
- The order of customers in both tables, and of destinations. "Who pays the most" and the destinations are ordered by their percentages before rounding.
- That a strip changes method only at a break-even.
- Which receipts are a customer's, each destination's currency, how money is written, and the invented records.
- All that's drawn. How plain the dots are was judged from pictures, and the page has been tried only in Chromium.

The page tests read back figures, tables, bars and paths. Some compare them with answers worked out apart from this program, which would have to be worked out again for another sample. Others use model.tests, a plain version in whole cents that shares no pricing, picking or grouping with the page. Those cover all 250 rows of the ranking, one customer's receipts, every customer's advice for the whole year, every destination's quotes, the filters, and the totals, losses and months after each of 120 random choices, with a reload after every tenth. The model also reprices every transfer under 20 random trials, and gives all 250 rows of one trial's table.

The scripts in test/ drive the built page in Chromium, for what a page test can't see. tables.py reads where each label and line is drawn, at 36 widths, on a touch screen and with scroll bars. contrast.py compares the pixels in both high-contrast themes with an ordinary screen's, and paper.py reads the PDF. High contrast has been tried only as Chromium emulates it, and the widths only at the browser's usual font size.

## Where the brief was silent

- Customers send whole US dollars, from $20 to $5,000, and pay the fee on top. Rates are quoted in a currency's smallest unit, so what arrives is exact and a cost is rounded only once.
- An alternative sends the same number of dollars. If two would save the same, the first in that day's prices is named. A tie with the chosen method is no loss, and filtering a method out doesn't stop it from being an alternative.
- A group's percentage is its cost divided by what it sent, so large transfers weigh more.
- Break-evens come from one destination's prices on one day, and not from the curves.
- A date that's being typed takes effect as soon as it's a day of 2026. If it ends up as anything else, the day goes back to what it was before the typing began.
- With 1,500 transfers or fewer, as for any one destination, the dots are bold and the curves thin.
- The line that names the selection shows in windows under 960 pixels. If five or more destinations are chosen, it names the rest, as in "All but India, Kenya".
- From 320 pixels up, no two labels on a chart's axis touch. A short axis leaves some out, but keeps the least and greatest amounts.

## The code

In site/src, rules/ has the types, the arithmetic and the claims, with no vars or views. sample/ invents the records from a fixed seed, dashboard.stet keeps the selection and the trial in the address, charts/ draws axes and marks, and views/ has the panels.

The page uses Stet's look, data table, dialog, range slider and tooltips. The tooltips serve the mouse, but any press or scroll hides them, so a tap or the keyboard shows a column's figures in Stet's floating panel. The page leaves out the combobox's MultiSelect, since the filters are also bar charts that should stay in view, and tabs, since the panels are meant to be seen changing together. The date is the browser's own field. This toolchain has no part for charts.

# What Sending Home Costs

This dashboard is for a bank that wants to know whether its overseas payments are fairly priced. It shows who pays the most, which method would have been cheaper, and what a fairer price would cost. The records are an invented 2026, with 4,265 transfers by 250 customers to eight countries. The page runs in the browser with no server.

- A **method** is how the money is paid out: by bank deposit, cash pickup or mobile wallet.
- The **fee** is the charge that the customer sees.
- The **markup** is the charge that's hidden in the exchange rate. It arises when the bank's rate is worse than that day's **midmarket rate**, the neutral benchmark. The fee and the markup make up the **total cost**.
- A **loss** is what a customer would have saved by the cheapest method that was offered for that destination on that day.
- A **break-even** is the amount from which one method is cheaper than another. A low fee wins on small amounts, and a good rate on large ones.
- A **trial** is a set of prices that you try in place of the real ones.

## Try it

You need Stet, and Node 22.15 or later. Run this in the project's folder:

    stet run --watch

1. Open <http://127.0.0.1:8080/?to=kenya>, which selects the 460 transfers to Kenya. Their fees were $2,181.73 and their markup $2,800.31, so they cost $4,982.04. Of that, $1,960.74 was lost to dearer methods.
2. Scroll to "Who pays the most". Baraka Wafula is first, and paid $379.87 to send $2,485, which is 15.3%.
3. Click Baraka Wafula to see the receipts. The first is for $90 by bank deposit on Jan 14. A fee of $14.00 and a markup of $1.39 make $15.39. A mobile wallet would have cost $11.97 less, so that's the loss.
4. Above the receipts is the advice: "Sticking to mobile wallet would have saved $287.02."

## How the page works

### Costs and losses

- Customers send whole US dollars, from $20 to $5,000, and pay the fee on top. Rates are quoted in a currency's smallest unit, so what arrives is exact and a cost is rounded only once.
- An alternative sends the same number of dollars, and filtering a method out doesn't stop it from being one. If two would save the same, the first in that day's prices is named. A tie with the chosen method is no loss.
- A group's percentage is its cost divided by what it sent, so large transfers weigh more. It's shown to the nearest tenth, and a half goes up. Customers and destinations are ranked by it before rounding.
- A transfer is over the UN's target if it costs more than 3% of its amount. Just 3% isn't over.

### Selecting transfers

Click destinations and methods, or drag across the histogram of amounts. Its slider does the same from a keyboard. The other panels follow.

The selection is in the address, as in `?to=kenya,mexico&by=cash&amounts=100-499`, so it survives a reload and can be shared. Nothing else is kept but the trial, so the day, the search and the typed amounts start afresh.

- Destinations are in lower case, as in `el_salvador`. Methods are `bank`, `cash` and `wallet`.
- The parts are written in the order shown, with their names in alphabetical order. A part is left out if nothing of its kind is chosen. If every method or destination is chosen, they're all written, so that the link opens with their buttons pressed.
- No address breaks the page. A comma may be escaped, and the order and repeats of names don't matter. An unknown name or part is ignored, and a list with no known name narrows nothing. If `to` or `by` comes twice, both count, and if `amounts` does, the first counts.
- Amounts are two whole numbers from 20 to 5,000, the first no larger than the second. They're widened to the whole bars that hold them. Anything else means all amounts.
- Changing the selection doesn't scroll or add a step to Back. The focus stays where it was, except on "Show all" and "All amounts" (see [Limits](#limits)).
- The page's own links keep the selection. Each is a step, so Back returns to the selection and trial that it was followed from. If that's another selection, any open receipts close.

### The charts

- To see a column's figures, point at it, tap it, or Tab to its chart and use the left and right arrows. A tap's figures scroll with their column, and stay until the next tap or change of selection.
- The cost curves show what customers paid, so no transfer is left out. Each averages its own method's transfers, and the page warns that the lowest isn't always the cheapest choice.
- Point at the curves, or type an amount, to compare them there. Turn off "Count the hidden markup" to compare fees alone.
- With 1,500 transfers or fewer, as for any one destination, the dots are bold and the curves thin.

### Receipts and advice

A customer's receipts cover their selected transfers, each with its destination, rates and cheaper alternative. Above them, "If they had stuck to one method" compares the methods.

- A method's figure is what those transfers would have cost by it, with the same amounts, destinations and days, each rounded as on a receipt. Choosing a method in the filters narrows the transfers, and not the methods that are compared.
- The cheapest comes first. Ties go in the order bank deposit, cash pickup, mobile wallet.
- A method that wasn't offered for even one of the transfers has no figure. It's listed after the others, as in "Not offered for 4 of 53 transfers".
- A method's saving counts just the transfers that it was offered for, including any where it was dearer. It's what those really cost, less what they'd have cost by that method.
- The advice names the method with the largest saving above zero. In a tie, one that was offered for every transfer wins, and then the same order decides.
- It reads "Sticking to cash pickup would have saved $197.03" if the method was offered every time, and otherwise "Using mobile wallet whenever it was offered (26 of 27 transfers) would have saved $117.23". If no saving is above zero, it's "No single method would have cost less."

### Break-evens and quotes

Under "Where the cheapest method changes", choose a day and a destination to see its break-evens, and to get a quote for any amount. These come from that day's prices, and not from the curves.

- A break-even is the first amount at which the winner is cheaper before rounding. So the two quotes there may still tie, as they do at $145 to Mexico on Dec 31.
- The day has a slider and a date field. A date that's being typed takes effect as soon as it's a day of 2026. If it ends up as anything else, the day goes back to what it was before the typing began.
- A typed date is final once you type the whole of 2026, press Enter, click or leave the field, or move the slider.

### The trial

"Try a fairer price" reprices the selected transfers, with the same amounts, days and methods, to show what the bank would give up and whom that would help. Everything else, including the advice, keeps the real prices.

- A **fee**, from $0 to $50, replaces that method's fee.
- A **markup**, from 0% to 10%, makes that method's rate the day's midmarket rate less that share, rounded up to the currency's smallest unit. El Salvador is paid in dollars, so it never has one.
- The **cap**, from 0% to 25%, applies last. A transfer's limit is that share of its amount, rounded down to a cent. If it's over that, the fee is cut just enough. If the markup alone is over, the fee is zero and the rate rises by the fewest units that bring it within.
- Losses are worked out afresh from that day's real offers, each repriced by the same trial, cap included. A trial never puts a method on offer.
- An entry is digits with up to two decimals, so `2.` and `.5` are good, and `+1`, `1e1`, `$1` and `1.230` are bad. Spaces round it don't matter. A comma may stand for the point, which some phones' keypads lack.
- A blank field changes nothing, and zero isn't blank. A bad entry says what's allowed, counts as blank, and goes at a reload.
- The trial follows the selection in the address, as in `?to=kenya&cash_fee=2.50&cap=5.00`. Its order is `bank_fee`, `bank_markup`, `cash_fee`, `cash_markup`, `wallet_fee`, `wallet_markup`, `cap`, with two decimals and no blanks. Values are read as entries are, and only the first of a repeated part counts, even if it's bad.
- Typing doesn't scroll, move the focus, add a step to Back or rewrite what's typed. Show all keeps the trial, and Clear trial keeps the selection.
- In the table of customers, names that tie are sorted as if they had no accents. A new trial or selection returns it to its first page, and keeps its order.

### Small screens, high contrast and paper

- Under 960 pixels, where the filters scroll away, a line at the foot of the window names the selection and has Show all. If five or more destinations are chosen, it names the rest, as in "All but India, Kenya".
- From 320 pixels up, every value in a table is whole, and has its label or its column's heading. No table scrolls sideways, and no number breaks across lines. Where rows become cards, the day or the customer's name is the title, and has no label.
- From 320 pixels up, no two labels on an axis touch. A short axis leaves some out, but keeps the least and greatest amounts.
- From 960 to 1,087 pixels, each bar in "Who pays the most" is under its percentage.
- Every chart keeps its bars in high contrast and on paper, in the colors of its key.
- In high contrast, what's chosen has a thick edge in the theme's highlight color. Nothing is faded, so columns outside the chosen amounts are hatched, and the extra-cost lines of unchosen methods are dashed.
- Printing needs no background graphics, and no sheet is blank. While a customer's receipts are open, only they are printed. A table prints the page of rows that it shows.

## What's proved, and what's only tested

The proofs cover the calculations in site/src/rules, for every input.

### Proved

- **Costs.** Fee and markup add up to the total cost, to the cent, in every transfer, quote and sum, on trial too. A transfer's markup is within half a cent of the exact figure, and is zero at the midmarket rate. In any total, every cent that was handed over either arrived or is counted as a cost.
- **Currencies.** Foreign money is converted only at a rate for its own currency, and the compiler refuses to add it to dollars. What arrived has one total for each currency, with all of that currency's money and none of another's.
- **Losses.** Every receipt belongs to one of the bank's customers, and is priced from the offers for its own destination and day. A transfer can be priced just when its method was on offer. The alternative that's named was on offer too, and would have saved exactly the loss, and no other would have saved more.
- **Quotes.** A method has a quote just when it's on offer. It's "Cheapest" just when none of that day's offers costs less, and otherwise "$… more" is exact. A quote and a receipt for the same transfer agree. The "Unavailable" periods cover just the days without an offer, in order, and none is split. Setting one destination's prices for a day changes no others.
- **Break-evens.** Every one from $21 to $5,000 is listed once, from the smallest up, and is between two methods on offer. Before rounding, the winner is cheaper from just that amount up, and rounding never makes it dearer. A destination's strip names a method for every chosen amount, and none on offer is cheaper there.
- **The selection.** It picks just the transfers that match, and all of them if nothing is chosen. Turning one choice on or off leaves the others alone, and choosing bars selects just the amounts that they count. The values written for `to`, `by` and `amounts` read back as the same choices. Two numbers are accepted as `amounts` and widened as described, and reading an address never crashes.
- **Totals.** A total is the sum of its transfers, and its percentage is rounded as described. Grouped by customer, destination, method or habit, every transfer is in one group, a group has only its own, and the groups' counts, costs and losses add up to the whole. Each part of a column counts just its own transfers or dollars. A ranking of losses has every group that lost anything, once, from the largest down. The count of transfers whose total cost is over 3% is exact.
- **The advice.** Each method is listed once. The figures, their order, the counts of transfers that a method wasn't offered for, the method that's advised and its saving follow [the rules above](#receipts-and-advice), to the cent. The advised method was offered at least once, and its saving is never more than was lost. No figure would have saved more, and if that method has one, the saving is the total cost less it.
- **The trial.** The fee, markup, cap and losses follow [the rules above](#the-trial). Under a cap, no transfer costs more than its limit, or more than it would without the cap. An empty trial reproduces every real cost and loss. Both totals are the sums of their transfers, and the customers' changes add up to the bank's. Just those who sent a selected transfer are listed, each with their own figures, and the counts of who pays less, more and the same agree with that list. No entry is negative, or above its field's maximum.

The proofs don't rule out a crash, except in reading an address. An overflow, a missing column, a method added twice to a day's prices, a day with no prices or a trial of a transfer that wasn't on offer would stop the page rather than give a wrong figure. And new code could get round the rule about currencies by using a rate's bare number. None does, but only tests would notice.

### Only tested

Everything else is only tested, including:

- That the page gives each calculation the right receipts, prices and grouping, and shows its answer. This covers all wording, such as "26 of 27", and all that's drawn.
- The curves, their readout, and the share that's over 3% in fees alone.
- The order of customers and destinations, and that a strip changes method only at a break-even.
- Joining, splitting and keeping the address, and the trial's whole part of it.
- Reading a trial's fields, their maximums, and which belongs to which method.
- Each destination's currency, how money is written, and the invented records.

The page tests read back figures, tables, bars and paths. Some compare them with answers worked out apart from this program, which another sample would change. Others use model.tests, a plain version in whole cents that shares no pricing, picking or grouping with the page. The scripts in test/ use Chromium to check the tables at 36 widths, both high-contrast themes and the printed page.

## Limits

- "Show all" and "All amounts" lose the focus when they're pressed, since they become disabled. Tab still carries on from the same place.
- Large fonts make the page wider than a phone. A browser's font size of 24 pixels is too much for a screen 390 pixels wide, and 20 is too much for 320. The tests use only the usual size.
- Stet's pages are experimental. This one has been tried only in Chromium, and high contrast only as Chromium emulates it. How plain the dots are was judged from pictures.

## Working on the code

Some tests need Chromium, and the scripts need Python 3.10 or later too.

    stet test --scripts    # runs the tests, and then the scripts
    stet prove             # proves the claims
    stet release           # writes the site to site/dist

- In site/src, rules/ has the types, the arithmetic and the claims, with no vars or views. sample/ invents the records from a fixed seed, dashboard.stet has the state that the panels share, charts/ draws axes and marks, and views/ has the panels.
- A view's styles are in the sheet beside it. site/style.css has the colors and the shared classes, and site/high_contrast.css has all of high contrast.
- The page tests share their steps in steps.tests, and the scripts share test/scenes.py. model.tests and the spec functions are kept apart from the code that they check.
- Each grouping of totals or columns gets its own proof, and can't read the page's state.

The page uses Stet's look, data table, dialog, range slider, tooltips and floating panel. It leaves out the combobox's MultiSelect, since the filters are also bar charts that should stay in view, and tabs, since the panels are meant to be seen changing together. The date is the browser's own field, and this toolchain has no part for charts.

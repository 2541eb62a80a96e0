# Reviews

The four bugs below have since been mended, as has the ranking that scrolled sideways, and the owner has answered the question about the advice. README.md has today's rules.

## 2027-01-08, at b8dc813

Two bugs, both in the layout. No figure was found to be wrong.

### Bugs, worst first

1. **On an upright tablet, a receipt's figures have no labels.**
   - Input: in a window 820 by 1180, open `?to=kenya`, and click Baraka Wafula under "Who pays the most". It happens from 769 to 834 pixels wide on a touch screen, and up to 849 with a desktop's scroll bars. Other customers' receipts are the same.
   - Right answer: each value has its label or its column's heading, as it does at 768 and at 900 pixels. The receipts are there to show the fee, the markup, the rates and the cheaper alternative, so a reader has to know which is which.
   - What it did: the first receipt is a bare column, with no heading anywhere: Jan 14, Kenya, Bank deposit, $90, 127.22 KES, 129.21 KES, $14.00, $1.39, $15.39, Mobile wallet, $11.97. Nothing tells the fee from the markup or the loss, the offered rate from the midmarket one, or the method used from the cheaper one. The last ticket's closing note mentioned this, and it's still there.
2. **On a small phone, the ranking's percentages break in the middle of the number.**
   - Input: on a touch screen 320 pixels wide, open the page with nothing selected, and scroll to "Who pays the most". It still happens at 332 pixels, and not at 335.
   - Right answer: Bola Okafor's "Cost as %" is "15.8%", in one piece. It's the figure that the customers are ranked by, and 320 pixels is a width that the tickets ask for.
   - What it did: "15." is on one line and "8%" is on the next, so it can be read as 8%. All ten percentages on the first page are split.

### For the owner to decide

**Should one missed transfer rule a method out of the advice?** README.md says that it does, and the page follows that, so it isn't counted as a bug. But a teller can then give poor advice. With nothing selected:

- Benjie Pascual lost $117.70, and is told "No single method would have cost less." The wallet was suspended for 1 of the 27 transfers. Using it for the other 26 would have saved $117.23.
- Corazon Pascual is told "Sticking to bank deposit would have saved $8.46." The wallet was suspended for 2 of the 53 transfers. Using it for the other 51 would have saved $166.15.

For 39 of the 250 customers, using one method whenever it was offered would have saved more than the advice does. Sixteen of them are told that no method would have cost less.

### What was tried

All of it was on the built page, in Chromium only.

- **Figures.** A separate model in exact fractions, which took only the sample's transfers and posted prices, agreed with the page on 80 random selections and trials. That covered the totals, losses by destination, the curves' readout, the trial's figures, habits and customers, receipts, what arrived in each currency and the advice. It also covered quotes, strips and break-evens on random days.
- **Typing.** Blank, huge, signed, padded and comma-separated entries in the cap and both amount fields. Dates typed key by key, including impossible ones and other years. Searches with accents and odd characters, and every sortable column of the three sortable tables, both ways.
- **Addresses.** Broken escapes, odd fragments and 5,000 unknown parts. Reload, Back and Forward, with a trial and with receipts open.
- **Doing things twice, or halfway.** A double click, a filter pressed 251 times, long drags, a drag that ends outside the chart or by Escape, the slider at both ends, and taps.
- **Devices.** Widths from 320 to 1,400 pixels, dark mode, German and Arabic settings, and time zones on both sides of the date line.

## 2027-01-08, at 4aa93dc

This looked where the review above didn't. It found two more bugs, both in how the page is drawn, and no wrong figure. The code hasn't changed, so the two bugs and the question above are still open.

### Bugs, worst first

1. **In a high-contrast theme, a chosen filter can't be read, and the bar charts are empty.**
   - Input: turn on forced colors, as a Windows contrast theme does, and open `?to=kenya&by=cash` in a window 1360 by 800. This was seen in Chromium's emulation of them, both light and dark.
   - Right answer: the chosen filters read "Kenya 8.1%" and "Cash pickup 8.1%", and the charts have their bars. At this width only those buttons name what's selected, and the brief asks for charts of sending habits and for brushing amounts.
   - What it did: the chosen buttons' names and percentages are white on white, or black on near black. In the light theme, "Cash pickup" is just an orange dot and a bar. The open row under "Where the cheapest method changes" loses its name too. "How much they send" and "When they send" have a grid and no columns, so there's nothing to see to drag across. The bars for habits, customers and losses are gone, and so are the keys' colors, so nothing says which curve is which method.
2. **Printed, the bar charts are empty, and a customer's receipts come with blank sheets.**
   - Input: open `?to=kenya`, and print to a PDF on Letter paper, with the default of no background graphics. Then click Baraka Wafula under "Who pays the most", and print again.
   - Right answer: the charts have their bars and keys, as they do on the screen, and the receipts take only the sheets that they fill. No ticket asks for printing, but an empty chart with a full axis reads as if nothing was sent.
   - What it did: "How much they send" and "When they send" have axes and no columns, though 460 transfers are selected. The bars for the filters and habits are missing. The three cost curves are in color, but their key has none. Ticking "Background graphics" brings all of those back. The receipts print as six sheets, of which the last four are blank. On A4, Khoa Dang's under `?to=vietnam` are one sheet and four blank ones.

### Smaller things, not counted as bugs

- From 960 to about 1,130 pixels wide, "Who pays the most" has to be scrolled sideways. On a tablet at 1024 by 768, the whole "Lost" column starts out of sight, and the three longest bars are cut to the same length.
- With the browser's font size at 24 pixels, the page is wider than a 390-pixel phone. At 20, it's wider than a 320-pixel one.
- "Show all" and "All amounts" lose the focus when they're pressed from the keyboard, since they become disabled. README.md says that changing the selection doesn't move the focus, but Tab does carry on from the same place.

### What was tried

All of it was on the built page, in Chromium only. The figures weren't worked out independently again.

- **Long sessions.** 24 random sessions of 20 steps mixed filters, drags, the slider's keys, good and bad trial entries, Clear trial, the page's links, Back and Forward. Each ended with the same totals, bars, curves and tables as a fresh load of its address.
- **Every day.** For all 365 days and eight destinations at 1,360 pixels, no two break-even labels overlap and no strip's amount is cut off. The same holds for every fourth day at 768 and 390 pixels.
- **Changing an earlier entry.** Undo in the cap, arrows and Backspace in the date, the pointer crossing the curves while an amount is typed, and a search from the table's last page.
- **Keeping one's place.** Links that open at a panel, changing the selection from far down the page, and the focus after the receipts close.
- **Other ways of using it.** Forced colors, printing, larger fonts, phones on their sides, swipes that start on a chart or a slider, and the fields' names in the accessibility tree.

# Reviews

The bugs below have since been fixed, and the questions settled. README.md says what holds today.

## 2027-01-08, after "Run a promotion anyway"

I found two small bugs in the page's controls, and none in its counts, lifts, verdicts or costs.

### Bugs

1. **A chart's tooltip keeps its old figures after Back.** Pick Wine, then Cheese. Tab to Station's bar in the Store chart, and go Back.
   - The tooltip should close, or say "259 baskets, 22.3%", since Wine is now the only pick.
   - It still says "Station: 114 baskets, 22.0% of these" ten seconds later, beside a bar that's marked 22.3%. With the mouse, it closes. An earlier closing note mentions this, but README.md doesn't.
2. **On a phone, the store boxes jump when a hold lifts, so the next tap changes the wrong store.** At 390 × 760, open `?plan=wine-pasta-10-all_day-harborside` and tap "Plan". To move the trial to Station, tap Station, and then tap where Harborside was.
   - The boxes should stay put, as the "Run anyway" switch does, and leave the promotion in Station alone. The ticket asks for the plan to work on a phone.
   - The first tap moves the boxes down 44 pixels, which puts Station where Harborside was. The second tap, 0.8 s later, unticks Station, and the promotion is back on hold in Harborside. The jump is the same at the eight widths that I tried, from 320 to 768.

### For the owner to decide

- **Should "Run anyway" work on fewer than 10 baskets?** README.md asks this too. It doesn't today, so those plans still cost too little, which is what the ticket set out to mend. On the first receipts, 152 of the 550 single-store trials of the table's pairs are held, and 28 of those can't be overruled. A promotion that's running anyway can also stop: `?plan=honey-wine-10-all_day-station-anyway` costs $32.87 on 19 baskets, and after "New receipts" it's on hold at $0.00 with 9. Its row says why, but the plan's total and the CSV don't.
- **Should the page say when it skips part of a link?** A link that's cut short or gains a character, such as `?plan=wine-pasta-10-all_day-harborside-anyway)`, loses that promotion and its cost with no message. A seventh pick in a link is dropped in the same way.

### What I tried

All of it was in Chromium, on the built page.

- **The proved rules, against a separate model in exact fractions.** I took 450 random steps at desktop and phone widths, with plans of six to twelve promotions, many of them sharing products. The steps changed picks, stores, times, discounts, switches, "Lift against" and the receipts, removed promotions, went Back and reloaded. After each, the shelves' counts, overlap bars, lifts, verdicts, statuses, reasons, costs, reach and the plan's controls all agreed with the model.
- **The limits.** In six batches, against all baskets, no pair in any choice of stores and time sits so exactly on a limit that rounding could decide its verdict.
- **Doing things twice or quickly.** I double-clicked cards, the map, overlap bars, chips, "Add to plan", Remove and the switch, and sent quick runs of clicks and keys to a full plan.
- **Odd input.** I tried damaged, repeated and overlong addresses, batch numbers out of range, contradictory picks, a seventh pick, and typing every product's name.
- **The rest.** I sorted both tables by each column both ways, read a downloaded CSV with all three statuses, and looked at the phone layout in dark mode.

## 2027-01-08, a second look

The code hasn't changed since the review above, so its bugs and questions stand. I looked where it didn't, and found one more small bug, in how the page is drawn. I found no wrong figure.

### Bugs

1. **In a high-contrast theme, the charts have no bars.** Turn on forced colors, light or dark, as Windows' contrast themes do. I used Chromium's emulation of them. Open `?picks=wine.-cheese`.
   - The charts of size, hour, store and overlaps should be drawn, since SPEC.md asks for them, and the picks should stand out.
   - The size and hour charts are blank but for their axes and one floating percentage each. The store chart has just its numbers, and only the highlighted overlap has a bar. That one's name and count, "Wine only" and 643, can hardly be read: they're white on pale green, or black on dark green. On the shelves, Wine looks unpicked. In the middle of the map, Cheese isn't struck out, so it looks required.

### For the owner to decide

- **Should a phone show a chart's figures?** They're in tooltips, which neither a tap nor a long press opens. With Wine picked, a tap on the 11 am bar shows nothing, where its tooltip has "59 baskets, 5.1% of these and 6.1% overall". So the size and hour charts each give a phone just one bar's figure. README.md promises only pointing and tabbing.
- **Should the page print?** Printed without background graphics, the charts have no bars, the shelves stop at Dairy, and the fourth card is cut short and the fifth is missing. Nothing asks for printing.

### What I tried

All of it was in Chromium, on the built page.

- **The charts, cards, receipts and map, against a separate model.** I read all 8,000 receipts of two batches off the page, and checked each total. Then I opened 412 sets of picks, among them every product and category, both required and excluded. 36 matched no basket, and 40 matched fewer than 10. The charts' counts, both averages, the busiest hour and its ties, the cards, the stars and the distances on the map all agreed. No product on the map had its middle covered by another.
- **The table of pairs.** All 908 rows of those two batches, under each "Lift against", had the right lift, count, extra baskets and extra sales.
- **Flukes.** In 20 batches, with lift against baskets of the same size, 15 of some 2,100 recommended pairs shared no errand. Only one pair did so twice, so "How it works" is right that a fluke seldom survives "New receipts".
- **The search.** I tried parts of names, commas, emoji, wide letters, composed input, 100,000 characters and a held Backspace.
- **Keeping one's place.** I left the page and came back, went Back and Forward, pressed Enter 250 times on one product, and opened links with tracking parameters. I followed the focus after picks and removals, and the pair table's page and the receipt on show as the plan changed.
- **Screens.** Nothing overflowed at 14 sizes from 320 to 1100 wide, including phones on their side. On a phone, a tap on each of Wine's 47 companions on the map picked the right one. The shelves stayed still between two clicks or taps.
- **Speed.** With a full plan, the strictest "Lift against" and the processor slowed six times, "New receipts" took 5 seconds, and a pick or a store about 1.

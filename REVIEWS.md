# Reviews

## 2027-01-08, after "Run a promotion anyway"

I found two small bugs in the page's controls, and none in its counts, lifts, verdicts or costs.

### Bugs

1. **A chart's tooltip keeps its old figures after Back.** Pick Wine, then Cheese. Tab to Station's bar in the Store chart, and go Back.
   - The tooltip should close, or say "259 baskets, 22.3%", since Wine is now the only pick.
   - It still says "Station: 114 baskets, 22.0% of these" ten seconds later, beside a bar that's marked 22.3%. With the mouse, it closes. An earlier closing note mentions this, but README.md doesn't.
2. **On a phone, the store boxes jump when a hold lifts, so the next tap changes the wrong store.** At 390 × 760, open `?plan=wine-pasta-10-all_day-harborside` and tap "Plan". To move the trial to Station, tap Station, and then tap where Harborside was.
   - The boxes should stay put, as the "Run anyway" switch does, and leave the promotion in Station alone. The ticket asks for the plan to work on a phone.
   - The first tap moves the boxes down 44 pixels, which puts Station where Harborside was. The second tap, 0.8 s later, unticks Station, and the promotion is back on hold in Harborside. The jump is the same at the eight widths that I tried, from 320 to 768.

### For the owner to decide

- **Should "Run anyway" work on fewer than 10 baskets?** README.md asks this too. It doesn't today, so those plans still cost too little, which is what the ticket set out to mend. On the first receipts, 152 of the 550 single-store trials of the table's pairs are held, and 28 of those can't be overruled. A promotion that's running anyway can also stop: `?plan=honey-wine-10-all_day-station-anyway` costs $32.87 on 19 baskets, and after "New receipts" it's on hold at $0.00 with 9. Its row says why, but the plan's total and the CSV don't.
- **Should the page say when it skips part of a link?** A link that's cut short or gains a character, such as `?plan=wine-pasta-10-all_day-harborside-anyway)`, loses that promotion and its cost with no message. A seventh pick in a link is dropped in the same way.

### What I tried

All of it was in Chromium, on the built page.

- **The proved rules, against a separate model in exact fractions.** I took 450 random steps at desktop and phone widths, with plans of six to twelve promotions, many of them sharing products. The steps changed picks, stores, times, discounts, switches, "Lift against" and the receipts, removed promotions, went Back and reloaded. After each, the shelves' counts, overlap bars, lifts, verdicts, statuses, reasons, costs, reach and the plan's controls all agreed with the model.
- **The limits.** In six batches, against all baskets, no pair in any choice of stores and time sits so exactly on a limit that rounding could decide its verdict.
- **Doing things twice or quickly.** I double-clicked cards, the map, overlap bars, chips, "Add to plan", Remove and the switch, and sent quick runs of clicks and keys to a full plan.
- **Odd input.** I tried damaged, repeated and overlong addresses, batch numbers out of range, contradictory picks, a seventh pick, and typing every product's name.
- **The rest.** I sorted both tables by each column both ways, read a downloaded CSV with all three statuses, and looked at the phone layout in dark mode.

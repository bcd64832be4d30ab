# What Sells Together

This is a dashboard for a grocer who's planning promotions. It invents 8,000 receipts from five stores, shows which products share baskets more often than chance would explain, and costs her plan of promotions.

She picks some products, and the page gives every other product a **lift**. That's the number of matching baskets that hold the product, over the number that comparable baskets lead you to expect. If garlic is in 40% of the baskets with pasta and 10% of comparable ones, its lift is 4×. A lift of 1× is just what chance would give.

## Using it

The page runs in the browser, with no server. It's written in Stet, whose pages are experimental, and has only been tried in Chromium. Run `stet run --watch`, and open http://127.0.0.1:8080.

1. Click Wine on the shelves. The page narrows to the 1,162 baskets that hold it, and shows cards for its best companions. Below those are a round map, charts, the receipts and a table of every product.
2. Find Cheese's card. Cheese is in 44.7% of these baskets and usually 22.9%, which is a lift of 2.0×. Click "Add to plan" under it, and then under Pasta's card.
3. Click "Plan", at the top. Both promotions are "Running" at 10% off. The plan costs $1,182.05 and reaches 699 baskets.
4. Set Wine + Pasta to "25% off" and "Morning". Its 35 morning baskets could be chance, so it goes "On hold", and the plan's cost falls to $908.25.
5. Turn on its "Run anyway" switch. It now costs $119.70, and the plan costs $1,013.55 and reaches 542 baskets.
6. Click "Download plan" to save it for a spreadsheet.

Try Diapers too, or Champagne, whose highest lift is too rare to recommend. Or pick Soap and set "Lift against" to "All baskets", to see how many false companions a full cart makes.

## Its rules

### Picks and counts

- Click a product or a category to require it, again to exclude it, and again to let it go. You can also type its name.
- Up to six things can be picked, each once. Setting or removing one changes no other. Picks that contradict each other get a message.
- The matching baskets are those with everything that's required and nothing that's excluded.
- A basket counts once for a product, and once for a category, however many of its products it holds.
- A basket's size is its number of different products. No receipt is empty, so sizes start at 1. The charts count each basket once, under its own size, hour and store.
- The overlap bars split all 8,000 baskets by just which picks they hold, so each basket is in exactly one. The largest comes first, and none is empty. The matching baskets are the highlighted bar, and clicking a bar narrows to just its baskets.

### Lift and recommendations

- Comparable baskets have as many products, not counting picked ones, and include the matching baskets. "Lift against" can also match the store and the time of day, or match nothing.
- The morning ends at noon, and the evening starts at 5 pm.
- Each product is ranked once, from the highest lift, unless it or its category is picked. Its lift counts as 0 if none is expected.
- A lift is shown with one decimal, or with two where one would round it up to 1.0 or 1.2.
- Each ranked product gets the first of these verdicts that fits.

  | Verdict | When |
  |-|-|
  | Less often | Its count is at least three standard deviations below chance. |
  | Too few to tell | It's in only a handful of the matching baskets, which means fewer than 10. |
  | Could be chance | Its count is less than three standard deviations above chance. |
  | Too slight | Its lift is under 1.2. |
  | Recommended | None of those fits. |

- Flukes still get through. On 8,000 baskets that are filled blindly, about one product in twelve gets a recommended companion.
- The cards show the top five that are recommended. With only exclusions picked, they're headed "More common in these baskets", since they're no pairs to promote. On the map, a higher lift is closer to the picks.

### Pairs

- A pair is the same either way round. It's recommended if picking either product recommends the other.
- The two ways round have somewhat different lifts, since their comparable baskets differ. A pair has the higher lift that it's recommended with.
- With nothing picked, the cards show the top five pairs by lift, and the map's threads join the top 70. The table lists every recommended pair once, from the highest extra sales. Picking the product that's named first gives the lift that's shown.
- Extra baskets are those that hold both products, less those expected by chance. Extra sales are the extra baskets times the sum of both prices. Both are rounded only as they're shown, so the table sorts by the exact figures.

### The plan

- Add a promotion from the table of pairs, or require one product and add any of its recommended companions.
- The plan holds up to twelve promotions, in the order added, with no pair twice. Changing or removing one leaves the others as they were.
- A promotion has a discount from 5% to 50% in steps of 5, and one or more stores. Its time is all day, morning, afternoon or evening. Its own baskets are those of its stores and time.
- A promotion qualifies, and is "Running", if its pair is recommended among just its own baskets, under the current "Lift against". It shows the pair's lift there. Picks make no difference, and every choice of stores and time takes the same evidence.
- Otherwise it's "On hold", and discounts nothing. Its reason is the first of these that fits either way round: too slight, could be chance, too few, less often.
- "Run anyway" overrules a hold. The promotion is then "Running anyway", and is costed like any running one. It keeps its count and the reason for the hold, and shows no lift.
- That switch is off at first, stays as it's set whatever else changes, and changes nothing outside the plan. A promotion that qualifies is "Running" whatever its switch says, and shows the switch only while that's on.
- Nothing runs unless at least 10 of its own baskets hold both products, whatever the reason for its hold. With fewer, its row says so. Its switch can still be set, and takes effect once it has 10.

### Costs

- A running promotion takes its discount off both prices in each of its own baskets that holds both. Each amount is rounded to the nearest cent, halves up.
- A product on a receipt gets only the highest percentage that applies. That promotion bears the cost, or the earlier one in a tie.
- The plan's cost is the sum of its promotions' costs. Its reach is the number of baskets that get any discount.
- "Download plan" saves a CSV with a line for each promotion. The discount is a plain percentage, such as 25, and the lift is blank unless the promotion qualifies. The page isn't made to be printed, since the plan downloads.

### The address

- The address holds the picks, the plan, the receipts and "Lift against", so Back undoes a click, and a copied link shows the same to someone else. Changing one of them rewrites just its part.
- A promotion is written as in `?plan=wine-pasta-25-evening-station-campus`, with `-anyway` after its stores if its switch is on. A dot goes between promotions.
- The page uses what it can of a damaged link. A pick or a promotion is skipped whole if any part of it makes no sense, or if it's over the limit. Of repeats, a pair's first promotion is used, and a pick's last mention. Where a setting can't be read, the page has its first receipts, or baskets of the same size.
- A parameter that's given twice is read once. The later one's picks or promotions count as not used, and a later setting as not read, unless it agrees with the one in use.
- A message counts the promotions and picks that weren't used, and names the settings that couldn't be read. It stays until it's dismissed, or the address no longer has those parts.
- There's no message for empty parts, such as after a final dot, for parameters that aren't ours, or for an address that the page made from a sound one.
- A link that's cut where it still makes sense can't be noticed. One that ends just after a store may have lost more stores, a "Run anyway" or whole promotions. Nor can a parameter whose name is damaged be told from one that isn't ours.

### Screens, keys and fingers

- Point at a bar of size, hour or store, tab to it or tap it, for its figures. After a tap they stay beside the bar, through any scrolling, until you tap elsewhere, press a key or point at a bar. No tooltip outlasts the figures that it gives.
- Tab reaches every tooltip, and the focus stays clear of the bar of picks. The highlighted overlap bar stays in view.
- The plan works by keyboard, and fits a phone. A row's controls stay where they are as its stores, time or discount change, at every width from 320 up. So each row keeps room for the switch, and for the note about 10 baskets, even when it shows neither.
- In a high-contrast theme, the matching baskets' bars are solid and all baskets' are outlined. What's required has the theme's highlight, and what's excluded is struck out, with a dashed border on the shelves.

## What's proved, and what's only tested

`stet prove --thorough` proves the claims. `stet test --thorough --scripts` runs the tests, some of them in Chromium.

These parts of the rules are proved, for any receipts, picks, plan and choice of "Lift against". The files are in site/src/rules.

| What's proved | Files |
|-|-|
| The picks keep to their limit, have no repeats, and leave just the matching baskets. Setting or removing one changes no other. | picks.stet |
| The counts for products and categories are right. | tally.stet, basket.stet |
| The charts' counts are right and add up, and the totals behind the average size and spend are right. No invented receipt is empty. | profile.stet, invent.stet |
| The overlap bars have the right counts and order, add up to the total, and narrow to just their baskets. | overlaps.stet |
| The ranking has the right products in order, each with the count, expected count, lift and verdict that the rules give. | baseline.stet, companions.stet |
| A recommended companion is always seen more often than expected. A product that's in every basket is never recommended, and picks that match every basket get no recommendations. | lift_rule.stet |
| The list of pairs has just the recommended ones, once each, in order of lift. Each has the right count, expected count and lift, and none is a handful. | pairs.stet |
| The plan keeps its limit and its order, with no pair twice, and a change touches no other promotion. It refuses only a repeat, a thirteenth, or taking away a promotion's last store. | plan.stet |
| A promotion qualifies and runs just when the rules say, with the right count and lift, and never runs on a handful. Its switch never changes its count, its lift or its reason. | evidence.stet |
| Each discount, each promotion's cost, the plan's cost and the reach are right, to the cent. Nothing is discounted twice, and a promotion on hold costs nothing. | costs.stet |
| Counting is enough to notice a skipped pick or promotion. Either each one in a parameter is read, unchanged and in order, or fewer are read than it lists. | link.stet |

The rest is only tested.

- **The statistics.** The proofs show that the code follows the formulas in lift_rule.stet, and not that those are the right ones. They're tested on small cases worked by hand, against a plain ranking, on the patterns planted in the receipts, and on baskets that are filled blindly.
- **The other figures.** These are the two averages, the busiest hour, how a lift is rounded, a pair's extra baskets and sales, which reason a hold gives, the CSV, and what's on the invented receipts.
- **The address.** Tests cover what each part means, that each change is written there and read back, and the message about a damaged link.
- **That the page uses the rules.** Tests change each setting and read back each part, to see that the page uses the receipts, picks, "Lift against" and plan that you chose. They check that it recommends just what the rules do, and costs each promotion by the status that it shows.
- **All that's drawn, and every control.** That includes the tables' order, the cards, the map, the search, the messages, the switch and all of "Screens, keys and fingers". The figures, the bars' lengths and the places on the map are compared with plain counts. The plan's controls are measured at 23 widths, in this browser's fonts. A page test can't force colors, so test/high_contrast.mjs looks at pictures of Chromium's emulation, light and dark.
- **That the page never stops with an error.** A few things are checked as it runs, such as that a lift is never negative, and that an average has at least one basket.

## The code

site/src/rules has plain functions, with no vars or views, and their longer proofs are in site/src/rules/proofs. site/src/dashboard.stet has the state, and site/src/views has each part of the page with its styles and tests. The spec functions, lift_rule.stet, model.tests, `ring_up` in costs.tests and by_hand.tests look like copies of the code because they check it, so keep them apart from it.

The page uses Stet's look, data table, MultiSelect, dialog, toasts, tooltips and icons. Stet has no part for charts here, so those are drawn by hand. Its tooltips don't open for a finger, so a tapped bar's is drawn in widgets/floating, as they are. These parts might have fitted, and were left:

- extra/tree_view selects one row, where the shelves need several picks, each required or excluded.
- extra/zoomable takes over dragging, and the map always fits. On a phone its products are small, but each is also on the shelves.
- extra/data_table draws both tables, but not the plan. A promotion is a small form on several lines, and the order breaks ties, so it mustn't be sorted.
- MultiSelect would hide the stores that a promotion leaves out, so the five are checkboxes.
- extra/undo isn't needed, since the browser's history holds each step.

# What Sells Together

A dashboard for a grocer who's planning promotions. It invents 8,000 receipts from five stores, shows which products share baskets more often than chance would explain, and costs her plan of promotions. It runs in the browser, with no server. It's written in Stet, whose pages are experimental, and has only been tried in Chromium.

    stet run --watch                  # serves the page
    stet prove --thorough             # proves the claims
    stet test --thorough --scripts    # runs the tests, some of them in Chromium

## Using it

Click a product or a category on the shelves to require it, again to exclude it, and again to let it go. You can also type its name. Up to six things can be picked at once.

The best companions come first. On the round map they're pulled toward your picks, and the table at the foot has every product's figures. Between them are charts of basket size, hour and store, the exact overlaps among your picks, which can be clicked, and the receipts themselves. Point at a bar of size, hour or store, tab to it or tap it, for its figures. After a tap they stay beside the bar, through any scrolling, until you tap elsewhere, press a key or point at a bar. A tooltip never outlasts the figures that it gives. Back undoes a click, and a copied address shows the same thing to someone else.

In a high-contrast theme, the matching baskets' bars are solid and all baskets' are outlined. What's required has the theme's highlight, and what's excluded is struck out, with a dashed border on the shelves.

Try Diapers. Try Champagne, whose highest lift is too rare to recommend. Or pick Soap and set "Lift against" to "All baskets", to see how many false companions a full cart makes.

## Planning promotions

With nothing picked, the table at the foot lists every recommended pair, from the highest extra sales. Add a pair to the plan from there, or require one product and add any of its recommended companions. The plan is below the table, and "Plan" in the bar of picks goes to it.

- **Extra baskets** are those that hold both products, less those expected by chance. **Extra sales** are the extra baskets times the sum of both prices. Both are rounded only as they're shown, so the table sorts by the exact figures.
- **The plan** holds up to twelve promotions, in the order added. A pair is the same either way round, and is in it once. Each has a discount from 5% to 50% in steps of 5, one or more stores, and a time: all day, before noon, from noon to 5 pm, or from 5 pm.
- **A promotion qualifies,** and is "Running", if either product recommends the other among just the baskets of its stores and time, under the current "Lift against". If both do, it shows the higher lift. Picks make no difference, and it takes the same evidence in every choice of stores and time.
- **Otherwise it's on hold,** and discounts nothing. The two ways round can fall short for different reasons, and it gives the first that applies of: too slight, could be chance, too few, less often.
- **"Run anyway"** overrules a hold. The promotion is then "Running anyway": it discounts, bears costs and counts in the reach as a running one does, keeps its count and the reason for the hold, and shows no lift. The switch is off at first, and stays as it's set whatever else changes. A promotion that qualifies is "Running" whatever its switch says, and shows the switch only while that's on.
- **Nothing runs on fewer than 10 baskets** of its own stores and time, whatever the reason for its hold. Its row says so. Its switch can still be set, and takes effect once it has 10.
- **A row's controls stay where they are** as its stores, time or discount change, at every width from 320 up. So each row keeps room for the switch, and for the note about 10 baskets, even when it shows neither.
- **The cost.** A running promotion takes its discount off both prices in each of its baskets that holds both. Each amount is rounded to the nearest cent, halves up. A product on a receipt gets only the highest percentage that applies, and that promotion bears the cost, or the earlier one in a tie. **The reach** is the number of baskets that get any discount.
- **The address** has the plan, as in `?plan=wine-pasta-25-evening-station-campus`, with a dot between promotions, and `-anyway` after the stores of one whose switch is on. One is skipped whole if any part of it makes no sense, if it repeats a pair, or if it would be the thirteenth.
- **"Download plan"** saves a CSV with a line for each promotion. The discount is a plain percentage, such as 25, and the lift is blank for one that's on hold or running anyway. The page isn't made to be printed, since the plan downloads.

## Damaged links

The page uses what it can of a link, and a message says what it couldn't.

- **It counts the promotions and picks that weren't used,** whether as nonsense, as repeats or as over the limit. It also says if the receipts or "Lift against" couldn't be read, and the page then has its first receipts, or baskets of the same size.
- **A parameter that's given twice** is read once. The later one's promotions or picks count as not used, and a later setting as not read, unless it agrees with the one in use.
- **Empty parts,** such as after a final dot, and parameters that aren't ours get no message.
- **The message stays** until it's dismissed, or the address no longer has those parts. Changing the picks, the plan or a setting rewrites just that part of the address.
- **A link that's cut where it still makes sense can't be noticed.** One that ends just after a store may have lost more stores, a "Run anyway" or whole promotions, and opens with no message. Nor can a parameter whose name is damaged be told from one that isn't ours.

## What the brief left open

- **Lift** is the number of matching baskets that hold a product, over the number that comparable baskets lead you to expect. It's shown with one decimal, or with two where one would round it up to 1.0 or 1.2.
- **Comparable baskets** have as many products, not counting picked ones, and include the matching baskets. "Lift against" can also match the store and the time of day, which changes at noon and 5 pm, or match nothing.
- **A handful** is fewer than 10. To be recommended, a companion also needs a lift of 1.2, and a count that's three standard deviations above chance. Flukes still get through: on 8,000 baskets that are filled blindly, about one product in twelve gets a companion.
- **The total** that the overlap bars add up to is all 8,000 baskets. The matching ones are the highlighted bar.
- **A basket's size** is its number of different products.
- With only exclusions picked, the cards are headed "More common in these baskets", since they're no pairs to promote.
- A picked category's own products aren't listed as its companions.
- On the first screen, a pair has the lift that you'd see by picking the product that's named first. Picking the other gives a somewhat different one, since the comparable baskets differ. A pair counts if either product recommends the other, and if both do, it's shown the way round that has the higher lift.

## Its rules

These are proved, for any receipts, picks, plan and choice of "Lift against". The files are in site/src/rules. The proofs cover how the figures are worked out. How the page shows them is only tested.

| Rule | File |
|-|-|
| A basket counts once for a category, however many of its products it holds. | basket.stet |
| A product's count is the number of baskets that hold it. | tally.stet |
| The matching baskets are just those with everything that's required and nothing that's excluded. Nothing is picked twice, and setting or removing a pick changes no other. | picks.stet |
| Each basket is in exactly one overlap bar, each bar counts just its own, and the bars add up to the total. The largest comes first, and none is empty. Narrowing to a bar leaves just its baskets. | overlaps.stet |
| A product's expected count comes from just the comparable baskets, as they're described above. | baseline.stet |
| Each product that isn't picked is ranked once, from the highest lift to the lowest. Its lift is its true count over its expected count, or 0 if none is expected. | companions.stet |
| A companion is recommended if, and only if, it's in at least 10 matching baskets, has a lift of at least 1.2, and is at least three standard deviations above chance. | companions.stet |
| A product is "Less often" if it's at least three standard deviations below chance, however few its baskets. Otherwise it's "Too few to tell" in fewer than 10 baskets, "Could be chance" within three standard deviations, and "Too slight" if only its lift falls short. | companions.stet |
| A recommended companion is always seen more often than expected. A product that's in every basket is never recommended, and picks that match every basket get no recommendations. | lift_rule.stet |
| The list of pairs has just those in which either product recommends the other, once each, from the highest lift to the lowest. Each has its true count, which is at least 10. Its lift and expected count are from the way round that's recommended with the higher lift. | pairs.stet |
| A plan has at most twelve promotions, and no pair twice, either way round. A new one goes last, and is refused only if it's a repeat or the thirteenth. Changing or removing one leaves the others as they were, in order. A store can be taken away unless it's the last. | plan.stet |
| A promotion qualifies if, and only if, either product recommends the other among the baskets of its own stores and time. It has its true count there and, if it qualifies, the highest lift that it's recommended with. | evidence.stet |
| A promotion runs if, and only if, it qualifies, or its switch is on and at least 10 of its own baskets hold both products. None runs on fewer, whatever its switch says. Its switch never changes its count, its lift or the reason for its hold. | evidence.stet |
| A product on a receipt gets exactly one discount if any running promotion applies to it, and otherwise none. That's the highest percentage, from the earlier promotion in a tie. | costs.stet |
| A promotion's cost is the sum of the discounts that it gives, each rounded to the nearest cent. One that runs anyway is costed like any other, and one on hold costs nothing. | costs.stet |
| The promotions' costs add up to the plan's, to the cent. The reach counts each basket that a running promotion applies to, once. Both include those that run anyway. | costs.stet |
| Counting is enough to notice a skipped pick or promotion. Either each one that a link lists is read, unchanged and in order, or fewer are read than it lists. | link.stet |
| Each basket is counted under its own size, hour and store, and each chart's counts add up to the number of baskets. The totals behind the average size and the average spend are right. | profile.stet |
| No invented receipt is empty, so none is missing from the chart of sizes, which starts at 1. | invent.stet |

Where the proofs stop:

- **At the formulas.** The code is proved to follow the formulas for lift and chance in lift_rule.stet. That these are the right statistics is only tested: on small cases worked by hand, against a plain ranking, on the patterns planted in the receipts, and on baskets that are filled blindly. A recommended pair can still be a fluke.
- **At the address.** Every change to the picks or the plan is written into the address and read back, and that's only tested. So is what each part of a link means, and the message about a damaged one: that it counts right, covers the settings and repeated parameters, and never comes for an address that the page made from a sound one.
- **At the page.** It's only tested that the page uses the receipts, picks, "Lift against" and plan that you chose, that it costs each promotion by the status that it shows, and that it recommends just what the rules do. The tests change each setting, and read back each part of the page.
- **At run-time errors.** It isn't proved that the page never stops with an error. A few things are checked as it runs, such as that a lift is never negative, and that an average has at least one basket.

These are only tested too:

- The two averages, the busiest hour, how a lift is rounded, the map's layout, what's on the invented receipts, the search by name, and the message about picks that contradict each other.
- A pair's extra baskets and extra sales, which reason a hold gives, and the CSV.
- When a row shows its switch, that the switch stays set through other changes, and that it changes nothing outside the plan.
- All that's drawn, including the tables' order and showing only the top five cards and 70 threads. Page tests compare the figures, the bars' lengths and the places on the map with plain counts.
- That Tab reaches every tooltip, that the focus stays clear of the bar of picks, that the highlighted overlap bar stays in view, and that the plan works by keyboard and fits a phone.
- That a promotion's controls stay still, at 23 widths and in this browser's fonts. That a tap shows a bar's figures, and that no tooltip keeps old ones.
- High contrast, by pictures of Chromium's emulation of it, light and dark. That's test/high_contrast.mjs, since a page test can't force colors.

## The code

site/src/rules has plain functions, with no vars or views, and their longer proofs are in site/src/rules/proofs. site/src/dashboard.stet has the state, and site/src/views has each part of the page with its styles and tests.

The page uses Stet's look, data table, MultiSelect, dialog, toasts, tooltips and icons. Stet has no part for charts here, so those are drawn by hand. Its tooltips don't open for a finger, so a tapped bar's is drawn in widgets/floating, as they are. These parts might have fitted, and were left:

- extra/tree_view selects one row, where the shelves need several picks, each required or excluded.
- extra/zoomable takes over dragging, and the map always fits. On a phone its products are small, but each is also on the shelves.
- extra/data_table draws both tables, but not the plan. A promotion is a small form on several lines, and the order breaks ties, so it mustn't be sorted.
- MultiSelect would hide the stores that a promotion leaves out, so the five are checkboxes.
- extra/undo isn't needed, since the browser's history holds each step.

# What Sells Together

A dashboard for a grocer who's planning promotions. It invents 8,000 receipts from five stores, shows which products share baskets more often than chance would explain, and costs her plan of promotions. It runs in the browser, with no server. It's written in Stet, whose pages are experimental, and has only been tried in Chromium.

    stet run --watch                  # serves the page
    stet prove --thorough             # proves the claims
    stet test --thorough --scripts    # runs the tests, some of them in Chromium

## A question for the owner

**Should "Run anyway" work on fewer than 10 baskets?** Its ticket lets any hold be overruled. But the plan has a rule that must always hold, which that ticket doesn't name: no promotion runs on a pair seen only a handful of times in its own stores and time. That rule is kept. So Candles + Champagne in Station alone, with 7 baskets, stays on hold at $0.00 even with its switch on.

## Using it

Click a product or a category on the shelves to require it, again to exclude it, and again to let it go. You can also type its name. Up to six things can be picked at once.

The best companions come first. On the round map they're pulled toward your picks, and the table at the foot has every product's figures. Between them are charts of basket size, hour and store, the exact overlaps among your picks, which can be clicked, and the receipts themselves. Point at a chart's bar, or tab to it, for its figures. Back undoes a click, and a copied address shows the same thing to someone else.

Try Diapers. Try Champagne, whose highest lift is too rare to recommend. Or pick Soap and set "Lift against" to "All baskets", to see how many false companions a full cart makes.

## Planning promotions

With nothing picked, the table at the foot lists every recommended pair, from the highest extra sales. Add a pair to the plan from there, or require one product and add any of its recommended companions. The plan is below the table, and "Plan" in the bar of picks goes to it.

- **Extra baskets** are those that hold both products, less those expected by chance. **Extra sales** are the extra baskets times the sum of both prices. Both are rounded only as they're shown, so the table sorts by the exact figures.
- **The plan** holds up to twelve promotions, in the order added. A pair is the same either way round, and is in it once. Each has a discount from 5% to 50% in steps of 5, one or more stores, and a time: all day, before noon, from noon to 5 pm, or from 5 pm.
- **A promotion qualifies,** and is "Running", if either product recommends the other among just the baskets of its stores and time, under the current "Lift against". If both do, it shows the higher lift. Picks make no difference, and it takes the same evidence in every choice of stores and time.
- **Otherwise it's on hold,** and discounts nothing. The two ways round can fall short for different reasons, and it gives the first that applies of: too slight, could be chance, too few, less often.
- **"Run anyway"** overrules a hold. The promotion is then "Running anyway": it discounts, bears costs and counts in the reach as a running one does, keeps its count and the reason for the hold, and shows no lift. The switch is off at first, and stays as it's set whatever else changes. A promotion that qualifies is "Running" whatever its switch says, and shows the switch only while that's on.
- **Nothing runs on fewer than 10 baskets** of its own stores and time, whatever the reason for its hold. Its row says so. Its switch can still be set, and takes effect once it has 10.
- **The cost.** A running promotion takes its discount off both prices in each of its baskets that holds both. Each amount is rounded to the nearest cent, halves up. A product on a receipt gets only the highest percentage that applies, and that promotion bears the cost, or the earlier one in a tie. **The reach** is the number of baskets that get any discount.
- **The address** has the plan, as in `?plan=wine-pasta-25-evening-station-campus`, with a dot between promotions, and `-anyway` after the stores of one whose switch is on. One is skipped whole if any part of it makes no sense, if it repeats a pair, or if it would be the thirteenth.
- **"Download plan"** saves a CSV with a line for each promotion. The discount is a plain percentage, such as 25, and the lift is blank for one that's on hold or running anyway.

## What the brief left open

- **Lift** is the number of matching baskets that hold a product, over the number that comparable baskets lead you to expect. It's shown with one decimal, or with two where one would round it up to 1.0 or 1.2.
- **Comparable baskets** have as many products, not counting picked ones, and include the matching baskets. "Lift against" can also match the store and the time of day, which changes at noon and 5 pm, or match nothing.
- **A handful** is fewer than 10. To be recommended, a companion also needs a lift of 1.2, and a count that's three standard deviations above chance. Flukes still get through: on 8,000 baskets that are filled blindly, about one product in twelve gets a companion.
- **The total** that the overlap bars add up to is all 8,000 baskets. The matching ones are the highlighted bar.
- **A basket's size** is its number of different products.
- With only exclusions picked, the cards are headed "More common in these baskets", since they're no pairs to promote.
- A picked category's own products aren't listed as its companions.
- On the first screen, a pair has the lift that you'd see by picking the product that's named first. Picking the other gives a somewhat different one, since the comparable baskets differ. A pair counts if either product recommends the other, and if both do, it's shown the way round that has the higher lift.

## Its rules

These are proved, for any receipts, picks, plan and choice of "Lift against". The files are in site/src/rules.

| Rule | File |
|-|-|
| A basket counts once for a category, however many of its products it holds. | basket.stet |
| A product's count is the number of baskets that hold it. | tally.stet |
| The matching baskets are just those with everything that's required and nothing that's excluded. No product or category is picked twice, and setting or removing a pick changes no other. | picks.stet |
| Each basket is in exactly one overlap bar, each bar counts just its own, and the bars add up to the total. The largest comes first, none is empty, and a bar's picks match just its baskets. | overlaps.stet |
| A product's expected count comes from just the comparable baskets, as they're described above. | baseline.stet |
| Each product that isn't picked is ranked once, from the highest lift to the lowest. Its lift is its true count over its expected count, or 0 if none is expected. | companions.stet |
| A companion is recommended if, and only if, it's in at least 10 matching baskets, has a lift of at least 1.2, and is at least three standard deviations above chance. The other verdicts follow from the same limits, and "Less often" from three standard deviations below chance, however few the baskets. | companions.stet |
| Nothing is recommended that's seen no more often than expected, or that's in every basket, or for picks that match every basket. | lift_rule.stet |
| The list behind the first screen has every pair in which either product recommends the other, once, and no others, from the highest lift to the lowest. Each has the highest lift that it's recommended with, the count expected by chance that way round, and its true count, which is at least 10. | pairs.stet |
| A plan has at most twelve promotions, and no pair twice, either way round. A new one goes last, and is refused only if it's a repeat or the thirteenth. Changing or removing one leaves the others as they were, in order. A store can be taken away unless it's the last. | plan.stet |
| A promotion qualifies if, and only if, either product recommends the other among the baskets of its own stores and time. It has its true count there, and the highest lift that it's recommended with. | evidence.stet |
| A promotion runs if, and only if, it qualifies, or its switch is on and at least 10 of its own baskets hold both products. None runs on fewer, whatever its switch says. A switch never changes the count, the lift or the reason for a hold. | evidence.stet |
| No product on a receipt is discounted twice, and none misses a discount that applies to it. A promotion's cost is the sum of the rounded amounts off, wherever it has the highest percentage and no earlier one ties. One that runs anyway is costed like any other, and one on hold costs nothing. | costs.stet |
| The promotions' costs add up to the plan's, to the cent. The reach counts each basket that a running promotion applies to, once. Both include those that run anyway. | costs.stet |
| Each basket is counted under its own size, hour and store, and each chart's counts add up to the number of baskets. The totals of products and of money are right. | profile.stet |
| No invented receipt is empty, so the chart of sizes loses none by starting at 1. | invent.stet |

Where the proofs stop:

- **At the formulas.** lift_rule.stet says which baskets are comparable and what lift and chance are, and the code is proved to give its answers, rounding and all. That its formulas are those of a blind draw is only tested: on small cases worked by hand, against a plain ranking in model.tests, on the patterns planted in errands.stet, and on baskets that are filled blindly.
- **At the rules' folder.** It's only tested that the page gives the rules the receipts, picks, comparison and plan that you chose, that it costs the promotions as they were judged, and that each view recommends just what the rules do. site/src/dashboard.tests changes each setting, and reads every part of the page but the table of pairs and the plan, whose own tests do the same.
- **At a call that panics.** No claim says that there's none. Where the compiler can't prove an index, a sum or a `require`, it's checked at run time. That goes for a lift never being negative, and for an average needing a basket.

These are only tested too:

- The two averages, the busiest hour, how a lift is rounded, the map's layout, what's on the invented receipts, the address, the search by name, and the message about picks that contradict each other.
- A pair's extra baskets and extra sales, which reason a hold gives, reading the plan from an address, and the CSV. The costs are also compared with a plain till in costs.tests.
- When a row shows its switch, that the switch stays set through other changes, and that it changes nothing outside the plan.
- All that's drawn, including the cut to five cards and 70 threads. No claim covers a view, so page tests read back the figures, the bars' lengths and places on the map, and compare them with plain counts in site/src/by_hand.tests.
- That Tab reaches every tooltip, that the focus stays clear of the bar of picks, that the highlighted overlap bar stays in view, and that the plan works by keyboard and fits a phone.

## The code

site/src/rules has plain functions, with no vars or views, and their longer proofs are in site/src/rules/proofs. site/src/dashboard.stet has the state, and site/src/views has each part of the page with its styles and tests.

The page uses Stet's look, data table, MultiSelect, dialog, toasts, tooltips and icons. Stet has no part for charts here, so those are drawn by hand. These parts might have fitted, and were left:

- extra/tree_view selects one row, where the shelves need several picks, each required or excluded.
- extra/zoomable takes over dragging, and the map always fits. On a phone its products are small, but each is also on the shelves.
- extra/data_table draws both tables, but not the plan. A promotion is a small form on several lines, and the order breaks ties, so it mustn't be sorted.
- MultiSelect would hide the stores that a promotion leaves out, so the five are checkboxes.
- extra/undo isn't needed, since the browser's history holds each step.

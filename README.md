# What Sells Together

A dashboard for a grocer who's planning promotions. It invents 8,000 receipts from five stores, and shows which products share baskets more often than chance would explain. It runs in the browser, with no server. It's written in Stet, whose pages are experimental, and has only been tried in Chromium.

    stet run --watch                  # serves the page
    stet prove --thorough             # proves the claims
    stet test --thorough --scripts    # runs the tests, some of them in Chromium

## Using it

Click a product or a category on the shelves to require it, again to exclude it, and again to let it go. You can also type its name. Up to six things can be picked at once.

The best companions come first. On the round map they're pulled toward your picks, and the table at the foot has every product's figures. Between them are charts of basket size, hour and store, the exact overlaps among your picks, which can be clicked, and the receipts themselves. Back undoes a click, and a copied address shows the same thing to someone else.

Try Diapers. Try Champagne, whose highest lift is too rare to recommend. Or pick Soap and set "Lift against" to "All baskets", to see how many false companions a full cart makes.

## What the brief left open

- **Lift** is the number of matching baskets that hold a product, over the number that comparable baskets lead you to expect.
- **Comparable baskets** have as many products, not counting picked ones, and include the matching baskets. "Lift against" can also match the store and the time of day, or match nothing.
- **A handful** is fewer than 10. To be recommended, a companion also needs a lift of 1.2, and a count that's three standard deviations above chance. That makes flukes rare, but not impossible.
- **The total** that the overlap bars add up to is all 8,000 baskets. The matching ones are the highlighted bar.
- **A basket's size** is its number of different products.
- A picked category's own products aren't listed as its companions.
- On the first screen, a pair has the lift that you'd see by picking the product that's named first. Picking the other gives a somewhat different one, since the comparable baskets differ.

## Its rules

These are proved, for any receipts and picks. The files are in site/src/rules.

| Rule | File |
|-|-|
| A basket counts once for a category, however many of its products it holds. | basket.stet |
| A product's count is the number of baskets that hold it. | tally.stet |
| The matching baskets are just those with everything that's required and nothing that's excluded. No product or category is picked twice. | picks.stet |
| Each basket is in exactly one overlap bar, each bar counts just its own, and the bars add up to the total. | overlaps.stet |
| A companion that's in fewer than 10 matching baskets is never recommended, and nor is one whose lift is under 1.2. | companions.stet |
| Each product that isn't picked is ranked once, with its true count, from the highest lift to the lowest. | companions.stet |
| Each pair for the first screen has its true count, which is at least 10. | pairs.stet |
| The counts by size, by hour and by store each add up to the number of baskets. | profile.stet |

These are only tested:

- The value of a lift, the test against chance, and that a real companion does get recommended. Tests use small cases worked by hand, the patterns planted in errands.stet, and baskets that are filled blindly.
- Which size, hour or store a basket is counted under, the order of the first screen's pairs, the map's layout, the invented receipts and the address.
- All that's drawn. No claim covers a view, so page tests read back the figures, the bars' lengths and places on the map, and compare them with plain counts in site/src/by_hand.tests.

## The code

site/src/rules has plain functions, with no vars or views. site/src/dashboard.stet has the state, and site/src/views has each part of the page with its styles and tests.

The page uses Stet's look, data table, MultiSelect, dialog, toasts, tooltips and icons. Stet has no part for charts here, so those are drawn by hand. Three parts that might have fitted were left:

- extra/tree_view selects one row, where the shelves need several picks, each required or excluded.
- extra/zoomable takes over dragging, and the map always fits. On a phone its products are small, but each is also on the shelves.
- extra/undo isn't needed, since the browser's history holds each step.

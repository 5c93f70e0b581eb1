# Notes

## Open questions
- Should a dropped product's width go to its neighbors? The spec doesn't say who would get it, so it stays empty. To try a new layout, run the scenario again with other widths and the same seed.
- Does a dropped product sell through its last stock? Here it doesn't: it's absent from the first day, so that a clearance doesn't blur the comparison.

## Rules that must always hold
1. Every pack that was received is in stock, sold or discarded.
2. No pack is sold after its date, and none is thrown away before it.
3. A shopper only buys something that they would accept, and only leaves with nothing if none of that is on offer.
4. Orders come in whole cases, and what's already on the way isn't ordered again.
5. A shelf never holds more than fits on it.
6. A comparison sends the very same shoppers to both shelves, and every one of them is counted once.
7. The margin is what was paid at the till, less the cost of what was sold or thrown away.

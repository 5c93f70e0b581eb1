# Notes

## Open questions
- Should "lost" include the neighbors' regulars who now find the shelf empty? It only counts the dropped product's own buyers. Next to a neighbor that nearly sells out each day, one run reports 321 moved and 32 lost, though the shelf sells 267 fewer packs. The margin and the table of moves do show the loss. The alternative is to report the net loss beside them.
- Should stock that's left at the end be charged, if it can't sell in time? It isn't, so a short run flatters a slow product. With cases of 24, a life of 21 days and a sale every other day, dropping it costs 4.00 over 20 days, and gains 3.40 over 21.
- Should an order count packs that shoppers refuse for their date? It does, until they expire. With a life of 5 days, a delay of 2 and shoppers who want 3 days left, a product sells 2,134 packs a year to 3,640 shoppers, and wastes 554. The alternative is a date at which each product comes off the shelf.
- Should a dropped product's width go to its neighbors? The spec doesn't say who would get it, so it stays empty. That can decide the answer: in the run above that loses 267 packs, the drop costs 106.80, but gains 38.80 if the neighbor gets the width. To try a new layout, run the scenario again with other widths and the same seed.
- Does a dropped product sell through its last stock? Here it doesn't: it's absent from the first day, so that a clearance doesn't blur the comparison.
- Is a product whose life is shorter than its delivery delay a real case? It runs, but cases on the way count in full however soon they'll expire, so such a product has gaps and waste that a cleverer buyer could avoid. With a life of 2 days and a delay of 5, it sells half of a steady demand. The alternative is to count those cases only as far as they'll sell.

## Rules that must always hold
1. Every pack that was received is in stock, sold or discarded.
2. No pack is sold after its date, and none is thrown away before it.
3. A shopper only buys something that they would accept, and only leaves with nothing if none of that is on offer. One who doesn't reach behind only sees the front pack.
4. Orders come in whole cases, and what's already on the way isn't ordered again.
5. A shelf never holds more than fits on it.
6. A comparison sends the very same shoppers to both shelves, and every one of them is counted once.
7. The margin is what was paid at the till, less the cost of what was sold or thrown away.

## Other rules
- Each shopper decides on each substitute separately, before seeing the shelf. So a missing second choice doesn't make them less willing to take the third.
- The forecast averages the days that it has, and expects nothing if it has none. Days when the product was sold out count like any other.
- A product can order every night, the last included. The supplier is never late or short, and the back room has no limit.
- Packs in the back room expire too, and nobody can reach them.
- Stock that's left at the end, or on the way, isn't charged to the margin.
- Width that's left over after whole facings is unused. A width of 0 means not stocked, and any other width that can't hold a pack is refused.
- Numbers other than the seed are at most 2,147,483,647. A total that doesn't fit in 64 bits is an error.
- SKUs are compared exactly, and can't be empty. A product, a segment, a segment's choice or a dropped SKU that's named twice is refused, and so is a scenario in which no segment has a share.
- The tables leave out rows that have no shoppers.

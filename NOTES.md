# Notes

## Open questions
None.

## Rules that must always hold
1. Every pack that was received is in stock, sold or discarded.
2. No pack is sold after its date, and none is thrown away before it.
3. A shopper only buys something that they would accept, and only leaves with nothing if none of that is on offer. One who doesn't reach behind only sees the front pack.
4. Orders come in whole cases, and what's already on the way isn't ordered again.
5. A shelf never holds more than fits on it.
6. A comparison sends the very same shoppers to both shelves, and every one of them is counted once.
7. The margin is what was paid at the till, less the cost of what was sold or thrown away.
8. A comparison's `SoldChange` is `Gained`, less `Displaced`, less the `Lost` of all the dropped products.
9. Each of those three figures agrees with the two reports and the table of moves that come with it. `Displaced` is the shoppers who bought a product that isn't dropped and now leave with nothing, `Gained` is those who left with nothing and now buy, and `SoldChange` is the packs sold after less the packs sold before.

## Other rules
- Each shopper decides on each substitute separately, before seeing the shelf. So a missing second choice doesn't make them less willing to take the third.
- The forecast averages the days that it has, and expects nothing if it has none. Days when the product was sold out count like any other.
- A product can order every night, the last included. The supplier is never late or short, and the back room has no limit.
- Packs in the back room expire too, and nobody can reach them.
- Width that's left over after whole facings is unused. A width of 0 means not stocked, and any other width that can't hold a pack is refused.
- Numbers other than the seed are at most 2,147,483,647. A total that doesn't fit in 64 bits is an error.
- SKUs are compared exactly, and can't be empty. A product, a segment, a segment's choice or a dropped SKU that's named twice is refused, and so is a scenario in which no segment has a share.
- The tables leave out rows that have no shoppers.

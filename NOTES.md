# Notes

## Rules that must always hold
1. Every pack that was received is in stock, sold or discarded.
2. No pack is sold after its date, and none is thrown away before it.
3. A shopper only buys something that they would accept, and only leaves with nothing if none of that is on offer. One who doesn't reach behind only sees the front pack.
4. Orders come in whole cases, and what's already on the way isn't ordered again.
5. No order is for more safety days than its product's life allows: its life less 2, and never below 0.
6. Nothing is delivered on a missed day, on either shelf. With no missed days, every order comes on the day that it's due.
7. No product ever has more on the shelf than that day's width holds, and none is delivered or sold on a day when it has no width.
8. The margin is what was paid at the till, less the cost of what was sold or thrown away.
9. A comparison or a replan sends the very same shoppers to both shelves, and every one of them is counted once.
10. In a comparison or a replan, the whole shelf's figures agree with the two reports and the table of moves. `SoldChange` is the packs sold after less those sold before. It's also `Gained` (the shoppers who left with nothing and now buy), less `Displaced` (those who bought a product that isn't dropped and now leave with nothing), less the `Lost` of all the dropped products.
11. In a replan, a listed product's `Taken` and `New` add up to what it sold.
12. A caller that vendors the library builds from that copy alone, and gets the same answers as one that doesn't.

## Other rules
- Each shopper decides on each substitute separately, before seeing the shelf. So a missing second choice doesn't make them less willing to take the third.
- The forecast averages the days that it has, and expects nothing if it has none. Days when the product was sold out count like any other, and so do those when a listed product has its width and is waiting for a late first order.
- Orders are placed on the last night too. The supplier is never short, and the back room has no limit.
- Packs in the back room expire too, and nobody can reach them.
- Width that's left over after whole facings is unused. A width of 0 means not stocked, and any other width that can't hold a pack is refused.
- Numbers other than the seed are at most 2,147,483,647.
- SKUs are compared exactly, and can't be empty. A product, a segment, a segment's choice, a dropped SKU or a new width's SKU that's named twice is refused, and so is a scenario in which no segment has a share.
- A missed day outside the run is out of range, and one that's given twice is a duplicate. The first such day in the list is the one that's named.
- The tables leave out rows that have no shoppers.
- A replan's widths are added up as they were given, with any part that's too narrow for another facing. A total above the scenario's is out of range.
- In a replan, a shopper who buys a dropped product on both shelves is neither `Moved` nor `Lost`. The dropped and the listed products are in the order that their widths were given.
- Only a product whose width goes to 0 is run down, and not one that's narrowed.
- A run of no days has no change day, so every replan of it is refused.

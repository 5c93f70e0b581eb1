# Shoppers at the Yogurt Shelf
This library tells a supermarket buyer whether dropping a product would lose its sales or move them to its neighbors. You describe a chilled shelf and its shoppers, and it runs them through deliveries, sales and expiry, day by day. You get back the margin, the waste, and a table of who switched to what. It's written in Stet, and you call it from Go.

## A day at the shelf
Each product has a width on the shelf. A *facing* is one row of its packs, from front to back, and it gets as many whole facings as fit that width. Packs that don't fit wait in the *back room*. Shoppers come in *segments*, each with a favorite product and a list of substitutes.

1. **In the morning,** the cases that are due arrive in the back room. The shelf is filled from there, with the oldest packs at the front, and isn't filled again until tomorrow.
2. **During the day,** each shopper comes for one pack. They try their favorite, and then each substitute that they accept, best first. Most look only at the front pack, and some reach behind for the freshest on the shelf. If that pack's date is too near, they move on.
3. **At night,** the packs whose last day it was are discarded. Then each product orders the fewest whole cases that bring its usable stock, with the cases on the way, up to a target. The order is due after that product's *delivery days*.

The *forecast* expects each day's sales to be the average of the last few days at the till. The *safety days* are extra days of those sales, held as a buffer. The target is the expected sales for the delivery days and the safety days, rounded up, plus one pack for each facing. Packs that will expire before the order is due are only usable as far as they're expected to sell by then. The shelf opens with one such order, which is due on the first morning.

A buffer has to sell before it expires. So however many safety days you ask for, no order has more than the product's life less 2, and a life of 1 or 2 days gets none.

## Compare a shelf with and without a product
You need Stet, Go 1.22 or later, and a C compiler for cgo. From the top of this project, build the library, and make a module beside it:
```sh
stet release yogurtshelf.stet --lib c -o go/lib
library="$PWD/go"
mkdir ../buyer
cd ../buyer
go mod init buyer
go mod edit -require yogurtshelf@v0.0.0 -replace yogurtshelf="$library"
```
Save this program there as main.go. It asks what a week would be like without fig.
```go
package main

import (
	"fmt"
	"log"

	shelf "yogurtshelf"
)

func main() {
	// Money is in cents here, and widths are in millimeters.
	plain := shelf.Product{
		SKU: "plain", Price: 89, Cost: 55, ShelfWidth: 320, PackWidth: 80, PacksPerFacing: 8,
		CaseSize: 12, DeliveryDays: 1, LifeDays: 14, RecentSales: []int64{18, 22, 20},
	}
	fig := plain
	fig.SKU, fig.Price, fig.Cost, fig.RecentSales = "fig", 149, 95, []int64{2, 1, 3}

	scenario := shelf.Scenario{
		Products: []shelf.Product{plain, fig},
		Segments: []shelf.Segment{
			{Name: "cooks", Share: 9, Favorite: "plain"},
			{Name: "gourmets", Share: 1, Favorite: "fig", ReachPercent: 60, MinDaysLeft: 3,
				Substitutes: []shelf.Substitute{{SKU: "plain", AcceptPercent: 70}}},
		},
		ShoppersPerDay: []int64{20, 20, 20, 20, 25, 30, 15},
		ForecastDays:   14,
		SafetyDays:     1,
		Seed:           1,
	}

	comparison, err := shelf.Compare(scenario, "fig")
	if err != nil {
		log.Fatal(err)
	}
	for _, product := range comparison.Dropped {
		fmt.Printf("Without %s, %d sales move and %d are lost.\n", product.SKU, product.Moved, product.Lost)
	}
	fmt.Printf("Packs sold change by %d, and the margin by %d cents.\n",
		comparison.SoldChange, comparison.MarginChange)
}
```
Then `go run .` prints:
```text
Without fig, 7 sales move and 6 are lost.
Packs sold change by -6, and the margin by -464 cents.
```
`Compare` sends the same shoppers to both shelves. It returns a report on each, and a table of *moves*, which counts the shoppers who did something different. These figures sum that table up:
- `Moved` and `Lost` count a dropped product's own buyers, who now buy something else or leave with nothing.
- `Displaced` counts those who bought a product that isn't dropped and now leave with nothing, as when the dropped product's buyers empty it first.
- `Gained` counts those who left with nothing and now buy, as when a busier neighbor orders more.
- `SoldChange` is the change in packs sold, so it says whether a drop loses sales. It's always `Gained`, less `Displaced`, less all the `Lost`.

`Simulate(scenario)` runs just one shelf. Its report has the margin, the waste, each product's daily figures, and what each segment bought. The library keeps nothing between calls, so your own database supplies `RecentSales`. [go/types.go](go/types.go) describes every field and error.

If you vendor your dependencies, `go mod vendor` copies all that the build needs. Run it again whenever you rebuild the library.

## Try the sample shelf
The demo, `dropslow`, runs [an invented shelf](go/cmd/dropslow/shelf.go) of seven yogurts for half a year, and prints both shelves' figures and the moves. Once the library is built, run `go run ./cmd/dropslow` in go/, with any of these arguments:

| Arguments | What it does | Change in margin |
|-|-|-|
| None | It drops rhubarb, fig and oat, which are the slowest. | -194.32 |
| `rhubarb fig` | It drops just those two. | 107.21 |
| `replan -day 92 rhubarb=0 fig=0 greek=560` | It drops them on day 92, and gives their width to greek. | 64.39 |
| `replan -day 92 -rundown 7 rhubarb=0 fig=0 greek=560` | It also stops their deliveries a week before. | 77.99 |

## Change the range on a given day
`Replan(scenario, change)` compares the shelf as it is with one whose widths change on a given morning, before it's filled. The first day is 1. Products that you don't name keep their widths, and the total can't be more than the scenario's.

A product whose width goes to 0 is *dropped*, and one whose width was 0, and now isn't, is *listed*. So to try a new product, put it in the scenario with a `ShelfWidth` of 0 and an estimate in `RecentSales`, and add it to the choices of the segments that would buy it. Days with no width don't count in a forecast, so your estimate still stands when it's first ordered.

- Each order is for the facings on the day that it's due, and nothing is ordered for a day with none. So a listed product arrives on the change day, unless that's too soon for its delivery days.
- You can give the change some *run-down days*, which come just before it, and may reach back past day 1. A dropped product orders nothing for those days. It sells what it has until the change.
- Packs that no longer fit go to the back room, freshest first. A dropped product's packs all go there, and become waste on their dates.

The result has a comparison's figures for the whole run. `Leftovers` adds each dropped product's stock on the morning of the change, and its cost, which isn't an extra charge. `Listed` counts each listed product's buyers who bought something else on the unchanged shelf (`Taken`), and those who left it with nothing (`New`).

## Miss a day's deliveries
To see how a range copes with snow or a strike, put the days on which nothing comes in the scenario's `MissedDays`. All three calls use them, and both shelves miss the same days. A day that's outside the run, or given twice, is refused.

The cases that were due, even the opening order, come on the first later morning that isn't missed, and their life starts then. Later orders aren't pushed back. The store gets no warning, so it orders as usual, and counts the late cases as on the way. The rest of a missed day is like any other, and its sales count in the forecast.

In a replan, a dropped product's late cases never come once its run-down days have begun or its width has gone. They end the run in `CasesOnTheWay`, aren't part of its leftover, and aren't charged.

## Limits
The figures here are from the sample shelf.
- **A seed gives one possible run.** Try several before you trust a small difference.
- **Editing the segments can change which shoppers a seed brings.** Add mango with no width, as a substitute that 0 percent of lunchers accept, and dropping fig gains 35.11 in place of 48.77. So to choose between new products, put every candidate in one scenario, and vary only the change.
- **Stock that's left at the end, or on the way, isn't charged or counted as waste.** Run for several of a slow product's lives, or it will look better than it is. That goes for a replan's leftover too, so run on past the change for a dropped product's life.
- **An order counts packs that shoppers refuse for their date,** until they expire, since a store can't see why somebody walked away. If a product both wastes packs and misses sales, run it again with `MinDaysLeft` at 0 to see how much of that is down to its dates.
- **`Compare` drops a product from the first day, and leaves its width empty.** It has no last stock to sell through. Giving that width to a neighbor can reverse the answer, so try the layout that you plan with `Replan`. Dropping peach costs 163.98, but only 52.65 with the arguments `replan -day 1 peach=0 strawberry=560`.
- **Cases on the way count in full, however short the product's life.** So one that keeps for fewer days than its delivery takes can have gaps and waste that a cleverer order would avoid. Its opening order covers all the delivery days too. Before you judge it a poor seller, try it with shoppers who take any date. Fewer `DeliveryDays` can go either way. With a life of 3 days, plain earns 613.04 with 5 delivery days, and only 162.76 with 1. If cooks take any date, it earns 1,773.10 and 1,866.96.
- **The forecast learns only from the till,** so a product with no recent sales can stay short for months. Give it an estimate of its daily sales in `RecentSales`, in place of an empty list or a run of zeros.
- **A stoppage just before a drop can flatter it,** since the dropped product's late cases never come, and aren't paid for. Missing day 91 lifts the gain of the replan on day 92 from 64.39 to 70.00.
- **With no safety days, a stoppage can cost sales for a week after deliveries resume,** since its empty days lower the forecast. A product with a life of 1 or 2 days has none, whatever your `SafetyDays`.

## What's proved
These promises are proved for every call that returns an answer:
1. Every pack that was received is in stock, sold or discarded.
2. No pack is sold after its date, and none is discarded before it.
3. A shopper only buys something that their segment accepts. They take the best of their choices whose pack has a date that suits them, and leave with nothing only if there's none.
4. Orders come in whole cases, and are the fewest that reach the target along with the cases on the way.
5. The margin and the waste follow from the packs sold and discarded, at your prices and costs.
6. Both shelves get the same shoppers, and the moves account for every difference in what each segment bought. `Moved`, `Lost`, `Displaced` and `Gained` are what the moves show, and they account for `SoldChange`.

So are these finer points:
- Nothing is delivered on a missed day. Each morning that isn't missed brings just what's due or late, unless a replan has stopped that product's deliveries. With no missed days, every order comes on time.
- No day sells more of a product than its width holds. Nothing is ordered for, or delivered on, a run-down day or a day with no width.
- Each order has your safety days, or the most that the product's life allows. No night orders more than is expected to sell before it expires, apart from a pack for each facing and the rounding up to a case. That leaves out the opening order.
- The packs that a product received, sold and discarded each day add up to its totals, and a report's table adds up to your number of shoppers and to each product's sales.
- A replan's dropped and listed products are just those that your widths make so. A leftover is the stock on the night before the change, and a listed product's `Taken` and `New` add up to what it sold.

It's also proved that input that breaks the rules in [src/valid.stet](src/valid.stet) is refused. The only other refusal is for a total that doesn't fit in 64 bits, which is checked on every call.

The exact claims about each call are in [yogurtshelf.stet](yogurtshelf.stet), in the terms of [src/promises.stet](src/promises.stet). `stet prove --list-claims` lists those about each step of a day too.

## What's only tested
All three calls are checked against a slow model that follows every pack, on 500 random scenarios, each with and without missed days. That and the other tests are all that show the following:
- Your seed decides which shoppers come, and they come and choose in the proportions that you gave.
- A shelf has room for every pack that fits its width, and an order's target has the right number of facings.
- Each row of moves pairs a shopper's own two purchases. A table's rows are in order, and none is repeated.
- A comparison's two reports are what `Simulate` would return. So is a replan's report on the unchanged shelf, and on the changed one if the change is on day 1.
- With nothing dropped or changed, there are no moves. With no missed days, every figure is that of a supplier who never fails.
- A refusal gives the right error, and a sum of money that fits in 64 bits isn't refused.
- A valid scenario never stops on an overflow or a bad index. If one did, you'd get `ErrStopped`.
- The Go code copies your scenario in and the results out correctly, and a vendored copy gives the same answers.
- A long history, a long stoppage or a large range doesn't take unduly long. A comparison of 500 products over three years, with 5,000 shoppers a day, takes a second or two.

To check it all, run `stet prove --thorough`, and then `stet test --thorough --scripts`.

# Shoppers at the Yogurt Shelf
A library, written in Stet and called from Go, that runs a chilled shelf through deliveries, expiry and choosy shoppers. It shows whether dropping a product loses its sales or moves them to its neighbors.

## Try it
You need Go 1.22 or later, and a C compiler for cgo.
```sh
stet release yogurtshelf.stet --lib c -o go/lib
cd go
go run ./cmd/dropslow
```
That drops three slow yogurts from an invented shelf for half a year. It prints each product's sales, waste and margin before and after, a table of who switched to what, and then:
```
Without rhubarb, 126 sales move to its neighbors and 19 are lost.
Without fig, 172 sales move to its neighbors and 98 are lost.
Without oat, 0 sales move to its neighbors and 437 are lost.
Another 19 shoppers who bought a neighbor now leave with nothing, and 0 who left with nothing now buy.
The number of packs sold changes by -573.
The margin changes by -194.32.
```
`go run ./cmd/dropslow rhubarb fig` keeps the oat yogurt, and gains 107.21. `go test ./...` runs the Go tests.

To change the range on a given day, give the day and the new widths. This drops rhubarb and fig on day 92, and gives their width to greek:
```sh
go run ./cmd/dropslow replan -day 92 rhubarb=0 fig=0 greek=560
```
It prints the same tables, and then:
```
Without rhubarb, 54 sales move to its neighbors and 9 are lost.
Without fig, 86 sales move to its neighbors and 48 are lost.
On day 92, rhubarb has a leftover of 2 that cost 1.40.
On day 92, fig has a leftover of 15 that cost 14.25.
Another 3 shoppers who bought a neighbor now leave with nothing, and 26 who left with nothing now buy.
The number of packs sold changes by -34.
The margin changes by 64.39.
```
With `-rundown 7` before the widths, neither has a leftover, packs sold change by -39, and the margin by 77.99. Every product on the sample shelf has a width, so to see the figures for a new one, add it to [shelf.go](go/cmd/dropslow/shelf.go) with a width of 0.

## Call it from Go
In your own module, run `go mod edit -require yogurtshelf@v0.0.0 -replace yogurtshelf=PATH/TO/go`, and `import shelf "yogurtshelf"`. If you vendor your dependencies, `go mod vendor` copies all that the build needs. Build the library first, as above, and vendor again whenever you rebuild it.
```go
plain := shelf.Product{
	SKU: "plain", Price: 89, Cost: 55, ShelfWidth: 320, PackWidth: 80, PacksPerFacing: 8,
	CaseSize: 12, DeliveryDays: 1, LifeDays: 14, RecentSales: []int64{18, 22, 20},
}
fig := plain
fig.SKU, fig.Price, fig.Cost, fig.RecentSales = "fig", 149, 95, []int64{2, 1, 3}

comparison, err := shelf.Compare(shelf.Scenario{
	Products: []shelf.Product{plain, fig},
	Segments: []shelf.Segment{
		{Name: "cooks", Share: 9, Favorite: "plain"},
		{Name: "gourmets", Share: 1, Favorite: "fig", ReachPercent: 60, MinDaysLeft: 3,
			Substitutes: []shelf.Substitute{{SKU: "plain", AcceptPercent: 70}}},
	},
	ShoppersPerDay: []int64{20, 20, 20, 20, 25, 30, 15},
	ForecastDays:   14,
	SafetyDays:     1,
	Seed:           1,
}, "fig")
if err != nil {
	log.Fatal(err)
}
fmt.Printf("%+v\n", comparison.Dropped) // [{SKU:fig Moved:7 Lost:6}]
```
- `Simulate(scenario)` returns margin, waste, each product's figures for each day, and a table of who bought their favorite, switched or left with nothing.
- `Compare(scenario, skus...)` sends the same shoppers to the shelf with and without those products. It returns both reports, who did something different, and what the whole shelf loses.
- `Replan(scenario, change)` sends the same shoppers to the shelf as it is, and to one whose widths change on a given day. It returns all that `Compare` does, each dropped product's leftover, and where each new product's buyers came from.

[go/types.go](go/types.go) describes every field and error. The library keeps nothing between calls, so your database supplies `RecentSales` and can store the daily figures. A seed gives one possible run, so try several before you trust a small difference. A comparison of 500 products over three years, with 5,000 shoppers a day, takes a second or two.

## Reading a comparison
`Moved` and `Lost` follow each dropped product's own buyers, who now buy something else or leave with nothing. Three more figures are for the whole shelf and the whole run:
- `Displaced` counts the shoppers who bought a product that isn't dropped, and now leave with nothing, as when the dropped product's buyers empty it first. One who now buys something else isn't counted.
- `Gained` counts the shoppers who left with nothing, and now buy something. That happens when a busier neighbor orders more, or is fresher.
- `SoldChange` is the packs sold after the drop, less the packs sold before it. This is the figure that says whether a drop loses sales.

A shopper who leaves both shelves with nothing is in none of them. `SoldChange` is always `Gained`, less `Displaced`, less the `Lost` of all the dropped products. In `go run ./cmd/dropslow peach`, 7 are gained, 235 are displaced and 224 are lost, so the shelf sells 452 fewer packs.

## Changing the range on a given day
```go
result, err := shelf.Replan(scenario, shelf.RangeChange{
	Day:         92, // The first day is 1.
	RunDownDays: 7,
	Widths:      []shelf.NewWidth{{SKU: "fig", ShelfWidth: 0}, {SKU: "mango", ShelfWidth: 160}},
})
```
The shelf is changed on that morning, before it's filled. Products that you don't name keep their widths, and the total can't be more than the scenario's. A product whose width goes to 0 is *dropped*, and one whose width was 0, and now isn't, is *listed*. So to try a new product, put it in the scenario with a `ShelfWidth` of 0 and an estimate in `RecentSales`, and in the choices of the segments that would buy it.

Editing the segments can change which shoppers a seed brings. Add mango to the sample with no width, as a substitute that 0 percent of lunchers accept, and dropping fig gains 35.11 in place of 48.77. So to choose between new products, put every candidate in one scenario, and vary only the change.

On the changed shelf:
- Each order is for the facings that the product has on the day that the order is due. With none that day, nothing is ordered. The opening order is due on day 1.
- So a listed product is first ordered in time for the change day. If the change comes too soon for its delivery days, it arrives late.
- A dropped product also places no order that would be due in the run-down days, which come just before the change day, and may reach back past day 1. It goes on selling what it has until the change.
- Packs that no longer fit go to the back room, freshest first. A dropped product's packs all go there, and are discarded on their dates, as waste like any other.
- A day on which a product has no width doesn't count in its forecast, so a listed product's estimate still stands when it's first ordered.

The result has a comparison's figures, for the whole run and with the same meanings. A shopper who buys a dropped product on both shelves is neither `Moved` nor `Lost`. It also has two lists, in the order that you gave the widths:
- `Leftovers` has each dropped product's packs in stock on the morning of the change, and what they cost. That cost isn't an extra charge.
- `Listed` has each listed product's buyers who bought something else on the unchanged shelf (`Taken`), and those who left it with nothing (`New`).

## Missing a day's deliveries
To see how a range copes with snow or a strike, list the days on which nothing comes. That works for all three calls, and in a comparison or a replan, both shelves miss the same days.
```go
scenario.MissedDays = []int64{89, 90} // In any order. The first day is 1.
```
- Nothing is delivered on a missed day, for any product. That goes for the opening order too.
- The cases that were due stay on the way, and come on the first later morning that they can, with whatever else is due then. Later orders aren't pushed back, and a pack's life starts on the day that it really arrives.
- The store gets no warning, so it works out each night's order as usual, and counts the late cases as on the way.
- The rest of the day is as usual. The shelf is filled from the back room, shoppers come, packs expire, and the day's sales count in the forecast.
- On a replan's changed shelf, a dropped product takes no deliveries in its run-down days or after the change. Late cases that haven't come by then never do. They end the run in `CasesOnTheWay`, aren't part of the leftover, and aren't charged.

A day outside the run gives `ErrOutOfRange`, and one that's given twice gives `ErrDuplicate`.

On the sample shelf with days 89 and 90 missed, the full range sells 16,009 packs in place of 16,032. Dropping rhubarb and fig then changes packs sold by -127, and the margin by 111.72.

## Limits
- Stock that's left at the end, or on the way, isn't charged to the margin or counted as waste. Run for several of a slow product's lives, or it will look better than it is. That goes for a replan's leftover too, so run on past the change for a dropped product's life.
- An order counts packs that shoppers refuse for their date, until they expire, since a store can't see why somebody walked away. If a product both wastes packs and misses sales, run it again with `MinDaysLeft` at 0 to see how much of that is down to its dates.
- `Compare` has a dropped product absent from the first day, with no last stock to sell through, and leaves its width empty. Giving that width to a neighbor can reverse the answer, so try the layout that you plan with [`Replan`](#changing-the-range-on-a-given-day). Dropping peach costs 163.98, but only 52.65 in `go run ./cmd/dropslow replan -day 1 peach=0 strawberry=560`.
- Cases on the way count in full, however short the product's life, so one that keeps for fewer days than its delivery takes can have gaps and waste that a cleverer order would avoid. Before you judge it a poor seller, try it first with shoppers who take any date (`MinDaysLeft` at 0). Fewer `DeliveryDays` can go either way. With a life of 3 days, the sample's plain earns 613.04 with 5 delivery days, and only 162.76 with 1. If cooks take any date, it earns 1,773.10 and 1,866.96.
- The forecast learns only from the till, so a product with no recent sales can stay short for months. Give it an estimate of its daily sales in `RecentSales`, in place of an empty list or a run of zeros.
- A stoppage just before a drop can flatter it, since the dropped product's late cases never come, and aren't paid for. Missing day 91 lifts the gain of the replan in [Try it](#try-it) from 64.39 to 70.00.
- With no safety days, a stoppage can cost sales for a week after deliveries resume, since its empty days lower the forecast. A product with a life of 1 or 2 days has none, whatever your `SafetyDays`.

## A day at the shelf
1. **Morning.** Unless the day is missed, the cases that are due or late arrive in the back room. The shelf is filled from there, oldest packs at the front. It holds as many whole facings as fit its width, times the packs in a facing, and isn't filled again until tomorrow.
2. **Shoppers.** Each comes for one pack. They try their favorite, and then each substitute that they accept, best first. Most look only at the front pack, and some reach behind for the freshest on the shelf. If that pack's date is too near, they move on.
3. **Night.** Packs whose last day it was are discarded. Then each product orders the fewest whole cases that bring its usable stock, with the cases on the way, up to a target.

The target is the expected sales for the delivery days and the safety days, plus one pack for each facing. Expected sales are the average of the last few days at the till, times the days, rounded up. A pack that will expire before the order is due is only usable as far as sales are expected by then. The shelf opens with one such order, which is due on the first morning.

A product's safety days are your `SafetyDays`, but no more than its `LifeDays` less 2, and never below 0. So a life of 1 or 2 days gets none, and a life of 3 gets one at most. A buffer has to sell before it expires, and the second day is held back because the packs for the facings, and rounding up to cases, come on top. That goes for every order, the opening one too, and a larger `SafetyDays` isn't refused.

## What's proved
The first three lists are about what you pass in and what you get back. Their claims are in [yogurtshelf.stet](yogurtshelf.stet), and use the definitions in [src/promises.stet](src/promises.stet) and [src/scenario.stet](src/scenario.stet).

In every report that `Simulate`, `Compare` or `Replan` returns:
- Each product's received packs equal those in stock, sold and discarded. Each day's stock follows from the day before, and the days add up to those totals.
- What was received is a whole number of cases: those ordered, less those still on the way.
- Nothing is delivered on a missed day. Each night's order is due after your delivery days, and the opening order on day 1. Every morning that isn't missed brings all that's due or late, and nothing else, unless a replan has stopped that product's deliveries.
- With no missed days, each order arrives in full on the day that it's due.
- No day sells more of a product than fits in that day's shelf width.
- No more packs are sold, or kept for the next day, than came in deliveries that are still in date. No more are discarded than came in the delivery that expires that night.
- A product that has no width is never ordered or sold, and every other is ordered at least once, unless it was dropped. A replan's changed shelf has its own rule, below.
- Revenue, waste and margin follow from those counts and your prices, and the totals are their sums.
- The table of switches adds up to the number of shoppers, and its rows for a product add up to what that product sold. No row has a purchase that its segment doesn't accept, or one whose whole life is too short for them.

In every comparison and replan:
- The moves account for every difference between the two tables of switches, and never take more shoppers from a row than it had.
- A dropped product's moved and lost sales are those that the moves show. In a comparison they add up to what it sold before, and it's never ordered or sold after.
- The change in margin is the difference between the two reports' margins, and `SoldChange` is the difference between their packs sold.
- `Displaced` and `Gained` are those that the moves show, and `SoldChange` is `Gained`, less `Displaced`, less all the `Lost`.
- The number who leave with nothing goes up by `Displaced` and all the `Lost`, and down by `Gained`. No more are gained than left with nothing before.

In every replan:
- On the changed shelf, a product isn't sold on a day when it has no width.
- Its deliveries are stopped on those days, and in its run-down days if it's dropped: nothing is ordered for them, and no late cases come. It has an opening order unless its deliveries are stopped on day 1.
- Each product's sales on the changed shelf are those on the unchanged one, less the moves away from it, plus the moves to it.
- The dropped and the listed products are just those that your widths make so, in your order.
- A leftover is the product's stock on the night before the change, at your cost.
- A listed product's `Taken` and `New` are those that the moves show, and add up to what it sold.

At each step inside a run, on the numbers that you gave:
- A day opens, serves its shoppers and closes, in that order. It gets your number of shoppers for that day. In a comparison or a replan, both shelves get each shopper who comes.
- No pack past its date is in stock or sold, and a night's discards are just the packs whose last day it was.
- A shelf never holds more than that day's width does, and each morning it's filled until it has no more room or the back room is empty. No pack waits in the back room while a fresher one is on the shelf.
- A shopper's choices are their segment's favorite and then some of its substitutes, in its order. They insist on its `MinDaysLeft`. A segment with a share of 0 never comes, 0 percent means nobody, and 100 percent means everybody.
- A shopper looks at one pack of each product: the oldest on the shelf, or the freshest if they reach behind. They buy the best of their own choices whose pack has a date they accept, and leave with nothing only if there's none.
- Each order is the fewest cases that, with those on the way, bring the usable stock up to the target, as "A day at the shelf" defines them. The target is for the facings on the day that the order is due, missed or not, and the forecast has just the days that had a width.
- That target has your safety days if the product's life allows them, and otherwise the most that it does allow.
- Whenever a night orders any cases, the packs on the way and those that will be in date when that order is due are no more than the forecast expects to sell before it expires, plus a pack for each facing and less than a case. This leaves out the opening order, which covers the delivery days even if the life is shorter.

Two parts of the rules on filling and ordering are only tested: that a shelf has room for every pack that fits its width, and that an order uses the right number of facings for each day.

A scenario, a drop or a change that breaks the rules in [src/valid.stet](src/valid.stet) is always refused. The only other refusal is for a total that doesn't fit in 64 bits, which is checked on every call. That this check never refuses a total that does fit is proved for the packs ordered, and only tested for money.

## What's only tested
Whole reports, comparisons and replans are checked against a slow model that draws its own shoppers and follows every pack, on 500 random scenarios, each with and without missed days. That's what covers:
- that your seed decides which shoppers come
- that each row of moves pairs a shopper's own two purchases, since what's proved is how many leave and join each row of the table
- that a table's rows are in order, and none is repeated
- that a comparison's two reports are just what `Simulate` would return
- that a replan's report of the unchanged shelf is too, and so is that of the changed shelf if the change is on day 1
- that with nothing dropped or changed there are no moves, and `Displaced`, `Gained` and `SoldChange` are 0
- that with no missed days, every figure is that of a supplier who never fails, since what's proved is that orders come on time

The shoppers' proportions, which error a refusal gives, and the time that a long history, a long stoppage or a large range takes have tests of their own. So does the Go code, which no proof covers: it copies your scenario in and the results out. A test also builds a caller from its vendored copy alone, and checks that all three calls give the same answers.

The proofs are about calls that return. It's only tested that a valid scenario never stops on an overflow or a bad index. If one did, you'd get `ErrStopped`.

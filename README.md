# Shoppers at the Yogurt Shelf
A library, written in Stet and called from Go, that runs a chilled shelf through deliveries, expiry and choosy shoppers. It shows whether dropping a product loses its sales or moves them to its neighbors.

## Try it
You need Go 1.22 or later, and a C compiler for cgo.
```sh
stet release yogurtshelf.stet --lib c -o go/lib
cd go
go run ./cmd/dropslow
```
That drops three slow yogurts from an invented shelf for half a year. It prints each product's sales, waste and margin before and after, a table of who switched to what, and then:
```
Without rhubarb, 126 sales move to its neighbors and 19 are lost.
Without fig, 172 sales move to its neighbors and 98 are lost.
Without oat, 0 sales move to its neighbors and 437 are lost.
The margin changes by -194.32.
```
`go run ./cmd/dropslow rhubarb fig` keeps the oat yogurt, and gains 107.21. `go test ./...` runs the Go tests.

## Call it from Go
In your own module, run `go mod edit -require yogurtshelf@v0.0.0 -replace yogurtshelf=PATH/TO/go`, and `import shelf "yogurtshelf"`.
```go
plain := shelf.Product{
	SKU: "plain", Price: 89, Cost: 55, ShelfWidth: 320, PackWidth: 80, PacksPerFacing: 8,
	CaseSize: 12, DeliveryDays: 1, LifeDays: 14, RecentSales: []int64{18, 22, 20},
}
fig := plain
fig.SKU, fig.Price, fig.Cost, fig.RecentSales = "fig", 149, 95, []int64{2, 1, 3}

comparison, err := shelf.Compare(shelf.Scenario{
	Products: []shelf.Product{plain, fig},
	Segments: []shelf.Segment{
		{Name: "cooks", Share: 9, Favorite: "plain"},
		{Name: "gourmets", Share: 1, Favorite: "fig", ReachPercent: 60, MinDaysLeft: 3,
			Substitutes: []shelf.Substitute{{SKU: "plain", AcceptPercent: 70}}},
	},
	ShoppersPerDay: []int64{20, 20, 20, 20, 25, 30, 15},
	ForecastDays:   14,
	SafetyDays:     1,
	Seed:           1,
}, "fig")
if err != nil {
	log.Fatal(err)
}
fmt.Printf("%+v\n", comparison.Dropped) // [{SKU:fig Moved:7 Lost:6}]
```
- `Simulate(scenario)` returns margin, waste, each product's figures for each day, and a table of who bought their favorite, switched or left with nothing.
- `Compare(scenario, skus...)` sends the same shoppers to the shelf with and without those products. It returns both reports, and who did something different.

[go/types.go](go/types.go) describes every field and error. The library keeps nothing between calls, so your database supplies `RecentSales` and can store the daily figures. A seed gives one possible run, so try several before you trust a small difference. A comparison of 500 products over three years, with 5,000 shoppers a day, takes about two seconds.

## A day at the shelf
1. **Morning.** The cases that are due arrive in the back room, and the shelf is filled from there, oldest packs at the front. It holds as many whole facings as fit its width, times the packs in a facing, and isn't filled again until tomorrow.
2. **Shoppers.** Each comes for one pack. They try their favorite, and then each substitute that they accept, best first. Most look only at the front pack, and some reach behind for the freshest on the shelf. If that pack's date is too near, they move on.
3. **Night.** Packs whose last day it was are discarded. Then each product orders the fewest whole cases that bring its usable stock, with the cases on the way, up to a target.

The target is the expected sales for the delivery days and the safety days, plus one pack for each facing. Expected sales are the average of the last few days at the till, times the days, rounded up. A pack that will expire before the order arrives is only usable as far as sales are expected by then. The shelf opens with one such order, which arrives on the first morning.

## What's proved
In every report that `Simulate` or `Compare` returns:
- Each product's received packs equal those in stock, sold and discarded.
- What was received is a whole number of cases: those ordered, less those still on the way.
- Revenue, waste and margin follow from those counts and your prices, and the totals are their sums.
- The table of switches adds up to the number of shoppers, and no row has a purchase that its segment doesn't accept.

At each step inside a run:
- No pack past its date is in stock or sold, and a night's discards are just the packs whose last day it was.
- A shelf never holds more than its capacity, and a refill fills it as far as the stock allows.
- A shopper buys the best of their own choices that's on offer with a date they accept, and leaves with nothing only if none is. They get the oldest pack on the shelf, or the freshest if they reach behind.
- An order is the fewest cases that, with those on the way, cover the packs needed. Working out how many are needed is only tested.

## What's only tested
The order of a day's steps, the forecast and the target, the delivery delay, the daily figures, that the table's rows match each product's sales, and a comparison's moves are all compared with a slow model that follows every pack, on 500 random scenarios. The shoppers' proportions, which scenarios are accepted, and all of the Go code have tests of their own.

The proofs are about calls that return a report. Input ranges and the size of totals are checked on every call, and give an error. That a valid scenario never stops on an overflow or a bad index is only tested, and would give `ErrStopped`.

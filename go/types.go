package yogurtshelf

import "errors"

// Scenario is a shelf and its shoppers. Every number in it but the seed has to be from 0 to
// 2,147,483,647, unless its comment says more.
type Scenario struct {
	Products       []Product
	Segments       []Segment
	ShoppersPerDay []int64 // The run lasts as many days as this has entries.
	ForecastDays   int64   // How many days of sales the forecast averages. At least 1.
	SafetyDays     int64   // How many days of expected sales to hold as a buffer. A product gets at most its LifeDays less 2, and never below 0.
	Seed           int64   // The same seed and segments bring the same shoppers, whatever is on the shelf.
	MissedDays     []int64 // Days of the run with no deliveries, in any order, each once. The first is 1.
}

// Product is one SKU, with its place on the shelf and its supplier's terms.
type Product struct {
	SKU            string
	Price, Cost    int64   // Per pack, in the smallest unit of money.
	ShelfWidth     int64   // With 0 it isn't stocked, and otherwise a pack has to fit.
	PackWidth      int64   // In the same unit as ShelfWidth. At least 1.
	PacksPerFacing int64   // How many packs fit in one row, from front to back. At least 1.
	CaseSize       int64   // At least 1.
	DeliveryDays   int64   // With 1, the least, what's ordered tonight comes tomorrow morning.
	LifeDays       int64   // Days a pack can be sold, counting the day it arrives. At least 1.
	RecentSales    []int64 // Packs sold on each day before the run, oldest first.
}

// Segment is a kind of shopper. Each comes for one pack.
type Segment struct {
	Name         string
	Share        int64        // How common they are, relative to the other segments.
	Favorite     string       // The SKU that they come for.
	Substitutes  []Substitute // What they may take instead, best first.
	ReachPercent int64        // The percentage who reach behind for the freshest pack.
	MinDaysLeft  int64        // They refuse a pack unless its date is at least this many days away.
}

// Substitute is a product that some of a segment would take in place of their favorite.
type Substitute struct {
	SKU           string
	AcceptPercent int64
}

// RangeChange is new shelf widths, from the morning of one day of the run. A product whose width goes
// to 0 is dropped, and one whose width was 0, and now isn't, is listed.
type RangeChange struct {
	Day         int64      // The first is 1, and the last is the number of days in the run.
	RunDownDays int64      // A dropped product takes no deliveries in this many days before the change.
	Widths      []NewWidth // Other products keep theirs. The total can't be more than the scenario's.
}

// NewWidth is one product's width after a change.
type NewWidth struct {
	SKU        string
	ShelfWidth int64 // With 0 it isn't stocked, and otherwise a pack has to fit.
}

// Report is the outcome of a run. Money is in the unit of the prices, and stock is in packs.
type Report struct {
	Margin, WasteCost int64           // The totals over all products.
	Products          []ProductReport // In the scenario's order.
	Switches          []Switch        // Every shopper is in one row.
}

// ProductReport is one product's totals for a run.
type ProductReport struct {
	SKU           string
	CasesOrdered  int64 // This includes the order that the shelf opens with.
	CasesOnTheWay int64 // At the end of the run, as is InStock.
	Received      int64
	Sold          int64
	Discarded     int64
	InStock       int64
	Revenue       int64
	WasteCost     int64 // What the discarded packs cost.
	Margin        int64 // Revenue, less the cost of the packs that were sold or discarded.
	Days          []DayReport
}

// DayReport is one product's day. InStock is counted after that night's discards.
type DayReport struct {
	Received, Sold, Discarded, InStock, CasesOrdered int64
}

// Nothing stands in place of a SKU for shoppers who left empty-handed.
const Nothing = ""

// Switch counts the shoppers of one segment who left with the same thing.
type Switch struct {
	Segment  string
	Wanted   string
	Bought   string // The same as Wanted if they found it. It may be Nothing.
	Shoppers int64
}

// Comparison is the same shoppers at two shelves. Before is the scenario's own, and After is the
// changed one, which lacks some products or has new widths.
type Comparison struct {
	Before, After Report
	MarginChange  int64
	SoldChange    int64            // The packs sold on the changed shelf, less those sold on the unchanged one.
	Displaced     int64            // Shoppers who bought a product that isn't dropped, and now leave with nothing.
	Gained        int64            // Shoppers who left with nothing, and now buy something.
	Dropped       []DroppedProduct // In the order that they were given.
	Moves         []Move           // Only the shoppers who did something different.
}

// DroppedProduct says what became of the sales that a product had on the unchanged shelf.
type DroppedProduct struct {
	SKU   string
	Moved int64 // Its buyers who bought something else.
	Lost  int64 // Its buyers who left with nothing.
}

// Move counts the shoppers of one segment who bought one thing on the unchanged shelf, and another
// on the changed one. They needn't be a dropped product's buyers, since any product may now sell
// out sooner or later.
type Move struct {
	Segment       string
	Before, After string // Either may be Nothing.
	Shoppers      int64
}

// ReplanResult is the same shoppers at the shelf as it is, and at one whose range is changed on a
// given day. Its lists of products are in the order that the widths were given.
type ReplanResult struct {
	Comparison                 // For the whole run. A shopper who buys a dropped product on both shelves is neither Moved nor Lost.
	Leftovers  []Leftover      // One for each of Dropped.
	Listed     []ListedProduct // The products that had no width, and now have one.
}

// Leftover is a dropped product's stock on the morning of the change.
type Leftover struct {
	SKU   string
	Packs int64
	Cost  int64 // This isn't an extra charge. Each pack is waste once its date has passed.
}

// ListedProduct says where a listed product's buyers came from.
type ListedProduct struct {
	SKU   string
	Taken int64 // Its buyers who bought something else on the unchanged shelf.
	New   int64 // Its buyers who left the unchanged shelf with nothing.
}

// Each error from this package wraps one of these, for errors.Is.
var (
	ErrOutOfRange     = errors.New("value out of range")
	ErrDuplicate      = errors.New("duplicate name")
	ErrUnknownProduct = errors.New("unknown product")
	ErrTooLarge       = errors.New("total too large")

	// ErrStopped means that the call didn't finish: a name wasn't UTF-8, memory ran out, or the
	// library has a bug.
	ErrStopped = errors.New("simulation stopped")
)

// Package yogurtshelf runs a chilled shelf through deliveries, expiry and choosy shoppers.
//
// It only carries data to and from the Stet library in lib/, which has all of the rules. Any number
// of goroutines may call it at once.
package yogurtshelf

// #cgo LDFLAGS: ${SRCDIR}/lib/libyogurtshelf.a
// #include <stdlib.h>
// #include "lib/yogurtshelf.h"
import "C"

import (
	"embed"
	"fmt"
	"runtime"
	"strings"
	"unicode/utf8"
	"unsafe"
)

// Go only knows of the files in lib/ if they're embedded. So this makes its build cache notice a new
// build, and makes `go mod vendor` copy them. The linker leaves the unused copy out of the program.
//
//go:embed lib
var _ embed.FS

// Simulate runs the scenario, and reports its margin, its waste and what its shoppers left with.
func Simulate(scenario Scenario) (Report, error) {
	c := beginCall()
	defer c.end()

	input := c.scenario(scenario)
	var result C.yogurtshelf_ReportOrProblem
	if C.yogurtshelf_try_simulate(c.heap, &input, &result) != C.yogurtshelf_RETURNED {
		return Report{}, c.stopped()
	}
	payload := unsafe.Pointer(&result.anon0)
	if result.kind != C.yogurtshelf_ReportOrProblem_ok {
		return Report{}, goProblem(*(*C.yogurtshelf_Problem)(payload))
	}
	return goReport(*(*C.yogurtshelf_Report)(payload)), nil
}

// Compare runs the scenario with and without the products whose SKUs are given. Each shopper visits
// both shelves, so what differs comes from the drop, and not from who happened to come.
func Compare(scenario Scenario, dropped ...string) (Comparison, error) {
	c := beginCall()
	defer c.end()

	input := c.scenario(scenario)
	var skus C.yogurtshelf_TextSlice
	skus.data, skus.size = lend(c, dropped, c.text)
	var result C.yogurtshelf_ComparisonOrProblem
	if C.yogurtshelf_try_compare(c.heap, &input, skus, &result) != C.yogurtshelf_RETURNED {
		return Comparison{}, c.stopped()
	}
	payload := unsafe.Pointer(&result.anon0)
	if result.kind != C.yogurtshelf_ComparisonOrProblem_ok {
		return Comparison{}, goProblem(*(*C.yogurtshelf_Problem)(payload))
	}
	return goComparison(*(*C.yogurtshelf_Comparison)(payload)), nil
}

// Replan runs the scenario as it is, and with new shelf widths from the morning of the change day.
// Each shopper visits both shelves, as in a comparison.
func Replan(scenario Scenario, change RangeChange) (ReplanResult, error) {
	c := beginCall()
	defer c.end()

	input, inputChange := c.scenario(scenario), c.rangeChange(change)
	var result C.yogurtshelf_ReplanResultOrProblem
	if C.yogurtshelf_try_replan(c.heap, &input, &inputChange, &result) != C.yogurtshelf_RETURNED {
		return ReplanResult{}, c.stopped()
	}
	payload := unsafe.Pointer(&result.anon0)
	if result.kind != C.yogurtshelf_ReplanResultOrProblem_ok {
		return ReplanResult{}, goProblem(*(*C.yogurtshelf_Problem)(payload))
	}
	return goReplanResult(*(*C.yogurtshelf_ReplanResult)(payload)), nil
}

// A call holds the Go memory that the library is reading, and the heap that its result is in.
type call struct {
	pinner  runtime.Pinner
	heap    *C.yogurtshelf_Heap
	notUTF8 string // The last name that was passed and isn't UTF-8, if any.
}

func beginCall() *call {
	// The reason that a call stopped is kept for each thread.
	runtime.LockOSThread()

	// The library keeps pointers to the heap, so it can't be in Go's memory.
	heap := (*C.yogurtshelf_Heap)(C.malloc(C.sizeof_yogurtshelf_Heap))
	*heap = C.yogurtshelf_Heap{}
	return &call{heap: heap}
}

func (c *call) end() {
	C.yogurtshelf_free_heap(c.heap)
	C.free(unsafe.Pointer(c.heap))
	c.pinner.Unpin()
	runtime.UnlockOSThread()
}

func (c *call) stopped() error {
	// The library refuses such a name, but doesn't say which it was.
	if c.notUTF8 != "" {
		return fmt.Errorf("%w: %q isn't UTF-8", ErrStopped, c.notUTF8)
	}
	return fmt.Errorf("%w: %s", ErrStopped, C.GoString(C.yogurtshelf_stopped()))
}

var reasons = map[C.yogurtshelf_Reason]error{
	C.yogurtshelf_Reason_out_of_range:    ErrOutOfRange,
	C.yogurtshelf_Reason_duplicate:       ErrDuplicate,
	C.yogurtshelf_Reason_unknown_product: ErrUnknownProduct,
	C.yogurtshelf_Reason_too_large:       ErrTooLarge,
}

func goProblem(problem C.yogurtshelf_Problem) error {
	return fmt.Errorf("%w: %s", reasons[problem.reason], goText(problem.message))
}

// From Go to C. A capacity of 0 tells the library that a list is only lent to it.

func lend[From, To any](c *call, items []From, convert func(From) To) (*To, C.size_t) {
	if len(items) == 0 {
		return nil, 0
	}
	converted := make([]To, len(items))
	for i, item := range items {
		converted[i] = convert(item)
	}
	c.pinner.Pin(&converted[0])
	return &converted[0], C.size_t(len(items))
}

func (c *call) text(s string) (text C.yogurtshelf_Text) {
	if !utf8.ValidString(s) {
		c.notUTF8 = s
	}
	text.data, text.size = lend(c, []byte(s), func(b byte) C.char { return C.char(b) })
	return text
}

func (c *call) numbers(numbers []int64) (list C.yogurtshelf_IntList) {
	list.data, list.size = lend(c, numbers, func(n int64) C.int64_t { return C.int64_t(n) })
	return list
}

func (c *call) scenario(s Scenario) C.yogurtshelf_Scenario {
	scenario := C.yogurtshelf_Scenario{
		shoppers_per_day: c.numbers(s.ShoppersPerDay),
		forecast_days:    C.int64_t(s.ForecastDays),
		safety_days:      C.int64_t(s.SafetyDays),
		seed:             C.int64_t(s.Seed),
		missed_days:      c.numbers(s.MissedDays),
	}
	scenario.products.data, scenario.products.size = lend(c, s.Products, c.product)
	scenario.segments.data, scenario.segments.size = lend(c, s.Segments, c.segment)
	return scenario
}

func (c *call) product(p Product) C.yogurtshelf_Product {
	return C.yogurtshelf_Product{
		sku:              c.text(p.SKU),
		price:            C.int64_t(p.Price),
		cost:             C.int64_t(p.Cost),
		shelf_width:      C.int64_t(p.ShelfWidth),
		pack_width:       C.int64_t(p.PackWidth),
		packs_per_facing: C.int64_t(p.PacksPerFacing),
		case_size:        C.int64_t(p.CaseSize),
		delivery_days:    C.int64_t(p.DeliveryDays),
		life_days:        C.int64_t(p.LifeDays),
		recent_sales:     c.numbers(p.RecentSales),
	}
}

func (c *call) segment(s Segment) C.yogurtshelf_Segment {
	segment := C.yogurtshelf_Segment{
		name:          c.text(s.Name),
		share:         C.int64_t(s.Share),
		favorite:      c.text(s.Favorite),
		reach_percent: C.int64_t(s.ReachPercent),
		min_days_left: C.int64_t(s.MinDaysLeft),
	}
	segment.substitutes.data, segment.substitutes.size = lend(c, s.Substitutes, c.substitute)
	return segment
}

func (c *call) substitute(s Substitute) C.yogurtshelf_Substitute {
	return C.yogurtshelf_Substitute{sku: c.text(s.SKU), accept_percent: C.int64_t(s.AcceptPercent)}
}

func (c *call) rangeChange(r RangeChange) C.yogurtshelf_RangeChange {
	change := C.yogurtshelf_RangeChange{day: C.int64_t(r.Day), run_down_days: C.int64_t(r.RunDownDays)}
	change.widths.data, change.widths.size = lend(c, r.Widths, c.newWidth)
	return change
}

func (c *call) newWidth(w NewWidth) C.yogurtshelf_NewWidth {
	return C.yogurtshelf_NewWidth{sku: c.text(w.SKU), shelf_width: C.int64_t(w.ShelfWidth)}
}

// From C to Go. Everything is copied, since the call's heap is about to be freed.

func goList[From, To any](data *From, size C.size_t, convert func(From) To) []To {
	if size == 0 {
		return nil
	}
	converted := make([]To, size)
	for i, item := range unsafe.Slice(data, size) {
		converted[i] = convert(item)
	}
	return converted
}

func goText(text C.yogurtshelf_Text) string {
	return strings.Clone(unsafe.String((*byte)(unsafe.Pointer(text.data)), text.size))
}

func goPurchase(sku C.yogurtshelf_TextOrNone) string {
	if !sku.is_some {
		return Nothing
	}
	return goText(sku.value)
}

func goReport(r C.yogurtshelf_Report) Report {
	return Report{
		Margin:    int64(r.margin),
		WasteCost: int64(r.waste_cost),
		Products:  goList(r.products.data, r.products.size, goProductReport),
		Switches:  goList(r.switches.data, r.switches.size, goSwitch),
	}
}

func goProductReport(p C.yogurtshelf_ProductReport) ProductReport {
	return ProductReport{
		SKU:           goText(p.sku),
		CasesOrdered:  int64(p.cases_ordered),
		CasesOnTheWay: int64(p.cases_on_the_way),
		Received:      int64(p.received),
		Sold:          int64(p.sold),
		Discarded:     int64(p.discarded),
		InStock:       int64(p.in_stock),
		Revenue:       int64(p.revenue),
		WasteCost:     int64(p.waste_cost),
		Margin:        int64(p.margin),
		Days:          goList(p.days.data, p.days.size, goDayReport),
	}
}

func goDayReport(d C.yogurtshelf_DayReport) DayReport {
	return DayReport{
		Received:     int64(d.received),
		Sold:         int64(d.sold),
		Discarded:    int64(d.discarded),
		InStock:      int64(d.in_stock),
		CasesOrdered: int64(d.cases_ordered),
	}
}

func goSwitch(s C.yogurtshelf_Switch) Switch {
	return Switch{
		Segment:  goText(s.segment),
		Wanted:   goText(s.wanted),
		Bought:   goPurchase(s.bought),
		Shoppers: int64(s.shoppers),
	}
}

func goComparison(c C.yogurtshelf_Comparison) Comparison {
	return Comparison{
		Before:       goReport(c.before),
		After:        goReport(c.after),
		MarginChange: int64(c.margin_change),
		SoldChange:   int64(c.sold_change),
		Displaced:    int64(c.displaced),
		Gained:       int64(c.gained),
		Dropped:      goList(c.dropped.data, c.dropped.size, goDroppedProduct),
		Moves:        goList(c.moves.data, c.moves.size, goMove),
	}
}

func goDroppedProduct(d C.yogurtshelf_DroppedProduct) DroppedProduct {
	return DroppedProduct{SKU: goText(d.sku), Moved: int64(d.moved), Lost: int64(d.lost)}
}

func goMove(m C.yogurtshelf_Move) Move {
	return Move{
		Segment:  goText(m.segment),
		Before:   goPurchase(m.before),
		After:    goPurchase(m.after),
		Shoppers: int64(m.shoppers),
	}
}

func goReplanResult(r C.yogurtshelf_ReplanResult) ReplanResult {
	return ReplanResult{
		Comparison: goComparison(r.comparison),
		Leftovers:  goList(r.leftovers.data, r.leftovers.size, goLeftover),
		Listed:     goList(r.listed.data, r.listed.size, goListedProduct),
	}
}

func goLeftover(l C.yogurtshelf_Leftover) Leftover {
	return Leftover{SKU: goText(l.sku), Packs: int64(l.packs), Cost: int64(l.cost)}
}

func goListedProduct(l C.yogurtshelf_ListedProduct) ListedProduct {
	return ListedProduct{SKU: goText(l.sku), Taken: int64(l.taken), New: int64(l.new_)}
}

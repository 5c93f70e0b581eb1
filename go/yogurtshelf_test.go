package yogurtshelf

import (
	"errors"
	"fmt"
	"math"
	"reflect"
	"strings"
	"sync"
	"testing"
)

// Ten packs of fig fit on the shelf, and they last two days, so only crème gets the safety day.
// Crème has plenty of stock.
func smallScenario() Scenario {
	return Scenario{
		Products: []Product{
			{SKU: "fig", Price: 100, Cost: 60, ShelfWidth: 170, PackWidth: 80, PacksPerFacing: 5,
				CaseSize: 7, DeliveryDays: 4, LifeDays: 2, RecentSales: []int64{90, 3, 5}},
			{SKU: "crème", Price: 50, Cost: 20, ShelfWidth: 80, PackWidth: 80, PacksPerFacing: 4,
				CaseSize: 100, DeliveryDays: 1, LifeDays: 30},
		},
		Segments: []Segment{{Name: "fig fans", Share: 1, Favorite: "fig",
			Substitutes: []Substitute{{SKU: "crème", AcceptPercent: 100}}}},
		ShoppersPerDay: []int64{15, 2},
		ForecastDays:   2,
		SafetyDays:     1,
	}
}

func simulate(t *testing.T, scenario Scenario) Report {
	t.Helper()
	report, err := Simulate(scenario)
	if err != nil {
		t.Fatal(err)
	}
	return report
}

func expectEqual[T any](t *testing.T, got, want T) {
	t.Helper()
	if !reflect.DeepEqual(got, want) {
		t.Errorf("got  %+v\nwant %+v", got, want)
	}
}

// expectRefusal checks that the error is of that kind, and has those words in it.
func expectRefusal(t *testing.T, err, kind error, words string) {
	t.Helper()
	if !errors.Is(err, kind) || !strings.Contains(err.Error(), words) {
		t.Errorf("got %v, want %v with %q", err, kind, words)
	}
}

func TestAScenarioWorkedByHand(t *testing.T) {
	// Fig opens with 4 days of 4 packs and a front row of 2, which is 3 cases. On the first night
	// it wants 32 and has 11, and on the second it wants 26 and has 21 on the way.
	expectEqual(t, simulate(t, smallScenario()), Report{
		Margin:    60,
		WasteCost: 540,
		Products: []ProductReport{
			{SKU: "fig", CasesOrdered: 7, CasesOnTheWay: 4, Received: 21, Sold: 12, Discarded: 9,
				Revenue: 1200, WasteCost: 540, Margin: -60, Days: []DayReport{
					{Received: 21, Sold: 10, InStock: 11, CasesOrdered: 3},
					{Sold: 2, Discarded: 9, CasesOrdered: 1},
				}},
			{SKU: "crème", CasesOrdered: 1, Received: 100, Sold: 4, InStock: 96,
				Revenue: 200, Margin: 120, Days: []DayReport{
					{Received: 100, Sold: 4, InStock: 96},
					{InStock: 96},
				}},
		},
		Switches: []Switch{
			{Segment: "fig fans", Wanted: "fig", Bought: "fig", Shoppers: 12},
			{Segment: "fig fans", Wanted: "fig", Bought: "crème", Shoppers: 4},
			{Segment: "fig fans", Wanted: "fig", Bought: Nothing, Shoppers: 1},
		},
	})
}

func TestBadScenariosAreRefused(t *testing.T) {
	for _, test := range []struct {
		spoil   func(*Scenario)
		kind    error
		message string
	}{
		{func(s *Scenario) { *s = Scenario{} }, ErrOutOfRange, "no segment has a share"},
		{func(s *Scenario) { s.Segments[0].ReachPercent = 101 }, ErrOutOfRange, "reach percent is 101"},
		{func(s *Scenario) { s.Segments[0].MinDaysLeft = -1 }, ErrOutOfRange, "min days left is -1"},
		{func(s *Scenario) { s.Products[1].SKU = "" }, ErrOutOfRange, "SKU is empty"},
		{func(s *Scenario) { s.Products[1].SKU = "fig" }, ErrDuplicate, `"fig" appears twice`},
		{func(s *Scenario) { s.Segments[0].Favorite = "kiwi" }, ErrUnknownProduct, `"kiwi"`},
		{func(s *Scenario) { s.Segments[0].Name = "\xff" }, ErrStopped, "UTF-8"},
		{func(s *Scenario) {
			s.Products[0].RecentSales, s.Products[0].DeliveryDays = []int64{math.MaxInt32}, math.MaxInt32
		}, ErrTooLarge, `waste of "fig"`},
	} {
		scenario := smallScenario()
		test.spoil(&scenario)
		_, err := Simulate(scenario)
		expectRefusal(t, err, test.kind, test.message)
	}
}

func TestCallsAtOnceDoNotDisturbEachOther(t *testing.T) {
	seeded := func(seed int64) Scenario {
		scenario := smallScenario()
		scenario.Segments[0].Substitutes[0].AcceptPercent = 50
		scenario.Products[1].PacksPerFacing = 1000
		scenario.ShoppersPerDay = []int64{150, 150, 150, 150, 150}
		scenario.Seed = seed
		return scenario
	}
	if reflect.DeepEqual(simulate(t, seeded(1)), simulate(t, seeded(2))) {
		t.Error("the seed made no difference")
	}

	var group sync.WaitGroup
	for seed := range int64(8) {
		alone := simulate(t, seeded(seed))
		group.Add(1)
		go func() {
			defer group.Done()
			for range 100 {
				_, err := Simulate(Scenario{Products: []Product{{SKU: "\xff"}}})
				expectRefusal(t, err, ErrStopped, "UTF-8")
				report, err := Simulate(seeded(seed))
				expectEqual(t, err, nil)
				expectEqual(t, report, alone)
			}
		}()
	}
	group.Wait()
}

func TestDroppingFig(t *testing.T) {
	withoutFig := smallScenario()
	withoutFig.Products[0].ShelfWidth = 0

	// Crème's four packs now go to the first four shoppers, and not to those who came after fig
	// had sold out.
	comparison, err := Compare(smallScenario(), "fig")
	expectEqual(t, err, nil)
	expectEqual(t, comparison, Comparison{
		Before:       simulate(t, smallScenario()),
		After:        simulate(t, withoutFig),
		MarginChange: 6*30 - 60,
		SoldChange:   -10,
		Displaced:    4,
		Dropped:      []DroppedProduct{{SKU: "fig", Moved: 6, Lost: 6}},
		Moves: []Move{
			{Segment: "fig fans", Before: "fig", After: "crème", Shoppers: 6},
			{Segment: "fig fans", Before: "fig", After: Nothing, Shoppers: 6},
			{Segment: "fig fans", Before: "crème", After: Nothing, Shoppers: 4},
		},
	})
}

func TestDroppingNothingChangesNothing(t *testing.T) {
	report := simulate(t, smallScenario())
	comparison, err := Compare(smallScenario())
	expectEqual(t, err, nil)
	expectEqual(t, comparison, Comparison{Before: report, After: report})
}

func TestDroppingAnUnknownProductIsRefused(t *testing.T) {
	_, err := Compare(smallScenario(), "kiwi")
	expectRefusal(t, err, ErrUnknownProduct, `"kiwi"`)
}

// Six shoppers a day would like greek, which isn't stocked, and will take plain. Nobody buys fig.
func withoutGreek() Scenario {
	fig := Product{SKU: "fig", Price: 100, Cost: 60, ShelfWidth: 80, PackWidth: 80, PacksPerFacing: 4,
		CaseSize: 4, DeliveryDays: 1, LifeDays: 5, RecentSales: []int64{4}}
	plain, greek := fig, fig
	plain.SKU = "plain"
	greek.SKU, greek.ShelfWidth, greek.PacksPerFacing, greek.DeliveryDays = "greek", 0, 8, 2
	return Scenario{
		Products: []Product{fig, plain, greek},
		Segments: []Segment{{Name: "greek fans", Share: 1, Favorite: "greek",
			Substitutes: []Substitute{{SKU: "plain", AcceptPercent: 100}}}},
		ShoppersPerDay: []int64{6, 6, 6, 6, 6, 6, 6, 6, 6, 6},
		ForecastDays:   7,
		SafetyDays:     1,
	}
}

func TestReplacingFigWithGreek(t *testing.T) {
	change := RangeChange{Day: 9, Widths: []NewWidth{{"fig", 0}, {"greek", 80}}}
	result, err := Replan(withoutGreek(), change)
	expectEqual(t, err, nil)
	expectEqual(t, result.Before, simulate(t, withoutGreek()))
	expectEqual(t, result.SoldChange, 4)
	expectEqual(t, result.Dropped, []DroppedProduct{{SKU: "fig"}})
	expectEqual(t, result.Listed, []ListedProduct{{SKU: "greek", Taken: 8, New: 4}})

	// Fig's opening order expires on night 5, and one case replaces it on day 6.
	expectEqual(t, result.Leftovers, []Leftover{{SKU: "fig", Packs: 4, Cost: 240}})
	change.RunDownDays = 3
	result, err = Replan(withoutGreek(), change)
	expectEqual(t, err, nil)
	expectEqual(t, result.Leftovers, []Leftover{{SKU: "fig"}})
}

func TestAReplanWithNoNewWidthsChangesNothing(t *testing.T) {
	report := simulate(t, smallScenario())
	result, err := Replan(smallScenario(), RangeChange{Day: 2})
	expectEqual(t, err, nil)
	expectEqual(t, result, ReplanResult{Comparison: Comparison{Before: report, After: report}})
}

func TestBadChangesAreRefused(t *testing.T) {
	for _, test := range []struct {
		change  RangeChange
		kind    error
		message string
	}{
		{RangeChange{}, ErrOutOfRange, "change day is 0"},
		{RangeChange{Day: 3, RunDownDays: -1}, ErrOutOfRange, "run-down days is -1"},
		{RangeChange{Day: 3, Widths: []NewWidth{{"greek", 80}}}, ErrOutOfRange, "add up to 240"},
		{RangeChange{Day: 3, Widths: []NewWidth{{"fig", 0}, {"fig", 0}}}, ErrDuplicate, `"fig" appears twice`},
		{RangeChange{Day: 3, Widths: []NewWidth{{"kiwi", 0}}}, ErrUnknownProduct, `"kiwi"`},
		{RangeChange{Day: 3, Widths: []NewWidth{{"\xff", 0}}}, ErrStopped, "UTF-8"},
	} {
		_, err := Replan(withoutGreek(), test.change)
		expectRefusal(t, err, test.kind, test.message)
	}
}

func TestAllThreeCallsMissTheSameDays(t *testing.T) {
	scenario := withoutGreek()
	scenario.MissedDays = []int64{2, 1}
	report := simulate(t, scenario)
	plain := report.Products[1].Days
	expectEqual(t, [3]int64{plain[0].Received, plain[1].Received, plain[2].Received}, [3]int64{0, 0, 12})

	comparison, err := Compare(scenario)
	expectEqual(t, err, nil)
	expectEqual(t, comparison, Comparison{Before: report, After: report})
	result, err := Replan(scenario, RangeChange{Day: 2})
	expectEqual(t, err, nil)
	expectEqual(t, result.Comparison, comparison)
}

func TestBadMissedDaysAreRefused(t *testing.T) {
	for _, test := range []struct {
		days    []int64
		kind    error
		message string
	}{
		{[]int64{0}, ErrOutOfRange, "missed day is 0"},
		{[]int64{-1}, ErrOutOfRange, "missed day is -1"},
		{[]int64{11}, ErrOutOfRange, "missed day is 11"},
		{[]int64{3, 3}, ErrDuplicate, "day 3 appears twice"},
	} {
		scenario := withoutGreek()
		scenario.MissedDays = test.days
		_, simulateErr := Simulate(scenario)
		_, compareErr := Compare(scenario, "fig")
		_, replanErr := Replan(scenario, RangeChange{Day: 3})
		for _, err := range []error{simulateErr, compareErr, replanErr} {
			expectRefusal(t, err, test.kind, test.message)
		}
	}
}

// This is 500 products for three years, with 5,000 shoppers a day.
func TestAWholeDairyAisleAddsUp(t *testing.T) {
	const products, days, shoppersPerDay = 500, 1095, 5000
	sku := func(i int64) string { return fmt.Sprint("sku ", i%products) }

	scenario := Scenario{ForecastDays: 28, SafetyDays: 2}
	for i := range int64(products) {
		scenario.Products = append(scenario.Products, Product{
			SKU: sku(i), Price: 100 + i, Cost: 70, ShelfWidth: 160 + i%200, PackWidth: 80,
			PacksPerFacing: 6, CaseSize: 6 + i%7, DeliveryDays: 1 + i%4, LifeDays: 7 + i%15,
		})
		scenario.Segments = append(scenario.Segments, Segment{
			Name: sku(i), Share: 1 + i%20, Favorite: sku(i), ReachPercent: 40, MinDaysLeft: i % 4,
			Substitutes: []Substitute{{sku(i + 1), 60}, {sku(i + 2), 40}, {sku(i + 9), 20}},
		})
	}
	for range days {
		scenario.ShoppersPerDay = append(scenario.ShoppersPerDay, shoppersPerDay)
	}

	comparison, err := Compare(scenario, sku(0), sku(1), sku(2))
	if err != nil {
		t.Fatal(err)
	}
	for _, report := range []Report{comparison.Before, comparison.After} {
		var shoppers int64
		bought := map[string]int64{}
		for _, row := range report.Switches {
			shoppers += row.Shoppers
			bought[row.Bought] += row.Shoppers
		}
		expectEqual(t, shoppers, days*shoppersPerDay)
		for i, p := range report.Products {
			expectEqual(t, p.Received, p.InStock+p.Sold+p.Discarded)
			expectEqual(t, p.Received, (p.CasesOrdered-p.CasesOnTheWay)*scenario.Products[i].CaseSize)
			expectEqual(t, p.Sold, bought[p.SKU])
			expectEqual(t, len(p.Days), days)
		}
	}
	var lost int64
	for i, dropped := range comparison.Dropped {
		lost += dropped.Lost
		expectEqual(t, dropped.Moved+dropped.Lost, comparison.Before.Products[i].Sold)
		expectEqual(t, comparison.After.Products[i].CasesOrdered, 0)
	}
	expectEqual(t, comparison.SoldChange, comparison.Gained-comparison.Displaced-lost)
}

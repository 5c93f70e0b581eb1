package main

import (
	"reflect"
	"testing"

	shelf "yogurtshelf"
)

func expectEqual[T any](t *testing.T, got, want T) {
	t.Helper()
	if !reflect.DeepEqual(got, want) {
		t.Errorf("got %+v, want %+v", got, want)
	}
}

func dropping(t *testing.T, scenario shelf.Scenario, sku string) shelf.Comparison {
	t.Helper()
	comparison, err := shelf.Compare(scenario, sku)
	if err != nil {
		t.Fatal(err)
	}
	return comparison
}

func plainOn(t *testing.T, scenario shelf.Scenario) shelf.ProductReport {
	t.Helper()
	report, err := shelf.Simulate(scenario)
	if err != nil {
		t.Fatal(err)
	}
	return report.Products[0]
}

// plainLasting is the sample shelf, with that life for plain and cooks who take any date.
func plainLasting(lifeDays int64) shelf.Scenario {
	scenario := sampleShelf()
	scenario.Products[0].LifeDays = lifeDays
	scenario.Segments[0].MinDaysLeft = 0
	return scenario
}

func TestPlainIsWorthKeepingWithALifeOfTwoDays(t *testing.T) {
	for safetyDays := range int64(3) {
		scenario := plainLasting(2)
		scenario.SafetyDays = safetyDays
		plain := plainOn(t, scenario)
		expectEqual(t, [3]int64{plain.Sold, plain.Discarded, plain.Margin}, [3]int64{5743, 142, 187452})
	}
	comparison := dropping(t, plainLasting(2), "plain")
	expectEqual(t, [2]int64{comparison.SoldChange, comparison.MarginChange}, [2]int64{-4270, -107910})
}

func TestPlainEarnsAboutAsMuchWithALongerLife(t *testing.T) {
	expectEqual(t, plainOn(t, plainLasting(3)).Margin, 186696)
	expectEqual(t, plainOn(t, plainLasting(4)).Margin, 185656)
}

// README.md quotes these figures.
func TestFewerDeliveryDaysCanGoEitherWay(t *testing.T) {
	margin := func(minDaysLeft, deliveryDays int64) int64 {
		scenario := plainLasting(3)
		scenario.Segments[0].MinDaysLeft = minDaysLeft
		scenario.Products[0].DeliveryDays = deliveryDays
		return plainOn(t, scenario).Margin
	}
	expectEqual(t, [2]int64{margin(1, 5), margin(1, 1)}, [2]int64{61304, 16276})
	expectEqual(t, [2]int64{margin(0, 5), margin(0, 1)}, [2]int64{177310, 186696})
}

// addCandidate adds a product with no width, as the lunchers' last choice.
func addCandidate(scenario *shelf.Scenario, sku string, acceptPercent int64) {
	scenario.Products = append(scenario.Products, yogurt(sku, 119, 70, 0, 12, 2, 14, []int64{5}))
	lunchers := &scenario.Segments[3]
	lunchers.Substitutes = append(lunchers.Substitutes, shelf.Substitute{SKU: sku, AcceptPercent: acceptPercent})
}

// README.md quotes these figures.
func TestASubstituteThatNobodyAcceptsChangesWhoComes(t *testing.T) {
	scenario := sampleShelf()
	expectEqual(t, dropping(t, scenario, "fig").MarginChange, 4877)
	addCandidate(&scenario, "mango", 0)
	expectEqual(t, dropping(t, scenario, "fig").MarginChange, 3511)
}

func TestCandidatesInOneScenarioGetTheSameShoppers(t *testing.T) {
	scenario := sampleShelf()
	addCandidate(&scenario, "mango", 50)
	addCandidate(&scenario, "lemon", 30)
	inPlaceOfPeach := func(sku string) shelf.ReplanResult {
		result, err := shelf.Replan(scenario, shelf.RangeChange{Day: 92,
			Widths: []shelf.NewWidth{{SKU: "peach"}, {SKU: sku, ShelfWidth: 160}}})
		if err != nil {
			t.Fatal(err)
		}
		return result
	}
	mango, lemon := inPlaceOfPeach("mango"), inPlaceOfPeach("lemon")
	expectEqual(t, [2]int64{mango.MarginChange, lemon.MarginChange}, [2]int64{-10138, -13071})
	expectEqual(t, mango.Before, lemon.Before)
	expectEqual(t, mango.Before.Margin, 639595)
}

// README.md quotes this margin.
func TestAStoppageJustBeforeADropFlattersIt(t *testing.T) {
	scenario := sampleShelf()
	scenario.MissedDays = []int64{91}
	expectLines(t, scenario, "-day 92 rhubarb=0 fig=0 greek=560",
		"On day 92, fig has a leftover of 3 that cost 2.85.",
		"The margin changes by 70.00.")
}

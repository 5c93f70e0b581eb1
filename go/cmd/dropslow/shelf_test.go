// These tests call the library on the sample shelf, without the command.

package main

import (
	"testing"

	shelf "yogurtshelf"
)

func TestDroppingFigAlone(t *testing.T) {
	comparison := mustCompare(t, sampleShelf(), "fig")
	expectEqual(t, [3]int64{comparison.Displaced, comparison.Gained, comparison.SoldChange}, [3]int64{9, 5, -67})
}

func TestMissingTwoDaysOfDeliveries(t *testing.T) {
	scenario := sampleShelf()
	expectEqual(t, packsSold(mustCompare(t, scenario, "rhubarb", "fig").Before), 16032)

	scenario.MissedDays = []int64{89, 90}
	comparison := mustCompare(t, scenario, "rhubarb", "fig")
	expectEqual(t, packsSold(comparison.Before), 16009)
	expectEqual(t, [2]int64{comparison.SoldChange, comparison.MarginChange}, [2]int64{-127, 11172})
}

func TestPlainIsWorthKeepingWithALifeOfTwoDays(t *testing.T) {
	for safetyDays := range int64(3) {
		scenario := plainLasting(2)
		scenario.SafetyDays = safetyDays
		plain := rowIn(mustSimulate(t, scenario), "plain")
		expectEqual(t, [3]int64{plain.Sold, plain.Discarded, plain.Margin}, [3]int64{5743, 142, 187452})
	}
	comparison := mustCompare(t, plainLasting(2), "plain")
	expectEqual(t, [2]int64{comparison.SoldChange, comparison.MarginChange}, [2]int64{-4270, -107910})
}

func TestPlainEarnsAboutAsMuchWithALongerLife(t *testing.T) {
	expectEqual(t, rowIn(mustSimulate(t, plainLasting(3)), "plain").Margin, 186696)
	expectEqual(t, rowIn(mustSimulate(t, plainLasting(4)), "plain").Margin, 185656)
}

// README.md quotes these figures.
func TestFewerDeliveryDaysCanGoEitherWay(t *testing.T) {
	margin := func(minDaysLeft, deliveryDays int64) int64 {
		scenario := plainLasting(3)
		segmentIn(&scenario, "cooks").MinDaysLeft = minDaysLeft
		productIn(&scenario, "plain").DeliveryDays = deliveryDays
		return rowIn(mustSimulate(t, scenario), "plain").Margin
	}
	expectEqual(t, [2]int64{margin(1, 5), margin(1, 1)}, [2]int64{61304, 16276})
	expectEqual(t, [2]int64{margin(0, 5), margin(0, 1)}, [2]int64{177310, 186696})
}

// README.md quotes these figures.
func TestASubstituteThatNobodyAcceptsChangesWhoComes(t *testing.T) {
	scenario := sampleShelf()
	expectEqual(t, mustCompare(t, scenario, "fig").MarginChange, 4877)
	addCandidate(&scenario, "mango", 0)
	expectEqual(t, mustCompare(t, scenario, "fig").MarginChange, 3511)
}

func TestCandidatesInOneScenarioGetTheSameShoppers(t *testing.T) {
	scenario := sampleShelf()
	addCandidate(&scenario, "mango", 50)
	addCandidate(&scenario, "lemon", 30)
	inPlaceOfPeach := func(sku string) shelf.ReplanResult {
		return mustReplan(t, scenario, shelf.RangeChange{Day: 92,
			Widths: []shelf.NewWidth{{SKU: "peach"}, {SKU: sku, ShelfWidth: 160}}})
	}
	mango, lemon := inPlaceOfPeach("mango"), inPlaceOfPeach("lemon")
	expectEqual(t, [2]int64{mango.MarginChange, lemon.MarginChange}, [2]int64{-10138, -13071})
	expectEqual(t, mango.Before, lemon.Before)
	expectEqual(t, mango.Before.Margin, 639595)
}

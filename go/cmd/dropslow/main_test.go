package main

import (
	"errors"
	"strings"
	"testing"

	shelf "yogurtshelf"
)

// README.md quotes these lines.
const conclusion = `
Without rhubarb, 126 sales move to its neighbors and 19 are lost.
Without fig, 172 sales move to its neighbors and 98 are lost.
Without oat, 0 sales move to its neighbors and 437 are lost.
Another 19 shoppers who bought a neighbor now leave with nothing, and 0 who left with nothing now buy.
The number of packs sold changes by -573.
The margin changes by -194.32.
`

func expectEnding(t *testing.T, dropped []string, ending string) {
	t.Helper()
	var out strings.Builder
	if err := run(&out, dropped); err != nil {
		t.Fatal(err)
	}
	if !strings.HasSuffix(out.String(), ending) {
		t.Errorf("got:\n%s", out.String())
	}
}

func TestTheThreeSlowestAreDroppedByDefault(t *testing.T) {
	expectEnding(t, nil, conclusion)
}

// README.md explains these figures.
func TestDroppingPeachDisplacesItsNeighborsBuyers(t *testing.T) {
	expectEnding(t, []string{"peach"}, `
Without peach, 1436 sales move to its neighbors and 224 are lost.
Another 235 shoppers who bought a neighbor now leave with nothing, and 7 who left with nothing now buy.
The number of packs sold changes by -452.
The margin changes by -163.98.
`)
}

func TestDroppingFigAlone(t *testing.T) {
	comparison, err := shelf.Compare(sampleShelf(), "fig")
	if err != nil {
		t.Fatal(err)
	}
	got := [3]int64{comparison.Displaced, comparison.Gained, comparison.SoldChange}
	if want := [3]int64{9, 5, -67}; got != want {
		t.Errorf("got %v, want %v", got, want)
	}
}

// README.md quotes these figures.
func TestMissingTwoDaysOfDeliveries(t *testing.T) {
	sold := func(missedDays ...int64) (packs int64, comparison shelf.Comparison) {
		scenario := sampleShelf()
		scenario.MissedDays = missedDays
		comparison, err := shelf.Compare(scenario, "rhubarb", "fig")
		if err != nil {
			t.Fatal(err)
		}
		for _, product := range comparison.Before.Products {
			packs += product.Sold
		}
		return packs, comparison
	}
	usual, _ := sold()
	missed, comparison := sold(89, 90)
	got := [4]int64{usual, missed, comparison.SoldChange, comparison.MarginChange}
	if want := [4]int64{16032, 16009, -127, 11172}; got != want {
		t.Errorf("got %v, want %v", got, want)
	}
}

func TestAnUnknownYogurtPrintsNoTable(t *testing.T) {
	var out strings.Builder
	if err := run(&out, []string{"kiwi"}); !errors.Is(err, shelf.ErrUnknownProduct) || out.Len() > 0 {
		t.Errorf("got %v, and %q", err, out.String())
	}
}

package main

import (
	"errors"
	"testing"

	shelf "yogurtshelf"
)

// README.md quotes this margin.
const conclusion = `
Without rhubarb, 126 sales move to its neighbors and 19 are lost.
Without fig, 172 sales move to its neighbors and 98 are lost.
Without oat, 0 sales move to its neighbors and 437 are lost.
Another 19 shoppers who bought a neighbor now leave with nothing, and 0 who left with nothing now buy.
The number of packs sold changes by -573.
The margin changes by -194.32.
`

func TestTheThreeSlowestAreDroppedByDefault(t *testing.T) {
	expectEnding(t, "", conclusion)
}

// README.md quotes this margin.
func TestKeepingOatGains(t *testing.T) {
	expectEnding(t, "rhubarb fig", "\nThe margin changes by 107.21.\n")
}

// README.md quotes this margin.
func TestDroppingPeachDisplacesItsNeighborsBuyers(t *testing.T) {
	expectEnding(t, "peach", `
Without peach, 1436 sales move to its neighbors and 224 are lost.
Another 235 shoppers who bought a neighbor now leave with nothing, and 7 who left with nothing now buy.
The number of packs sold changes by -452.
The margin changes by -163.98.
`)
}

func TestAnUnknownYogurtPrintsNoTable(t *testing.T) {
	if err := failureOf(t, "kiwi"); !errors.Is(err, shelf.ErrUnknownProduct) {
		t.Errorf("got %v", err)
	}
}

package main

import (
	"errors"
	"fmt"
	"reflect"
	"strings"
	"testing"

	shelf "yogurtshelf"
)

// README.md quotes this margin.
func TestGreekTakesTheWidthOfRhubarbAndFig(t *testing.T) {
	expectEnding(t, "replan -day 92 rhubarb=0 fig=0 greek=560", `
Without rhubarb, 54 sales move to its neighbors and 9 are lost.
Without fig, 86 sales move to its neighbors and 48 are lost.
On day 92, rhubarb has a leftover of 2 that cost 1.40.
On day 92, fig has a leftover of 15 that cost 14.25.
Another 3 shoppers who bought a neighbor now leave with nothing, and 26 who left with nothing now buy.
The number of packs sold changes by -34.
The margin changes by 64.39.
`)
}

// README.md quotes this margin.
func TestAWeekOfRunDownLeavesNothingBehind(t *testing.T) {
	expectReplanLines(t, sampleShelf(), "-day 92 -rundown 7 rhubarb=0 fig=0 greek=560",
		"On day 92, rhubarb has a leftover of 0 that cost 0.00.",
		"On day 92, fig has a leftover of 0 that cost 0.00.",
		"The number of packs sold changes by -39.",
		"The margin changes by 77.99.")
}

// README.md quotes this margin.
func TestAStoppageJustBeforeADropFlattersIt(t *testing.T) {
	scenario := sampleShelf()
	scenario.MissedDays = []int64{91}
	expectReplanLines(t, scenario, "-day 92 rhubarb=0 fig=0 greek=560",
		"On day 92, fig has a leftover of 3 that cost 2.85.",
		"The margin changes by 70.00.")
}

// README.md quotes this margin.
func TestStrawberryTakesPeachsWidthFromTheFirstDay(t *testing.T) {
	expectReplanLines(t, sampleShelf(), "-day 1 peach=0 strawberry=560",
		"The number of packs sold changes by -135.",
		"The margin changes by -52.65.")
}

func TestAListedProductsBuyersArePrinted(t *testing.T) {
	// Every product on the sample shelf has a width, so this takes fig's away first.
	scenario := sampleShelf()
	productIn(&scenario, "fig").ShelfWidth = 0
	result := mustReplan(t, scenario, shelf.RangeChange{Day: 92,
		Widths: []shelf.NewWidth{{SKU: "rhubarb"}, {SKU: "fig", ShelfWidth: 160}}})
	fig := result.Listed[0]
	if fig.Taken == fig.New || fig.Taken+fig.New != rowIn(result.After, "fig").Sold {
		t.Fatalf("got %+v", fig)
	}
	expectReplanLines(t, scenario, "-day 92 rhubarb=0 fig=160",
		fmt.Sprintf("With fig, %d sales are taken from its neighbors and %d are new.", fig.Taken, fig.New))
}

func TestNumbersAreDecimal(t *testing.T) {
	got, err := parseChange(strings.Fields("-day 010 -rundown 011 fig=0160"))
	want := shelf.RangeChange{Day: 10, RunDownDays: 11, Widths: []shelf.NewWidth{{SKU: "fig", ShelfWidth: 160}}}
	if err != nil || !reflect.DeepEqual(got, want) {
		t.Errorf("got %+v, and %v", got, err)
	}
}

func TestABadCommandLinePrintsNoTable(t *testing.T) {
	for _, args := range []string{"-day", "-day soon", "-week 3", "-day 3 fig", "-day 3 fig=wide",
		"fig=0 -day 3", "-day 3 fig=0 -rundown=2"} {
		if err := failureOf(t, "replan "+args); !strings.HasSuffix(err.Error(), replanUsage) {
			t.Errorf("%s: got %v", args, err)
		}
	}
}

func TestARefusedChangePrintsNoTable(t *testing.T) {
	for _, args := range []string{"fig=0", "-day 183", "-day 3 greek=241"} {
		if err := failureOf(t, "replan "+args); !errors.Is(err, shelf.ErrOutOfRange) {
			t.Errorf("%s: got %v", args, err)
		}
	}
}

package main

import (
	"flag"
	"fmt"
	"io"
	"strconv"
	"strings"

	shelf "yogurtshelf"
)

const replanUsage = "usage: dropslow replan -day N [-rundown N] [SKU=WIDTH ...]"

func replan(out io.Writer, scenario shelf.Scenario, args []string) error {
	change, err := parseChange(args)
	if err != nil {
		return fmt.Errorf("%w\n%s", err, replanUsage)
	}
	result, err := shelf.Replan(scenario, change)
	if err != nil {
		return err
	}

	var lines []string
	for _, leftover := range result.Leftovers {
		lines = append(lines, fmt.Sprintf("On day %d, %s has a leftover of %d that cost %s.",
			change.Day, leftover.SKU, leftover.Packs, money(leftover.Cost)))
	}
	for _, product := range result.Listed {
		lines = append(lines, fmt.Sprintf("With %s, %d sales are taken from its neighbors and %d are new.",
			product.SKU, product.Taken, product.New))
	}
	return printComparison(out, result.Comparison, lines)
}

// parseChange only reads the numbers. The library says whether they make sense.
func parseChange(args []string) (shelf.RangeChange, error) {
	var change shelf.RangeChange
	flags := flag.NewFlagSet("replan", flag.ContinueOnError)
	flags.SetOutput(io.Discard)
	flags.Func("day", "", decimal(&change.Day))
	flags.Func("rundown", "", decimal(&change.RunDownDays))
	if err := flags.Parse(args); err != nil {
		return change, err
	}

	for _, arg := range flags.Args() {
		sku, digits, _ := strings.Cut(arg, "=")
		width, err := strconv.ParseInt(digits, 10, 64)
		if err != nil || strings.HasPrefix(sku, "-") {
			return change, fmt.Errorf("%q isn't SKU=WIDTH", arg)
		}
		change.Widths = append(change.Widths, shelf.NewWidth{SKU: sku, ShelfWidth: width})
	}
	return change, nil
}

// decimal reads a flag's number. flag.Int64 would take day 010 for day 8.
func decimal(number *int64) func(string) error {
	return func(digits string) (err error) {
		*number, err = strconv.ParseInt(digits, 10, 64)
		return err
	}
}

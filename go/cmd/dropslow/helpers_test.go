package main

import (
	"reflect"
	"slices"
	"strings"
	"testing"

	shelf "yogurtshelf"
)

func expectEqual[T any](t *testing.T, got, want T) {
	t.Helper()
	if !reflect.DeepEqual(got, want) {
		t.Errorf("got %+v, want %+v", got, want)
	}
}

func expectSuccess(t *testing.T, err error) {
	t.Helper()
	if err != nil {
		t.Fatal(err)
	}
}

// Running the command.

func expectEnding(t *testing.T, args, ending string) {
	t.Helper()
	var out strings.Builder
	expectSuccess(t, run(&out, strings.Fields(args)))
	if !strings.HasSuffix(out.String(), ending) {
		t.Errorf("got:\n%s", out.String())
	}
}

// expectReplanLines runs the replan command on that scenario, in place of the sample shelf.
func expectReplanLines(t *testing.T, scenario shelf.Scenario, args string, lines ...string) {
	t.Helper()
	var out strings.Builder
	expectSuccess(t, replan(&out, scenario, strings.Fields(args)))
	for _, line := range lines {
		if !strings.Contains(out.String(), "\n"+line+"\n") {
			t.Errorf("%q isn't in:\n%s", line, out.String())
		}
	}
}

// failureOf returns the error of a command that has to fail, and print nothing.
func failureOf(t *testing.T, args string) error {
	t.Helper()
	var out strings.Builder
	err := run(&out, strings.Fields(args))
	if err == nil || out.Len() > 0 {
		t.Fatalf("%s: got %v, and %q", args, err, out.String())
	}
	return err
}

// Calling the library.

func mustSimulate(t *testing.T, scenario shelf.Scenario) shelf.Report {
	t.Helper()
	report, err := shelf.Simulate(scenario)
	expectSuccess(t, err)
	return report
}

func mustCompare(t *testing.T, scenario shelf.Scenario, dropped ...string) shelf.Comparison {
	t.Helper()
	comparison, err := shelf.Compare(scenario, dropped...)
	expectSuccess(t, err)
	return comparison
}

func mustReplan(t *testing.T, scenario shelf.Scenario, change shelf.RangeChange) shelf.ReplanResult {
	t.Helper()
	result, err := shelf.Replan(scenario, change)
	expectSuccess(t, err)
	return result
}

func packsSold(report shelf.Report) (packs int64) {
	for _, product := range report.Products {
		packs += product.Sold
	}
	return packs
}

// Finding things by name. Each panics if the name isn't there.

func productIn(scenario *shelf.Scenario, sku string) *shelf.Product {
	at := slices.IndexFunc(scenario.Products, func(p shelf.Product) bool { return p.SKU == sku })
	return &scenario.Products[at]
}

func segmentIn(scenario *shelf.Scenario, name string) *shelf.Segment {
	at := slices.IndexFunc(scenario.Segments, func(s shelf.Segment) bool { return s.Name == name })
	return &scenario.Segments[at]
}

func rowIn(report shelf.Report, sku string) shelf.ProductReport {
	at := slices.IndexFunc(report.Products, func(p shelf.ProductReport) bool { return p.SKU == sku })
	return report.Products[at]
}

// Varying the sample shelf.

// plainLasting is the sample shelf, with that life for plain and cooks who take any date.
func plainLasting(lifeDays int64) shelf.Scenario {
	scenario := sampleShelf()
	productIn(&scenario, "plain").LifeDays = lifeDays
	segmentIn(&scenario, "cooks").MinDaysLeft = 0
	return scenario
}

// addCandidate adds a product with no width, as the lunchers' last choice.
func addCandidate(scenario *shelf.Scenario, sku string, acceptPercent int64) {
	scenario.Products = append(scenario.Products, yogurt(sku, 119, 70, 0, 12, 2, 14, []int64{5}))
	lunchers := segmentIn(scenario, "lunchers")
	lunchers.Substitutes = append(lunchers.Substitutes, shelf.Substitute{SKU: sku, AcceptPercent: acceptPercent})
}

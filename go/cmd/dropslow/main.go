// Dropslow shows what happens when yogurts are dropped from a sample shelf. Name them as arguments,
// or it drops the three slowest. To change the shelf's widths on a given day instead, run
//
//	dropslow replan -day N [-rundown N] [SKU=WIDTH ...]
package main

import (
	"fmt"
	"io"
	"os"
	"text/tabwriter"

	shelf "yogurtshelf"
)

func main() {
	if err := run(os.Stdout, os.Args[1:]); err != nil {
		fmt.Fprintln(os.Stderr, "dropslow:", err)
		os.Exit(1)
	}
}

func run(out io.Writer, args []string) error {
	if len(args) > 0 && args[0] == "replan" {
		return replan(out, sampleShelf(), args[1:])
	}
	dropped := args
	if len(dropped) == 0 {
		dropped = []string{"rhubarb", "fig", "oat"}
	}
	comparison, err := shelf.Compare(sampleShelf(), dropped...)
	if err != nil {
		return err
	}
	return printComparison(out, comparison, nil)
}

// printComparison prints the tables and the conclusion. The extra lines follow the dropped products'.
func printComparison(out io.Writer, comparison shelf.Comparison, extraLines []string) error {
	before, after := comparison.Before, comparison.After

	table := tabwriter.NewWriter(out, 0, 0, 2, ' ', tabwriter.AlignRight)
	fmt.Fprintln(table, "product\tsold\tafter\twaste\tafter\tmargin\tafter\t")
	for i, b := range before.Products {
		a := after.Products[i]
		fmt.Fprintf(table, "%s\t%d\t%d\t%s\t%s\t%s\t%s\t\n", b.SKU, b.Sold, a.Sold,
			money(b.WasteCost), money(a.WasteCost), money(b.Margin), money(a.Margin))
	}
	fmt.Fprintf(table, "total\t\t\t%s\t%s\t%s\t%s\t\n",
		money(before.WasteCost), money(after.WasteCost), money(before.Margin), money(after.Margin))

	fmt.Fprintln(table, "\nsegment\tbought\tnow buy\tshoppers\t")
	for _, move := range comparison.Moves {
		fmt.Fprintf(table, "%s\t%s\t%s\t%d\t\n",
			move.Segment, purchase(move.Before), purchase(move.After), move.Shoppers)
	}

	fmt.Fprintln(table)
	for _, product := range comparison.Dropped {
		fmt.Fprintf(table, "Without %s, %d sales move to its neighbors and %d are lost.\n",
			product.SKU, product.Moved, product.Lost)
	}
	for _, line := range extraLines {
		fmt.Fprintln(table, line)
	}
	fmt.Fprintf(table,
		"Another %d shoppers who bought a neighbor now leave with nothing, and %d who left with nothing now buy.\n",
		comparison.Displaced, comparison.Gained)
	fmt.Fprintf(table, "The number of packs sold changes by %d.\n", comparison.SoldChange)
	fmt.Fprintf(table, "The margin changes by %s.\n", money(comparison.MarginChange))
	return table.Flush()
}

func money(cents int64) string { return fmt.Sprintf("%.2f", float64(cents)/100) }

func purchase(sku string) string {
	if sku == shelf.Nothing {
		return "(nothing)"
	}
	return sku
}

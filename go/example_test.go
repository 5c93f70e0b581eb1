package yogurtshelf_test

import (
	"fmt"
	"log"

	shelf "yogurtshelf"
)

// README.md's program makes the same comparison.
func ExampleCompare() {
	plain := shelf.Product{
		SKU: "plain", Price: 89, Cost: 55, ShelfWidth: 320, PackWidth: 80, PacksPerFacing: 8,
		CaseSize: 12, DeliveryDays: 1, LifeDays: 14, RecentSales: []int64{18, 22, 20},
	}
	fig := plain
	fig.SKU, fig.Price, fig.Cost, fig.RecentSales = "fig", 149, 95, []int64{2, 1, 3}

	comparison, err := shelf.Compare(shelf.Scenario{
		Products: []shelf.Product{plain, fig},
		Segments: []shelf.Segment{
			{Name: "cooks", Share: 9, Favorite: "plain"},
			{Name: "gourmets", Share: 1, Favorite: "fig", ReachPercent: 60, MinDaysLeft: 3,
				Substitutes: []shelf.Substitute{{SKU: "plain", AcceptPercent: 70}}},
		},
		ShoppersPerDay: []int64{20, 20, 20, 20, 25, 30, 15},
		ForecastDays:   14,
		SafetyDays:     1,
		Seed:           1,
	}, "fig")
	if err != nil {
		log.Fatal(err)
	}
	fmt.Printf("%+v\n", comparison.Dropped)
	// Output: [{SKU:fig Moved:7 Lost:6}]
}

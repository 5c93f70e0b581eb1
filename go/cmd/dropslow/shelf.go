package main

import shelf "yogurtshelf"

// sampleShelf is half a year at an invented store. A real tool would read the products and their
// recent sales from its database. Money is in cents, and widths are in millimeters.
func sampleShelf() shelf.Scenario {
	scenario := shelf.Scenario{
		Products: []shelf.Product{
			yogurt("plain", 89, 55, 480, 12, 1, 18, []int64{31, 28, 35, 33, 41, 47, 22}),
			yogurt("strawberry", 99, 60, 400, 12, 1, 16, []int64{24, 22, 27, 25, 33, 36, 17}),
			yogurt("greek", 139, 85, 240, 8, 2, 18, []int64{14, 15, 13, 17, 19, 22, 10}),
			yogurt("peach", 99, 60, 160, 12, 2, 14, []int64{7, 8, 6, 9, 10, 11, 5}),
			yogurt("rhubarb", 109, 70, 160, 12, 3, 9, []int64{1, 0, 2, 1, 1, 2, 0}),
			yogurt("fig", 149, 95, 160, 12, 3, 10, []int64{1, 2, 0, 1, 2, 2, 1}),
			yogurt("oat", 169, 100, 80, 6, 3, 14, []int64{2, 1, 2, 2, 3, 3, 1}),
		},
		Segments: []shelf.Segment{
			{Name: "cooks", Share: 36, Favorite: "plain", ReachPercent: 25, MinDaysLeft: 1,
				Substitutes: []shelf.Substitute{{SKU: "greek", AcceptPercent: 70}}},
			{Name: "families", Share: 30, Favorite: "strawberry", ReachPercent: 40, MinDaysLeft: 3,
				Substitutes: []shelf.Substitute{{SKU: "peach", AcceptPercent: 85}, {SKU: "rhubarb", AcceptPercent: 20}}},
			{Name: "athletes", Share: 18, Favorite: "greek", ReachPercent: 30, MinDaysLeft: 2,
				Substitutes: []shelf.Substitute{{SKU: "plain", AcceptPercent: 50}}},
			{Name: "lunchers", Share: 10, Favorite: "peach", ReachPercent: 10,
				Substitutes: []shelf.Substitute{{SKU: "strawberry", AcceptPercent: 90}}},
			{Name: "gardeners", Share: 1, Favorite: "rhubarb", ReachPercent: 50, MinDaysLeft: 2,
				Substitutes: []shelf.Substitute{{SKU: "strawberry", AcceptPercent: 80}, {SKU: "peach", AcceptPercent: 50}}},
			{Name: "gourmets", Share: 2, Favorite: "fig", ReachPercent: 60, MinDaysLeft: 3,
				Substitutes: []shelf.Substitute{{SKU: "rhubarb", AcceptPercent: 40}, {SKU: "greek", AcceptPercent: 60}}},
			{Name: "vegans", Share: 3, Favorite: "oat", ReachPercent: 30, MinDaysLeft: 1},
		},
		ForecastDays: 14,
		SafetyDays:   2,
		Seed:         1,
	}
	for range 26 {
		scenario.ShoppersPerDay = append(scenario.ShoppersPerDay, 80, 75, 85, 90, 110, 125, 55)
	}
	return scenario
}

func yogurt(sku string, price, cost, width, caseSize, delivery, life int64, sales []int64) shelf.Product {
	return shelf.Product{
		SKU: sku, Price: price, Cost: cost, ShelfWidth: width, PackWidth: 80, PacksPerFacing: 8,
		CaseSize: caseSize, DeliveryDays: delivery, LifeDays: life, RecentSales: sales,
	}
}

// What a drop does to the whole shelf, on one that's small enough to work out by hand.

import /src/report { Comparison, DroppedProduct, Move }
import /src/samples { fans_of, yogurt }
import /src/scenario { Product, Scenario }
import /yogurtshelf { compare }

// Fig and its substitutes, with four packs of each on the shelf. Everyone wants fig.
fn small_shelf(shoppers_per_day: [Int], seed: Int, substitutes: [Text] = ["plain"]) -> Scenario {
  Scenario {
    products: (["fig"] + substitutes).map(sku => Product {
      ..yogurt(sku),
      shelf_width: 80,
      packs_per_facing: 4,
      case_size: 4,
      delivery_days: 1,
    }),
    segments: [fans_of("fig", substitutes)],
    shoppers_per_day,
    forecast_days: 7,
    safety_days: 1,
    seed,
  }
}

data Figures { displaced: Int, gained: Int, sold_change: Int }

fn figures(comparison: Comparison) -> Figures {
  Figures {
    displaced: comparison.displaced,
    gained: comparison.gained,
    sold_change: comparison.sold_change,
  }
}

test "a neighbor's buyers are displaced, but not those who go without on both shelves" (seed: Int) {
  comparison = compare(small_shelf([each(8, 10)], seed), ["fig"])
  expect comparison.dropped == [DroppedProduct { sku: "fig", moved: 4, lost: 0 }]
  expect figures(comparison) == Figures { displaced: 4, gained: 0, sold_change: -4 }
}

test "nobody is displaced while the neighbor has enough" (seed: Int) {
  comparison = compare(small_shelf([3], seed), ["fig"])
  expect comparison.dropped == [DroppedProduct { sku: "fig", moved: 3, lost: 0 }]
  expect figures(comparison) == Figures { displaced: 0, gained: 0, sold_change: 0 }
}

test "the buyers of a neighbor that's dropped too are lost, and not displaced" (seed: Int) {
  comparison = compare(small_shelf([8], seed), ["fig", "plain"])
  expect comparison.dropped == [
    DroppedProduct { sku: "fig", moved: 0, lost: 4 },
    DroppedProduct { sku: "plain", moved: 0, lost: 4 },
  ]
  expect figures(comparison) == Figures { displaced: 0, gained: 0, sold_change: -8 }
}

test "with nothing dropped, all three figures are 0" (seed: Int) {
  comparison = compare(small_shelf([8], seed), [])
  expect figures(comparison) == Figures { displaced: 0, gained: 0, sold_change: 0 }
}

test "a neighbor's buyer who now buys something else isn't displaced" (seed: Int) {
  comparison = compare(small_shelf([10], seed, ["plain", "greek"]), ["fig"])
  expect comparison.dropped == [DroppedProduct { sku: "fig", moved: 4, lost: 0 }]
  expect comparison.moves == [
    Move { segment: "fig fans", before: "fig", after: "plain", shoppers: 4 },
    Move { segment: "fig fans", before: "plain", after: "greek", shoppers: 4 },
    Move { segment: "fig fans", before: "greek", after: none, shoppers: 2 },
  ]
  expect figures(comparison) == Figures { displaced: 2, gained: 0, sold_change: -2 }
}

test "a busier neighbor orders more, and gains shoppers who went without" (seed: Int) {
  var scenario = small_shelf([4, 10], seed)
  scenario.products[1].packs_per_facing = 12
  scenario.products[1].recent_sales = []
  comparison = compare(scenario, ["fig"])
  expect comparison.dropped == [DroppedProduct { sku: "fig", moved: 8, lost: 0 }]
  expect figures(comparison) == Figures { displaced: 0, gained: 2, sold_change: 2 }
}

// What a drop does to the whole shelf, on one that's small enough to work out by hand.

import /src/report { Comparison, DroppedProduct, Move }
import /src/samples { fig_and_plain, small_shelf, small_yogurt }
import /yogurtshelf { compare }

data Figures { displaced: Int, gained: Int, sold_change: Int }

fn figures(comparison: Comparison) -> Figures {
  Figures {
    displaced: comparison.displaced,
    gained: comparison.gained,
    sold_change: comparison.sold_change,
  }
}

test "a neighbor's buyers are displaced, but not those who go without on both shelves" (seed: Int) {
  comparison = compare(fig_and_plain(seed, shoppers_per_day: [each(8, 10)]), ["fig"])
  expect comparison.dropped == [DroppedProduct { sku: "fig", moved: 4, lost: 0 }]
  expect figures(comparison) == Figures { displaced: 4, gained: 0, sold_change: -4 }
}

test "nobody is displaced while the neighbor has enough" (seed: Int) {
  comparison = compare(fig_and_plain(seed, shoppers_per_day: [3]), ["fig"])
  expect comparison.dropped == [DroppedProduct { sku: "fig", moved: 3, lost: 0 }]
  expect figures(comparison) == Figures { displaced: 0, gained: 0, sold_change: 0 }
}

test "the buyers of a neighbor that's dropped too are lost, and not displaced" (seed: Int) {
  comparison = compare(fig_and_plain(seed, shoppers_per_day: [8]), ["fig", "plain"])
  expect comparison.dropped == [
    DroppedProduct { sku: "fig", moved: 0, lost: 4 },
    DroppedProduct { sku: "plain", moved: 0, lost: 4 },
  ]
  expect figures(comparison) == Figures { displaced: 0, gained: 0, sold_change: -8 }
}

test "with nothing dropped, all three figures are 0" (seed: Int) {
  comparison = compare(fig_and_plain(seed, shoppers_per_day: [8]), [])
  expect figures(comparison) == Figures { displaced: 0, gained: 0, sold_change: 0 }
}

test "a neighbor's buyer who now buys something else isn't displaced" (seed: Int) {
  products = [small_yogurt("fig"), small_yogurt("plain"), small_yogurt("greek")]
  comparison = compare(small_shelf(products, seed, shoppers_per_day: [10]), ["fig"])
  expect comparison.dropped == [DroppedProduct { sku: "fig", moved: 4, lost: 0 }]
  expect comparison.moves == [
    Move { segment: "fig fans", before: "fig", after: "plain", shoppers: 4 },
    Move { segment: "fig fans", before: "plain", after: "greek", shoppers: 4 },
    Move { segment: "fig fans", before: "greek", after: none, shoppers: 2 },
  ]
  expect figures(comparison) == Figures { displaced: 2, gained: 0, sold_change: -2 }
}

test "a busier neighbor orders more, and gains shoppers who went without" (seed: Int) {
  var scenario = fig_and_plain(seed, shoppers_per_day: [4, 10])
  scenario.products[1].packs_per_facing = 12
  scenario.products[1].recent_sales = []
  comparison = compare(scenario, ["fig"])
  expect comparison.dropped == [DroppedProduct { sku: "fig", moved: 8, lost: 0 }]
  expect figures(comparison) == Figures { displaced: 0, gained: 2, sold_change: 2 }
}

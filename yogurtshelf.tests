import ./src/report { DroppedProduct, Move, Switch }
import ./src/samples { fans_of, quiet_week, small_shelf, small_yogurt, yogurt }
import ./src/scenario { Product }

fn fig_fans(bought: Text?, shoppers: Int) -> Switch {
  Switch { segment: "fig fans", wanted: "fig", bought, shoppers }
}

test "shoppers who find their favorite buy it" {
  report = simulate(quiet_week())
  expect report.switches == [fig_fans("fig", 28)]
  expect report.products.map(product => product.sold) == [0, 28, 0]
  expect (report.margin, report.waste_cost) == (28 * 40, 0)
}

test "when it runs out they switch, and then leave, though there's lime on the shelf" {
  report = simulate(Scenario { ..quiet_week(), shoppers_per_day: [50] })
  expect report.switches == [fig_fans("plain", 18), fig_fans("fig", 18), fig_fans(none, 14)]
  expect report.products[2].in_stock == 18
}

test "they take the better substitute first" {
  segments = [fans_of("fig", ["lime", "plain"])]
  report = simulate(Scenario { ..quiet_week(), segments, shoppers_per_day: [40] })
  expect report.switches == [fig_fans("plain", 4), fig_fans("fig", 18), fig_fans("lime", 18)]
}

test "a short date sends a choosy shopper to a substitute" {
  var scenario = quiet_week()
  scenario.products[1].life_days = 3
  scenario.segments[0].min_days_left = 2
  scenario.shoppers_per_day = [4, 4]
  expect simulate(scenario).switches == [fig_fans("plain", 4), fig_fans("fig", 4)]
}

test "shoppers who reach behind leave old packs to spoil" {
  var scenario = Scenario { ..quiet_week(), shoppers_per_day: List.filled(60, 4) }
  scenario.products[1].life_days = 5
  expect simulate(scenario).products[1].discarded == 0
  scenario.segments[0].reach_percent = 100
  expect simulate(scenario).products[1].discarded > 0
}

test "a run of no days receives and sells nothing" {
  report = simulate(Scenario { ..quiet_week(), shoppers_per_day: [] })
  expect report.switches == [] and report.margin == 0
  expect report.products.all(product => product.received == 0 and product.days == [])
}

test "a total too large to count is refused, though each product's fits" {
  var scenario = Scenario { ..quiet_week(), shoppers_per_day: [0] }
  for edit product in scenario.products {
    product.cost = 2_000_000_000
    product.recent_sales = [1_000_000_000]
    product.life_days = 1
  }

  expect simulate(scenario) fails Problem {
    reason: :too_large,
    message: "the total margin doesn't fit in 64 bits",
  }
}

test "totals that only just fit are reported" {
  most = 2_147_483_647
  var scenario = Scenario { ..quiet_week(), shoppers_per_day: [0] }
  scenario.products[0] = Product {
    ..yogurt("plain"),
    cost: most,
    case_size: 1,
    life_days: 1,
    recent_sales: [most],
  }

  // It opens with two days' sales and a front row of two, which all go to waste.
  comparison = compare(scenario, ["plain"])
  waste = (2 * most + 2) * most
  expect (comparison.before.waste_cost, comparison.before.margin) == (waste, -waste)
  expect comparison.margin_change == waste

  scenario.products[0].shelf_width += 80 * 3
  expect simulate(scenario) fails Problem { reason: :too_large, .. }
}

test "dropping a product moves its sales to a substitute" {
  comparison = compare(quiet_week(), ["fig"])
  expect comparison.dropped == [DroppedProduct { sku: "fig", moved: 28, lost: 0 }]
  expect comparison.moves
    == [Move { segment: "fig fans", before: "fig", after: "plain", shoppers: 28 }]
  expect comparison.margin_change == 0
}

test "dropping the substitute too loses them" {
  comparison = compare(quiet_week(), ["fig", "plain"])
  expect comparison.dropped == [
    DroppedProduct { sku: "fig", moved: 0, lost: 28 },
    DroppedProduct { sku: "plain", moved: 0, lost: 0 },
  ]
  expect comparison.moves
    == [Move { segment: "fig fans", before: "fig", after: none, shoppers: 28 }]
  expect comparison.margin_change == -28 * 40
}

test "dropping a product that nobody buys saves its waste" {
  comparison = compare(Scenario { ..quiet_week(), shoppers_per_day: List.filled(10, 4) }, ["lime"])
  expect comparison.moves == []
  expect comparison.margin_change == 18 * 60
}

test "a neighbor that sells out sooner loses its own regulars" {
  segments = [fans_of("plain"), fans_of("fig", ["plain"])]
  comparison = compare(Scenario { ..quiet_week(), segments, shoppers_per_day: [30] }, ["fig"])
  expect comparison.moves.any(move => move.segment == "plain fans" and move.after is none)
}

test "each dropped product has to exist, and be named once" {
  expect compare(quiet_week(), ["kiwi"]) fails Problem { reason: :unknown_product, .. }
  expect compare(quiet_week(), ["fig", "fig"]) fails Problem { reason: :duplicate, .. }
}

test "SKUs are compared exactly" (seed: Int) {
  scenario = small_shelf([small_yogurt("fig"), small_yogurt("Fig")], seed)
  comparison = compare(scenario, ["fig"])
  expect comparison.dropped == [DroppedProduct { sku: "fig", moved: 24, lost: 0 }]
  expect comparison.moves
    == [Move { segment: "fig fans", before: "fig", after: "Fig", shoppers: 24 }]
  expect compare(scenario, ["FIG"]) fails Problem { reason: :unknown_product, .. }
}

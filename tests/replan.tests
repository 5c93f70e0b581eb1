// Changes of range, on a shelf that's small enough to work out by hand.

import /src/numbers { max_input }
import /src/problem { Problem }
import /src/report { DroppedProduct, Leftover, ListedProduct }
import /src/samples {
  cases_ordered, change_on, discarded, fans_of, fig_and_plain, received, small_shelf, small_yogurt,
  sold,
}
import /src/scenario { Product, RangeChange, Scenario }
import /yogurtshelf { compare, replan }

// Six shoppers a day want greek, which isn't stocked, and will take plain. Nobody buys fig.
fn with_greek(days: Size, seed: Int) -> Scenario {
  var scenario = fig_and_plain(seed, shoppers_per_day: List.filled(days, 6))
  scenario.products.push(Product {
    ..small_yogurt("greek"),
    shelf_width: 0,
    packs_per_facing: 8,
    delivery_days: 2,
  })

  scenario.segments = [fans_of("greek", ["plain"])]
  scenario
}

test "a dropped product sells until the change, and its leftover goes to waste" (seed: Int) {
  result = replan(fig_and_plain(seed), change_on(3, [("fig", 0)]))
  fig = result.comparison.after.products[0]
  expect received(fig) == [12, 4, 0, 0, 0, 0]
  expect sold(fig) == [4, 4, 0, 0, 0, 0]
  expect discarded(fig) == [0, 0, 0, 0, 4, 4]
  expect result.comparison.dropped == [DroppedProduct { sku: "fig", moved: 16, lost: 0 }]
  expect result.leftovers == [Leftover { sku: "fig", packs: 8, cost: 480 }]
  expect result.comparison.margin_change == 240
}

test "a leftover that's still in date at the end isn't charged" (seed: Int) {
  result = replan(fig_and_plain(seed), change_on(6, [("fig", 0)]))
  fig = result.comparison.after.products[0]
  expect result.leftovers == [Leftover { sku: "fig", packs: 8, cost: 480 }]
  expect (fig.discarded, fig.in_stock) == (0, 8)
  expect result.comparison.dropped == [DroppedProduct { sku: "fig", moved: 4, lost: 0 }]
  expect result.comparison.margin_change == 0
}

test "a run-down day leaves less behind" (seed: Int) {
  result = replan(fig_and_plain(seed), change_on(3, [("fig", 0)], 1))
  expect received(result.comparison.after.products[0]) == [12, 0, 0, 0, 0, 0]
  expect result.comparison.dropped == [DroppedProduct { sku: "fig", moved: 16, lost: 0 }]
  expect result.leftovers == [Leftover { sku: "fig", packs: 4, cost: 240 }]
  expect result.comparison.margin_change == 480
}

test "a run-down that reaches day 1 stops the opening order too" (seed: Int) {
  result = replan(fig_and_plain(seed), change_on(3, [("fig", 0)], each(2, 50, max_input)))
  expect result.comparison.after.products[0].cases_ordered == 0
  expect result.comparison.dropped == [DroppedProduct { sku: "fig", moved: 24, lost: 0 }]
  expect result.leftovers == [Leftover { sku: "fig", packs: 0, cost: 0 }]
  expect result.comparison.margin_change == 720
}

test "a drop displaces a neighbor's buyers while its width stays empty" (seed: Int) {
  result = replan(fig_and_plain(seed, shoppers_per_day: [8, 8, 8, 8]), change_on(3, [("fig", 0)]))
  comparison = result.comparison
  expect (comparison.dropped[0].moved, result.leftovers[0].packs) == (8, 8)
  expect (comparison.displaced, comparison.sold_change, comparison.margin_change) == (8, -8, -320)
}

test "none are displaced if the neighbor gets that width" (seed: Int) {
  change = change_on(3, [("fig", 0), ("plain", 160)])
  comparison = replan(fig_and_plain(seed, shoppers_per_day: [8, 8, 8, 8]), change).comparison
  expect sold(comparison.after.products[1]) == [4, 4, 8, 8]
  expect (comparison.displaced, comparison.sold_change, comparison.margin_change) == (0, 0, 0)
}

test "a narrower shelf puts the fresher packs out of reach" (seed: Int) {
  fig = Product { ..small_yogurt("fig"), shelf_width: 160, life_days: 3, recent_sales: [2] }
  var scenario = small_shelf([fig], seed, shoppers_per_day: [4, 0, 2])
  scenario.segments[0].reach_percent = 100
  comparison = replan(scenario, change_on(3, [("fig", 80)])).comparison
  before = comparison.before.products[0]
  after = comparison.after.products[0]
  for row in [before, after] { expect received(row) == [8, 4, 0] and sold(row) == [4, 0, 2] }
  expect (discarded(before)[2], discarded(after)[2]) == (4, 2)
  expect comparison.moves == [] and comparison.margin_change == 120
}

test "a listed product is ordered in time for the change day" (seed: Int) {
  result = replan(with_greek(10, seed), change_on(9, [("fig", 0), ("greek", 80)]))
  greek = result.comparison.after.products[2]
  expect cases_ordered(greek)[..7] == [0, 0, 0, 0, 0, 0, 4]
  expect sold(greek) == [0, 0, 0, 0, 0, 0, 0, 0, 6, 6]
  expect result.listed == [ListedProduct { sku: "greek", taken: 8, new: 4 }]
  expect result.comparison.sold_change == 4
}

test "it arrives late if the change comes too soon" (seed: Int) {
  result = replan(with_greek(4, seed), change_on(2, [("fig", 0), ("greek", 80)]))
  greek = result.comparison.after.products[2]
  expect greek.days.find_where(day => day.cases_ordered > 0) == 0
  expect greek.days.find_where(day => day.sold > 0) == 2
}

test "its days of waiting count in its forecast" (seed: Int) {
  slow_to_come = Product { ..small_yogurt("mango"), shelf_width: 0, delivery_days: 3 }
  scenario = small_shelf([small_yogurt("fig"), slow_to_come], seed)
  result = replan(scenario, change_on(2, [("fig", 0), ("mango", 80)]))
  mango = result.comparison.after.products[1]
  expect cases_ordered(mango) == [5, 0, 0, 0, 0, 2]
  expect received(mango) == [0, 0, 0, 20, 0, 0] and sold(mango) == [0, 0, 0, 4, 4, 4]
  expect result.listed == [ListedProduct { sku: "mango", taken: 12, new: 0 }]
}

test "the lists are in the order given, without a product that never has a width" {
  var scenario = with_greek(4, 1)
  for sku in ["oat", "lime"] {
    scenario.products.push(Product { ..small_yogurt(sku), shelf_width: 0 })
  }

  widths = [("lime", 80), ("plain", 0), ("oat", 0), ("greek", 80), ("fig", 0)]
  result = replan(scenario, change_on(3, widths))
  expect result.comparison.dropped.map(product => product.sku) == ["plain", "fig"]
  expect result.leftovers.map(product => product.sku) == ["plain", "fig"]
  expect result.listed.map(product => product.sku) == ["lime", "greek"]
}

test "a product with no width is among a comparison's dropped, but not a replan's" (seed: Int) {
  mango = Product { ..small_yogurt("mango"), shelf_width: 0 }
  scenario = small_shelf([small_yogurt("fig"), small_yogurt("plain"), mango], seed)

  comparison = compare(scenario, ["mango"])
  expect comparison.dropped == [DroppedProduct { sku: "mango", moved: 0, lost: 0 }]
  expect comparison.before == comparison.after

  result = replan(scenario, change_on(1, [("mango", 0)]))
  expect result.comparison.dropped == [] and result.leftovers == []
  expect result.comparison.before == result.comparison.after
}

test "with no new widths, nothing changes" (seed: Int) {
  result = replan(fig_and_plain(seed), change_on(each(1..7), []))
  expect result.comparison.before == result.comparison.after and result.comparison.moves == []
  expect result.comparison.dropped == [] and result.leftovers == [] and result.listed == []
}

test "a change that can't be made is refused" (seed: Int) {
  scenario = fig_and_plain(seed)
  out_of_range = [
    change_on(0, []),
    change_on(7, []),
    change_on(3, [], -1),
    change_on(3, [("fig", -1)]),
    change_on(3, [("fig", 79)]),
    change_on(3, [("fig", 0), ("plain", 161)]),
  ]

  for change in out_of_range {
    expect replan(scenario, change) fails Problem { reason: :out_of_range, .. }
  }

  expect replan(scenario, change_on(3, [("kiwi", 0)])) fails Problem {
    reason: :unknown_product,
    ..,
  }

  expect replan(scenario, change_on(3, [("fig", 0), ("fig", 0)])) fails Problem {
    reason: :duplicate,
    ..,
  }
}

fn refusal(scenario: Scenario, change: RangeChange) -> Text? {
  _ = replan(scenario, change) catch problem { return problem.message }
  none
}

test "a replan with several faults is refused for one at a time" (seed: Int) {
  var scenario = Scenario { ..fig_and_plain(seed), forecast_days: 0 }
  var change = change_on(0, [("fig", 79), ("plain", 500), ("kiwi", 0)], -1)
  expect refusal(scenario, change)
    == "the forecast's number of days is 0, but has to be from 1 to 2147483647"

  scenario.forecast_days = 7
  expect refusal(scenario, change) == "the change day is 0, but has to be from 1 to 6"

  change.day = 3
  expect refusal(scenario, change)
    == "the number of run-down days is -1, but has to be from 0 to 2147483647"

  change.run_down_days = 0
  expect refusal(scenario, change) == "the new widths: there's no product \"kiwi\""

  change.widths.retain(given => given.sku != "kiwi")
  expect refusal(scenario, change)
    == "the change to product \"fig\": a pack 80 wide doesn't fit in a shelf width of 79"

  change.widths.retain(given => given.sku != "fig")
  expect refusal(scenario, change)
    == "the changed shelf's widths add up to 580, but the scenario only has 160"
}

test "a run of no days has no day to change on" {
  scenario = fig_and_plain(seed: 1, shoppers_per_day: [])
  expect replan(scenario, change_on(each(0, 1), [])) fails Problem { reason: :out_of_range, .. }
}

test "a leftover too costly to count is refused, though it never becomes waste" {
  // Fig opens with four days' sales: one for its delivery day, and three as a buffer.
  var scenario = Scenario { ..fig_and_plain(seed: 1, shoppers_per_day: [0, 0]), safety_days: 3 }
  scenario.products[0].cost = max_input
  scenario.products[0].recent_sales = [max_input]
  expect replan(scenario, change_on(2, [("fig", 0)])) fails Problem {
    reason: :too_large,
    message: "the cost of the leftover of \"fig\" doesn't fit in 64 bits",
  }
}

// Days with no deliveries, on a shelf that's small enough to work out by hand.

import /src/problem { Problem, Reason }
import /src/report { DroppedProduct, Leftover, Switch }
import /src/samples {
  cases_ordered, change_on, discarded, fig_alone, fig_and_plain, received, small_shelf,
  small_yogurt, sold,
}
import /src/scenario { Product, Scenario }
import /yogurtshelf { compare, replan, simulate }

test "with no missed days, a case comes each morning" (seed: Int) {
  fig = simulate(fig_alone(seed)).products[0]
  expect received(fig) == [12, 4, 4, 4, 4, 4] and sold(fig) == [4, 4, 4, 4, 4, 4]
}

test "a missed day's cases come with the next day's" (seed: Int) {
  fig = simulate(fig_alone(seed, missed_days: [3])).products[0]
  expect received(fig) == [12, 4, 0, 8, 4, 4] and sold(fig) == [4, 4, 4, 4, 4, 4]
  expect fig.margin == 960
}

test "later orders aren't pushed back" (seed: Int) {
  var scenario = fig_alone(seed, missed_days: [3])
  scenario.products[0].delivery_days = 2
  expect received(simulate(scenario).products[0]) == [16, 0, 0, 8, 4, 4]
}

test "the shelf runs out in a long stoppage, and late cases aren't ordered again" (seed: Int) {
  report = simulate(fig_alone(seed, missed_days: [4, 2, 3]))
  fig = report.products[0]
  expect received(fig) == [12, 0, 0, 0, 12, 0] and sold(fig) == [4, 4, 4, 0, 4, 4]
  expect cases_ordered(fig) == [1, 1, 1, 0, 0, 1]
  expect report.switches[1]
    == Switch { segment: "fig fans", wanted: "fig", bought: none, shoppers: 4 }
  expect report.margin == 800
}

test "with no safety days, a stoppage costs sales for a week after it ends" (seed: Int) {
  (safety_days, lost_after, short_days) = each((0, 84, 8), (1, 0, 0))
  fig = Product {
    ..small_yogurt("fig"),
    shelf_width: 480,
    packs_per_facing: 8,
    case_size: 12,
    life_days: 18,
    recent_sales: List.filled(7, 40),
  }

  var scenario = small_shelf([fig], seed, shoppers_per_day: List.filled(30, 40))
  scenario.missed_days = [10, 11, 12, 13, 14, 15, 16]
  scenario.safety_days = safety_days
  after = sold(simulate(scenario).products[0])[16..]
  expect after.sum(packs => 40 - packs) == lost_after
  expect after.count(packs => packs < 40) == short_days
}

test "the cases that miss the last day are still on the way" (seed: Int) {
  fig = simulate(fig_alone(seed, missed_days: [6])).products[0]
  expect (fig.received, fig.in_stock, fig.cases_on_the_way) == (28, 4, 2)
}

test "the opening order can be late, and its life starts when it arrives" (seed: Int) {
  var scenario = Scenario { ..fig_alone(seed, missed_days: [1]), shoppers_per_day: [4, 4, 4] }
  scenario.products[0].life_days = 1
  fig = simulate(scenario).products[0]
  expect received(fig) == [0, 8, 4] and sold(fig) == [0, 4, 4]
  expect discarded(fig) == [0, 4, 0]
  expect fig.margin == 80
}

test "with every day missed, the opening order is all that's ever ordered" (seed: Int) {
  fig = simulate(fig_alone(seed, missed_days: [6, 5, 4, 3, 2, 1])).products[0]
  expect (fig.received, fig.cases_ordered, fig.cases_on_the_way, fig.margin) == (0, 3, 3, 0)
}

test "both of a comparison's shelves miss the same days" (seed: Int) {
  comparison = compare(fig_and_plain(seed, missed_days: [2, 3, 4]), ["fig"])
  expect comparison.dropped == [DroppedProduct { sku: "fig", moved: 20, lost: 0 }]
  expect (comparison.displaced, comparison.sold_change, comparison.margin_change) == (4, -4, 320)
}

test "a dropped product's late cases come if there's still a day for them" (seed: Int) {
  change = each(change_on(4, [("fig", 0)]), change_on(5, [("fig", 0)], 1))
  comparison = replan(fig_and_plain(seed, missed_days: [2]), change).comparison
  expect received(comparison.before.products[0]) == [12, 0, 8, 4, 4, 4]
  expect received(comparison.after.products[0]) == [12, 0, 8, 0, 0, 0]
}

test "they stay on the way once it has no width, and aren't part of its leftover" (seed: Int) {
  result = replan(fig_and_plain(seed, missed_days: [2]), change_on(3, [("fig", 0)]))
  fig = result.comparison.after.products[0]
  expect received(fig) == [12, 0, 0, 0, 0, 0]
  expect (fig.cases_on_the_way, fig.discarded) == (1, 4)
  expect result.leftovers == [Leftover { sku: "fig", packs: 4, cost: 240 }]
}

test "they don't come in its run-down days either" (seed: Int) {
  fig = replan(
    fig_and_plain(seed, missed_days: [2]),
    change_on(5, [("fig", 0)], 2),
  ).comparison.after.products[0]
  expect received(fig) == [12, 0, 0, 0, 0, 0] and fig.cases_on_the_way == 1
}

test "a listed product's first order is late if the change day is missed" (seed: Int) {
  var scenario = fig_and_plain(seed, missed_days: [3])
  scenario.products[0].shelf_width = 0
  change = change_on(3, [("plain", 0), ("fig", 80)])
  fig = replan(scenario, change).comparison.after.products[0]
  expect received(fig)[..4] == [0, 0, 0, 12] and sold(fig) == [0, 0, 0, 4, 4, 4]
}

test "a shelf that's widened on a missed day is filled from the back room" (seed: Int) {
  scenario = fig_and_plain(seed, shoppers_per_day: [8, 8, 8, 8], missed_days: [3])
  comparison = replan(scenario, change_on(3, [("fig", 0), ("plain", 160)])).comparison
  plain = comparison.after.products[1]
  expect received(plain) == [12, 4, 0, 12] and sold(plain) == [4, 4, 8, 8]
  expect (comparison.displaced, comparison.sold_change) == (0, 0)
}

fn expect_refusal(scenario: Scenario, reason: Reason, message: Str) {
  problem = Problem { reason, message }
  expect simulate(scenario) fails problem
  expect compare(scenario, ["fig"]) fails problem
  expect replan(scenario, change_on(3, [("fig", 0)])) fails problem
}

test "all three calls refuse a missed day that's outside the run, or given twice" (seed: Int) {
  day = each(0, -1, 7)
  message = "a missed day is {day}, but has to be from 1 to 6"
  expect_refusal(fig_alone(seed, missed_days: [day]), :out_of_range, message)
  expect_refusal(
    fig_alone(seed, missed_days: [3, 3]),
    :duplicate,
    "day 3 appears twice in the missed days",
  )
}

test "the first bad missed day is the one that's named" (seed: Int) {
  too_late = "a missed day is 9, but has to be from 1 to 6"
  twice = "day 3 appears twice in the missed days"
  expect_refusal(fig_alone(seed, missed_days: [3, 9, 3]), :out_of_range, too_late)
  expect_refusal(fig_alone(seed, missed_days: [3, 3, 9]), :duplicate, twice)
}

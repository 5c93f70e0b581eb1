// Days with no deliveries, on a shelf that's small enough to work out by hand.

import /src/problem { Problem, Reason }
import /src/report { DroppedProduct, Leftover, ProductReport, Switch }
import /src/samples { change_on, fans_of, fig_and_plain, small_yogurt }
import /src/scenario { Product, Scenario }
import /yogurtshelf { compare, replan, simulate }

// Six days of four shoppers, who want fig and will take plain.
fn with_plain(missed_days: [Int], seed: Int) -> Scenario {
  Scenario { ..fig_and_plain(6, 4, seed), missed_days }
}

fn fig_alone(missed_days: [Int], seed: Int) -> Scenario {
  Scenario {
    ..with_plain(missed_days, seed),
    products: [small_yogurt("fig")],
    segments: [fans_of("fig")],
  }
}

fn received(row: ProductReport) -> List<Int> { row.days.map(day => day.received) }

fn sold(row: ProductReport) -> List<Int> { row.days.map(day => day.sold) }

test "with no missed days, a case comes each morning" (seed: Int) {
  fig = simulate(fig_alone([], seed)).products[0]
  expect received(fig) == [12, 4, 4, 4, 4, 4] and sold(fig) == [4, 4, 4, 4, 4, 4]
}

test "a missed day's cases come with the next day's" (seed: Int) {
  fig = simulate(fig_alone([3], seed)).products[0]
  expect received(fig) == [12, 4, 0, 8, 4, 4] and sold(fig) == [4, 4, 4, 4, 4, 4]
  expect fig.margin == 960
}

test "later orders aren't pushed back" (seed: Int) {
  var scenario = fig_alone([3], seed)
  scenario.products[0].delivery_days = 2
  expect received(simulate(scenario).products[0]) == [16, 0, 0, 8, 4, 4]
}

test "the shelf runs out in a long stoppage, and late cases aren't ordered again" (seed: Int) {
  report = simulate(fig_alone([4, 2, 3], seed))
  fig = report.products[0]
  expect received(fig) == [12, 0, 0, 0, 12, 0] and sold(fig) == [4, 4, 4, 0, 4, 4]
  expect fig.days.map(day => day.cases_ordered) == [1, 1, 1, 0, 0, 1]
  expect report.switches[1]
    == Switch { segment: "fig fans", wanted: "fig", bought: none, shoppers: 4 }
  expect report.margin == 800
}

test "with no safety days, a stoppage costs sales for a week after it ends" (seed: Int) {
  (safety_days, lost_after, short_days) = each((0, 84, 8), (1, 0, 0))
  scenario = Scenario {
    ..fig_alone([10, 11, 12, 13, 14, 15, 16], seed),
    products: [
      Product {
        ..small_yogurt("fig"),
        shelf_width: 480,
        packs_per_facing: 8,
        case_size: 12,
        life_days: 18,
        recent_sales: List.filled(7, 40),
      },
    ],
    shoppers_per_day: List.filled(30, 40),
    safety_days,
  }

  after = sold(simulate(scenario).products[0])[16..]
  expect after.sum(packs => 40 - packs) == lost_after
  expect after.count(packs => packs < 40) == short_days
}

test "the cases that miss the last day are still on the way" (seed: Int) {
  fig = simulate(fig_alone([6], seed)).products[0]
  expect (fig.received, fig.in_stock, fig.cases_on_the_way) == (28, 4, 2)
}

test "the opening order can be late, and its life starts when it arrives" (seed: Int) {
  var scenario = Scenario { ..fig_alone([1], seed), shoppers_per_day: [4, 4, 4] }
  scenario.products[0].life_days = 1
  fig = simulate(scenario).products[0]
  expect received(fig) == [0, 8, 4] and sold(fig) == [0, 4, 4]
  expect fig.days.map(day => day.discarded) == [0, 4, 0]
  expect fig.margin == 80
}

test "with every day missed, the opening order is all that's ever ordered" (seed: Int) {
  fig = simulate(fig_alone([6, 5, 4, 3, 2, 1], seed)).products[0]
  expect (fig.received, fig.cases_ordered, fig.cases_on_the_way, fig.margin) == (0, 3, 3, 0)
}

test "both of a comparison's shelves miss the same days" (seed: Int) {
  comparison = compare(with_plain([2, 3, 4], seed), ["fig"])
  expect comparison.dropped == [DroppedProduct { sku: "fig", moved: 20, lost: 0 }]
  expect (comparison.displaced, comparison.sold_change, comparison.margin_change) == (4, -4, 320)
}

test "a dropped product's late cases come if there's still a day for them" (seed: Int) {
  change = each(change_on(4, [("fig", 0)]), change_on(5, [("fig", 0)], 1))
  comparison = replan(with_plain([2], seed), change).comparison
  expect received(comparison.before.products[0]) == [12, 0, 8, 4, 4, 4]
  expect received(comparison.after.products[0]) == [12, 0, 8, 0, 0, 0]
}

test "they stay on the way once it has no width, and aren't part of its leftover" (seed: Int) {
  result = replan(with_plain([2], seed), change_on(3, [("fig", 0)]))
  fig = result.comparison.after.products[0]
  expect received(fig) == [12, 0, 0, 0, 0, 0]
  expect (fig.cases_on_the_way, fig.discarded) == (1, 4)
  expect result.leftovers == [Leftover { sku: "fig", packs: 4, cost: 240 }]
}

test "they don't come in its run-down days either" (seed: Int) {
  fig = replan(with_plain([2], seed), change_on(5, [("fig", 0)], 2)).comparison.after.products[0]
  expect received(fig) == [12, 0, 0, 0, 0, 0] and fig.cases_on_the_way == 1
}

test "a listed product's first order is late if the change day is missed" (seed: Int) {
  var scenario = with_plain([3], seed)
  scenario.products[0].shelf_width = 0
  change = change_on(3, [("plain", 0), ("fig", 80)])
  fig = replan(scenario, change).comparison.after.products[0]
  expect received(fig)[..4] == [0, 0, 0, 12] and sold(fig) == [0, 0, 0, 4, 4, 4]
}

fn expect_refusal(scenario: Scenario, reason: Reason, message: Str) {
  problem = Problem { reason, message }
  expect simulate(scenario) fails problem
  expect compare(scenario, ["fig"]) fails problem
  expect replan(scenario, change_on(3, [("fig", 0)])) fails problem
}

test "all three calls refuse a missed day that's outside the run, or given twice" (seed: Int) {
  day = each(0, -1, 7)
  message = "a missed day is {day}, but has to be from 1 to 6"
  expect_refusal(fig_alone([day], seed), :out_of_range, message)
  expect_refusal(fig_alone([3, 3], seed), :duplicate, "day 3 appears twice in the missed days")
}

import ./intake { check_scenario }
import ./plan { FacingChange, Item }
import ./samples { cases_ordered, discarded, in_stock, quiet_week, received, sold, yogurt }
import ./scenario { Product, Scenario }

// Runs one product with that many shoppers on each day, and one safety day if its life allows.
fn run_alone(
  product: Product,
  shoppers_per_day: [Int],
  change: FacingChange? = none,
) -> ProductReport {
  var scenario = quiet_week()
  scenario.products[1] = product
  plan = check_scenario(scenario)

  var line = Line.new(Item { ..plan.items[1], change }, plan.policy, plan.missed_days)
  for shoppers in shoppers_per_day {
    line.open_day()
    for _ in 0..shoppers {
      _ = line.sell(Habit { reaches_behind: false, min_days_left: 0 })
    }

    line.close_day()
  }

  line.report()
}

test "steady sales are reordered in cases that come two days later" {
  // The target is three days of four packs and a front row of two, so it opens with three cases.
  row = run_alone(yogurt("fig"), List.filled(6, 4))
  expect received(row) == [18, 0, 0, 6, 6, 0]
  expect in_stock(row) == [14, 10, 6, 8, 10, 6]
  expect cases_ordered(row) == [0, 1, 1, 0, 1, 1]
  expect (row.cases_ordered, row.cases_on_the_way, row.sold, row.margin) == (7, 2, 24, 960)
}

test "packs about to expire are replaced in time, and their cost comes off the margin" {
  row = run_alone(Product { ..yogurt("fig"), life_days: 3, recent_sales: [] }, [0, 0, 0, 1])
  expect received(row) == [6, 0, 0, 6]
  expect discarded(row) == [0, 0, 6, 0]
  expect (row.revenue, row.waste_cost, row.margin) == (100, 360, -320)
}

test "a day's sales stop at what the shelf holds" {
  row = run_alone(Product { ..yogurt("fig"), recent_sales: [50] }, [50, 50])
  expect sold(row) == [20, 20]
}

test "orders follow what was sold, and not the shoppers who found nothing" {
  expect run_alone(yogurt("fig"), [18, 0]) == run_alone(yogurt("fig"), [500, 0])
}

test "a product with no history works its way up to its demand" {
  row = run_alone(Product { ..yogurt("fig"), recent_sales: [] }, List.filled(30, 15))
  expect row.days[20..].all(day => day.sold == 15)
}

test "a product with no width is never ordered" {
  row = run_alone(Product { ..yogurt("fig"), shelf_width: 0 }, [4, 4, 4])
  expect (row.cases_ordered, row.received, row.sold, row.margin) == (0, 0, 0, 0)
}

test "waste too large to count is refused" {
  most = 2_147_483_647
  product = Product {
    ..yogurt("fig"),
    cost: most,
    delivery_days: 3,
    life_days: 1,
    recent_sales: [most],
  }

  expect run_alone(product, [0]) fails Problem { reason: :too_large, .. }
}

test "a product that loses its facings gets nothing from that day on, and stops selling" {
  change = FacingChange { day: 5, facings: 0, run_down_days: 0 }
  row = run_alone(yogurt("fig"), List.filled(6, 4), change)
  expect received(row) == [18, 0, 0, 6, 0, 0]
  expect sold(row) == [4, 4, 4, 4, 0, 0]
  expect (row.in_stock, row.cases_on_the_way) == (8, 0)
}

test "in its run-down days it gets nothing, and sells what it has" {
  change = FacingChange { day: 5, facings: 0, run_down_days: 1 }
  row = run_alone(yogurt("fig"), List.filled(6, 4), change)
  expect received(row) == [18, 0, 0, 0, 0, 0]
  expect sold(row) == [4, 4, 4, 4, 0, 0]
}

test "a product that keeps some facings isn't run down" {
  change = FacingChange { day: 5, facings: 1, run_down_days: 3 }
  row = run_alone(yogurt("fig"), List.filled(6, 4), change)
  expect received(row) == [18, 0, 0, 6, 6, 0]
}

test "an order is for the facings on the day that it arrives" {
  // Nothing sells, so the target is just the front row.
  product = Product { ..yogurt("fig"), case_size: 1, recent_sales: [] }
  row = run_alone(product, [0, 0, 0, 0, 0], FacingChange { day: 4, facings: 5, run_down_days: 0 })
  expect received(row) == [2, 0, 0, 3, 0]
}

test "the days before a product has a width don't count in its forecast" {
  product = Product { ..yogurt("fig"), shelf_width: 0 }
  change = FacingChange { day: 20, facings: 2, run_down_days: 0 }
  row = run_alone(product, List.filled(25, 4), change)
  expect row.days[..19].all(day => day.received == 0 and day.sold == 0)
  expect row.days[19..] == run_alone(yogurt("fig"), List.filled(6, 4)).days
}

import ./plan { Plan }
import ./samples { quiet_week, yogurt }
import ./scenario { Product, Scenario }

// Runs one product with that many shoppers on each day, and one safety day.
fn run_alone(product: Product, shoppers_per_day: [Int]) -> ProductReport {
  var scenario = quiet_week()
  scenario.products[1] = product
  plan = Plan.new(scenario)

  var line = Line.new(plan.listings[1], plan.policy)
  for shoppers in shoppers_per_day {
    line.open_day()
    for _ in 0..shoppers {
      _ = line.sell(Habit { reaches_behind: false, min_days_left: 0 })
    }

    line.close_day()
  }

  line.report()
}

test "steady sales are reordered in cases that come two days later" {
  // The target is three days of four packs and a front row of two, so it opens with three cases.
  row = run_alone(yogurt("fig"), List.filled(6, 4))
  expect row.days.map(day => day.received) == [18, 0, 0, 6, 6, 0]
  expect row.days.map(day => day.in_stock) == [14, 10, 6, 8, 10, 6]
  expect row.days.map(day => day.cases_ordered) == [0, 1, 1, 0, 1, 1]
  expect (row.cases_ordered, row.cases_on_the_way, row.sold, row.margin) == (7, 2, 24, 960)
}

test "packs about to expire are replaced in time, and their cost comes off the margin" {
  row = run_alone(Product { ..yogurt("fig"), life_days: 3, recent_sales: [] }, [0, 0, 0, 1])
  expect row.days.map(day => day.received) == [6, 0, 0, 6]
  expect row.days.map(day => day.discarded) == [0, 0, 6, 0]
  expect (row.revenue, row.waste_cost, row.margin) == (100, 360, -320)
}

test "a day's sales stop at what the shelf holds" {
  row = run_alone(Product { ..yogurt("fig"), recent_sales: [50] }, [50, 50])
  expect row.days.map(day => day.sold) == [20, 20]
}

test "orders follow what was sold, and not the shoppers who found nothing" {
  expect run_alone(yogurt("fig"), [18, 0]) == run_alone(yogurt("fig"), [500, 0])
}

test "a product with no history works its way up to its demand" {
  row = run_alone(Product { ..yogurt("fig"), recent_sales: [] }, List.filled(30, 15))
  expect row.days[20..].all(day => day.sold == 15)
}

test "a product with no width is never ordered" {
  row = run_alone(Product { ..yogurt("fig"), shelf_width: 0 }, [4, 4, 4])
  expect (row.cases_ordered, row.received, row.sold, row.margin) == (0, 0, 0, 0)
}

test "waste too large to count is refused" {
  most = 2_147_483_647
  product = Product { ..yogurt("fig"), cost: most, life_days: 1, recent_sales: [most] }
  expect run_alone(product, [0]) fails Problem { reason: :too_large, .. }
}

// Safety days for products with short lives, on a shelf that's small enough to work out by hand.

import /src/numbers { max_input }
import /src/samples { change_on, discarded, fig_alone, received, small_shelf, small_yogurt, sold }
import /src/scenario { Product, Scenario }
import /yogurtshelf { compare, replan, simulate }

test "each product opens with the safety days that its own life allows" (seed: Int) {
  products =
    [1, 2, 3, 4, 5, 6].map(life_days => Product { ..small_yogurt("lasts {life_days}"), life_days })
  scenario = Scenario { ..small_shelf(products, seed), safety_days: 3 }
  report = each(
    simulate(scenario),
    compare(scenario, []).after,
    replan(scenario, change_on(3, [])).comparison.after,
  )

  expect report.products.map(product => product.days[0].received) == [8, 8, 12, 16, 20, 20]
}

test "a short life wastes nothing, however many safety days are asked for" (seed: Int) {
  var scenario = Scenario { ..fig_alone(seed), safety_days: each(3, max_input) }
  scenario.products[0].life_days = 3
  fig = simulate(scenario).products[0]
  expect received(fig) == [12, 4, 4, 4, 4, 4]
  expect sold(fig) == [4, 4, 4, 4, 4, 4]
  expect (fig.discarded, fig.margin) == (0, 960)
}

test "the opening order covers the delivery days, even if the life is shorter" (seed: Int) {
  product = Product { ..small_yogurt("fig"), life_days: 2, delivery_days: 5 }
  fig = simulate(small_shelf([product], seed)).products[0]
  expect received(fig) == [24, 0, 0, 0, 0, 8] and sold(fig) == [4, 4, 0, 0, 0, 4]
  expect discarded(fig) == [0, 16, 0, 0, 0, 0]
  expect fig.margin == -480
}

test "a listed product's first order keeps to its life too" (seed: Int) {
  short_lived = Product { ..small_yogurt("mango"), shelf_width: 0, life_days: 2 }
  scenario = Scenario { ..small_shelf([small_yogurt("fig"), short_lived], seed), safety_days: 3 }
  mango = replan(scenario, change_on(3, [("fig", 0), ("mango", 80)])).comparison.after.products[1]
  expect received(mango) == [0, 0, 8, 4, 4, 4]
  expect mango.discarded == 0
}

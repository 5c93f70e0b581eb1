// Safety days for products with short lives, on a shelf that's small enough to work out by hand.

import /src/numbers { max_input }
import /src/samples { change_on, fans_of, fig_and_plain, small_yogurt }
import /src/scenario { Product, Scenario }
import /yogurtshelf { compare, replan, simulate }

// Six days of four shoppers who want fig, with three safety days.
fn fig_lasting(life_days: Int, seed: Int) -> Scenario {
  Scenario {
    ..fig_and_plain(6, 4, seed),
    products: [Product { ..small_yogurt("fig"), life_days }],
    segments: [fans_of("fig")],
    safety_days: 3,
  }
}

test "each product opens with the safety days that its own life allows" (seed: Int) {
  var scenario = fig_lasting(1, seed)
  for life_days in 2..=6 {
    scenario.products.push(Product { ..small_yogurt("lasts {life_days}"), life_days })
  }

  report = each(
    simulate(scenario),
    compare(scenario, []).after,
    replan(scenario, change_on(3, [])).comparison.after,
  )

  expect report.products.map(product => product.days[0].received) == [8, 8, 12, 16, 20, 20]
}

test "a short life wastes nothing, however many safety days are asked for" (seed: Int) {
  fig = simulate(Scenario { ..fig_lasting(3, seed), safety_days: each(3, max_input) }).products[0]
  expect fig.days.map(day => day.received) == [12, 4, 4, 4, 4, 4]
  expect fig.days.all(day => day.sold == 4)
  expect (fig.discarded, fig.margin) == (0, 960)
}

test "a listed product's first order keeps to its life too" (seed: Int) {
  var scenario = Scenario { ..fig_lasting(5, seed), segments: [fans_of("fig", ["mango"])] }
  scenario.products.push(Product { ..small_yogurt("mango"), shelf_width: 0, life_days: 2 })
  mango = replan(scenario, change_on(3, [("fig", 0), ("mango", 80)])).comparison.after.products[1]
  expect mango.days.map(day => day.received) == [0, 0, 8, 4, 4, 4]
  expect mango.discarded == 0
}

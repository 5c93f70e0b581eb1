// Runs that are large in one way. Each has to finish within a test's ordinary limit on its work,
// which it only can if the work grows in step with the input.

import /src/numbers { max_input }
import /src/samples { fans_of, quiet_week, yogurt }
import /src/scenario { Scenario }
import /yogurtshelf { simulate }

test "a forecast over all of a long history doesn't slow each night down" {
  days = 100_000
  var scenario = Scenario {
    ..quiet_week(),
    shoppers_per_day: List.filled(days, 4),
    forecast_days: max_input,
  }

  for edit product in scenario.products { product.recent_sales = List.filled(days, 4) }
  expect simulate(scenario).products.map(product => product.sold) == [0, 4 * days, 0]
}

const many = 200_000

fn many_skus() -> List<Text> { List.filled_by(many, at => "sku {at.zero_pad(6)}") }

test "a large range of products, each with its own fans, is set up quickly" {
  skus = many_skus()
  report = simulate(Scenario {
    ..quiet_week(),
    products: skus.map(sku => yogurt(sku)),
    segments: skus.map(sku => fans_of(sku)),
    shoppers_per_day: [10],
  })

  expect report.switches.all(row => row.bought == row.wanted)
  expect report.products.sum(product => product.sold) == 10
}

// Runs that are large in one way. Each has to finish within a test's ordinary limit on its work,
// which it only can if the work grows in step with the input.

import /src/numbers { max_input }
import /src/samples { quiet_week }
import /src/scenario { Scenario }
import /yogurtshelf { simulate }

test "a forecast over all of a long history doesn't slow each night down" {
  days = 100_000
  var scenario = Scenario {
    ..quiet_week(),
    shoppers_per_day: List.filled(days, 4),
    forecast_days: max_input,
  }

  for edit product in scenario.products { product.recent_sales = List.filled(days, 4) }
  expect simulate(scenario).products.map(product => product.sold) == [0, 4 * days, 0]
}

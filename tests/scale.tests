// Runs that are large in one way. Each has to finish within a test's ordinary limit on its work,
// which it only can if the work grows in step with the input.

import /src/numbers { max_input }
import /src/samples { fans_of, quiet_week, yogurt }
import /src/scenario { NewWidth, RangeChange, Scenario, Segment }
import /yogurtshelf { compare, replan, simulate }

test "a forecast over a long history doesn't slow each night down" {
  days = 100_000
  var scenario = Scenario {
    ..quiet_week(),
    shoppers_per_day: List.filled(days, 4),
    forecast_days: each(days, max_input),  // A window that slides, and one that only grows.
  }

  for edit product in scenario.products { product.recent_sales = List.filled(days, 4) }
  expect simulate(scenario).products.map(product => product.sold) == [0, 4 * days, 0]
}

test "a long stoppage doesn't slow each morning down, though the late orders pile up" {
  days = 100_000
  var scenario = Scenario {
    ..quiet_week(),
    shoppers_per_day: List.filled(days, 6),
    safety_days: days,
    missed_days: List.filled_by(days - 2, at => at + 2),
  }

  // Fig opens with enough for the whole run, and orders a case each night for the one that it sold.
  scenario.products[1].life_days = max_input
  scenario.products[1].recent_sales = [6]
  fig = simulate(scenario).products[1]
  expect fig.sold == 6 * days and fig.days[days - 1].received == 6 * (days - 2)
}

const many = 200_000

fn many_skus() -> List<Text> { List.filled_by(many, at => "sku {at.zero_pad(6)}") }

// One day at a large range.
fn large_range(segments: [Segment], shoppers: Int) -> Scenario {
  products = many_skus().map(sku => yogurt(sku))
  Scenario { ..quiet_week(), products, segments, shoppers_per_day: [shoppers] }
}

test "a large range of products, each with its own fans, is set up quickly" {
  report = simulate(large_range(many_skus().map(sku => fans_of(sku)), 10))
  expect report.switches.all(row => row.bought == row.wanted)
  expect report.products.sum(product => product.sold) == 10
}

test "a segment can accept all of a large range" {
  skus = many_skus()
  report = simulate(large_range([fans_of(skus[0], skus[1..])], 20))
  expect report.switches.map(row => row.shoppers) == [18, 2]
}

test "all of a large range can be dropped, with a move for most of its products" {
  skus = many_skus()
  comparison = compare(large_range(skus.map(sku => fans_of(sku)), many), skus)
  expect comparison.moves.size > many / 2
  expect comparison.dropped.sum(product => product.lost) == many
  expect (comparison.displaced, comparison.gained, comparison.sold_change) == (0, 0, -many)
}

test "half of a large range can be dropped, and the other half listed" {
  skus = many_skus()
  var scenario = large_range(skus.map(sku => fans_of(sku)), many), widths = List<NewWidth>()
  for at, edit product in scenario.products {
    if at % 2 == 0 { product.shelf_width = 0 }
    widths.push(NewWidth { sku: product.sku, shelf_width: 170 - product.shelf_width })
  }

  result = replan(scenario, RangeChange { day: 1, run_down_days: 0, widths })
  expect (result.leftovers.size, result.listed.size) == (many / 2, many / 2)
  expect result.listed.sum(product => product.new) == result.comparison.gained
  expect result.comparison.gained + result.comparison.dropped.sum(product => product.lost) == many
}

// Random scenarios, small enough that sell-outs, expiry and overlapping orders are all common.

import random
import /src/scenario { NewWidth, Product, RangeChange, Scenario, Segment, Substitute }

pub fn made_up_scenario(seed: Int, misses_days: Bool = false) -> Scenario {
  var rng = random.new(seed), products = List<Product>(), segments = List<Segment>()
  for at in 0..rng.between(1, 5) { products.push(made_up_product(edit rng, "product {at}")) }
  for at in 0..rng.between(1, 4) {
    segments.push(made_up_segment(edit rng, "segment {at}", products))
  }

  if rng.below(3) == 0 {
    segments.push(Segment { ..made_up_segment(edit rng, "absentees", products), share: 0 })
  }

  // A table that was sorted by name would otherwise pass for one in the scenario's order.
  rng.shuffle(edit products)
  rng.shuffle(edit segments)

  var scenario = Scenario {
    products,
    segments,
    shoppers_per_day: numbers(edit rng, 40, 25),
    forecast_days: rng.between(1, 8),
    safety_days: rng.between(0, 3),
    seed,
  }

  if misses_days {
    scenario.missed_days = made_up_days(edit rng, scenario.shoppers_per_day.size)
  }

  scenario
}

// Any number of a run's days, in any order, though more often a few than most.
fn made_up_days(edit rng: random.Rng, days: Size) -> List<Int> {
  count = min(rng.between(0, days), rng.between(0, days))
  rng.sample(List.filled_by(days, at => at + 1), count)
}

// Any number of its SKUs, from none to all, in any order.
pub fn made_up_drop(scenario: Scenario) -> List<Text> {
  var rng = random.stream(scenario.seed, 1)
  count = rng.between(0, scenario.products.size)
  rng.sample(scenario.products.map(product => product.sku), count)
}

// New widths for any number of its products, which fit in what those products had between them.
// It's none for a run of no days.
pub fn made_up_change(scenario: Scenario) -> RangeChange? {
  if scenario.shoppers_per_day.is_empty() { return none }
  var rng = random.stream(scenario.seed, 2), widths = List<NewWidth>()
  count = max(rng.between(0, scenario.products.size), rng.between(0, scenario.products.size))
  products = rng.sample(scenario.products, count)

  var room = products.sum(product => product.shelf_width)
  for product in products {
    is_stocked = room >= product.pack_width and rng.below(3) > 0
    shelf_width = if is_stocked { rng.between(product.pack_width, min(room, 40)) } else { 0 }
    widths.push(NewWidth { sku: product.sku, shelf_width })
    room -= shelf_width
  }

  RangeChange {
    day: rng.between(1, scenario.shoppers_per_day.size),
    run_down_days: max(0, rng.between(-3, 8)),
    widths,
  }
}

fn made_up_product(edit rng: random.Rng, sku: Str) -> Product {
  Product {
    sku,
    price: rng.between(0, 200),
    cost: rng.between(0, 150),
    shelf_width: if rng.below(8) == 0 { 0 } else { rng.between(10, 30) },
    pack_width: rng.between(6, 10),
    packs_per_facing: rng.between(1, 6),
    case_size: rng.between(1, 8),
    delivery_days: rng.between(1, 5),
    life_days: rng.between(1, 9),
    recent_sales: numbers(edit rng, 10, 10),
  }
}

fn made_up_segment(edit rng: random.Rng, name: Str, products: [Product]) -> Segment {
  var skus = products.map(product => product.sku), substitutes = List<Substitute>()
  rng.shuffle(edit skus)
  for at in 1..rng.between(1, skus.size) {
    substitutes.push(Substitute { sku: skus[at], accept_percent: 25 * rng.between(0, 4) })
  }

  Segment {
    name,
    share: rng.between(1, 5),
    favorite: skus[0],
    substitutes,
    reach_percent: 25 * rng.between(0, 4),
    min_days_left: rng.between(0, 3),
  }
}

fn numbers(edit rng: random.Rng, most_items: Int, largest: Int) -> List<Int> {
  var items = List<Int>()
  for _ in 0..rng.between(0, most_items) { items.push(rng.between(0, largest)) }
  items
}

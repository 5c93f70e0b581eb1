// Small scenarios for tests to start from, and ways to read their reports.

import ./report { ProductReport }
import ./scenario { NewWidth, Product, RangeChange, Scenario, Segment, Substitute }

// Twenty packs fit on its shelf, in two facings.
pub fn yogurt(sku: Str) -> Product {
  Product {
    sku,
    price: 100,
    cost: 60,
    shelf_width: 170,
    pack_width: 80,
    packs_per_facing: 10,
    case_size: 6,
    delivery_days: 2,
    life_days: 10,
    recent_sales: [4],
  }
}

// Shoppers who all accept each of these substitutes, and don't mind about dates.
pub fn fans_of(favorite: Str, substitutes: [Text] = []) -> Segment {
  Segment {
    name: "{favorite} fans",
    share: 1,
    favorite,
    substitutes: substitutes.map(sku => Substitute { sku, accept_percent: 100 }),
    reach_percent: 0,
    min_days_left: 0,
  }
}

// A week with four shoppers a day, who want fig and will take plain, but never lime.
pub fn quiet_week() -> Scenario {
  Scenario {
    products: [yogurt("plain"), yogurt("fig"), yogurt("lime")],
    segments: [fans_of("fig", ["plain"])],
    shoppers_per_day: List.filled(7, 4),
    forecast_days: 7,
    safety_days: 1,
    seed: 1,
  }
}

// Four packs fit on its shelf, and they last five days.
pub fn small_yogurt(sku: Str) -> Product {
  Product {
    ..yogurt(sku),
    shelf_width: 80,
    packs_per_facing: 4,
    case_size: 4,
    delivery_days: 1,
    life_days: 5,
  }
}

const six_days_of_four: [Int] = [4, 4, 4, 4, 4, 4]

// Everyone wants the first of these products, and will take the others, in order.
pub fn small_shelf(
  products: [Product],
  seed: Int,
  shoppers_per_day: [Int] = six_days_of_four,
  missed_days: [Int] = [],
) -> Scenario {
  skus = products.map(product => product.sku)
  Scenario {
    products,
    segments: [fans_of(skus[0], skus[1..])],
    shoppers_per_day,
    forecast_days: 7,
    safety_days: 1,
    seed,
    missed_days,
  }
}

pub fn fig_alone(seed: Int, missed_days: [Int] = []) -> Scenario {
  small_shelf([small_yogurt("fig")], seed, missed_days: missed_days)
}

pub fn fig_and_plain(
  seed: Int,
  shoppers_per_day: [Int] = six_days_of_four,
  missed_days: [Int] = [],
) -> Scenario {
  small_shelf([small_yogurt("fig"), small_yogurt("plain")], seed, shoppers_per_day, missed_days)
}

pub fn change_on(day: Int, widths: [(Str, Int)], run_down_days: Int = 0) -> RangeChange {
  RangeChange {
    day,
    run_down_days,
    widths: widths.map(((sku, shelf_width)) => NewWidth { sku, shelf_width }),
  }
}

// Each of these gives one of a product's figures, day by day.

pub fn received(row: ProductReport) -> List<Int> { row.days.map(day => day.received) }

pub fn sold(row: ProductReport) -> List<Int> { row.days.map(day => day.sold) }

pub fn discarded(row: ProductReport) -> List<Int> { row.days.map(day => day.discarded) }

pub fn in_stock(row: ProductReport) -> List<Int> { row.days.map(day => day.in_stock) }

pub fn cases_ordered(row: ProductReport) -> List<Int> { row.days.map(day => day.cases_ordered) }

// Which scenarios the library has to accept, for claims. The limits are written out from the
// documentation, so that a slip in the code's own limits is noticed.

import ./scenario { NewWidth, Product, RangeChange, Scenario, Segment, new_width_of }

pub spec fn is_valid(scenario: Scenario) -> Bool {
  skus = scenario.products.map(product => product.sku)
  are_distinct(skus)
    and are_distinct(scenario.segments.map(segment => segment.name))
    and every product in scenario.products { is_valid_product(product) }
    and every segment in scenario.segments { is_valid_segment(segment, skus) }
    and any segment in scenario.segments { segment.share > 0 }
    and every shoppers in scenario.shoppers_per_day { is_from(0, shoppers) }
    and is_from(1, scenario.forecast_days)
    and is_from(0, scenario.safety_days)
    and are_valid_missed_days(scenario.missed_days, scenario.shoppers_per_day.size)
}

pub spec fn are_valid_missed_days(days: [Int], last_day: Int) -> Bool {
  every day in days { 1 <= day <= last_day }
    and every i in 0..days.size, j in 0..i { days[i] != days[j] }
}

pub spec fn is_valid_drop(skus: [Text], scenario: Scenario) -> Bool {
  are_distinct(skus) and every sku in skus {
    any product in scenario.products { product.sku == sku }
  }
}

pub spec fn is_valid_change(change: RangeChange, scenario: Scenario) -> Bool {
  1 <= change.day <= scenario.shoppers_per_day.size
    and is_from(0, change.run_down_days)
    and are_valid_widths(change.widths, scenario.products)
    and scenario.products.sum(product => new_width_of(product, change.widths))
      <= scenario.products.sum(product => product.shelf_width)
}

spec fn are_valid_widths(widths: [NewWidth], products: [Product]) -> Bool {
  are_distinct(widths.map(given => given.sku)) and every given in widths {
    any product in products {
      product.sku == given.sku and is_valid_width(given.shelf_width, product)
    }
  }
}

pub spec fn is_valid_product(product: Product) -> Bool {
  product.sku.size > 0
    and is_from(0, product.price)
    and is_from(0, product.cost)
    and is_from(1, product.pack_width)
    and is_valid_width(product.shelf_width, product)
    and is_from(1, product.packs_per_facing)
    and is_from(1, product.case_size)
    and is_from(1, product.delivery_days)
    and is_from(1, product.life_days)
    and every sold in product.recent_sales { is_from(0, sold) }
}

pub spec fn is_valid_width(width: Int, product: Product) -> Bool {
  width == 0 or is_from(product.pack_width, width)
}

pub spec fn is_valid_segment(segment: Segment, skus: [Text]) -> Bool {
  opaque
  is_from(0, segment.share)
    and 0 <= segment.reach_percent <= 100
    and is_from(0, segment.min_days_left)
    and skus.has(segment.favorite)
    and are_distinct([segment.favorite] + segment.substitutes.map(substitute => substitute.sku))
    and every substitute in segment.substitutes {
      skus.has(substitute.sku) and 0 <= substitute.accept_percent <= 100
    }
}

pub spec fn are_distinct(names: [Text]) -> Bool {
  every i in 0..names.size, j in 0..i { names[i] != names[j] }
}

spec fn is_from(least: Int, number: Int) -> Bool { least <= number <= 2_147_483_647 }

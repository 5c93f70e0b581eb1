// Checks a change of range, and works out the plan of the changed shelf.

import ./catalog { find_products }
import ./checks { count, in_range, refuse_too_narrow }
import ./numbers { Count, Total }
import ./plan { FacingChange, Plan }
import ./problem { Problem }
import ./scenario {
  NewWidth, Product, RangeChange, Scenario, dropped_by, has_width, listed_by, new_width_of,
}
import ./valid { are_distinct, is_valid, is_valid_change, is_valid_product, is_valid_width }

// The plan of a changed shelf, and the positions of the products that leave and join its range, in
// the order that their widths were given.
pub data Changeover { plan: Plan, dropped: List<Size>, listed: List<Size> }

// Gives the products their new widths from the change day on.
pub fn Changeover.new(plan: Plan, scenario: Scenario, change: RangeChange) -> Changeover
    fails Problem {
  proved require is_valid(scenario) and plan.is_for(scenario, [])
  claim succeeds == is_valid_change(change, scenario)
  claim if succeeds {
    result.plan.is_for_change(scenario, change) and result.plan.is_comparable_with(plan)
  }

  claim if succeeds {
    every product in result.dropped + result.listed { product < plan.items.size }
  }

  claim if succeeds {
    plan.skus_at(result.dropped) == dropped_by(change.widths, scenario.products)
  }

  claim if succeeds {
    plan.skus_at(result.listed) == listed_by(change.widths, scenario.products)
  }

  day = in_range(change.day, 1, plan.shoppers_per_day.size, "the change day")
  run_down_days = count(change.run_down_days, "the number of run-down days")
  named = find_products(plan.items, change.widths.map(given => given.sku), "the new widths")
  widths = check_widths(change.widths, named, scenario.products)
  refuse_wider_shelf(widths, scenario.products)

  (dropped, listed) = dropped_and_listed(plan, scenario, change.widths, named)
  Changeover {
    plan: with_widths(plan, scenario.products, widths, day, run_down_days),
    dropped,
    listed,
  }
}

// `named` has the position of each new width's product.
spec fn are_positions_of(named: [Size], new_widths: [NewWidth], products: [Product]) -> Bool {
  named.size == new_widths.size and every at, given in new_widths {
    named[at] < products.size and products[named[at]].sku == given.sku
  }
}

// Returns every product's width after the change.
fn check_widths(new_widths: [NewWidth], named: [Size], products: [Product]) -> List<Int>
    fails Problem {
  proved require are_distinct(products.map(product => product.sku))
  proved require every product in products { is_valid_product(product) }
  proved require are_positions_of(named, new_widths, products)

  claim succeeds
    == every at, given in new_widths { is_valid_width(given.shelf_width, products[named[at]]) }
  claim if succeeds {
    result == products.map(product => new_width_of(product, new_widths))
  }

  claim if succeeds {
    every at, width in result { is_valid_width(width, products[at]) }
  }

  var widths = products.map(product => product.shelf_width)
  for at, given in new_widths {
    invariant widths.size == products.size and every i, product in products {
      widths[i] == new_width_of(product, new_widths[..at]) and is_valid_width(widths[i], product)
    }

    owner = "the change to product \"{given.sku}\""
    widths[named[at]] = count(given.shelf_width, "{owner}: shelf width")
    refuse_too_narrow(given.shelf_width, products[named[at]].pack_width, owner)
  }

  widths
}

fn refuse_wider_shelf(widths: [Int], products: [Product]) fails Problem {
  needed = widths.sum()
  available = products.sum(product => product.shelf_width)
  if needed > available {
    fail Problem {
      reason: :out_of_range,
      message: "the changed shelf's widths add up to {needed}, but the scenario only has {available}",
    }
  }
}

// Gives each product the facings that fit its width, from that day on.
fn with_widths(
  take plan: Plan,
  products: [Product],
  widths: [Int],
  day: Total,
  run_down_days: Count,
) -> Plan {
  for at, edit item in plan.items {
    item.change = FacingChange { day, facings: widths[at] / products[at].pack_width, run_down_days }
  }

  plan
}

// Returns the positions of the named products that leave the range, and of those that join it.
fn dropped_and_listed(
  plan: Plan,
  scenario: Scenario,
  new_widths: [NewWidth],
  named: [Size],
) -> (List<Size>, List<Size>) {
  proved require is_valid(scenario) and plan.is_for(scenario, [])
  proved require are_positions_of(named, new_widths, scenario.products)
  claim every product in result.0 + result.1 { product < plan.items.size }
  claim plan.skus_at(result.0) == dropped_by(new_widths, scenario.products)
  claim plan.skus_at(result.1) == listed_by(new_widths, scenario.products)

  var dropped = List<Size>(), listed = List<Size>()
  for at, given in new_widths {
    invariant plan.skus_at(dropped) == dropped_by(new_widths[..at], scenario.products)
    invariant plan.skus_at(listed) == listed_by(new_widths[..at], scenario.products)

    had_width = plan.items[named[at]].facings > 0
    prove had_width == has_width(given.sku, scenario.products)
    if had_width and given.shelf_width == 0 { dropped.push(named[at]) }
    if not had_width and given.shelf_width > 0 { listed.push(named[at]) }
  }

  (dropped, listed)
}

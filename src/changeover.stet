// Checks a change of range, and works out the plan of the changed shelf.

import ./catalog { find_products }
import ./checks { count, in_range, refuse_too_narrow }
import ./plan { FacingChange, Plan }
import ./problem { Problem }
import ./scenario {
  NewWidth, Product, RangeChange, Scenario, dropped_by, has_width, listed_by, new_width_of,
}
import ./valid { are_distinct, is_valid, is_valid_change, is_valid_product, is_valid_width }

// The plan of a changed shelf, and the positions of the products that leave and join its range, in
// the order that their widths were given.
pub data Changeover { plan: Plan, dropped: List<Size>, listed: List<Size> }

// Gives the products their new widths from the change day on.
pub fn Changeover.new(plan: Plan, scenario: Scenario, change: RangeChange) -> Changeover
    fails Problem {
  proved require is_valid(scenario) and plan.is_for(scenario, [])
  claim succeeds == is_valid_change(change, scenario)
  claim if succeeds {
    result.plan.is_for_change(scenario, change) and result.plan.is_comparable_with(plan)
  }

  claim if succeeds {
    every product in result.dropped + result.listed { product < plan.items.size }
  }

  claim if succeeds {
    plan.skus_at(result.dropped) == dropped_by(change.widths, scenario.products)
  }

  claim if succeeds {
    plan.skus_at(result.listed) == listed_by(change.widths, scenario.products)
  }

  day = in_range(change.day, 1, plan.shoppers_per_day.size, "the change day")
  run_down_days = count(change.run_down_days, "the number of run-down days")
  named = find_products(plan.items, change.widths.map(given => given.sku), "the new widths")
  widths = check_widths(change.widths, named, scenario.products)

  needed = widths.sum()
  available = scenario.products.sum(product => product.shelf_width)
  if needed > available {
    fail Problem {
      reason: :out_of_range,
      message: "the changed shelf's widths add up to {needed}, but the scenario only has {available}",
    }
  }

  var changed = plan
  for at, edit item in changed.items {
    facings = widths[at] / scenario.products[at].pack_width
    item.change = FacingChange { day, facings, run_down_days }
  }

  var dropped = List<Size>(), listed = List<Size>()
  for at, given in change.widths {
    invariant plan.skus_at(dropped) == dropped_by(change.widths[..at], scenario.products)
    invariant plan.skus_at(listed) == listed_by(change.widths[..at], scenario.products)

    had_width = plan.items[named[at]].facings > 0
    prove had_width == has_width(given.sku, scenario.products)
    if had_width and given.shelf_width == 0 { dropped.push(named[at]) }
    if not had_width and given.shelf_width > 0 { listed.push(named[at]) }
  }

  Changeover { plan: changed, dropped, listed }
}

// Returns every product's width after the change. `named` has the position of each new width's
// product.
fn check_widths(new_widths: [NewWidth], named: [Size], products: [Product]) -> List<Int>
    fails Problem {
  proved require are_distinct(products.map(product => product.sku))
    and named.size == new_widths.size
  proved require every product in products { is_valid_product(product) }
  proved require every at, given in new_widths {
    named[at] < products.size and products[named[at]].sku == given.sku
  }

  claim succeeds
    == every at, given in new_widths { is_valid_width(given.shelf_width, products[named[at]]) }
  claim if succeeds {
    result == products.map(product => new_width_of(product, new_widths))
  }

  claim if succeeds {
    every at, width in result { is_valid_width(width, products[at]) }
  }

  var widths = products.map(product => product.shelf_width)
  for at, given in new_widths {
    invariant widths.size == products.size and every i, product in products {
      widths[i] == new_width_of(product, new_widths[..at]) and is_valid_width(widths[i], product)
    }

    owner = "the change to product \"{given.sku}\""
    widths[named[at]] = count(given.shelf_width, "{owner}: shelf width")
    refuse_too_narrow(given.shelf_width, products[named[at]].pack_width, owner)
  }

  widths
}

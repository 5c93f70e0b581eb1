// Why the figures for the dropped and the listed products account for all of their sales.

import ../plan { Plan }
import ../promises {
  accounts_for_drop, accounts_for_listing, is_consistent, is_sound, later_buyers,
  moves_explain_sales, shows_fates, shows_origins,
}
import ../report { Comparison, ListedProduct, ReplanResult }
import ../scenario { NewWidth, Product, Scenario, dropped_by, listed_by }
import ../valid { are_distinct, is_valid_drop, is_valid_product }

// A product that's dropped from the first day has no buyers on both shelves.
pub proof fn drop_is_accounted_for(
  comparison: Comparison,
  scenario: Scenario,
  dropped_skus: [Text],
) {
  require is_valid_drop(dropped_skus, scenario), shows_fates(comparison, dropped_skus)
  require is_sound(comparison.before, scenario, []),
    is_sound(comparison.after, scenario, dropped_skus)
  require moves_explain_sales(comparison)
  claim accounts_for_drop(comparison, dropped_skus)
}

pub proof fn dropped_are_distinct(widths: [NewWidth], products: [Product]) {
  require are_distinct(widths.map(given => given.sku))
  claim are_distinct(dropped_by(widths, products))
}

// A listed product has no buyers on the unchanged shelf, so each of its buyers is in a move.
pub proof fn listing_is_accounted_for(
  replan: ReplanResult,
  scenario: Scenario,
  listed_skus: [Text],
) {
  require every sku in listed_skus {
    any product in scenario.products { product.sku == sku and product.shelf_width == 0 }
  }

  require is_sound(replan.comparison.before, scenario, []),
    is_consistent(replan.comparison.after, scenario)
  require shows_origins(replan, listed_skus), moves_explain_sales(replan.comparison)
  claim accounts_for_listing(replan, listed_skus)
}

pub proof fn listed_had_no_width(widths: [NewWidth], products: [Product]) {
  require every product in products { is_valid_product(product) }
  require every given in widths {
    any product in products { product.sku == given.sku }
  }

  claim every sku in listed_by(widths, products) {
    any product in products { product.sku == sku and product.shelf_width == 0 }
  }
}

pub proof fn origins_are_shown(
  replan: ReplanResult,
  origins: [ListedProduct],
  plan: Plan,
  listed: [Size],
) {
  require origins.size == plan.items.size and every product, origin in origins {
    origin.sku == plan.items[product].sku
      and origin.taken == later_buyers(replan.comparison.moves, origin.sku, is_new: false)
      and origin.new == later_buyers(replan.comparison.moves, origin.sku, is_new: true)
  }

  require replan.listed.size == listed.size and every at, product in listed {
    product < origins.size and replan.listed[at] == origins[product]
  }

  claim shows_origins(replan, plan.skus_at(listed))
}

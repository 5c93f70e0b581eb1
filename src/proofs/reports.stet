// From what a Shop says in positions, to what the caller is promised in their own
// terms.

import ../plan { Plan }
import ../promises { accounts_for_drop, is_sound, moves_explain_sales, shows_fates }
import ../report { Comparison, Report }
import ../scenario { Scenario }
import ../shop { Shop }
import ../valid { is_valid_drop, is_valid_product }

pub proof fn day_is_served(shop: Shop, plan: Plan, day: Int) {
  require 0 <= day < plan.shoppers_per_day.size, shop.is_open_after(day)
  require shop.shoppers_served() == plan.shoppers_per_day[..day].sum() + plan.shoppers_per_day[day]
  claim shop.has_served_today(plan.shoppers_per_day)
}

pub proof fn report_is_sound(
  report: Report,
  shop: Shop,
  plan: Plan,
  scenario: Scenario,
  dropped_skus: [Text],
) {
  require plan.is_for(scenario, dropped_skus), shop.has_run(plan), shop.is_reported_in(report)
  require every product in scenario.products { is_valid_product(product) }
  claim is_sound(report, scenario, dropped_skus)
}

// A product that's dropped from the first day has no buyers on both shelves.
pub proof fn drop_is_accounted_for(
  comparison: Comparison,
  scenario: Scenario,
  dropped_skus: [Text],
) {
  require is_valid_drop(dropped_skus, scenario), shows_fates(comparison, dropped_skus)
  require is_sound(comparison.before, scenario, []),
    is_sound(comparison.after, scenario, dropped_skus)
  require moves_explain_sales(comparison)
  claim accounts_for_drop(comparison, dropped_skus)
}

// From what a Shop and its Moves say in positions, to what the caller is promised in their own
// terms.

import ../moves { Moves }
import ../plan { Plan }
import ../promises { accounts_for_drop, former_buyers, is_sound }
import ../report { Comparison, Report }
import ../scenario { Scenario }
import ../shop { Shop }
import ../valid { is_valid_product }

pub proof fn day_is_served(shop: Shop, plan: Plan, day: Int) {
  require 0 <= day < plan.shoppers_per_day.size, shop.is_open_after(day)
  require shop.shoppers_served() == plan.shoppers_per_day[..day].sum() + plan.shoppers_per_day[day]
  claim shop.has_served_today(plan.shoppers_per_day)
}

pub proof fn report_is_sound(
  report: Report,
  shop: Shop,
  plan: Plan,
  scenario: Scenario,
  dropped_skus: [Text],
) {
  require plan.is_for(scenario, dropped_skus), shop.follows(plan), shop.is_reported_in(report)
  require every product in scenario.products { is_valid_product(product) }
  require shop.is_closed_after(scenario.shoppers_per_day.size)
  require shop.shoppers_served() == scenario.shoppers_per_day.sum()
  claim is_sound(report, scenario, dropped_skus)
}

pub proof fn drop_is_accounted_for(
  comparison: Comparison,
  full: Shop,
  moves: Moves,
  plan: Plan,
  dropped: [Size],
  dropped_skus: [Text],
) {
  require full.follows(plan), full.is_reported_in(comparison.before)
  require moves.include_buyers(dropped, full.outcomes)
  require dropped.size == dropped_skus.size, comparison.dropped.size == dropped.size
  require every at, product in dropped {
    product < plan.listings.size
      and plan.listings[product].sku == dropped_skus[at]
      and comparison.dropped[at].sku == dropped_skus[at]
      and comparison.dropped[at].moved == moves.giving_up(product, is_lost: false)
      and comparison.dropped[at].lost == moves.giving_up(product, is_lost: true)
  }

  require every product in 0..plan.listings.size, is_lost: Bool {
    former_buyers(comparison.moves, plan.listings[product].sku, is_lost)
      == moves.giving_up(product, is_lost)
  }

  claim accounts_for_drop(comparison, dropped_skus)
}

// Why the report of a Shop that has run its plan keeps the promises about the caller's scenario.

import ./deliveries { late_cases_catch_up, orders_are_on_time }
import ../line { Line }
import ../plan { Plan }
import ../promises { follows_change, is_consistent, is_sound, keeps_to_widths }
import ../report { ProductReport, Report }
import ../scenario { Product, RangeChange, Scenario }
import ../shop { Shop }
import ../valid { is_valid_product }

pub proof fn report_is_sound(
  report: Report,
  shop: Shop,
  plan: Plan,
  scenario: Scenario,
  dropped_skus: [Text],
) {
  require plan.is_for(scenario, dropped_skus), shop.has_run(plan), shop.is_reported_in(report)
  require every product in scenario.products { is_valid_product(product) }
  claim is_sound(report, scenario, dropped_skus)

  orders_are_on_time(report, shop, plan, scenario)
  late_cases_catch_up(report, shop, plan, scenario, dropped_skus)
}

pub proof fn report_follows_change(
  report: Report,
  shop: Shop,
  plan: Plan,
  scenario: Scenario,
  change: RangeChange,
) {
  require plan.is_for_change(scenario, change), shop.has_run(plan), shop.is_reported_in(report)
  claim is_consistent(report, scenario) and follows_change(report, scenario, change)

  orders_are_on_time(report, shop, plan, scenario)
  prove every at, product in scenario.products {
    keeps_to_widths(report.products[at], product, change)
  } by {
    row_keeps_to_widths(report.products[at], shop.lines[at], product, change)
  }
}

proof fn row_keeps_to_widths(
  row: ProductReport,
  line: Line,
  product: Product,
  change: RangeChange,
) {
  require line.is_reported_in(row), line.item.has_changing_width_of(product, change)
  require line.item.packs_per_facing == product.packs_per_facing,
    line.item.delivery_days == product.delivery_days
  require line.opened_with_order_if_it_could()
  claim keeps_to_widths(row, product, change)
}

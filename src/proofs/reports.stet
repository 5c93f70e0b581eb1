// From what a Shop says in positions, to what the caller is promised in their own
// terms.

import ../line { Line }
import ../plan { Plan }
import ../promises {
  accounts_for_drop, accounts_for_listing, arrives_on_time, cases_due, catches_up, is_caught_up,
  received_between, follows_change, is_consistent, is_sound, keeps_to_widths, later_buyers,
  moves_explain_sales, orders_come_on_time, shows_fates, shows_origins,
}
import ../report { Comparison, ListedProduct, ProductReport, ReplanResult, Report }
import ../scenario { NewWidth, Product, RangeChange, Scenario, dropped_by, listed_by }
import ../shop { Shop }
import ../valid { are_distinct, is_valid_drop, is_valid_product }

pub proof fn day_is_served(shop: Shop, plan: Plan, day: Int) {
  require 0 <= day < plan.shoppers_per_day.size, shop.is_open_after(day)
  require shop.shoppers_served() == plan.shoppers_per_day[..day].sum() + plan.shoppers_per_day[day]
  claim shop.has_served_today(plan.shoppers_per_day)
}

pub proof fn report_is_sound(
  report: Report,
  shop: Shop,
  plan: Plan,
  scenario: Scenario,
  dropped_skus: [Text],
) {
  require plan.is_for(scenario, dropped_skus), shop.has_run(plan), shop.is_reported_in(report)
  require every product in scenario.products { is_valid_product(product) }
  claim is_sound(report, scenario, dropped_skus)

  orders_are_on_time(report, shop, plan, scenario)
  late_cases_catch_up(report, shop, plan, scenario, dropped_skus)
}

proof fn late_cases_catch_up(
  report: Report,
  shop: Shop,
  plan: Plan,
  scenario: Scenario,
  dropped_skus: [Text],
) {
  require plan.is_for(scenario, dropped_skus), shop.has_run(plan), shop.is_reported_in(report)
  claim catches_up(report, scenario)

  prove every at, product in scenario.products, day in 1..=report.products[at].days.size {
    scenario.missed_days.has(day) or is_caught_up(report.products[at], product, day)
  } by {
    row_is_caught_up(report.products[at], shop.lines[at], product, day)
  }
}

proof fn row_is_caught_up(row: ProductReport, line: Line, product: Product, day: Int) {
  require line.is_reported_in(row), 1 <= day <= row.days.size
  require line.item.case_size == product.case_size, line.item.delivery_days == product.delivery_days
  require line.item.takes_delivery(day) or (row.cases_ordered == 0 and row.received == 0)
  claim line.missed_days.has(day) or is_caught_up(row, product, day)
}

proof fn orders_are_on_time(report: Report, shop: Shop, plan: Plan, scenario: Scenario) {
  require plan.has_terms_of(scenario), shop.has_run(plan), shop.is_reported_in(report)
  claim if scenario.missed_days.is_empty() { orders_come_on_time(report, scenario) } by {
    prove every at, line in shop.lines {
      arrives_on_time(report.products[at], line.item.case_size, line.item.delivery_days)
    } by {
      row_is_on_time(report.products[at], line)
    }
  }
}

proof fn row_is_on_time(row: ProductReport, line: Line) {
  require line.is_reported_in(row), every day: Int { not line.missed_days.has(day) }
  require line.opened_with_order_if_it_could()
  claim arrives_on_time(row, line.item.case_size, line.item.delivery_days)

  prove every at, day in row.days {
    day.received
      == cases_due(row.days, line.opening_cases, line.item.delivery_days, at + 1)
        * line.item.case_size
  } by {
    is_never_behind(line, at + 1)
  }
}

// Nothing is ordered for a day that takes no delivery, so only a missed day can make a case late.
proof fn is_never_behind(line: Line, day: Int) {
  spec days = line.past_days
  spec due = cases_due(days, line.opening_cases, line.item.delivery_days, day)

  require 1 <= day <= days.size, every other: Int { not line.missed_days.has(other) }
  require line.opened_with_order_if_it_could()

  claim received_between(days, 0, day) == line.cases_due_by(day) * line.item.case_size
  claim days[day - 1].received == due * line.item.case_size

  if day > 1 { is_never_behind(line, day - 1) }
  prove line.cases_due_by(day) == due + if day > 1 { line.cases_due_by(day - 1) } else { 0 }
}

// A product that's dropped from the first day has no buyers on both shelves.
pub proof fn drop_is_accounted_for(
  comparison: Comparison,
  scenario: Scenario,
  dropped_skus: [Text],
) {
  require is_valid_drop(dropped_skus, scenario), shows_fates(comparison, dropped_skus)
  require is_sound(comparison.before, scenario, []),
    is_sound(comparison.after, scenario, dropped_skus)
  require moves_explain_sales(comparison)
  claim accounts_for_drop(comparison, dropped_skus)
}

pub proof fn report_follows_change(
  report: Report,
  shop: Shop,
  plan: Plan,
  scenario: Scenario,
  change: RangeChange,
) {
  require plan.is_for_change(scenario, change), shop.has_run(plan), shop.is_reported_in(report)
  claim is_consistent(report, scenario) and follows_change(report, scenario, change)

  orders_are_on_time(report, shop, plan, scenario)
  prove every at, product in scenario.products {
    keeps_to_widths(report.products[at], product, change)
  } by {
    row_keeps_to_widths(report.products[at], shop.lines[at], product, change)
  }
}

proof fn row_keeps_to_widths(
  row: ProductReport,
  line: Line,
  product: Product,
  change: RangeChange,
) {
  require line.is_reported_in(row), line.item.has_changing_width_of(product, change)
  require line.item.packs_per_facing == product.packs_per_facing,
    line.item.delivery_days == product.delivery_days
  require line.opened_with_order_if_it_could()
  claim keeps_to_widths(row, product, change)
}

// A listed product has no buyers on the unchanged shelf, so each of its buyers is in a move.
pub proof fn listing_is_accounted_for(
  replan: ReplanResult,
  scenario: Scenario,
  listed_skus: [Text],
) {
  require every sku in listed_skus {
    any product in scenario.products { product.sku == sku and product.shelf_width == 0 }
  }

  require is_sound(replan.comparison.before, scenario, []),
    is_consistent(replan.comparison.after, scenario)
  require shows_origins(replan, listed_skus), moves_explain_sales(replan.comparison)
  claim accounts_for_listing(replan, listed_skus)
}

pub proof fn listed_had_no_width(widths: [NewWidth], products: [Product]) {
  require every product in products { is_valid_product(product) }
  require every given in widths {
    any product in products { product.sku == given.sku }
  }

  claim every sku in listed_by(widths, products) {
    any product in products { product.sku == sku and product.shelf_width == 0 }
  }
}

pub proof fn origins_are_shown(
  replan: ReplanResult,
  origins: [ListedProduct],
  plan: Plan,
  listed: [Size],
) {
  require origins.size == plan.items.size and every product, origin in origins {
    origin.sku == plan.items[product].sku
      and origin.taken == later_buyers(replan.comparison.moves, origin.sku, is_new: false)
      and origin.new == later_buyers(replan.comparison.moves, origin.sku, is_new: true)
  }

  require replan.listed.size == listed.size and every at, product in listed {
    product < origins.size and replan.listed[at] == origins[product]
  }

  claim shows_origins(replan, plan.skus_at(listed))
}

pub proof fn dropped_are_distinct(widths: [NewWidth], products: [Product]) {
  require are_distinct(widths.map(given => given.sku))
  claim are_distinct(dropped_by(widths, products))
}

// Why orders come on time if no day is missed, and otherwise as soon as they can.

import ../line { Line }
import ../plan { Plan }
import ../promises {
  arrives_on_time, cases_due, catches_up, is_caught_up, orders_come_on_time, received_between,
}
import ../report { ProductReport, Report }
import ../scenario { Product, Scenario }
import ../shop { Shop }

pub proof fn orders_are_on_time(report: Report, shop: Shop, plan: Plan, scenario: Scenario) {
  require plan.has_terms_of(scenario), shop.has_run(plan), shop.is_reported_in(report)
  claim if scenario.missed_days.is_empty() { orders_come_on_time(report, scenario) } by {
    prove every at, line in shop.lines {
      arrives_on_time(report.products[at], line.item.case_size, line.item.delivery_days)
    } by {
      row_is_on_time(report.products[at], line)
    }
  }
}

proof fn row_is_on_time(row: ProductReport, line: Line) {
  require line.is_reported_in(row), every day: Int { not line.missed_days.has(day) }
  require line.opened_with_order_if_it_could()
  claim arrives_on_time(row, line.item.case_size, line.item.delivery_days)

  prove every at, day in row.days {
    day.received
      == cases_due(row.days, line.opening_cases, line.item.delivery_days, at + 1)
        * line.item.case_size
  } by {
    is_never_behind(line, at + 1)
  }
}

// Nothing is ordered for a day that takes no delivery, so only a missed day can make a case late.
proof fn is_never_behind(line: Line, day: Int) {
  spec days = line.past_days
  spec due = cases_due(days, line.opening_cases, line.item.delivery_days, day)

  require 1 <= day <= days.size, every other: Int { not line.missed_days.has(other) }
  require line.opened_with_order_if_it_could()

  claim received_between(days, 0, day) == line.cases_due_by(day) * line.item.case_size
  claim days[day - 1].received == due * line.item.case_size

  if day > 1 { is_never_behind(line, day - 1) }
  prove line.cases_due_by(day) == due + if day > 1 { line.cases_due_by(day - 1) } else { 0 }
}

pub proof fn late_cases_catch_up(
  report: Report,
  shop: Shop,
  plan: Plan,
  scenario: Scenario,
  dropped_skus: [Text],
) {
  require plan.is_for(scenario, dropped_skus), shop.has_run(plan), shop.is_reported_in(report)
  claim catches_up(report, scenario)

  prove every at, product in scenario.products, day in 1..=report.products[at].days.size {
    scenario.missed_days.has(day) or is_caught_up(report.products[at], product, day)
  } by {
    row_is_caught_up(report.products[at], shop.lines[at], product, day)
  }
}

proof fn row_is_caught_up(row: ProductReport, line: Line, product: Product, day: Int) {
  require line.is_reported_in(row), 1 <= day <= row.days.size
  require line.item.case_size == product.case_size, line.item.delivery_days == product.delivery_days
  require line.item.takes_delivery(day) or (row.cases_ordered == 0 and row.received == 0)
  claim line.missed_days.has(day) or is_caught_up(row, product, day)
}

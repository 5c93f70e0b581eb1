// What a report promises its caller, for claims. These terms only read what the caller gave and
// what they get back, and call none of the code that they judge.
//
// A day's number counts from 1, as the caller's do. A position in a list of days counts from 0.

import ./report { Comparison, DayReport, Move, ProductReport, ReplanResult, Report, Switch }
import ./scenario {
  Product, RangeChange, Scenario, Segment, facings_of, facings_on, takes_delivery,
}

pub spec fn is_sound(report: Report, scenario: Scenario, dropped_skus: [Text]) -> Bool {
  opaque
  is_consistent(report, scenario)
    and stocks_the_range(report, scenario, dropped_skus)
    and respects_space(report, scenario)
    and catches_up(report, scenario)
}

// All that holds whatever widths the products have.
pub spec fn is_consistent(report: Report, scenario: Scenario) -> Bool {
  opaque
  balances(report, scenario)
    and gets_nothing_on_missed_days(report, scenario)
    and (if scenario.missed_days.is_empty() { orders_come_on_time(report, scenario) })
    and days_match_totals(report, scenario)
    and respects_dates(report, scenario)
    and counts_every_shopper(report, scenario)
    and table_matches_till(report)
    and respects_choices(report, scenario)
}

// The report's packs and money add up.
pub spec fn adds_up(row: ProductReport, price: Int, cost: Int, case_size: Int) -> Bool {
  row.received == row.in_stock + row.sold + row.discarded
    and row.received == (row.cases_ordered - row.cases_on_the_way) * case_size
    and row.revenue == row.sold * price
    and row.waste_cost == row.discarded * cost
    and row.margin == row.revenue - row.sold * cost - row.waste_cost
}

// Each product's packs, cases and money add up, on the terms that the caller gave.
spec fn balances(report: Report, scenario: Scenario) -> Bool {
  report.products.size == scenario.products.size
    and report.margin == report.products.sum(product => product.margin)
    and report.waste_cost == report.products.sum(product => product.waste_cost)
    and every at, product in scenario.products {
      report.products[at].sku == product.sku
        and adds_up(report.products[at], product.price, product.cost, product.case_size)
    }
}

spec fn gets_nothing_on_missed_days(report: Report, scenario: Scenario) -> Bool {
  every row in report.products {
    every at, day in row.days { day.received == 0 or not scenario.missed_days.has(at + 1) }
  }
}

// Every order comes in full on the day that it's due.
pub spec fn orders_come_on_time(report: Report, scenario: Scenario) -> Bool {
  report.products.size == scenario.products.size and every at, product in scenario.products {
    arrives_on_time(report.products[at], product.case_size, product.delivery_days)
  }
}

// Each morning that isn't missed brings all that's due or late, and nothing else.
pub spec fn catches_up(report: Report, scenario: Scenario) -> Bool {
  report.products.size == scenario.products.size and every at, product in scenario.products {
    every day in 1..=report.products[at].days.size {
      scenario.missed_days.has(day) or is_caught_up(report.products[at], product, day)
    }
  }
}

// A product that has no width, or was dropped, is never ordered or sold. Every other is ordered.
spec fn stocks_the_range(report: Report, scenario: Scenario, dropped_skus: [Text]) -> Bool {
  report.products.size == scenario.products.size and every at, product in scenario.products {
    row = report.products[at]
    if product.shelf_width == 0 or dropped_skus.has(product.sku) {
      row.cases_ordered == 0 and row.received == 0 and row.sold == 0
    } else {
      row.cases_ordered > 0
    }
  }
}

// On a replan's changed shelf, each product keeps to each day's width. Late cases come on the first
// morning that isn't missed, and on which the product takes a delivery.
pub spec fn follows_change(report: Report, scenario: Scenario, change: RangeChange) -> Bool {
  opaque
  report.products.size == scenario.products.size and every at, product in scenario.products {
    row = report.products[at]
    keeps_to_widths(row, product, change) and every day in 1..=row.days.size {
      if takes_delivery(product, change, day) and not scenario.missed_days.has(day) {
        is_caught_up(row, product, day)
      }
    }
  }
}

// No day sells more than its width holds. Nothing arrives on a day with no width or a run-down day,
// or is ordered for one. There's an opening order unless day 1 is such a day.
pub spec fn keeps_to_widths(row: ProductReport, product: Product, change: RangeChange) -> Bool {
  (opening_cases_of(row) > 0) == takes_delivery(product, change, 1) and every at, day in row.days {
    day.sold <= facings_on(product, change, at + 1) * product.packs_per_facing
      and (day.received == 0 or takes_delivery(product, change, at + 1))
      and (day.cases_ordered == 0
        or takes_delivery(product, change, at + 1 + product.delivery_days))
  }
}

// What was in stock on the night of that day. On night 0, before the run, there's nothing.
pub spec fn stock_after(days: [DayReport], day: Int) -> Int {
  if 0 < day <= days.size { days[day - 1].in_stock } else { 0 }
}

// No figure is negative, and each night's stock follows from the last night's.
pub spec fn carries_stock_over(days: [DayReport]) -> Bool {
  every at, day in days {
    day.received >= 0
      and day.sold >= 0
      and day.discarded >= 0
      and day.in_stock >= 0
      and day.cases_ordered >= 0
      and day.in_stock == stock_after(days, at) + day.received - day.sold - day.discarded
  }
}

pub spec fn days_add_up(row: ProductReport) -> Bool {
  carries_stock_over(row.days)
    and row.received == row.days.sum(day => day.received)
    and row.sold == row.days.sum(day => day.sold)
    and row.discarded == row.days.sum(day => day.discarded)
    and row.in_stock == stock_after(row.days, row.days.size)
}

spec fn days_match_totals(report: Report, scenario: Scenario) -> Bool {
  every row in report.products {
    row.days.size == scenario.shoppers_per_day.size
      and days_add_up(row)
      and opening_cases_of(row) >= 0
  }
}

// The cases that should come on that day: the opening order, or that of an earlier night.
pub spec fn cases_due(days: [DayReport], opening_cases: Int, delivery_days: Int, day: Int) -> Int {
  night = day - delivery_days
  if day == 1 {
    opening_cases
  } else if 1 <= night <= days.size {
    days[night - 1].cases_ordered
  } else {
    0
  }
}

pub spec fn opening_cases_of(row: ProductReport) -> Int {
  row.cases_ordered - row.days.sum(day => day.cases_ordered)
}

pub spec fn arrives_on_time(row: ProductReport, case_size: Int, delivery_days: Int) -> Bool {
  opening_cases = opening_cases_of(row)
  opening_cases >= 0 and every at, day in row.days {
    day.received == cases_due(row.days, opening_cases, delivery_days, at + 1) * case_size
  }
}

// The cases that should have come by that day: the opening order, and those of early enough nights.
pub spec fn cases_due_by(
  days: [DayReport],
  opening_cases: Int,
  delivery_days: Int,
  day: Int,
) -> Int {
  nights = max(0, min(day - delivery_days, days.size))
  opening_cases + days[..nights].sum(night => night.cases_ordered)
}

// What has come by that day is just what was due by then.
pub spec fn is_caught_up(row: ProductReport, product: Product, day: Int) -> Bool {
  received_between(row.days, 0, day)
    == cases_due_by(row.days, opening_cases_of(row), product.delivery_days, day) * product.case_size
}

// The packs that came on the days from the first of these positions up to, but not at, the other.
pub spec fn received_between(days: [DayReport], from: Int, to: Int) -> Int {
  start = max(from, 0)
  end = min(to, days.size)
  if start <= end { days[start..end].sum(day => day.received) } else { 0 }
}

// A day only sells packs that are young enough, only discards those whose last day it is, and keeps
// none of those overnight.
pub spec fn keeps_dates_on(days: [DayReport], at: Int, life_days: Int) -> Bool {
  oldest = at + 1 - life_days
  0 <= at < days.size
    and days[at].sold <= received_between(days, oldest, at + 1)
    and days[at].discarded <= received_between(days, oldest, oldest + 1)
    and days[at].in_stock <= received_between(days, oldest + 1, at + 1)
}

pub spec fn keeps_dates(days: [DayReport], life_days: Int) -> Bool {
  opaque
  every at in 0..days.size { keeps_dates_on(days, at, life_days) }
}

spec fn respects_dates(report: Report, scenario: Scenario) -> Bool {
  report.products.size == scenario.products.size and every at, product in scenario.products {
    keeps_dates(report.products[at].days, product.life_days)
  }
}

// The shelf is only filled in the morning, so no day can sell more than it holds.
spec fn respects_space(report: Report, scenario: Scenario) -> Bool {
  report.products.size == scenario.products.size and every at, product in scenario.products {
    every day in report.products[at].days {
      day.sold <= facings_of(product) * product.packs_per_facing
    }
  }
}

spec fn counts_every_shopper(report: Report, scenario: Scenario) -> Bool {
  report.switches.sum(row => row.shoppers) == scenario.shoppers_per_day.sum()
    and every row in report.switches { row.shoppers > 0 }
}

pub spec fn buyers_of(switches: [Switch], sku: Text) -> Int {
  switches.sum(row => if row.bought == sku { row.shoppers } else { 0 })
}

pub spec fn table_matches_till(report: Report) -> Bool {
  every product in report.products { product.sold == buyers_of(report.switches, product.sku) }
}

spec fn accepts(segment: Segment, sku: Text) -> Bool {
  sku == segment.favorite or any substitute in segment.substitutes {
    substitute.sku == sku and substitute.accept_percent > 0
  }
}

// A pack that had just come would have the days left that the segment insists on.
spec fn lasts_long_enough(sku: Text, segment: Segment, scenario: Scenario) -> Bool {
  any product in scenario.products {
    product.sku == sku and product.life_days > segment.min_days_left
  }
}

spec fn respects_choices(report: Report, scenario: Scenario) -> Bool {
  every row in report.switches {
    any segment in scenario.segments {
      segment.name == row.segment
        and segment.favorite == row.wanted
        and segment.share > 0
        and if row.bought is some(sku) {
          accepts(segment, sku) and lasts_long_enough(sku, segment, scenario)
        }
    }
  }
}

pub spec fn shoppers_with(switches: [Switch], segment: Text, bought: Text?) -> Int {
  switches.sum(row => if row.segment == segment and row.bought == bought {
    row.shoppers
  } else {
    0
  })
}

pub spec fn moved_from(moves: [Move], segment: Text, bought: Text?) -> Int {
  moves.sum(row => if row.segment == segment and row.before == bought { row.shoppers } else { 0 })
}

pub spec fn moved_to(moves: [Move], segment: Text, bought: Text?) -> Int {
  moves.sum(row => if row.segment == segment and row.after == bought { row.shoppers } else { 0 })
}

// The moves take no more shoppers from this row than it had, and leave it with those that it has
// now.
pub spec fn explains_row(
  before: [Switch],
  moves: [Move],
  after: [Switch],
  segment: Text,
  bought: Text?,
) -> Bool {
  stayed = shoppers_with(before, segment, bought) - moved_from(moves, segment, bought)
  stayed >= 0 and shoppers_with(after, segment, bought) == stayed + moved_to(moves, segment, bought)
}

pub spec fn moves_explain_tables(before: [Switch], moves: [Move], after: [Switch]) -> Bool {
  every row in moves { row.shoppers > 0 and row.before != row.after }
    and every segment: Text, bought: Text? { explains_row(before, moves, after, segment, bought) }
}

// The product's buyers who now buy something else, or with is_lost, nothing.
pub spec fn former_buyers(moves: [Move], sku: Text, is_lost: Bool) -> Int {
  moves.sum(row => if row.before == sku and (row.after is none) == is_lost {
    row.shoppers
  } else {
    0
  })
}

// The product's buyers who bought something else before, or with is_new, nothing.
pub spec fn later_buyers(moves: [Move], sku: Text, is_new: Bool) -> Int {
  moves.sum(row => if row.after == sku and (row.before is none) == is_new {
    row.shoppers
  } else {
    0
  })
}

// Each of a product's buyers, on either shelf, is in a move or bought it on both.
pub spec fn moves_explain_sales(comparison: Comparison) -> Bool {
  opaque
  moves = comparison.moves
  comparison.after.products.size == comparison.before.products.size
    and every at, before in comparison.before.products {
      left = former_buyers(moves, before.sku, is_lost: false)
        + former_buyers(moves, before.sku, is_lost: true)
      joined = later_buyers(moves, before.sku, is_new: false)
        + later_buyers(moves, before.sku, is_new: true)
      0 <= left <= before.sold
        and joined >= 0
        and comparison.after.products[at].sold == before.sold - left + joined
    }
}

// Each dropped product's moved and lost sales are those that the moves show.
pub spec fn shows_fates(comparison: Comparison, dropped_skus: [Text]) -> Bool {
  comparison.dropped.size == dropped_skus.size and every at, fate in comparison.dropped {
    fate.sku == dropped_skus[at]
      and fate.moved == former_buyers(comparison.moves, fate.sku, is_lost: false)
      and fate.lost == former_buyers(comparison.moves, fate.sku, is_lost: true)
  }
}

// Each of a dropped product's sales has either moved or been lost, as the moves say.
pub spec fn accounts_for_drop(comparison: Comparison, dropped_skus: [Text]) -> Bool {
  opaque
  shows_fates(comparison, dropped_skus) and every fate in comparison.dropped {
    any product in comparison.before.products {
      product.sku == fate.sku and product.sold == fate.moved + fate.lost
    }
  }
}

// The shoppers who bought a product that isn't dropped, and now leave with nothing.
pub spec fn displaced_in(moves: [Move], dropped_skus: [Text]) -> Int {
  moves.sum(row => if row.before is some(sku) and not dropped_skus.has(sku) and row.after is none {
    row.shoppers
  } else {
    0
  })
}

// The shoppers who left with nothing, and now buy something.
pub spec fn gained_in(moves: [Move]) -> Int {
  moves.sum(row => if row.before is none and row.after is not none { row.shoppers } else { 0 })
}

pub spec fn packs_sold(report: Report) -> Int { report.products.sum(product => product.sold) }

// The whole shelf's figures are those that the moves and the two reports show.
pub spec fn measures_whole_shelf(comparison: Comparison, dropped_skus: [Text]) -> Bool {
  comparison.displaced == displaced_in(comparison.moves, dropped_skus)
    and comparison.gained == gained_in(comparison.moves)
    and comparison.sold_change == packs_sold(comparison.after) - packs_sold(comparison.before)
}

pub spec fn empty_handed(switches: [Switch]) -> Int {
  switches.sum(row => if row.bought is none { row.shoppers } else { 0 })
}

// No sale comes or goes without being counted as gained, displaced or lost. Each of those shoppers
// really left one of the shelves with nothing, and the rest who did so left both that way.
pub spec fn explains_sold_change(comparison: Comparison) -> Bool {
  opaque
  lost = comparison.dropped.sum(fate => fate.lost)
  never_bought = empty_handed(comparison.before.switches) - comparison.gained
  comparison.sold_change == comparison.gained - comparison.displaced - lost
    and never_bought >= 0
    and empty_handed(comparison.after.switches) == never_bought + comparison.displaced + lost
}

// Each dropped product's leftover is its stock on the night before the change, at the caller's
// cost.
pub spec fn counts_leftovers(
  replan: ReplanResult,
  scenario: Scenario,
  change: RangeChange,
) -> Bool {
  opaque
  rows = replan.comparison.after.products
  rows.size == scenario.products.size
    and replan.leftovers.size == replan.comparison.dropped.size
    and every place, leftover in replan.leftovers {
      leftover.sku == replan.comparison.dropped[place].sku
        and any at, product in scenario.products {
          product.sku == leftover.sku
            and leftover.packs == stock_after(rows[at].days, change.day - 1)
            and leftover.cost == leftover.packs * product.cost
        }
    }
}

// Each listed product's taken and new sales are those that the moves show.
pub spec fn shows_origins(replan: ReplanResult, listed_skus: [Text]) -> Bool {
  replan.listed.size == listed_skus.size and every at, origin in replan.listed {
    origin.sku == listed_skus[at]
      and origin.taken == later_buyers(replan.comparison.moves, origin.sku, is_new: false)
      and origin.new == later_buyers(replan.comparison.moves, origin.sku, is_new: true)
  }
}

// Each of a listed product's sales is either taken or new, as the moves say.
pub spec fn accounts_for_listing(replan: ReplanResult, listed_skus: [Text]) -> Bool {
  opaque
  shows_origins(replan, listed_skus) and every origin in replan.listed {
    any product in replan.comparison.after.products {
      product.sku == origin.sku and product.sold == origin.taken + origin.new
    }
  }
}

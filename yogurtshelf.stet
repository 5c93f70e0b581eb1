// Runs a chilled shelf through deliveries, expiry and choosy shoppers.

import ./src/catalog { find_products }
import ./src/changeover { Changeover }
import ./src/crowd { Crowd }
import ./src/intake { check_scenario }
import ./src/problem { Problem, narrow }
import ./src/promises {
  accounts_for_drop, accounts_for_listing, counts_leftovers, explains_sold_change, follows_change,
  is_consistent, is_sound, measures_whole_shelf, moves_explain_sales, moves_explain_tables,
  shows_fates, stock_after,
}
import ./src/proofs/range {
  drop_is_accounted_for, dropped_are_distinct, listed_had_no_width, listing_is_accounted_for,
  origins_are_shown,
}
import ./src/proofs/reports { report_follows_change, report_is_sound }
import ./src/proofs/sales { sales_are_explained }
import ./src/proofs/whole_shelf { sold_change_is_explained }
import ./src/report { Comparison, Leftover, ProductReport, ReplanResult, Report }
import ./src/scenario { RangeChange, Scenario, dropped_by, listed_by }
import ./src/shop { Shop, day_is_served }
import ./src/trial { Trial }
import ./src/valid { is_valid, is_valid_change, is_valid_drop }

// Runs the scenario, and reports its margin, its waste and what its shoppers left with.
export fn simulate(scenario: Scenario) -> Report fails Problem {
  // A valid scenario is only refused for a total that doesn't fit in 64 bits.
  claim if is_valid(scenario) { succeeds or narrow failed _ } else { fails }
  claim if succeeds { is_sound(result, scenario, []) }

  // So all that's claimed of a Shop's steps is about the caller's own numbers.
  claim before Shop.new(set_up) { set_up.is_for(scenario, []) }

  // The shoppers come from the caller's seed, and each day gets its own number of them.
  claim before Crowd.new(_, seed) { seed == scenario.seed }
  claim before Shop.close_day(closing) { closing.has_served_today(scenario.shoppers_per_day) }

  plan = check_scenario(scenario)
  var crowd = Crowd.new(plan.profiles, plan.seed), shop = Shop.new(plan)
  for day, shoppers in plan.shoppers_per_day {
    invariant shop.is_closed_after(day)
    invariant shop.shoppers_served() == plan.shoppers_per_day[..day].sum()

    shop.open_day()
    for served in 0..shoppers {
      invariant shop.shoppers_served() == plan.shoppers_per_day[..day].sum() + served

      _ = shop.serve(crowd.next())
    }

    proof day_is_served(shop, plan, day)
    shop.close_day()
  }

  report = shop.report()
  proof report_is_sound(report, shop, plan, scenario, [])
  report
}

// Runs the scenario with and without the products whose SKUs are given. Each shopper visits both
// shelves, so what differs comes from the drop, and not from who happened to come.
export fn compare(scenario: Scenario, dropped_skus: [Text]) -> Comparison fails Problem {
  claim if is_valid(scenario) and is_valid_drop(dropped_skus, scenario) {
    succeeds or narrow failed _
  } else {
    fails
  }

  claim if succeeds {
    is_sound(result.before, scenario, []) and is_sound(result.after, scenario, dropped_skus)
  }

  claim if succeeds {
    moves_explain_tables(result.before.switches, result.moves, result.after.switches)
  }

  claim if succeeds { accounts_for_drop(result, dropped_skus) }
  claim if succeeds { measures_whole_shelf(result, dropped_skus) }
  claim if succeeds { explains_sold_change(result) }
  claim if succeeds {
    result.margin_change == result.after.margin - result.before.margin
  }

  // So all that's claimed of a Trial's steps is about the caller's own numbers.
  claim before Trial.run(full, reduced) {
    full.is_for(scenario, []) and reduced.is_for(scenario, dropped_skus)
  }

  plan = check_scenario(scenario)
  dropped = find_products(plan.items, dropped_skus, "the products to drop")
  reduced_plan = plan.without(dropped)
  prove reduced_plan.is_for(scenario, dropped_skus)

  trial = Trial.run(plan, reduced_plan)
  comparison = trial.compare(plan, dropped)

  proof report_is_sound(comparison.before, trial.before, plan, scenario, [])
  proof report_is_sound(comparison.after, trial.after, reduced_plan, scenario, dropped_skus)
  proof sales_are_explained(comparison, scenario)
  proof drop_is_accounted_for(comparison, scenario, dropped_skus)
  proof sold_change_is_explained(comparison, scenario, dropped_skus)
  comparison
}

// Runs the scenario as it is, and with new shelf widths from the morning of the change day. Each
// shopper visits both shelves, as in a comparison.
export fn replan(scenario: Scenario, change: RangeChange) -> ReplanResult fails Problem {
  spec dropped_skus = dropped_by(change.widths, scenario.products)
  spec listed_skus = listed_by(change.widths, scenario.products)

  claim if is_valid(scenario) and is_valid_change(change, scenario) {
    succeeds or narrow failed _
  } else {
    fails
  }

  claim if succeeds { is_sound(result.comparison.before, scenario, []) }
  claim if succeeds {
    is_consistent(result.comparison.after, scenario)
      and follows_change(result.comparison.after, scenario, change)
  }

  claim if succeeds {
    both = result.comparison
    moves_explain_tables(both.before.switches, both.moves, both.after.switches)
      and moves_explain_sales(both)
  }

  claim if succeeds { shows_fates(result.comparison, dropped_skus) }
  claim if succeeds { measures_whole_shelf(result.comparison, dropped_skus) }
  claim if succeeds { explains_sold_change(result.comparison) }
  claim if succeeds {
    result.comparison.margin_change
      == result.comparison.after.margin - result.comparison.before.margin
  }

  claim if succeeds { counts_leftovers(result, scenario, change) }
  claim if succeeds { accounts_for_listing(result, listed_skus) }

  // So all that's claimed of a Trial's steps is about the caller's own numbers.
  claim before Trial.run(unchanged, changed) {
    unchanged.is_for(scenario, []) and changed.is_for_change(scenario, change)
  }

  plan = check_scenario(scenario)
  changeover = Changeover.new(plan, scenario, change)

  trial = Trial.run(plan, changeover.plan)
  comparison = trial.compare(plan, changeover.dropped)
  leftovers = changeover.dropped.map(product => {
    leftover(comparison.after.products[product], change.day, plan.items[product].cost)
  })

  origins = trial.moves.origins(plan)
  listed = changeover.listed.map(product => origins[product])

  proof report_is_sound(comparison.before, trial.before, plan, scenario, [])
  proof report_follows_change(comparison.after, trial.after, changeover.plan, scenario, change)
  proof sales_are_explained(comparison, scenario)
  proof dropped_are_distinct(change.widths, scenario.products)
  proof sold_change_is_explained(comparison, scenario, dropped_skus)

  replanned = ReplanResult { comparison, leftovers, listed }

  // Without this step, the proof takes a long search.
  proof origins_are_shown(replanned, origins, plan, changeover.listed)

  // So none sold on the unchanged shelf.
  proof listed_had_no_width(change.widths, scenario.products)
  proof listing_is_accounted_for(replanned, scenario, listed_skus)
  replanned
}

// Nothing is delivered on the day that a product is dropped, so it has just last night's stock.
fn leftover(row: ProductReport, change_day: Int, pack_cost: Int) -> Leftover fails Problem {
  claim succeeds or narrow failed _
  claim if succeeds {
    result.sku == row.sku
      and result.packs == stock_after(row.days, change_day - 1)
      and result.cost == result.packs * pack_cost
  }

  packs = if change_day == 1 { 0 } else { row.days[change_day - 2].in_stock }
  cost = narrow(i128(packs) * pack_cost, "the cost of the leftover of \"{row.sku}\"")
  Leftover { sku: row.sku, packs, cost }
}

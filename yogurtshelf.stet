// Runs a chilled shelf through deliveries, expiry and choosy shoppers.

import ./src/crowd { Crowd }
import ./src/moves { Moves, count_displaced, count_gained }
import ./src/plan { Plan }
import ./src/problem { Problem, narrow }
import ./src/promises {
  accounts_for_drop, explains_sold_change, is_sound, measures_whole_shelf, moves_explain_tables,
}
import ./src/proofs/reports { day_is_served, drop_is_accounted_for, report_is_sound }
import ./src/proofs/whole_shelf { sold_change_is_explained }
import ./src/report { Comparison, Report }
import ./src/scenario { Scenario }
import ./src/shop { Shop }
import ./src/valid { is_valid, is_valid_drop }

// Runs the scenario, and reports its margin, its waste and what its shoppers left with.
export fn simulate(scenario: Scenario) -> Report fails Problem {
  // A valid scenario is only refused for a total that doesn't fit in 64 bits.
  claim if is_valid(scenario) { succeeds or narrow failed _ } else { fails }
  claim if succeeds { is_sound(result, scenario, []) }

  // So all that's claimed of a Shop's steps is about the caller's own numbers.
  claim before Shop.new(set_up) { set_up.is_for(scenario, []) }

  // The shoppers come from the caller's seed, and each day gets its own number of them.
  claim before Crowd.new(_, seed) { seed == scenario.seed }
  claim before Shop.close_day(closing) { closing.has_served_today(scenario.shoppers_per_day) }

  plan = Plan.new(scenario)
  var crowd = Crowd.new(plan.profiles, plan.seed), shop = Shop.new(plan)
  for day, shoppers in plan.shoppers_per_day {
    invariant shop.is_closed_after(day)
    invariant shop.shoppers_served() == plan.shoppers_per_day[..day].sum()

    shop.open_day()
    for served in 0..shoppers {
      invariant shop.shoppers_served() == plan.shoppers_per_day[..day].sum() + served

      _ = shop.serve(crowd.next())
    }

    proof day_is_served(shop, plan, scenario, day)
    shop.close_day()
  }

  report = shop.report()
  proof report_is_sound(report, shop, plan, scenario, [])
  report
}

// Runs the scenario with and without the products whose SKUs are given. Each shopper visits both
// shelves, so what differs comes from the drop, and not from who happened to come.
export fn compare(scenario: Scenario, dropped_skus: [Text]) -> Comparison fails Problem {
  claim if is_valid(scenario) and is_valid_drop(dropped_skus, scenario) {
    succeeds or narrow failed _
  } else {
    fails
  }

  claim if succeeds {
    is_sound(result.before, scenario, []) and is_sound(result.after, scenario, dropped_skus)
  }

  claim if succeeds {
    moves_explain_tables(result.before.switches, result.moves, result.after.switches)
  }

  claim if succeeds { accounts_for_drop(result, dropped_skus) }
  claim if succeeds { measures_whole_shelf(result, dropped_skus) }
  claim if succeeds { explains_sold_change(result) }
  claim if succeeds {
    result.margin_change == result.after.margin - result.before.margin
  }

  claim before Shop.new(set_up) {
    set_up.is_for(scenario, []) or set_up.is_for(scenario, dropped_skus)
  }

  // The shoppers come from the caller's seed, and each day gets its own number of them.
  claim before Crowd.new(_, seed) { seed == scenario.seed }
  claim before Shop.close_day(closing) { closing.has_served_today(scenario.shoppers_per_day) }

  // Each shelf gets the shopper who has just come, and no other.
  claim before Shop.serve(_, visitor) { last Crowd.next returned drawn and drawn == visitor }
  claim before Crowd.next(_) { Shop.serve.calls.size == 2 * Crowd.next.calls.size }

  plan = Plan.new(scenario)
  dropped = plan.find_dropped(dropped_skus)
  reduced_plan = plan.without(dropped)
  prove reduced_plan.is_for(scenario, dropped_skus)

  var crowd = Crowd.new(plan.profiles, plan.seed), moves = Moves.new()
  var full = Shop.new(plan), reduced = Shop.new(reduced_plan)
  for day, shoppers in plan.shoppers_per_day {
    invariant full.is_closed_after(day) and reduced.is_closed_after(day)
    invariant full.shoppers_served() == plan.shoppers_per_day[..day].sum()
    invariant reduced.shoppers_served() == full.shoppers_served()
    invariant moves.lead(full.outcomes, reduced.outcomes, plan)
    invariant moves.include_buyers(dropped, full.outcomes)

    full.open_day()
    reduced.open_day()
    for served in 0..shoppers {
      invariant full.is_open_after(day) and reduced.is_open_after(day)
      invariant full.shoppers_served() == plan.shoppers_per_day[..day].sum() + served
      invariant reduced.shoppers_served() == full.shoppers_served()
      invariant moves.lead(full.outcomes, reduced.outcomes, plan)
      invariant moves.include_buyers(dropped, full.outcomes)

      shopper = crowd.next()
      moves.record(shopper.segment, full.serve(shopper), reduced.serve(shopper))
    }

    proof day_is_served(full, plan, scenario, day)
    proof day_is_served(reduced, plan, scenario, day)
    full.close_day()
    reduced.close_day()
  }

  before = full.report()
  after = reduced.report()
  proof report_is_sound(before, full, plan, scenario, [])
  proof report_is_sound(after, reduced, reduced_plan, scenario, dropped_skus)

  fates = moves.fates(plan)
  rows = moves.rows(plan)
  comparison = Comparison {
    margin_change: narrow(i128(after.margin) - before.margin, "the change in margin"),
    sold_change: after.products.sum(row => row.sold) - before.products.sum(row => row.sold),
    displaced: count_displaced(rows, dropped_skus),
    gained: count_gained(rows),
    before,
    after,
    dropped: dropped.map(product => fates[product]),
    moves: rows,
  }

  proof drop_is_accounted_for(comparison, full, moves, plan, dropped, dropped_skus)
  proof sold_change_is_explained(comparison, scenario, dropped_skus)
  comparison
}

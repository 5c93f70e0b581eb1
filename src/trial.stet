// The same shoppers at two shelves: the one in the scenario, and one that has been changed.

import ./crowd { Crowd }
import ./moves { Moves, count_displaced, count_gained }
import ./plan { Plan }
import ./problem { Problem, narrow }
import ./promises { later_buyers, measures_whole_shelf, moves_explain_tables, shows_fates }
import ./report { Comparison }
import ./shop { Shop, day_is_served }

pub data Trial { before: Shop, after: Shop, moves: Moves }

pub fn Trial.run(plan: Plan, changed_plan: Plan) -> Trial fails Problem {
  proved require plan.has_distinct_names() and changed_plan.is_comparable_with(plan)
  claim if succeeds {
    result.before.has_run(plan) and result.after.has_run(changed_plan)
  }

  claim if succeeds {
    result.moves.lead(result.before.outcomes, result.after.outcomes, plan)
  }

  claim succeeds or narrow failed _

  claim before Shop.new(set_up) { set_up == plan or set_up == changed_plan }

  // The shoppers come from the plan's seed, and each day gets its own number of them.
  claim before Crowd.new(_, seed) { seed == plan.seed }
  claim before Shop.close_day(closing) { closing.has_served_today(plan.shoppers_per_day) }

  // Each shelf gets the shopper who has just come, and no other.
  claim before Shop.serve(_, visitor) { last Crowd.next returned drawn and drawn == visitor }
  claim before Crowd.next(_) { Shop.serve.calls.size == 2 * Crowd.next.calls.size }

  var crowd = Crowd.new(plan.profiles, plan.seed), moves = Moves.new()
  var before = Shop.new(plan), after = Shop.new(changed_plan)
  for day, shoppers in plan.shoppers_per_day {
    invariant before.is_closed_after(day) and after.is_closed_after(day)
    invariant before.shoppers_served() == plan.shoppers_per_day[..day].sum()
    invariant after.shoppers_served() == before.shoppers_served()
    invariant moves.lead(before.outcomes, after.outcomes, plan)

    before.open_day()
    after.open_day()
    for served in 0..shoppers {
      invariant before.shoppers_served() == plan.shoppers_per_day[..day].sum() + served
      invariant moves.lead(before.outcomes, after.outcomes, plan)

      shopper = crowd.next()
      moves.record(shopper.segment, before.serve(shopper), after.serve(shopper))
    }

    // Both shelves have had as many shoppers, so this speaks for the other one too.
    proof day_is_served(after, plan, day)
    before.close_day()
    after.close_day()
  }

  Trial { before, after, moves }
}

// Sets the two shelves' reports side by side. The dropped products are given by position.
pub fn Trial.compare(self, plan: Plan, dropped: [Size]) -> Comparison fails Problem {
  spec dropped_skus = plan.skus_at(dropped)

  proved require plan.has_distinct_names()
    and every product in dropped { product < plan.items.size }
  proved require @before.has_names_of(plan) and @after.has_names_of(plan)
  proved require @before.is_closed_after(plan.shoppers_per_day.size)
  proved require @after.is_closed_after(plan.shoppers_per_day.size)
  proved require @moves.lead(@before.outcomes, @after.outcomes, plan)

  claim succeeds or narrow failed _
  claim if succeeds {
    @before.is_reported_in(result.before) and @after.is_reported_in(result.after)
  }

  claim if succeeds {
    moves_explain_tables(result.before.switches, result.moves, result.after.switches)
  }

  claim if succeeds {
    shows_fates(result, dropped_skus) and measures_whole_shelf(result, dropped_skus)
  }

  claim if succeeds {
    result.margin_change == result.after.margin - result.before.margin
  }

  claim if succeeds {
    every product in 0..plan.items.size, is_new: Bool {
      later_buyers(result.moves, plan.items[product].sku, is_new)
        == @moves.taking_up(product, is_new)
    }
  }

  before = @before.report()
  after = @after.report()
  fates = @moves.fates(plan)
  rows = @moves.rows(plan)
  Comparison {
    margin_change: narrow(i128(after.margin) - before.margin, "the change in margin"),
    sold_change: after.products.sum(row => row.sold) - before.products.sum(row => row.sold),
    displaced: count_displaced(rows, dropped.map(product => plan.items[product].sku)),
    gained: count_gained(rows),
    before,
    after,
    dropped: dropped.map(product => fates[product]),
    moves: rows,
  }
}

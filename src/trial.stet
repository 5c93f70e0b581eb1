// The same shoppers at two shelves: the one in the scenario, and one that has been changed.

import ./crowd { Crowd }
import ./moves { Moves, count_displaced, count_gained }
import ./plan { Plan }
import ./problem { Problem, narrow }
import ./proofs/reports { day_is_served }
import ./report { Comparison }
import ./shop { Shop }

pub data Trial { before: Shop, after: Shop, moves: Moves }

// The plans only differ in their facings.
pub fn Trial.run(plan: Plan, changed_plan: Plan) -> Trial fails Problem {
  claim before Shop.new(set_up) { set_up == plan or set_up == changed_plan }

  // The shoppers come from the plan's seed, and each day gets its own number of them.
  claim before Crowd.new(_, seed) { seed == plan.seed }
  claim before Shop.close_day(closing) { closing.has_served_today(plan.shoppers_per_day) }

  // Each shelf gets the shopper who has just come, and no other.
  claim before Shop.serve(_, visitor) { last Crowd.next returned drawn and drawn == visitor }
  claim before Crowd.next(_) { Shop.serve.calls.size == 2 * Crowd.next.calls.size }

  var crowd = Crowd.new(plan.profiles, plan.seed), moves = Moves.new()
  var before = Shop.new(plan), after = Shop.new(changed_plan)
  for day, shoppers in plan.shoppers_per_day {
    invariant before.is_closed_after(day) and after.is_closed_after(day)
    invariant before.shoppers_served() == plan.shoppers_per_day[..day].sum()
    invariant after.shoppers_served() == before.shoppers_served()
    invariant moves.lead(before.outcomes, after.outcomes, plan)

    before.open_day()
    after.open_day()
    for served in 0..shoppers {
      invariant before.is_open_after(day) and after.is_open_after(day)
      invariant before.shoppers_served() == plan.shoppers_per_day[..day].sum() + served
      invariant after.shoppers_served() == before.shoppers_served()
      invariant moves.lead(before.outcomes, after.outcomes, plan)

      shopper = crowd.next()
      moves.record(shopper.segment, before.serve(shopper), after.serve(shopper))
    }

    proof day_is_served(before, plan, day)
    proof day_is_served(after, plan, day)
    before.close_day()
    after.close_day()
  }

  Trial { before, after, moves }
}

// Sets the two shelves' reports side by side. The dropped products are given by position.
pub fn Trial.compare(self, plan: Plan, dropped: [Size]) -> Comparison fails Problem {
  before = @before.report()
  after = @after.report()
  fates = @moves.fates(plan)
  rows = @moves.rows(plan)
  Comparison {
    margin_change: narrow(i128(after.margin) - before.margin, "the change in margin"),
    sold_change: after.products.sum(row => row.sold) - before.products.sum(row => row.sold),
    displaced: count_displaced(rows, dropped.map(product => plan.listings[product].sku)),
    gained: count_gained(rows),
    before,
    after,
    dropped: dropped.map(product => fates[product]),
    moves: rows,
  }
}

// Runs a chilled shelf through deliveries, expiry and choosy shoppers.

import ./src/crowd { Crowd }
import ./src/moves { Moves }
import ./src/plan { Plan }
import ./src/problem { Problem, narrow }
import ./src/report { Comparison, Report }
import ./src/scenario { Scenario }
import ./src/shop { Shop }

// Runs the scenario, and reports its margin, its waste and what its shoppers left with.
export fn simulate(scenario: Scenario) -> Report fails Problem {
  plan = Plan.new(scenario)
  var crowd = Crowd.new(plan.profiles, plan.seed), shop = Shop.new(plan)
  for shoppers in plan.shoppers_per_day {
    shop.open_day()
    for _ in 0..shoppers { _ = shop.serve(crowd.next()) }
    shop.close_day()
  }

  shop.report()
}

// Runs the scenario with and without the products whose SKUs are given. Each shopper visits both
// shelves, so what differs comes from the drop, and not from who happened to come.
export fn compare(scenario: Scenario, dropped_skus: [Text]) -> Comparison fails Problem {
  plan = Plan.new(scenario)
  dropped = plan.find_dropped(dropped_skus)

  var crowd = Crowd.new(plan.profiles, plan.seed), moves = Moves.new()
  var full = Shop.new(plan), reduced = Shop.new(plan.without(dropped))
  for shoppers in plan.shoppers_per_day {
    full.open_day()
    reduced.open_day()
    for _ in 0..shoppers {
      shopper = crowd.next()
      moves.record(shopper.segment, full.serve(shopper), reduced.serve(shopper))
    }

    full.close_day()
    reduced.close_day()
  }

  before = full.report()
  after = reduced.report()
  Comparison {
    margin_change: narrow(i128(after.margin) - before.margin, "the change in margin"),
    before,
    after,
    dropped: dropped.map(product => moves.fate_of(product, plan)),
    moves: moves.rows(plan),
  }
}

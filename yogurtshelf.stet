// Runs a chilled shelf through deliveries, expiry and choosy shoppers.

import ./src/crowd { Crowd }
import ./src/plan { Plan }
import ./src/problem { Problem }
import ./src/report { Report }
import ./src/scenario { Scenario }
import ./src/shop { Shop }

// Runs the scenario, and reports its margin, its waste and what its shoppers left with.
export fn simulate(scenario: Scenario) -> Report fails Problem {
  plan = Plan.new(scenario)
  var crowd = Crowd.new(plan.profiles, plan.seed), shop = Shop.new(plan)
  for shoppers in plan.shoppers_per_day {
    shop.open_day()
    for _ in 0..shoppers { _ = shop.serve(crowd.next()) }
    shop.close_day()
  }

  shop.report()
}

import random
import /src/numbers { max_input }
import /src/samples { quiet_week }
import /yogurtshelf { compare }

fn extreme(edit rng: random.Rng, least: Int) -> Int { [least, 2, max_input][rng.below(3)] }

test "with numbers at the ends of their ranges, a run finishes or says that a total is too large" {
  var finished = 0
  for seed in 0..3_000 {
    var rng = random.new(seed), scenario = quiet_week()
    scenario.forecast_days = extreme(edit rng, 1)
    scenario.safety_days = extreme(edit rng, 0)
    scenario.segments[0].share = extreme(edit rng, 1)
    scenario.segments[0].min_days_left = extreme(edit rng, 0)
    for edit product in scenario.products {
      product.price = extreme(edit rng, 0)
      product.cost = extreme(edit rng, 0)
      product.shelf_width = extreme(edit rng, 0)
      product.pack_width = 1
      product.packs_per_facing = extreme(edit rng, 1)
      product.case_size = extreme(edit rng, 1)
      product.delivery_days = extreme(edit rng, 1)
      product.life_days = extreme(edit rng, 1)
      product.recent_sales = [extreme(edit rng, 0), extreme(edit rng, 0)]
    }

    _ = compare(scenario, ["fig"]) catch problem {
      expect problem.reason == :too_large
      continue
    }

    finished += 1
  }

  expect 0 < finished < 3_000
}

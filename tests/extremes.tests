import random
import /src/numbers { max_input }
import /src/samples { change_on, quiet_week }
import /src/scenario { Scenario }
import /yogurtshelf { compare, replan }

fn extreme(edit rng: random.Rng, least: Int) -> Int { [least, 2, max_input][rng.below(3)] }

fn extreme_scenario(edit rng: random.Rng, missed_days: [Int]) -> Scenario {
  var scenario = Scenario { ..quiet_week(), missed_days }
  scenario.forecast_days = extreme(edit rng, 1)
  scenario.safety_days = extreme(edit rng, 0)
  scenario.segments[0].share = extreme(edit rng, 1)
  scenario.segments[0].min_days_left = extreme(edit rng, 0)
  for edit product in scenario.products {
    product.price = extreme(edit rng, 0)
    product.cost = extreme(edit rng, 0)
    product.shelf_width = extreme(edit rng, 0)
    product.pack_width = 1
    product.packs_per_facing = extreme(edit rng, 1)
    product.case_size = extreme(edit rng, 1)
    product.delivery_days = extreme(edit rng, 1)
    product.life_days = extreme(edit rng, 1)
    product.recent_sales = [extreme(edit rng, 0), extreme(edit rng, 0)]
  }

  scenario
}

test "with numbers at the ends of their ranges, a run finishes or says that a total is too large" {
  missed_days: List<Int> = each([], [1, 3, 4, 7])
  var finished = 0
  for seed in 0..3_000 {
    var rng = random.new(seed)
    scenario = extreme_scenario(edit rng, missed_days)
    _ = compare(scenario, ["fig"]) catch problem {
      expect problem.reason == :too_large
      continue
    }

    finished += 1
  }

  expect 0 < finished < 3_000
}

test "so does a replan, in which two products swap their widths" {
  missed_days: List<Int> = each([], [1, 3, 4, 7])
  var finished = 0
  for seed in 0..3_000 {
    var rng = random.new(seed)
    scenario = extreme_scenario(edit rng, missed_days)
    widths = [
      ("fig", scenario.products[0].shelf_width),
      ("plain", scenario.products[1].shelf_width),
    ]
    _ = replan(scenario, change_on(rng.between(1, 7), widths, extreme(edit rng, 0))) catch problem {
      expect problem.reason == :too_large
      continue
    }

    finished += 1
  }

  expect 0 < finished < 3_000
}

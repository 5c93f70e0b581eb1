import ./numbers { max_input }
import ./problem { Reason }
import ./samples { fans_of, quiet_week, yogurt }

fn refusal(scenario: Scenario) -> (Reason, Text)? {
  _ = check_scenario(scenario) catch problem { return (problem.reason, problem.message) }
  none
}

test "widths become whole facings, and SKUs become positions" {
  plan = check_scenario(quiet_week())
  expect plan.items[0].facings == 2
  expect plan.profiles[0].favorite == 1
  expect plan.profiles[0].fallbacks == [Fallback { product: 0, accept_percent: 100 }]
}

test "a number out of range is refused by name" {
  var scenario = quiet_week()
  scenario.products[1].case_size = 0
  expect refusal(scenario)
    == (:out_of_range, "product \"fig\": case size is 0, but has to be from 1 to 2147483647")
}

test "every number is checked at both ends" {
  var scenario = quiet_week()
  bad = each(-1, max_input + 1)
  match each(0..16) {
    0 => scenario.products[0].price = bad
    1 => scenario.products[0].cost = bad
    2 => scenario.products[0].shelf_width = bad
    3 => scenario.products[0].pack_width = bad
    4 => scenario.products[0].packs_per_facing = bad
    5 => scenario.products[0].case_size = bad
    6 => scenario.products[0].delivery_days = bad
    7 => scenario.products[0].life_days = bad
    8 => scenario.products[0].recent_sales = [bad]
    9 => scenario.segments[0].share = bad
    10 => scenario.segments[0].reach_percent = min(bad, 101)
    11 => scenario.segments[0].substitutes[0].accept_percent = min(bad, 101)
    12 => scenario.segments[0].min_days_left = bad
    13 => scenario.shoppers_per_day[6] = bad
    14 => scenario.forecast_days = bad
    else => scenario.safety_days = bad
  }

  expect check_scenario(scenario) fails Problem { reason: :out_of_range, .. }
}

test "a product has no width at all, or room for a pack" {
  var scenario = quiet_week()
  scenario.products[0].shelf_width = 0
  expect check_scenario(scenario).items[0].facings == 0
  scenario.products[0].shelf_width = 79
  expect refusal(scenario)
    == (:out_of_range, "product \"plain\": a pack 80 wide doesn't fit in a shelf width of 79")
}

test "a segment only names products that exist" {
  segment = each(fans_of("kiwi"), fans_of("fig", ["kiwi"]))
  expect refusal(Scenario { ..quiet_week(), segments: [segment] })
    == (:unknown_product, "segment \"{segment.name}\": there's no product \"kiwi\"")
}

test "nothing is named twice" {
  expect refusal(Scenario { ..quiet_week(), products: [yogurt("fig"), yogurt("fig")] })
    == (:duplicate, "\"fig\" appears twice in products")
  expect refusal(Scenario { ..quiet_week(), segments: [fans_of("fig"), fans_of("fig")] })
    == (:duplicate, "\"fig fans\" appears twice in segments")
  expect refusal(Scenario { ..quiet_week(), segments: [fans_of("fig", ["fig"])] })
    == (:duplicate, "\"fig\" appears twice in the choices of segment \"fig fans\"")
}

test "the shoppers have to come from some segment" {
  var scenario = quiet_week()
  scenario.segments[0].share = 0
  expect refusal(scenario) == (:out_of_range, "no segment has a share above 0")
}

test "a product needs a SKU" {
  var scenario = quiet_week()
  scenario.products[2].sku = ""
  expect refusal(scenario) == (:out_of_range, "a product's SKU is empty")
}

test "a missed day is one of the run's" {
  expect refusal(Scenario { ..quiet_week(), missed_days: [7, 1] }) is none
  day = each(Int.min_value(), -1, 0, 8, Int.max_value())
  expect refusal(Scenario { ..quiet_week(), missed_days: [2, day] })
    == (:out_of_range, "a missed day is {day}, but has to be from 1 to 7")
}

test "a run of no days has no day to miss" {
  expect refusal(Scenario { ..quiet_week(), shoppers_per_day: [], missed_days: [1] })
    == (:out_of_range, "a missed day is 1, but has to be from 1 to 0")
}

test "a missed day is given once" {
  expect refusal(Scenario { ..quiet_week(), missed_days: [3, 5, 3] })
    == (:duplicate, "day 3 appears twice in the missed days")
}

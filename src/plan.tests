import ./numbers { max_input }
import ./problem { Reason }
import ./samples { change_on, fans_of, quiet_week, yogurt }

fn refusal(scenario: Scenario) -> (Reason, Text)? {
  _ = Plan.new(scenario) catch problem { return (problem.reason, problem.message) }
  none
}

test "widths become whole facings, and SKUs become positions" {
  plan = Plan.new(quiet_week())
  expect plan.items[0].facings == 2
  expect plan.profiles[0].favorite == 1
  expect plan.profiles[0].fallbacks == [Fallback { product: 0, accept_percent: 100 }]
}

test "a number out of range is refused by name" {
  var scenario = quiet_week()
  scenario.products[1].case_size = 0
  expect refusal(scenario)
    == (:out_of_range, "product \"fig\": case size is 0, but has to be from 1 to 2147483647")
}

test "every number is checked at both ends" {
  var scenario = quiet_week()
  bad = each(-1, max_input + 1)
  match each(0..16) {
    0 => scenario.products[0].price = bad
    1 => scenario.products[0].cost = bad
    2 => scenario.products[0].shelf_width = bad
    3 => scenario.products[0].pack_width = bad
    4 => scenario.products[0].packs_per_facing = bad
    5 => scenario.products[0].case_size = bad
    6 => scenario.products[0].delivery_days = bad
    7 => scenario.products[0].life_days = bad
    8 => scenario.products[0].recent_sales = [bad]
    9 => scenario.segments[0].share = bad
    10 => scenario.segments[0].reach_percent = min(bad, 101)
    11 => scenario.segments[0].substitutes[0].accept_percent = min(bad, 101)
    12 => scenario.segments[0].min_days_left = bad
    13 => scenario.shoppers_per_day[6] = bad
    14 => scenario.forecast_days = bad
    else => scenario.safety_days = bad
  }

  expect Plan.new(scenario) fails Problem { reason: :out_of_range, .. }
}

test "a product has no width at all, or room for a pack" {
  var scenario = quiet_week()
  scenario.products[0].shelf_width = 0
  expect Plan.new(scenario).items[0].facings == 0
  scenario.products[0].shelf_width = 79
  expect refusal(scenario)
    == (:out_of_range, "product \"plain\": a pack 80 wide doesn't fit in a shelf width of 79")
}

test "a segment only names products that exist" {
  segment = each(fans_of("kiwi"), fans_of("fig", ["kiwi"]))
  expect refusal(Scenario { ..quiet_week(), segments: [segment] })
    == (:unknown_product, "segment \"{segment.name}\": there's no product \"kiwi\"")
}

test "nothing is named twice" {
  expect refusal(Scenario { ..quiet_week(), products: [yogurt("fig"), yogurt("fig")] })
    == (:duplicate, "\"fig\" appears twice in products")
  expect refusal(Scenario { ..quiet_week(), segments: [fans_of("fig"), fans_of("fig")] })
    == (:duplicate, "\"fig fans\" appears twice in segments")
  expect refusal(Scenario { ..quiet_week(), segments: [fans_of("fig", ["fig"])] })
    == (:duplicate, "\"fig\" appears twice in the choices of segment \"fig fans\"")
}

test "the shoppers have to come from some segment" {
  var scenario = quiet_week()
  scenario.segments[0].share = 0
  expect refusal(scenario) == (:out_of_range, "no segment has a share above 0")
}

test "a product needs a SKU" {
  var scenario = quiet_week()
  scenario.products[2].sku = ""
  expect refusal(scenario) == (:out_of_range, "a product's SKU is empty")
}

test "a missed day is one of the run's" {
  expect refusal(Scenario { ..quiet_week(), missed_days: [7, 1] }) is none
  day = each(Int.min_value(), -1, 0, 8, Int.max_value())
  expect refusal(Scenario { ..quiet_week(), missed_days: [2, day] })
    == (:out_of_range, "a missed day is {day}, but has to be from 1 to 7")
}

test "a run of no days has no day to miss" {
  expect refusal(Scenario { ..quiet_week(), shoppers_per_day: [], missed_days: [1] })
    == (:out_of_range, "a missed day is 1, but has to be from 1 to 0")
}

test "a missed day is given once" {
  expect refusal(Scenario { ..quiet_week(), missed_days: [3, 5, 3] })
    == (:duplicate, "day 3 appears twice in the missed days")
}

fn changed_week(change: RangeChange) -> Plan {
  Plan.new(quiet_week()).changed(quiet_week(), change).plan
}

fn change_refusal(change: RangeChange) -> (Reason, Text)? {
  _ = changed_week(change) catch problem { return (problem.reason, problem.message) }
  none
}

test "new widths become whole facings on the change day, and other products keep theirs" {
  plan = changed_week(change_on(3, [("lime", 0), ("plain", 319)]))
  expect plan.items.map(item => item.facings_on(2)) == [2, 2, 2]
  expect plan.items.map(item => item.facings_on(3)) == [3, 2, 0]
}

test "the change day is one of the run's" {
  expect change_refusal(change_on(each(1, 7), [])) is none
  day = each(0, 8)
  expect change_refusal(change_on(day, []))
    == (:out_of_range, "the change day is {day}, but has to be from 1 to 7")
}

test "a change's other numbers are checked at both ends" {
  bad = each(-1, max_input + 1)
  rest = "is {bad}, but has to be from 0 to 2147483647"
  expect change_refusal(change_on(3, [], bad))
    == (:out_of_range, "the number of run-down days {rest}")
  expect change_refusal(change_on(3, [("fig", bad)]))
    == (:out_of_range, "the change to product \"fig\": shelf width {rest}")
}

test "a new width is 0, or has room for a pack" {
  expect change_refusal(change_on(3, [("fig", each(0, 80))])) is none
  expect change_refusal(change_on(3, [("fig", 79)]))
    == (
      :out_of_range,
      "the change to product \"fig\": a pack 80 wide doesn't fit in a shelf width of 79",
    )
}

test "each new width is for a product that exists, and is given once" {
  expect change_refusal(change_on(3, [("kiwi", 0)]))
    == (:unknown_product, "the new widths: there's no product \"kiwi\"")
  expect change_refusal(change_on(3, [("fig", 0), ("fig", 0)]))
    == (:duplicate, "\"fig\" appears twice in the new widths")
}

test "the changed shelf is no wider than the scenario's, even by less than a facing" {
  expect change_refusal(change_on(3, [("plain", 340), ("fig", 0)])) is none
  expect change_refusal(change_on(3, [("plain", 341), ("fig", 0)]))
    == (:out_of_range, "the changed shelf's widths add up to 511, but the scenario only has 510")
}

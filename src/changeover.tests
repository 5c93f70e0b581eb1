import ./intake { check_scenario }
import ./numbers { max_input }
import ./problem { Reason }
import ./samples { change_on, quiet_week }

fn changed_week(change: RangeChange) -> Plan {
  Changeover.new(check_scenario(quiet_week()), quiet_week(), change).plan
}

fn change_refusal(change: RangeChange) -> (Reason, Text)? {
  _ = changed_week(change) catch problem { return (problem.reason, problem.message) }
  none
}

test "new widths become whole facings on the change day, and other products keep theirs" {
  plan = changed_week(change_on(3, [("lime", 0), ("plain", 319)]))
  expect plan.items.map(item => item.facings_on(2)) == [2, 2, 2]
  expect plan.items.map(item => item.facings_on(3)) == [3, 2, 0]
}

test "the change day is one of the run's" {
  expect change_refusal(change_on(each(1, 7), [])) is none
  day = each(0, 8)
  expect change_refusal(change_on(day, []))
    == (:out_of_range, "the change day is {day}, but has to be from 1 to 7")
}

test "a change's other numbers are checked at both ends" {
  bad = each(-1, max_input + 1)
  rest = "is {bad}, but has to be from 0 to 2147483647"
  expect change_refusal(change_on(3, [], bad))
    == (:out_of_range, "the number of run-down days {rest}")
  expect change_refusal(change_on(3, [("fig", bad)]))
    == (:out_of_range, "the change to product \"fig\": shelf width {rest}")
}

test "a new width is 0, or has room for a pack" {
  expect change_refusal(change_on(3, [("fig", each(0, 80))])) is none
  expect change_refusal(change_on(3, [("fig", 79)]))
    == (
      :out_of_range,
      "the change to product \"fig\": a pack 80 wide doesn't fit in a shelf width of 79",
    )
}

test "each new width is for a product that exists, and is given once" {
  expect change_refusal(change_on(3, [("kiwi", 0)]))
    == (:unknown_product, "the new widths: there's no product \"kiwi\"")
  expect change_refusal(change_on(3, [("fig", 0), ("fig", 0)]))
    == (:duplicate, "\"fig\" appears twice in the new widths")
}

test "the changed shelf is no wider than the scenario's, even by less than a facing" {
  expect change_refusal(change_on(3, [("plain", 340), ("fig", 0)])) is none
  expect change_refusal(change_on(3, [("plain", 341), ("fig", 0)]))
    == (:out_of_range, "the changed shelf's widths add up to 511, but the scenario only has 510")
}

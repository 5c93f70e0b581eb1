// Checks the simulation against a slow model that follows every pack, written from README.md's
// rules. It shares only the records and the random number generator with the code, and it has to
// draw its numbers in the same order.

import random
import /src/report {
  Comparison, DayReport, DroppedProduct, Leftover, ListedProduct, Move, ProductReport, ReplanResult,
  Report, Switch,
}
import /src/scenario { Product, RangeChange, Scenario, Segment }
import /yogurtshelf { compare, replan, simulate }
import ./made_up { made_up_change, made_up_drop, made_up_scenario }

data ModelShopper { segment: Segment, reaches_behind: Bool, skus: List<Text> }

// Each segment has a ticket in the hat for each unit of its share.
fn draw_shopper(edit rng: random.Rng, segments: [Segment]) -> ModelShopper {
  hat = segments.flat_map(segment => List.filled(segment.share, segment.name))
  name = hat[rng.below(hat.size)]
  segment = segments.first_where(segment => segment.name == name) else panic("it's in the hat")

  reaches_behind = rng.below(100) < segment.reach_percent
  var skus: List<Text> = [segment.favorite]
  for substitute in segment.substitutes {
    if rng.below(100) < substitute.accept_percent { skus.push(substitute.sku) }
  }

  ModelShopper { segment, reaches_behind, skus }
}

const no_change = RangeChange { day: 1, run_down_days: 0, widths: [] }

// A pack is just its date.
type ModelProduct {
  terms: Product,
  change: RangeChange,
  shelf: List<Int> = [],
  back_room: List<Int> = [],
  // The day that each case on the way is due.
  cases_due: List<Int> = [],
  sales: List<Int>,
  days: List<DayReport> = [],
  cases_ordered: Int = 0,
  revenue: Int = 0,
  waste_cost: Int = 0,
  margin: Int = 0,
  // The packs in stock on the morning of the change.
  leftover: Int = 0,
}

fn ModelProduct.width(self, day: Int) -> Int {
  for given in @change.widths {
    if given.sku == @terms.sku and day >= @change.day { return given.shelf_width }
  }

  @terms.shelf_width
}

fn ModelProduct.facings(self, day: Int) -> Int { @width(day) / @terms.pack_width }

fn ModelProduct.is_dropped(self) -> Bool { @terms.shelf_width > 0 and @width(@change.day) == 0 }

fn ModelProduct.is_listed(self) -> Bool { @terms.shelf_width == 0 and @width(@change.day) > 0 }

fn ModelProduct.is_run_down(self, day: Int) -> Bool {
  @is_dropped() and @change.day - @change.run_down_days <= day < @change.day
}

fn ModelProduct.expected_sales(self, scenario: Scenario, days: Int) -> Int {
  window = @sales[max(0, @sales.size - scenario.forecast_days)..]
  var packs = 0
  while packs * window.size < window.sum() * days { packs += 1 }
  packs
}

// Takes one more of the scenario's safety days while that leaves two days of the product's life.
fn ModelProduct.safety_days(self, scenario: Scenario) -> Int {
  var days = 0
  while days < scenario.safety_days and @terms.life_days - (days + 1) >= 2 { days += 1 }
  days
}

// Adds one case at a time until there's enough, and returns how many that took.
fn ModelProduct.order(edit self, scenario: Scenario, tonight: Int, due: Int) -> Int {
  if @width(due) == 0 or @is_run_down(due) { return 0 }
  packs = @shelf + @back_room
  usable = packs.count(date => date >= due)
    + min(packs.count(date => date < due), @expected_sales(scenario, due - tonight - 1))
  target = @expected_sales(scenario, @terms.delivery_days + @safety_days(scenario)) + @facings(due)

  var cases = 0
  while usable + @cases_due.size * @terms.case_size < target {
    @cases_due.push(due)
    cases += 1
  }

  @cases_ordered += cases
  cases
}

fn ModelProduct.morning(edit self, scenario: Scenario, day: Int) {
  if scenario.missed_days.has(day) or @width(day) == 0 or @is_run_down(day) {
    for edit due in @cases_due {
      if due == day { due += 1 }
    }
  }

  received = @cases_due.count(due => due == day) * @terms.case_size
  @cases_due.retain(due => due != day)
  for _ in 0..received { @back_room.push(day + @terms.life_days - 1) }
  if day == @change.day { @leftover = @shelf.size + @back_room.size }

  capacity = @facings(day) * @terms.packs_per_facing
  while @shelf.size > capacity { @back_room.push(@shelf.remove(@shelf.size - 1)) }
  @back_room.sort()
  while @shelf.size < capacity and not @back_room.is_empty() { @shelf.push(@back_room.remove(0)) }

  @days.push(DayReport { received })
}

fn ModelProduct.offer(edit self, shopper: ModelShopper, day: Int) -> Bool {
  if @shelf.is_empty() { return false }
  at = if shopper.reaches_behind { @shelf.size - 1 } else { 0 }
  if @shelf[at] < day + shopper.segment.min_days_left { return false }
  _ = @shelf.remove(at)
  @days[day - 1].sold += 1
  @revenue += @terms.price
  @margin += @terms.price - @terms.cost
  true
}

fn ModelProduct.night(edit self, scenario: Scenario, day: Int) {
  discarded = (@shelf + @back_room).count(date => date == day)
  @shelf.retain(date => date != day)
  @back_room.retain(date => date != day)
  @waste_cost += discarded * @terms.cost
  @margin -= discarded * @terms.cost
  if @width(day) > 0 { @sales.push(@days[day - 1].sold) }

  cases_ordered = @order(scenario, day, day + @terms.delivery_days)
  in_stock = @shelf.size + @back_room.size
  @days[day - 1] = DayReport { ..@days[day - 1], discarded, in_stock, cases_ordered }
}

fn ModelProduct.report(self) -> ProductReport {
  ProductReport {
    sku: @terms.sku,
    cases_ordered: @cases_ordered,
    cases_on_the_way: @cases_due.size,
    received: @days.sum(day => day.received),
    sold: @days.sum(day => day.sold),
    discarded: @days.sum(day => day.discarded),
    in_stock: @shelf.size + @back_room.size,
    revenue: @revenue,
    waste_cost: @waste_cost,
    margin: @margin,
    days: @days,
  }
}

// What one shopper did.
data Trip { segment: Text, bought: Text? }

// All that a shopper could leave with, in the order that a table lists it.
fn purchases(scenario: Scenario) -> List<Text?> {
  var all = List<Text?>()
  for product in scenario.products { all.push(product.sku) }
  all.push(none)
  all
}

fn model_switches(scenario: Scenario, trips: [Trip]) -> List<Switch> {
  var rows = List<Switch>()
  for segment in scenario.segments {
    for bought in purchases(scenario) {
      shoppers = trips.count(trip => trip.segment == segment.name and trip.bought == bought)
      rows.push(Switch { segment: segment.name, wanted: segment.favorite, bought, shoppers })
    }
  }

  rows.filter(row => row.shoppers > 0)
}

data ModelRun { report: Report, trips: List<Trip>, products: List<ModelProduct> }

fn run_model(scenario: Scenario, change: RangeChange = no_change) -> ModelRun {
  var rng = random.new(scenario.seed), trips = List<Trip>()
  var products =
    scenario.products.map(terms => ModelProduct { terms, change, sales: terms.recent_sales })
  for edit product in products { _ = product.order(scenario, 0, 1) }

  for day in 1..=scenario.shoppers_per_day.size {
    for edit product in products { product.morning(scenario, day) }
    for _ in 0..scenario.shoppers_per_day[day - 1] {
      shopper = draw_shopper(edit rng, scenario.segments)
      var trip = Trip { segment: shopper.segment.name, bought: none }
      for sku in shopper.skus {
        for edit product in products {
          if trip.bought is none and product.terms.sku == sku and product.offer(shopper, day) {
            trip.bought = sku
          }
        }
      }

      trips.push(trip)
    }

    for edit product in products { product.night(scenario, day) }
  }

  report = Report {
    margin: products.sum(product => product.margin),
    waste_cost: products.sum(product => product.waste_cost),
    products: products.map(product => product.report()),
    switches: model_switches(scenario, trips),
  }

  ModelRun { report, trips, products }
}

fn without(scenario: Scenario, skus: [Text]) -> Scenario {
  var reduced = copy scenario
  for edit product in reduced.products {
    if skus.has(product.sku) { product.shelf_width = 0 }
  }

  reduced
}

// Pairs off the shoppers of two runs of the model. The SKUs are those that the second has dropped.
fn model_comparison(
  scenario: Scenario,
  unchanged: ModelRun,
  changed: ModelRun,
  skus: [Text],
) -> Comparison {
  (before, first) = (unchanged.report, unchanged.trips)
  (after, second) = (changed.report, changed.trips)
  changes = List
    .filled_by(first.size, at => (first[at].segment, first[at].bought, second[at].bought))
    .filter(change => change.1 != change.2)

  var moves = List<Move>()
  for segment in scenario.segments {
    own = changes.filter(change => change.0 == segment.name)
    for from in purchases(scenario) {
      for to in purchases(scenario) {
        shoppers = own.count(change => change.1 == from and change.2 == to)
        moves.push(Move { segment: segment.name, before: from, after: to, shoppers })
      }
    }
  }

  Comparison {
    margin_change: after.margin - before.margin,
    sold_change: second.count(trip => trip.bought is not none)
      - first.count(trip => trip.bought is not none),
    displaced: changes.count(
      change => change.1 is some(sku) and not skus.has(sku) and change.2 is none
    ),
    gained: changes.count(change => change.1 is none),
    before,
    after,
    dropped: skus.map(sku => {
      lost = changes.count(change => change.1 == sku and change.2 is none)
      moved = changes.count(change => change.1 == sku and change.2 is not none)
      DroppedProduct { sku, moved, lost }
    }),
    moves: moves.filter(move => move.shoppers > 0),
  }
}

fn model_replan(scenario: Scenario, change: RangeChange) -> ReplanResult {
  unchanged = run_model(scenario)
  changed = run_model(scenario, change)
  named = change.widths.flat_map(
    given => changed.products.filter(product => product.terms.sku == given.sku)
  )
  dropped = named.filter(product => product.is_dropped())

  ReplanResult {
    comparison: model_comparison(
      scenario,
      unchanged,
      changed,
      dropped.map(product => product.terms.sku),
    ),
    leftovers: dropped.map(product => Leftover {
      sku: product.terms.sku,
      packs: product.leftover,
      cost: product.leftover * product.terms.cost,
    }),
    listed: named.filter(product => product.is_listed()).map(product => {
      var row = ListedProduct { sku: product.terms.sku, taken: 0, new: 0 }
      for at, trip in changed.trips {
        if trip.bought != row.sku { continue }
        if unchanged.trips[at].bought is none { row.new += 1 } else { row.taken += 1 }
      }

      row
    }),
  }
}

test "a run agrees with the model, in every figure and in the order of its rows" {
  misses_days = each(false, true)
  for seed in 0..500 {
    scenario = made_up_scenario(seed, misses_days)
    expect simulate(scenario) == run_model(scenario).report
  }
}

test "the table only has purchases that the segment accepts, and agrees with the till" {
  misses_days = each(false, true)
  for seed in 0..500 {
    scenario = made_up_scenario(seed, misses_days)
    report = simulate(scenario)
    for row in report.switches {
      segment = scenario.segments.first_where(segment => segment.name == row.segment)
        else panic("no such segment")
      expect row.bought is none
        or row.bought == segment.favorite
        or segment.substitutes.any(other => row.bought == other.sku and other.accept_percent > 0)
    }

    for product in report.products {
      expect product.sold
        == report.switches.sum(row => if row.bought == product.sku { row.shoppers } else { 0 })
    }
  }
}

test "a comparison agrees with two runs of the model, shopper by shopper" {
  misses_days = each(false, true)
  for seed in 0..500 {
    scenario = made_up_scenario(seed, misses_days)
    skus = made_up_drop(scenario)
    comparison = compare(scenario, skus)
    expect comparison
      == model_comparison(scenario, run_model(scenario), run_model(without(scenario, skus)), skus)
    expect comparison.before == simulate(scenario)
    expect comparison.after == simulate(without(scenario, skus))
  }
}

test "the change in packs sold is those gained, less those displaced and lost" {
  misses_days = each(false, true)
  var with_all_three = 0
  for seed in 0..500 {
    scenario = made_up_scenario(seed, misses_days)
    comparison = compare(scenario, made_up_drop(scenario))
    lost = comparison.dropped.sum(product => product.lost)
    expect comparison.sold_change == comparison.gained - comparison.displaced - lost
    if comparison.gained > 0 and comparison.displaced > 0 and lost > 0 { with_all_three += 1 }
  }

  // The random scenarios would say little about a figure that was always 0.
  expect with_all_three >= 10
}

test "a replan agrees with two runs of the model, shopper by shopper" {
  misses_days = each(false, true)
  var with_leftover = 0, with_taken = 0, with_new = 0
  for seed in 0..500 {
    scenario = made_up_scenario(seed, misses_days)
    change = made_up_change(scenario) else continue
    result = replan(scenario, change)
    expect result == model_replan(scenario, change)
    if result.leftovers.any(product => product.packs > 0) { with_leftover += 1 }
    if result.listed.any(product => product.taken > 0) { with_taken += 1 }
    if result.listed.any(product => product.new > 0) { with_new += 1 }
  }

  // The random changes would say little about a figure that was always 0.
  expect with_leftover >= 10 and with_taken >= 10 and with_new >= 10
}

test "a replan's two reports are what simulating gives, if the change is on day 1" {
  misses_days = each(false, true)
  for seed in 0..500 {
    var scenario = made_up_scenario(seed, misses_days)
    change = made_up_change(scenario) else continue
    comparison = replan(scenario, RangeChange { ..change, day: 1 }).comparison
    expect comparison.before == simulate(scenario)

    for given in change.widths {
      for edit product in scenario.products {
        if product.sku == given.sku { product.shelf_width = given.shelf_width }
      }
    }

    expect comparison.after == simulate(scenario)
  }
}

test "some of the random replans leave a dropped product's late cases on the way" {
  var stranded = 0
  for seed in 0..500 {
    scenario = made_up_scenario(seed, misses_days: true)
    change = made_up_change(scenario) else continue
    products = run_model(scenario, change).products
    if products.any(product => product.is_dropped() and not product.cases_due.is_empty()) {
      stranded += 1
    }
  }

  expect stranded >= 10
}

// Checks the simulation against a slow model that follows every pack, written from README.md's
// rules. The model takes its shoppers from the real Crowd, and shares nothing else with the code.

import /src/crowd { Crowd, Shopper }
import /src/plan { Plan }
import /src/report { DayReport }
import /src/scenario { Product, Scenario }
import /yogurtshelf { compare, simulate }
import ./made_up { made_up_scenario }

// A pack is just its date.
type ModelProduct {
  terms: Product,
  shelf: List<Int> = [],
  back_room: List<Int> = [],
  // The day that each case on the way is due.
  cases_due: List<Int> = [],
  sales: List<Int>,
  days: List<DayReport> = [],
  margin: Int = 0,
}

fn ModelProduct.facings(self) -> Int { @terms.shelf_width / @terms.pack_width }

fn ModelProduct.expected_sales(self, scenario: Scenario, days: Int) -> Int {
  window = @sales[max(0, @sales.size - scenario.forecast_days)..]
  var packs = 0
  while packs * window.size < window.sum() * days { packs += 1 }
  packs
}

// Adds one case at a time until there's enough, and returns how many that took.
fn ModelProduct.order(edit self, scenario: Scenario, tonight: Int, due: Int) -> Int {
  if @terms.shelf_width == 0 { return 0 }
  packs = @shelf + @back_room
  usable = packs.count(date => date >= due)
    + min(packs.count(date => date < due), @expected_sales(scenario, due - tonight - 1))
  target = @expected_sales(scenario, @terms.delivery_days + scenario.safety_days) + @facings()

  var cases = 0
  while usable + @cases_due.size * @terms.case_size < target {
    @cases_due.push(due)
    cases += 1
  }

  cases
}

fn ModelProduct.morning(edit self, day: Int) {
  received = @cases_due.count(due => due == day) * @terms.case_size
  @cases_due.retain(due => due != day)
  for _ in 0..received { @back_room.push(day + @terms.life_days - 1) }
  while @shelf.size < @facings() * @terms.packs_per_facing and not @back_room.is_empty() {
    @shelf.push(@back_room.remove(0))
  }

  @days.push(DayReport { received })
}

fn ModelProduct.offer(edit self, shopper: Shopper, day: Int) -> Bool {
  if @shelf.is_empty() { return false }
  at = if shopper.habit.reaches_behind { @shelf.size - 1 } else { 0 }
  if @shelf[at] < day + shopper.habit.min_days_left { return false }
  _ = @shelf.remove(at)
  @days[day - 1].sold += 1
  @margin += @terms.price - @terms.cost
  true
}

fn ModelProduct.night(edit self, scenario: Scenario, day: Int) {
  discarded = (@shelf + @back_room).count(date => date == day)
  @shelf.retain(date => date != day)
  @back_room.retain(date => date != day)
  @margin -= discarded * @terms.cost
  @sales.push(@days[day - 1].sold)

  cases_ordered = @order(scenario, day, day + @terms.delivery_days)
  in_stock = @shelf.size + @back_room.size
  @days[day - 1] = DayReport { ..@days[day - 1], discarded, in_stock, cases_ordered }
}

// What one shopper did.
data Trip { segment: Text, wanted: Text, bought: Text? }

fn run_model(scenario: Scenario) -> (List<ModelProduct>, List<Trip>) {
  var crowd = Crowd.new(Plan.new(scenario).profiles, scenario.seed), trips = List<Trip>()
  var products = scenario.products.map(terms => ModelProduct { terms, sales: terms.recent_sales })
  for edit product in products { _ = product.order(scenario, 0, 1) }

  for day in 1..=scenario.shoppers_per_day.size {
    for edit product in products { product.morning(day) }
    for _ in 0..scenario.shoppers_per_day[day - 1] {
      shopper = crowd.next()
      segment = scenario.segments[shopper.segment]
      var trip = Trip { segment: segment.name, wanted: segment.favorite, bought: none }
      for choice in shopper.choices {
        if trip.bought is none and products[choice].offer(shopper, day) {
          trip.bought = scenario.products[choice].sku
        }
      }

      trips.push(trip)
    }

    for edit product in products { product.night(scenario, day) }
  }

  (products, trips)
}

test "a run agrees with the model" {
  for seed in 0..500 {
    scenario = made_up_scenario(seed)
    report = simulate(scenario)
    (products, trips) = run_model(scenario)

    expect report.products.map(row => row.days) == products.map(product => product.days)
    expect report.products.map(row => row.margin) == products.map(product => product.margin)
    expect report.products.map(row => row.cases_on_the_way)
      == products.map(product => product.cases_due.size)
    expect report.margin == products.sum(product => product.margin)
    expect report.waste_cost
      == products.sum(product => product.days.sum(day => day.discarded) * product.terms.cost)

    expect report.switches.sum(row => row.shoppers) == trips.size
    for row in report.switches {
      trip = Trip { segment: row.segment, wanted: row.wanted, bought: row.bought }
      expect row.shoppers == trips.count(other => other == trip)
    }
  }
}

test "the table only has purchases that the segment accepts, and agrees with the till" {
  for seed in 0..500 {
    scenario = made_up_scenario(seed)
    report = simulate(scenario)
    for row in report.switches {
      segment = scenario.segments.first_where(segment => segment.name == row.segment)
        else panic("no such segment")
      expect row.bought is none
        or row.bought == segment.favorite
        or segment.substitutes.any(other => row.bought == other.sku and other.accept_percent > 0)
    }

    for product in report.products {
      expect product.sold
        == report.switches.sum(row => if row.bought == product.sku { row.shoppers } else { 0 })
    }
  }
}

test "a comparison agrees with two runs of the model, shopper by shopper" {
  for seed in 0..500 {
    scenario = made_up_scenario(seed)
    var reduced = copy scenario, skus = List<Text>()
    for at, edit product in reduced.products {
      if (seed >> at) % 2 == 1 {
        product.shelf_width = 0
        skus.push(product.sku)
      }
    }

    comparison = compare(scenario, skus)
    expect comparison.before == simulate(scenario) and comparison.after == simulate(reduced)
    expect comparison.margin_change == comparison.after.margin - comparison.before.margin

    before = run_model(scenario).1
    after = run_model(reduced).1
    changes = List
      .filled_by(before.size, at => (before[at].segment, before[at].bought, after[at].bought))
      .filter(change => change.1 != change.2)
    expect comparison.moves.sum(move => move.shoppers) == changes.size
    for move in comparison.moves {
      expect move.shoppers
        == changes.count(change => change == (move.segment, move.before, move.after))
    }

    expect comparison.dropped.map(product => product.sku) == skus
    for product in comparison.dropped {
      expect product.moved + product.lost == before.count(trip => trip.bought == product.sku)
      expect product.lost == changes.count(change => change.1 == product.sku and change.2 is none)
    }
  }
}

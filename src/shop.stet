// The whole shelf, and what each shopper left with.

part proofs/shop

import ./crowd { Shopper, is_drawn_from, may_buy }
import ./line { Line }
import ./plan { Plan, Profile }
import ./problem { Problem, narrow }
import ./promises { buyers_of, shoppers_with, table_matches_till }
import ./report { Report, Switch }

pub data Outcome { segment: Size, bought: Size? }

pub type Shop {
  pub readonly lines: List<Line>,
  pub readonly profiles: List<Profile>,
  pub readonly outcomes: Map<Outcome, Int> = Map(),
}
  // Nobody has bought anything that their segment wouldn't.
  claim every outcome, _ in @outcomes { is_allowed(outcome, @profiles, @lines) }
  claim every _, shoppers in @outcomes { shoppers > 0 }
  // Each pack that was sold has its buyer in the table.
  claim every product, line in @lines { line.stock.sold == count_buyers(@outcomes, product) }
  claim every i in 0..@lines.size, j in 0..i { @lines[i].item.sku != @lines[j].item.sku }
  claim every line in @lines { line.opened_with_order_if_it_could() }
  // It keeps the terms that it was set up with.
  claim every method {
    @profiles == old @profiles and have_same_terms(@lines, old @lines)
  }

pub spec fn count_buyers(outcomes: Map<Outcome, Int>, product: Int) -> Int {
  outcomes.entry_list().sum(entry => if entry.key.bought == product { entry.value } else { 0 })
}

spec fn would_buy(profile: Profile, product: Int, lines: [Line]) -> Bool {
  0 <= product < lines.size
    and may_buy(profile, product)
    and lines[product].item.life_days > profile.min_days_left
}

spec fn is_allowed(outcome: Outcome, profiles: [Profile], lines: [Line]) -> Bool {
  outcome.segment < profiles.size
    and profiles[outcome.segment].share > 0
    and if outcome.bought is some(product) { would_buy(profiles[outcome.segment], product, lines) }
}

// The row is about this segment, and names nothing that it wouldn't buy.
pub spec fn is_row_for(row: Switch, profile: Profile, lines: [Line]) -> Bool {
  row.segment == profile.name
    and profile.share > 0
    and profile.favorite < lines.size
    and row.wanted == lines[profile.favorite].item.sku
    and if row.bought is some(sku) {
      any product in 0..lines.size {
        lines[product].item.sku == sku and would_buy(profile, product, lines)
      }
    }
}

pub spec fn Shop.follows(self, plan: Plan) -> Bool {
  @profiles == plan.profiles and @lines.size == plan.items.size and every at, line in @lines {
    line.item == plan.items[at]
      and line.policy == plan.policy
      and identical(line.missed_days, plan.missed_days)
  }
}

// It has followed the plan to the end of its last day, and served all of its shoppers.
pub spec fn Shop.has_run(self, plan: Plan) -> Bool {
  @follows(plan)
    and @is_closed_after(plan.shoppers_per_day.size)
    and @shoppers_served() == plan.shoppers_per_day.sum()
}

pub spec fn Shop.has_names_of(self, plan: Plan) -> Bool {
  @profiles == plan.profiles
    and @lines.size == plan.items.size
    and every at, line in @lines { line.item.sku == plan.items[at].sku }
}

// The shoppers who belong in the row that has these names.
pub spec fn count_row(outcomes: Map<Outcome, Int>, plan: Plan, name: Text, sku: Text?) -> Int {
  outcomes.entry_list()
    .sum(entry => if plan.is_named(entry.key.segment, entry.key.bought, name, sku) {
      entry.value
    } else {
      0
    })
}

pub spec fn Shop.is_tabled_in(self, rows: [Switch]) -> Bool {
  every plan: Plan, name: Text, sku: Text? {
    if @has_names_of(plan) {
      shoppers_with(rows, name, sku) == count_row(@outcomes, plan, name, sku)
    }
  }
}

pub spec fn Shop.shoppers_served(self) -> Int { @outcomes.values().sum() }

// That many days have ended, and the next one has begun.
pub spec fn Shop.is_open_after(self, days: Int) -> Bool {
  every line in @lines { line.is_open and line.past_days.size == days }
}

pub spec fn Shop.is_closed_after(self, days: Int) -> Bool {
  every line in @lines { not line.is_open and line.past_days.size == days }
}

// It has served just the shoppers of the days so far, including the one that's open.
pub spec fn Shop.has_served_today(self, shoppers_per_day: [Int]) -> Bool {
  opaque
  every line in @lines {
    line.past_days.size < shoppers_per_day.size
      and @shoppers_served() == shoppers_per_day[..line.past_days.size + 1].sum()
  }
}

spec fn have_same_terms(a: [Line], b: [Line]) -> Bool {
  a.size == b.size and every at in 0..a.size { a[at].has_same_terms(b[at]) }
}

pub fn Shop.new(plan: Plan) -> Shop fails Problem {
  proved require plan.has_distinct_names()
  claim if succeeds { result.follows(plan) and result.shoppers_served() == 0 }

  claim if succeeds { result.is_closed_after(0) and result.outcomes.is_empty() }

  lines = plan.items.map(item => Line.new(item, plan.policy, plan.missed_days))
  Shop { lines, profiles: plan.profiles }
}

pub fn Shop.open_day(edit self) {
  proved require every line in @lines { not line.is_open }
  claim every at, line in @lines {
    line.is_open and line.past_days.size == (old @lines)[at].past_days.size
  }

  claim every line in @lines { line.stock.is_refilled() }
  claim identical(@outcomes, old @outcomes)

  for edit line in @lines { line.open_day() }
}

pub fn Shop.close_day(edit self) fails Problem {
  proved require every line in @lines { line.is_open }
  claim if succeeds {
    every at, line in @lines {
      not line.is_open and line.past_days.size == (old @lines)[at].past_days.size + 1
    }
  }

  claim if succeeds {
    every line in @lines { line.has_ordered_tonight() }
  }

  claim identical(@outcomes, old @outcomes)

  for edit line in @lines { line.close_day() }
}

// Sells the shopper the best of their choices that's on offer, and returns its position.
pub fn Shop.serve(edit self, shopper: Shopper) -> Size? {
  proved require every line in @lines { line.is_open }
  proved require shopper.segment < @profiles.size
  proved require is_drawn_from(shopper, @profiles[shopper.segment])
  claim is_best_choice(result, old @lines, shopper)
  claim has_sold_only(result, @lines, old @lines, shopper)
  claim if result is some(product) {
    product < @lines.size and @lines[product].item.facings_on(@lines[product].stock.today) > 0
  }

  claim every product: Size {
    count_buyers(@outcomes, product)
      == count_buyers(old @outcomes, product) + if result == product { 1 } else { 0 }
  }

  claim @shoppers_served() == (old self).shoppers_served() + 1
  claim every plan: Plan, name: Text, sku: Text? {
    count_row(@outcomes, plan, name, sku)
      == count_row(old @outcomes, plan, name, sku)
        + if plan.is_named(shopper.segment, result, name, sku) { 1 } else { 0 }
  }

  claim every at, line in @lines {
    line.is_open and line.past_days.size == (old @lines)[at].past_days.size
  }

  bought = sell_best_choice(edit @lines, shopper)
  @outcomes.get_or_insert(Outcome { segment: shopper.segment, bought }, 0) += 1
  bought
}

spec fn is_on_offer(lines: [Line], product: Int, shopper: Shopper) -> Bool {
  0 <= product < lines.size and lines[product].stock.pick(shopper.habit) is not none
}

// It's the first of the shopper's choices that's on offer, and it's none only if none of them is.
spec fn is_best_choice(bought: Size?, lines: [Line], shopper: Shopper) -> Bool {
  if bought is some(product) {
    any rank in 0..shopper.choices.size {
      shopper.choices[rank] == product
        and is_on_offer(lines, product, shopper)
        and every better in 0..rank { not is_on_offer(lines, shopper.choices[better], shopper) }
    }
  } else {
    every product in shopper.choices { not is_on_offer(lines, product, shopper) }
  }
}

spec fn has_sold_only(bought: Size?, lines: [Line], earlier: [Line], shopper: Shopper) -> Bool {
  lines.size == earlier.size and every product in 0..lines.size {
    if bought == product {
      lines[product].stock.has_sold_pick(earlier[product].stock, shopper.habit)
    } else {
      identical(lines[product], earlier[product])
    }
  }
}

fn sell_best_choice(edit lines: [Line], shopper: Shopper) -> Size? {
  proved require every line in lines { line.is_open }
  claim is_best_choice(result, old lines, shopper)
  claim has_sold_only(result, lines, old lines, shopper)
  claim have_same_terms(lines, old lines)
  claim every at, line in lines {
    line.is_open and line.past_days.size == (old lines)[at].past_days.size
  }

  for rank, product in shopper.choices {
    invariant identical(lines, old lines)
    invariant every better in 0..rank {
      not is_on_offer(old lines, shopper.choices[better], shopper)
    }

    if lines[product].sell(shopper.habit) { return product }
  }

  none
}

pub spec fn Shop.is_reported_in(self, report: Report) -> Bool {
  opaque
  report.products.size == @lines.size
    and every at, line in @lines { line.is_reported_in(report.products[at]) }
    and report.margin == report.products.sum(product => product.margin)
    and report.waste_cost == report.products.sum(product => product.waste_cost)
    and report.switches.sum(row => row.shoppers) == @shoppers_served()
    and table_matches_till(report)
    and every row in report.switches {
      row.shoppers > 0 and any profile in @profiles { is_row_for(row, profile, @lines) }
    }
}

pub fn Shop.report(self) -> Report fails Problem {
  proved require every line in @lines { not line.is_open }
  claim if succeeds { @is_reported_in(result) and @is_tabled_in(result.switches) }

  products = @lines.map(line => line.report())
  var margin = i128(0), waste_cost = i128(0)
  for product in products {
    margin += product.margin
    waste_cost += product.waste_cost
  }

  Report {
    margin: narrow(margin, "the total margin"),
    waste_cost: narrow(waste_cost, "the total waste"),
    products,
    switches: @switches(),
  }
}

fn Shop.switches(self) -> List<Switch> {
  claim result.sum(row => row.shoppers) == @shoppers_served()
  claim every row in result { row.shoppers > 0 }
  claim @is_tabled_in(result)
  claim every line in @lines { line.stock.sold == buyers_of(result, line.item.sku) }
  claim every row in result {
    any profile in @profiles { is_row_for(row, profile, @lines) }
  }

  var entries = @outcomes.entry_list()
  entries.sort_by(entry => (entry.key.segment, table_position(entry.key.bought)))
  rows = entries.map(entry => Switch {
    segment: @profiles[entry.key.segment].name,
    wanted: @lines[@profiles[entry.key.segment].favorite].item.sku,
    bought: entry.key.bought.map(product => @lines[product].item.sku),
    shoppers: entry.value,
  })

  proof rows_count_outcomes(self, entries, rows)
  rows
}

// A table lists products in the scenario's order, and leaving with nothing comes last.
pub fn table_position(bought: Size?) -> Int { bought else Int.max_value() }

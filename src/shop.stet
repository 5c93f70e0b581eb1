// The whole shelf, and what each shopper left with.

import ./crowd { Shopper }
import ./line { Line }
import ./plan { Plan, Profile }
import ./problem { Problem, narrow }
import ./report { Report, Switch }

pub data Outcome { segment: Size, bought: Size? }

pub type Shop {
  pub readonly lines: List<Line>,
  pub readonly profiles: List<Profile>,
  pub readonly outcomes: Map<Outcome, Int> = Map(),
}

pub fn Shop.new(plan: Plan) -> Shop fails Problem {
  lines = plan.listings.map(listing => Line.new(listing, plan.policy))
  Shop { lines, profiles: plan.profiles }
}

pub fn Shop.open_day(edit self) {
  for edit line in @lines { line.open_day() }
}

pub fn Shop.close_day(edit self) fails Problem {
  for edit line in @lines { line.close_day() }
}

// Sells the shopper the best of their choices that's on offer, and returns its position.
pub fn Shop.serve(edit self, shopper: Shopper) -> Size? {
  bought = sell_best_choice(edit @lines, shopper)
  @outcomes.increment(Outcome { segment: shopper.segment, bought })
  bought
}

spec fn is_on_offer(lines: [Line], product: Int, shopper: Shopper) -> Bool {
  0 <= product < lines.size and lines[product].stock.pick(shopper.habit) is not none
}

fn sell_best_choice(edit lines: [Line], shopper: Shopper) -> Size? {
  claim (result is none)
    == every product in shopper.choices { not is_on_offer(old lines, product, shopper) }
  claim if result is some(product) {
    any rank in 0..shopper.choices.size {
      shopper.choices[rank] == product
        and is_on_offer(old lines, product, shopper)
        and every better in 0..rank { not is_on_offer(old lines, shopper.choices[better], shopper) }
    }
  }

  claim every product in 0..lines.size {
    if result == product {
      lines[product].stock.sold == (old lines)[product].stock.sold + 1
    } else {
      identical(lines[product], (old lines)[product])
    }
  }

  for product in shopper.choices {
    if lines[product].sell(shopper.habit) { return product }
  }

  none
}

pub fn Shop.report(self) -> Report fails Problem {
  products = @lines.map(line => line.report())
  var margin = i128(0), waste_cost = i128(0)
  for product in products {
    margin += product.margin
    waste_cost += product.waste_cost
  }

  Report {
    margin: narrow(margin, "the total margin"),
    waste_cost: narrow(waste_cost, "the total waste"),
    products,
    switches: @switches(),
  }
}

fn Shop.switches(self) -> List<Switch> {
  var entries = @outcomes.entry_list()
  entries.sort_by(entry => (entry.key.segment, table_position(entry.key.bought)))
  entries.map(entry => Switch {
    segment: @profiles[entry.key.segment].name,
    wanted: @lines[@profiles[entry.key.segment].favorite].listing.sku,
    bought: entry.key.bought.map(product => @lines[product].listing.sku),
    shoppers: entry.value,
  })
}

// A table lists products in the scenario's order, and leaving with nothing comes last.
pub fn table_position(bought: Size?) -> Int { bought else Int.max_value() }

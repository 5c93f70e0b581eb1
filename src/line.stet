// One product's daily round: take deliveries, refill, sell, discard and reorder.

import ./forecast { Forecast }
import ./numbers { Count }
import ./orders { Orders }
import ./plan { Listing, Policy }
import ./problem { Problem, narrow }
import ./report { DayReport, ProductReport }
import ./stock { Habit, Stock }

pub type Line {
  pub readonly listing: Listing,
  pub readonly stock: Stock,
  orders: Orders,
  forecast: Forecast,
  safety_days: Count,
  today: DayReport = DayReport {},
  past_days: List<DayReport> = [],
}
  // Stock only ever comes from whole cases that were ordered.
  claim @stock.received == @orders.cases_delivered * @listing.case_size
  claim @orders.case_size == @listing.case_size
  claim @stock.capacity == @listing.facings * @listing.packs_per_facing
  claim @stock.life_days == @listing.life_days
  // A product that isn't stocked is never ordered.
  claim if @listing.facings == 0 { @orders.cases_ordered == 0 }

// Starts with an ordinary order that's due on the first morning, so the shelf doesn't open empty.
pub fn Line.new(listing: Listing, policy: Policy) -> Line fails Problem {
  claim if succeeds { result.listing == listing }

  var line = Line {
    listing,
    stock: Stock.new(listing.facings * listing.packs_per_facing, listing.life_days),
    orders: Orders.new(listing.case_size),
    forecast: Forecast.new(policy.forecast_days, listing.recent_sales),
    safety_days: policy.safety_days,
  }

  line.reorder(1)
  line
}

pub fn Line.open_day(edit self) {
  claim @listing == old @listing

  packs = @orders.deliver(@stock.today)
  @stock.receive(packs)
  @stock.refill()
  @today = DayReport { received: packs }
}

// Returns false if the shopper finds no pack to take.
pub fn Line.sell(edit self, habit: Habit) -> Bool {
  claim result == ((old @stock).pick(habit) is not none)
  claim if result { @stock.sold == old @stock.sold + 1 } else { identical(self, old self) }
  claim @listing == old @listing

  if @stock.sell(habit) is none { return false }
  @today.sold += 1
  true
}

pub fn Line.close_day(edit self) fails Problem {
  claim @listing == old @listing

  discarded_before = @stock.discarded
  ordered_before = @orders.cases_ordered
  due_day = @stock.today + @listing.delivery_days

  @stock.end_day()
  @forecast.observe(@today.sold)
  @reorder(due_day)

  @past_days.push(DayReport {
    ..@today,
    discarded: @stock.discarded - discarded_before,
    in_stock: @stock.on_hand(),
    cases_ordered: @orders.cases_ordered - ordered_before,
  })
}

fn Line.reorder(edit self, due_day: Int) fails Problem {
  if @listing.facings == 0 { return }
  @orders.cover(@target_stock() - @usable_stock(due_day), due_day)
}

// Tonight's order has to last until tomorrow night's comes. The front row is on top of that, so a
// product that has sold nothing lately is still on the shelf, where its sales can recover.
fn Line.target_stock(self) -> Int {
  @forecast.over(@listing.delivery_days + @safety_days) + @listing.facings
}

// Packs that expire before the order is due only count as far as they're expected to sell by then.
fn Line.usable_stock(self, due_day: Int) -> Int {
  expiring = @stock.expiring_before(due_day)
  @stock.on_hand() - expiring + min(expiring, @forecast.over(due_day - @stock.today))
}

// The report's packs and money add up.
pub spec fn adds_up(row: ProductReport, price: Int, cost: Int, case_size: Int) -> Bool {
  row.received == row.in_stock + row.sold + row.discarded
    and row.received == (row.cases_ordered - row.cases_on_the_way) * case_size
    and row.revenue == row.sold * price
    and row.waste_cost == row.discarded * cost
    and row.margin == row.revenue - row.sold * cost - row.waste_cost
}

pub fn Line.report(self) -> ProductReport fails Problem {
  claim if succeeds {
    result.sku == @listing.sku
      and adds_up(result, @listing.price, @listing.cost, @listing.case_size)
  }

  revenue = i128(@stock.sold) * @listing.price
  waste_cost = i128(@stock.discarded) * @listing.cost
  margin = revenue - i128(@stock.sold) * @listing.cost - waste_cost

  ProductReport {
    sku: @listing.sku,
    cases_ordered: @orders.cases_ordered,
    cases_on_the_way: @orders.cases_on_the_way(),
    received: @stock.received,
    sold: @stock.sold,
    discarded: @stock.discarded,
    in_stock: @stock.on_hand(),
    revenue: narrow(revenue, "the revenue of \"{@listing.sku}\""),
    waste_cost: narrow(waste_cost, "the waste of \"{@listing.sku}\""),
    margin: narrow(margin, "the margin of \"{@listing.sku}\""),
    days: @past_days,
  }
}

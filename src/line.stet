// One product's daily round: take deliveries, refill, sell, discard and reorder.

part proofs/line

import ./forecast { Forecast, expected_sales, last_days }
import ./numbers { Count, Total }
import ./orders { Order, Orders }
import ./plan { Item, MissedDays, Policy }
import ./problem { Problem, narrow }
import ./promises {
  adds_up, cases_due_by, carries_stock_over, days_add_up, keeps_dates, keeps_dates_on,
  opening_cases_of, received_between, stock_after,
}
import ./report { DayReport, ProductReport }
import ./stock { Habit, Stock }

pub type Line {
  pub readonly item: Item,
  pub readonly policy: Policy,
  // The store gets no warning of these, so no order looks at them.
  pub readonly missed_days: MissedDays,
  pub readonly stock: Stock,
  orders: Orders,
  forecast: Forecast,
  // The one order that isn't in any day's figures.
  pub readonly opening_cases: ProofOnly<Total> = proof_only(0),
  today: DayReport = DayReport {},
  pub readonly past_days: List<DayReport> = [],
  // Whether it's between open_day and close_day. Callers have to prove that they keep that order.
  pub readonly is_open: ProofOnly<Bool> = proof_only(false),
}
  // Stock only ever comes from whole cases that were ordered.
  claim @stock.received == @orders.cases_delivered * @item.case_size
  claim @orders.case_size == @item.case_size
  claim @stock.capacity == @item.capacity_on(max(@next_morning() - 1, 1))
  claim @stock.life_days == @item.life_days
  claim if @item.is_never_stocked() { @orders.cases_ordered == 0 }
  // No order is placed for a day that takes no delivery.
  claim every at, day in @past_days {
    day.cases_ordered == 0 or @item.takes_delivery(at + 1 + @item.delivery_days)
  }
  // The daily figures account for every pack.
  claim @past_days.size == @stock.today - 1 and carries_stock_over(@past_days)
  claim if @is_open { @today.received >= 0 and @today.sold >= 0 } else { @today == DayReport {} }
  claim @stock.received == @past_days.sum(day => day.received) + @today.received
  claim @stock.sold == @past_days.sum(day => day.sold) + @today.sold
  claim @stock.discarded == @past_days.sum(day => day.discarded)
  claim @stock.received - @stock.sold - @stock.discarded
    == stock_after(@past_days, @past_days.size) + @today.received - @today.sold
  // The forecast has the sales at the till on the days that had a width, and nothing else.
  claim @forecast.window_days == @policy.forecast_days
  claim @forecast.daily_sales == all_sales(@item, @past_days)
  // Each order has come on the first day that it could, or is still on the way.
  claim @orders.cases_ordered == @opening_cases + @past_days.sum(day => day.cases_ordered)
  claim @has_received_what_it_could()
  claim if @is_open {
    if @can_receive(@stock.today) {
      @orders.cases_delivered == @cases_due_by(@stock.today)
    } else {
      @today.received == 0
    }
  }
  claim every day: Int {
    if day >= @stock.today { @orders.cases_due_by(day) == @cases_due_by(day) }
  }
  // A day's sales all come from that morning's shelf.
  claim every at, day in @past_days { day.sold <= @item.capacity_on(at + 1) }
  claim @today.sold + @stock.lots.sum(lot => lot.on_shelf) <= @stock.capacity
  // Each pack is dated by the day that it came.
  claim keeps_dates(@past_days, @item.life_days)
  claim is_dated_by_arrival(@stock, @past_days + [@today])

// Over any stretch of days, there are no more packs with those days' dates than came on them.
spec fn is_dated_by_arrival(stock: Stock, days: [DayReport]) -> Bool {
  opaque
  every from: Int, to: Int {
    stock.packs_dated(from, to)
      <= received_between(days, from - stock.life_days, to - stock.life_days)
  }
}

spec fn all_sales(item: Item, days: [DayReport]) -> [Int] {
  item.recent_sales + on_days_with_width(item, days.map(day => day.sold))
}

spec fn on_days_with_width(item: Item, sales: [Int]) -> [Int] {
  last = sales.last() else return []
  earlier = on_days_with_width(item, sales[..sales.size - 1])
  if item.facings_on(sales.size) > 0 { earlier + [last] } else { earlier }
}

pub spec fn Line.cases_due_by(self, day: Int) -> Int {
  cases_due_by(@past_days, @opening_cases, @item.delivery_days, day)
}

// It has an opening order if it takes a delivery on day 1, and only then.
pub spec fn Line.opened_with_order_if_it_could(self) -> Bool {
  (@opening_cases > 0) == @item.takes_delivery(1)
}

pub spec fn Line.has_received_what_it_could(self) -> Bool {
  every at, day in @past_days {
    if @can_receive(at + 1) {
      received_between(@past_days, 0, at + 1) == @cases_due_by(at + 1) * @item.case_size
    } else {
      day.received == 0
    }
  }
}

spec fn Line.next_morning(self) -> Int {
  if @is_open { @stock.today + 1 } else { @stock.today }
}

pub spec fn Line.has_same_terms(self, other: Line) -> Bool {
  @item == other.item
    and @policy == other.policy
    and @opening_cases == other.opening_cases
    and identical(@missed_days, other.missed_days)
}

// The reorder rule, in README.md's words. This is how far the usable stock is below its target, if
// an order would come on that day.
spec fn Line.shortfall(self, due_day: Int) -> Int {
  sales = last_days(all_sales(@item, @past_days), @policy.forecast_days)
  safety_days = max(0, min(@policy.safety_days, @item.life_days - 2))
  target = expected_sales(sales, @item.delivery_days + safety_days) + @item.facings_on(due_day)
  lasting =
    @stock.lots.sum(lot => if lot.last_day >= due_day { lot.on_shelf + lot.in_back } else { 0 })
  expiring =
    @stock.lots.sum(lot => if lot.last_day < due_day { lot.on_shelf + lot.in_back } else { 0 })
  target - lasting - min(expiring, expected_sales(sales, due_day - @stock.today))
}

// The latest order was the fewest cases that, with all that's on the way, make up the shortfall.
spec fn Line.has_ordered_just_enough(self, cases: Int, due_day: Int) -> Bool {
  coming = @orders.pending.sum(order => order.cases)
  if not @item.takes_delivery(due_day) { return cases == 0 }
  coming * @item.case_size >= @shortfall(due_day)
    and (cases == 0 or (coming - 1) * @item.case_size < @shortfall(due_day))
}

pub spec fn Line.has_ordered_tonight(self) -> Bool {
  @past_days.last() is some(tonight)
    and @has_ordered_just_enough(tonight.cases_ordered, @past_days.size + @item.delivery_days)
}

// Apart from the front row and the rounding up to a case, all that's on the way, or will still be
// in date when the order is due, is expected to sell before that order expires.
spec fn Line.expects_to_sell_order(self, due_day: Int) -> Bool {
  sales = last_days(all_sales(@item, @past_days), @policy.forecast_days)
  packs = @orders.pending.sum(order => order.cases) * @item.case_size
    + @stock.lots.sum(lot => if lot.last_day >= due_day { lot.on_shelf + lot.in_back } else { 0 })
  spare = @item.facings_on(due_day) + @item.case_size - 1
  packs - spare <= expected_sales(sales, due_day + @item.life_days - @stock.today)
}

// Starts with an ordinary order that's due on the first morning, so the shelf doesn't open empty.
pub fn Line.new(item: Item, policy: Policy, missed_days: MissedDays) -> Line fails Problem {
  claim if succeeds { result.item == item and result.policy == policy }
  claim if succeeds { identical(result.missed_days, missed_days) }
  claim if succeeds { result.past_days == [] and not result.is_open }
  claim if succeeds { result.has_ordered_just_enough(result.opening_cases, 1) }

  var line = Line {
    item,
    policy,
    missed_days,
    stock: Stock.new(item.capacity_on(1), item.life_days),
    orders: Orders.new(item.case_size),
    forecast: Forecast.new(policy.forecast_days, item.recent_sales),
  }

  line.orders.cover(line.packs_needed(1), 1)
  line.opening_cases = proof_only(line.orders.cases_ordered)
  line
}

pub fn Line.open_day(edit self) {
  proved require not @is_open
  claim @is_open and @has_same_terms(old self) and @past_days == old @past_days
  claim @stock.is_refilled() and @stock.sold == old @stock.sold

  packs = if @can_receive(@stock.today) { @orders.deliver(@stock.today) } else { 0 }
  capacity = @item.capacity_on(@stock.today)
  if capacity != @stock.capacity { @stock.resize(capacity) }

  @stock.receive(packs)
  spec delivered = @stock
  @stock.refill()
  @today = DayReport { received: packs }
  @is_open = proof_only(true)
  proof morning_keeps_dates(old @stock, delivered, @stock, @past_days, @today)
}

// Late cases don't come on a day that the product couldn't have ordered for, either. So once it's
// run down or dropped, they stay on the way.
fn Line.can_receive(self, day: Int) -> Bool {
  not @missed_days.has(day) and @item.takes_delivery(day)
}

// Returns false if the shopper finds no pack to take.
pub fn Line.sell(edit self, habit: Habit) -> Bool {
  proved require @is_open
  claim result == ((old @stock).pick(habit) is not none)
  claim if result { @stock.has_sold_pick(old @stock, habit) } else { identical(self, old self) }
  claim @is_open and @has_same_terms(old self) and @past_days == old @past_days

  if @stock.sell(habit) is none { return false }
  @today.sold += 1
  proof stays_dated(old @stock, @stock, @past_days + [old @today], @past_days + [@today])
  true
}

pub fn Line.close_day(edit self) fails Problem {
  proved require @is_open
  claim not @is_open and @has_same_terms(old self) and @past_days.size == old @past_days.size + 1
  claim @stock.sold == old @stock.sold
  claim if succeeds {
    cases = @orders.cases_ordered - old @orders.cases_ordered
    due_day = old @stock.today + @item.delivery_days
    @has_ordered_tonight()
      and @past_days[@past_days.size - 1].cases_ordered == cases
      and @orders.pending
        == old @orders.pending + if cases == 0 { [] } else { [Order { due_day, cases }] }
  }

  // However many safety days the caller asks for, no night buys a buffer that can't sell.
  claim if succeeds and @orders.cases_ordered > old @orders.cases_ordered {
    @expects_to_sell_order(old @stock.today + @item.delivery_days)
  }

  due_day = @stock.today + @item.delivery_days
  @end_day()

  spec recorded = @past_days
  ordered_before = @orders.cases_ordered
  @orders.cover(@packs_needed(due_day), due_day)
  @past_days[@past_days.size - 1].cases_ordered = @orders.cases_ordered - ordered_before
  proof order_keeps_dates(recorded, @past_days, @item.life_days)
  proof stays_dated(@stock, @stock, recorded + [@today], @past_days + [@today])
}

// Discards what has expired, and records the day, as yet without its order.
fn Line.end_day(edit self) {
  proved require @is_open
  claim not @is_open and @has_same_terms(old self) and @past_days.size == old @past_days.size + 1
  claim @orders == old @orders and @stock.sold == old @stock.sold

  discarded_before = @stock.discarded
  had_width = @item.facings_on(@stock.today) > 0
  @stock.end_day()
  if had_width { @forecast.observe(@today.sold) }
  @past_days.push(DayReport {
    received: @today.received,
    sold: @today.sold,
    discarded: @stock.discarded - discarded_before,
    in_stock: @stock.on_hand(),
  })

  spec tonight = @past_days[@past_days.size - 1]
  proof night_keeps_dates(old @stock, @stock, old @past_days, @today, tonight)
  prove all_sales(@item, @past_days)
    == all_sales(@item, old @past_days) + if had_width { [@today.sold] } else { [] }

  @today = DayReport {}
  @is_open = proof_only(false)
}

// How many packs should be on the way, if an order placed now would come on that day.
fn Line.packs_needed(self, due_day: Int) -> Int {
  claim result == if @item.takes_delivery(due_day) { @shortfall(due_day) } else { 0 }

  if not @item.takes_delivery(due_day) { return 0 }
  @target_stock(@item.facings_on(due_day)) - @usable_stock(due_day)
}

// Tonight's order has to last until tomorrow night's comes. The front row is on top of that, so a
// product that has sold nothing lately is still on the shelf, where its sales can recover.
fn Line.target_stock(self, facings: Count) -> Int {
  @forecast.over(@item.delivery_days + @safety_days()) + facings
}

// A buffer has to sell within a pack's life. The first day of that goes to the day's own sales, and
// a second is held back because the front row and the rounding up to cases come on top.
fn Line.safety_days(self) -> Count { min(@policy.safety_days, max(@item.life_days - 2, 0)) }

// Packs that expire before the order is due only count as far as they're expected to sell by then.
fn Line.usable_stock(self, due_day: Int) -> Int {
  expiring = @stock.expiring_before(due_day)
  @stock.on_hand() - expiring + min(expiring, @forecast.over(due_day - @stock.today))
}

// The row has this product's own figures, and they hang together.
pub spec fn Line.is_reported_in(self, row: ProductReport) -> Bool {
  row.sku == @item.sku
    and row.sold == @stock.sold
    and row.days == @past_days
    and row.cases_ordered >= @opening_cases
    and opening_cases_of(row) == @opening_cases
    and (if @item.is_never_stocked() {
      row.cases_ordered == 0 and row.received == 0 and row.sold == 0
    })
    and adds_up(row, @item.price, @item.cost, @item.case_size)
    and days_add_up(row)
}

pub fn Line.report(self) -> ProductReport fails Problem {
  proved require not @is_open
  claim if succeeds { @is_reported_in(result) }

  revenue = i128(@stock.sold) * @item.price
  waste_cost = i128(@stock.discarded) * @item.cost
  margin = revenue - i128(@stock.sold) * @item.cost - waste_cost

  ProductReport {
    sku: @item.sku,
    cases_ordered: @orders.cases_ordered,
    cases_on_the_way: @orders.cases_on_the_way(),
    received: @stock.received,
    sold: @stock.sold,
    discarded: @stock.discarded,
    in_stock: @stock.on_hand(),
    revenue: narrow(revenue, "the revenue of \"{@item.sku}\""),
    waste_cost: narrow(waste_cost, "the waste of \"{@item.sku}\""),
    margin: narrow(margin, "the margin of \"{@item.sku}\""),
    days: @past_days,
  }
}

// Expected sales, from a moving average of what the till saw. A shopper who found the shelf empty
// leaves no trace here, just as in a real store.

import cost
import ./numbers { Count, Positive, Total }

pub type Forecast { pub readonly window_days: Positive, pub readonly daily_sales: List<Count> }
  claim @daily_sales.size <= @window_days

pub spec fn last_days(sales: [Int], days: Int) -> [Int] {
  if 0 <= days < sales.size { sales[sales.size - days..] } else { sales }
}

pub proof fn window_slides(sales: [Int], sold: Int, days: Int) {
  require days >= 1
  claim last_days(last_days(sales, days) + [sold], days) == last_days(sales + [sold], days)
}

// The average of these daily sales, times that many days, rounded up.
pub spec fn expected_sales(sales: [Int], days: Int) -> Int {
  if sales.size == 0 { 0 } else { (sales.sum() * days + sales.size - 1) / sales.size }
}

// Starts from earlier daily sales, oldest first.
pub fn Forecast.new(window_days: Positive, recent_sales: [Count]) -> Forecast {
  claim result.window_days == window_days
  claim result.daily_sales == last_days(recent_sales, window_days)

  Forecast { window_days, daily_sales: recent_sales.last_items(window_days) }
}

pub fn Forecast.observe(edit self, sold: Count) {
  claim @window_days == old @window_days
  claim @daily_sales == last_days(old @daily_sales + [sold], @window_days)
  claim cost.steps() <= 100

  @daily_sales.push(sold)
  if @daily_sales.size > @window_days { _ = @daily_sales.remove(0) }
}

// Returns the packs that would sell in that many days, rounded up.
pub fn Forecast.over(self, days: Total) -> Total {
  claim result == expected_sales(@daily_sales, days)
  claim cost.steps() <= 100

  if @daily_sales.is_empty() { return 0 }
  @daily_sales.sum().mul_div(days, @daily_sales.size, :ceiling)
    else panic("an average of 31 bits, times 32 bits of days, fits in an Int")
}

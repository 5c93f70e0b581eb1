// Expected sales, from a moving average of what the till saw. A shopper who found the shelf empty
// leaves no trace here, just as in a real store.

import ./numbers { Count, Positive, Total }

pub type Forecast {
  pub readonly window_days: Positive,
  // Every day's, oldest first, including those that have left the window.
  pub readonly daily_sales: List<Count>,
  window_total: Total,
}
  claim @window_total == last_days(@daily_sales, @window_days).sum()

pub spec fn last_days(sales: [Int], days: Int) -> [Int] {
  if 0 <= days < sales.size { sales[sales.size - days..] } else { sales }
}

// The average of these daily sales, times that many days, rounded up.
pub spec fn expected_sales(sales: [Int], days: Int) -> Int {
  if sales.size == 0 { 0 } else { (sales.sum() * days + sales.size - 1) / sales.size }
}

// Starts from earlier daily sales, oldest first.
pub fn Forecast.new(window_days: Positive, recent_sales: [Count]) -> Forecast {
  claim result.window_days == window_days and result.daily_sales == recent_sales

  Forecast {
    window_days,
    daily_sales: recent_sales,
    window_total: recent_sales.last_items(window_days).sum(),
  }
}

pub fn Forecast.observe(edit self, sold: Count) {
  claim @window_days == old @window_days and @daily_sales == old @daily_sales + [sold]

  if @daily_sales.size >= @window_days {
    @window_total -= @daily_sales[@daily_sales.size - @window_days]
  }

  @daily_sales.push(sold)
  @window_total += sold
}

// Returns the packs that would sell in that many days, rounded up.
pub fn Forecast.over(self, days: Total) -> Total {
  claim result == expected_sales(last_days(@daily_sales, @window_days), days)

  if @daily_sales.is_empty() { return 0 }
  @window_total.mul_div(days, min(@daily_sales.size, @window_days), :ceiling)
    else panic("an average of 31 bits, times 32 bits of days, fits in an Int")
}

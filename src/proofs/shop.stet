// Why a Shop's outcomes count each day's shoppers.

part of shop

pub proof fn day_is_served(shop: Shop, plan: Plan, day: Int) {
  require 0 <= day < plan.shoppers_per_day.size, shop.is_open_after(day)
  require shop.shoppers_served() == plan.shoppers_per_day[..day].sum() + plan.shoppers_per_day[day]
  claim shop.has_served_today(plan.shoppers_per_day)
}

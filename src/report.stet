// What the caller gets back. Money is in the unit of the prices, and stock is in packs.

pub data ProductReport {
  sku: Text,
  // This includes the order that the shelf opens with.
  cases_ordered: Int,
  // At the end of the run, as is in_stock.
  cases_on_the_way: Int,
  received: Int,
  sold: Int,
  discarded: Int,
  in_stock: Int,
  revenue: Int,
  // What the discarded packs cost.
  waste_cost: Int,
  // Revenue, less the cost of the packs that were sold or discarded.
  margin: Int,
  days: List<DayReport>,
}

pub data DayReport {
  received: Int = 0,
  sold: Int = 0,
  discarded: Int = 0,
  // On the shelf and in the back room, after that night's discards.
  in_stock: Int = 0,
  cases_ordered: Int = 0,
}

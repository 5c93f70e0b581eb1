// What the caller gets back. Money is in the unit of the prices, and stock is in packs.

pub data Report {
  // The totals over all products.
  margin: Int,
  waste_cost: Int,
  // In the scenario's order.
  products: List<ProductReport>,
  // Every shopper is in one row. The rows are in the scenario's order of segments and then of
  // products, with those who bought nothing last.
  switches: List<Switch>,
}

// Shoppers of one segment who all left with the same thing.
pub data Switch {
  segment: Text,
  wanted: Text,
  // The same as wanted if they found it, and none if they left with nothing.
  bought: Text?,
  shoppers: Int,
}

pub data ProductReport {
  sku: Text,
  // This includes the order that the shelf opens with.
  cases_ordered: Int,
  // At the end of the run, as is in_stock.
  cases_on_the_way: Int,
  received: Int,
  sold: Int,
  discarded: Int,
  in_stock: Int,
  revenue: Int,
  // What the discarded packs cost.
  waste_cost: Int,
  // Revenue, less the cost of the packs that were sold or discarded.
  margin: Int,
  days: List<DayReport>,
}

pub data DayReport {
  received: Int = 0,
  sold: Int = 0,
  discarded: Int = 0,
  // On the shelf and in the back room, after that night's discards.
  in_stock: Int = 0,
  cases_ordered: Int = 0,
}

// The same shoppers at two shelves. `before` is the scenario's own, and `after` is the changed one,
// which lacks some products or has new widths.
pub data Comparison {
  before: Report,
  after: Report,
  margin_change: Int,
  // The packs sold on the changed shelf, less those sold on the unchanged one.
  sold_change: Int,
  // Shoppers who bought a product that isn't dropped, and now leave with nothing.
  displaced: Int,
  // Shoppers who left with nothing, and now buy something.
  gained: Int,
  // In the order that they were given.
  dropped: List<DroppedProduct>,
  // Only the shoppers who did something different, in the same order as a report's switches.
  moves: List<Move>,
}

// What became of the sales that a product had on the unchanged shelf.
pub data DroppedProduct {
  sku: Text,
  // Its buyers who bought something else, and those who left with nothing.
  moved: Int,
  lost: Int,
}

// Shoppers of one segment who bought one thing on the unchanged shelf, and another on the changed
// one. Either may be none. They needn't be a dropped product's buyers, since any product may now
// sell out sooner or later.
pub data Move { segment: Text, before: Text?, after: Text?, shoppers: Int }

// The same shoppers at the shelf as it is, and at one whose range is changed on a given day.
pub data ReplanResult {
  // For the whole run. Its dropped products are those whose width went to 0.
  comparison: Comparison,
  // One for each dropped product, in the order that the widths were given.
  leftovers: List<Leftover>,
  // The products that had no width and now have one, in the order that the widths were given.
  listed: List<ListedProduct>,
}

// A dropped product's stock on the morning of the change.
pub data Leftover {
  sku: Text,
  packs: Int,
  // This isn't an extra charge. Each pack is waste once its date has passed, like any other.
  cost: Int,
}

// Where a listed product's buyers came from.
pub data ListedProduct {
  sku: Text,
  // Those who bought something else on the unchanged shelf, and those who left it with nothing.
  taken: Int,
  new: Int,
}

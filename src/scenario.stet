// What the caller supplies, before any of it has been checked. Every number but the seed has to be
// from 0 to 2,147,483,647, unless its comment says more.

pub data Scenario {
  products: List<Product>,
  segments: List<Segment>,
  // How many shoppers come on each day. The run lasts as many days as this has entries.
  shoppers_per_day: List<Int>,
  // How many days of sales the forecast averages. At least 1.
  forecast_days: Int,
  // How many days of expected sales to hold as a buffer. A product gets at most its life_days less
  // 2, and never below 0.
  safety_days: Int,
  // The same seed and segments bring the same shoppers, whatever is on the shelf.
  seed: Int,
  // The days on which nothing is delivered, in any order, and each only once. The first day is 1,
  // and the last is the number of days in the run.
  missed_days: List<Int> = [],
}

pub data Product {
  // Not empty.
  sku: Text,
  // Per pack, in the smallest unit of money.
  price: Int,
  cost: Int,
  // The width that the product is given. With 0 it isn't stocked, and otherwise a pack has to fit.
  shelf_width: Int,
  // In the same unit as shelf_width. At least 1.
  pack_width: Int,
  // How many packs fit in one row, from front to back. At least 1.
  packs_per_facing: Int,
  // At least 1.
  case_size: Int,
  // With 1, which is the least, what's ordered tonight comes tomorrow morning.
  delivery_days: Int,
  // For how many days a pack can be sold, counting the day it arrives. At least 1.
  life_days: Int,
  // Packs sold on each day before the run, oldest first, to start the forecast from.
  recent_sales: List<Int>,
}

// How many whole packs fit side by side in the product's width.
pub spec fn facings_of(product: Product) -> Int {
  if product.pack_width > 0 { product.shelf_width / product.pack_width } else { 0 }
}

// A kind of shopper. Each comes for one pack.
pub data Segment {
  name: Text,
  // How common they are, relative to the other segments' shares.
  share: Int,
  // The SKU that they come for.
  favorite: Text,
  // What they may take instead, best first.
  substitutes: List<Substitute>,
  // The percentage who reach behind for the freshest pack.
  reach_percent: Int,
  // They refuse a pack unless its date is at least this many days away.
  min_days_left: Int,
}

pub data Substitute {
  sku: Text,
  // The percentage of the segment who would accept it.
  accept_percent: Int,
}

// New shelf widths, from the morning of one day of the run.
pub data RangeChange {
  // The first day is 1, and the last is the number of days in the run.
  day: Int,
  // A product that's dropped takes no deliveries in this many days before the change.
  run_down_days: Int,
  // Products that aren't named keep their widths. The total can't be more than the scenario's.
  widths: List<NewWidth>,
}

pub data NewWidth {
  sku: Text,
  // With 0 it isn't stocked, and otherwise a pack has to fit.
  shelf_width: Int,
}

// The width that the product is given, or else the one that it had.
pub spec fn new_width_of(product: Product, widths: [NewWidth]) -> Int {
  given = widths.last() else return product.shelf_width
  if given.sku == product.sku {
    given.shelf_width
  } else {
    new_width_of(product, widths[..widths.size - 1])
  }
}

pub spec fn facings_on(product: Product, change: RangeChange, day: Int) -> Int {
  width = if day >= change.day { new_width_of(product, change.widths) } else { product.shelf_width }
  if product.pack_width > 0 { width / product.pack_width } else { 0 }
}

// The product has a width on that day, and it isn't one of a dropped product's run-down days.
pub spec fn takes_delivery(product: Product, change: RangeChange, day: Int) -> Bool {
  is_dropped = product.shelf_width > 0 and new_width_of(product, change.widths) == 0
  facings_on(product, change, day) > 0
    and not (is_dropped and change.day - change.run_down_days <= day < change.day)
}

// The products whose width goes to 0, in the order that the widths were given.
pub spec fn dropped_by(widths: [NewWidth], products: [Product]) -> [Text] {
  widths
    .filter(given => given.shelf_width == 0 and has_width(given.sku, products))
    .map(given => given.sku)
}

// The products whose width was 0, and now isn't.
pub spec fn listed_by(widths: [NewWidth], products: [Product]) -> [Text] {
  widths
    .filter(given => given.shelf_width > 0 and not has_width(given.sku, products))
    .map(given => given.sku)
}

pub spec fn has_width(sku: Text, products: [Product]) -> Bool {
  any product in products { product.sku == sku and product.shelf_width > 0 }
}

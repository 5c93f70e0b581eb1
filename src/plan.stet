// A scenario that has been checked, and the width that each of its products has on each day.

part plan_claims

import ./numbers { Count, Percent, Positive, Total }
import ./scenario {
  Product, RangeChange, Scenario, Segment, facings_of, facings_on, takes_delivery,
}

pub data Plan {
  items: List<Item>,
  profiles: List<Profile>,
  shoppers_per_day: List<Count>,
  policy: Policy,
  seed: Int,
  missed_days: MissedDays,
}

// The days on which nothing is delivered. All the products share one set.
pub type MissedDays = Frozen<Set<Int>>

pub data Policy { forecast_days: Positive, safety_days: Count }

// A checked Product.
pub data Item {
  sku: Text,
  price: Count,
  cost: Count,
  // How many packs stand side by side in the scenario's width, until any change.
  facings: Count,
  packs_per_facing: Positive,
  case_size: Positive,
  delivery_days: Positive,
  life_days: Positive,
  recent_sales: List<Count>,
  // Only a changed shelf has this.
  change: FacingChange? = none,
}

// The facings that a product has from the morning of that day on.
pub data FacingChange { day: Total, facings: Count, run_down_days: Count }

// How a comparison drops a product.
const dropped_from_first_day = FacingChange { day: 1, facings: 0, run_down_days: 0 }

pub fn Item.facings_on(self, day: Int) -> Count {
  if @change is some(change) and day >= change.day { change.facings } else { @facings }
}

pub fn Item.capacity_on(self, day: Int) -> Total { @facings_on(day) * @packs_per_facing }

// Whether an order may be placed for that day, and late cases may come on it.
pub fn Item.takes_delivery(self, day: Int) -> Bool {
  is_run_down =
    @change is some(change) and change.facings == 0 and day >= change.day - change.run_down_days
  not is_run_down and @facings_on(day) > 0
}

pub spec fn Item.is_never_stocked(self) -> Bool {
  every day in 1..=Int.max_value() { @facings_on(day) == 0 }
}

// A checked Segment.
pub data Profile {
  name: Text,
  share: Count,
  favorite: Size,
  fallbacks: List<Fallback>,
  reach_percent: Percent,
  min_days_left: Count,
}

// A checked Substitute.
pub data Fallback { product: Size, accept_percent: Percent }

// So a row's names say which segment and product it's about.
pub spec fn Plan.has_distinct_names(self) -> Bool {
  every i in 0..@items.size, j in 0..i { @items[i].sku != @items[j].sku }
    and every i in 0..@profiles.size, j in 0..i { @profiles[i].name != @profiles[j].name }
}

// It has the same shoppers as the other plan, and the same products in the same order.
pub spec fn Plan.is_comparable_with(self, other: Plan) -> Bool {
  @profiles == other.profiles
    and @shoppers_per_day == other.shoppers_per_day
    and @items.size == other.items.size
    and every at, item in @items { item.sku == other.items[at].sku }
}

// A segment's position and a product's have these names in a table. None is leaving with nothing.
pub spec fn Plan.is_named(self, segment: Size, bought: Size?, name: Text, sku: Text?) -> Bool {
  segment < @profiles.size
    and @profiles[segment].name == name
    and if bought is some(product) {
      product < @items.size and sku == @items[product].sku
    } else {
      sku is none
    }
}

pub spec fn Plan.skus_at(self, positions: [Size]) -> [Text] {
  positions.map(at => if at < @items.size { @items[at].sku } else { "" })
}

// Takes those products off the shelf. Their width stays empty.
pub fn Plan.without(self, dropped: [Size]) -> Plan {
  claim result == Plan { ..self, items: result.items }
  claim result.items.size == @items.size
  claim every at in 0..@items.size {
    result.items[at]
      == if dropped.has(at) {
        Item { ..@items[at], change: dropped_from_first_day }
      } else {
        @items[at]
      }
  }

  var plan = self
  for product in dropped { plan.items[product].change = dropped_from_first_day }
  plan
}

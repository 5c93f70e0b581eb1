// What it means for a plan to have a scenario's own numbers, for claims.

part of plan

// The item has all of the product's terms, other than its width.
pub spec fn Item.has_terms_of(self, product: Product) -> Bool {
  @sku == product.sku
    and @price == product.price
    and @cost == product.cost
    and @packs_per_facing == product.packs_per_facing
    and @case_size == product.case_size
    and @delivery_days == product.delivery_days
    and @life_days == product.life_days
    and @recent_sales == product.recent_sales
}

// On every day, the item has as many whole facings as fit in the product's width, or none if it's
// dropped.
pub spec fn Item.has_width_of(self, product: Product, is_dropped: Bool) -> Bool {
  @facings == facings_of(product) and if is_dropped { @is_never_stocked() } else { @change is none }
}

// The item has each day's facings, and takes deliveries on just the days that the product does.
pub spec fn Item.has_changing_width_of(self, product: Product, change: RangeChange) -> Bool {
  every day in 1..=Int.max_value() {
    @facings_on(day) == facings_on(product, change, day)
      and @takes_delivery(day) == takes_delivery(product, change, day)
  }
}

pub spec fn has_sku_at(items: [Item], at: Int, sku: Text) -> Bool {
  0 <= at < items.size and items[at].sku == sku
}

// The profile has all of the segment's numbers, and its positions stand for the SKUs that were
// named.
pub spec fn Profile.has_choices_of(self, segment: Segment, items: [Item]) -> Bool {
  @name == segment.name
    and @share == segment.share
    and @reach_percent == segment.reach_percent
    and @min_days_left == segment.min_days_left
    and has_sku_at(items, @favorite, segment.favorite)
    and @fallbacks.size == segment.substitutes.size
    and every rank, fallback in @fallbacks {
      has_sku_at(items, fallback.product, segment.substitutes[rank].sku)
        and fallback.accept_percent == segment.substitutes[rank].accept_percent
    }
}

// The plan has the caller's own numbers, except that the dropped products have no width.
pub spec fn Plan.is_for(self, scenario: Scenario, dropped_skus: [Text]) -> Bool {
  @has_terms_of(scenario) and every at, product in scenario.products {
    @items[at].has_width_of(product, dropped_skus.has(product.sku))
  }
}

// The plan has the caller's own numbers, and its widths follow their change.
pub spec fn Plan.is_for_change(self, scenario: Scenario, change: RangeChange) -> Bool {
  @has_terms_of(scenario)
    and every at, product in scenario.products { @items[at].has_changing_width_of(product, change) }
}

pub spec fn Plan.has_terms_of(self, scenario: Scenario) -> Bool {
  @items.size == scenario.products.size
    and every at, product in scenario.products { @items[at].has_terms_of(product) }
    and @profiles.size == scenario.segments.size
    and every at, segment in scenario.segments { @profiles[at].has_choices_of(segment, @items) }
    and @shoppers_per_day == scenario.shoppers_per_day
    and @policy.forecast_days == scenario.forecast_days
    and @policy.safety_days == scenario.safety_days
    and @seed == scenario.seed
    and every day: Int { @missed_days.has(day) == scenario.missed_days.has(day) }
}

// Checks a scenario, and turns it into a plan whose numbers are in range and whose SKUs have become
// positions in the list of products.

import ./catalog { Catalog }
import ./checks { count, in_range, positive, refuse_repeats, refuse_too_narrow }
import ./plan { Fallback, Item, MissedDays, Plan, Policy, Profile }
import ./problem { Problem }
import ./scenario { Product, Scenario, Segment }
import ./valid { are_valid_missed_days, is_valid, is_valid_product, is_valid_segment }

pub fn check_scenario(scenario: Scenario) -> Plan fails Problem {
  claim succeeds == is_valid(scenario)
  claim if succeeds { result.is_for(scenario, []) and result.has_distinct_names() }

  refuse_repeats(scenario.products.map(product => product.sku), "products")
  refuse_repeats(scenario.segments.map(segment => segment.name), "segments")

  items = check_products(scenario.products)
  catalog = Catalog.new(items)
  prove catalog.items.map(item => item.sku) == scenario.products.map(product => product.sku)
  profiles = check_segments(scenario.segments, catalog)
  if not profiles.any(profile => profile.share > 0) {
    fail Problem { reason: :out_of_range, message: "no segment has a share above 0" }
  }

  Plan {
    items: items,
    profiles,
    shoppers_per_day: scenario.shoppers_per_day.map(n => count(n, "a day's number of shoppers")),
    policy: Policy {
      forecast_days: positive(scenario.forecast_days, "the forecast's number of days"),
      safety_days: count(scenario.safety_days, "the number of safety days"),
    },
    seed: scenario.seed,
    missed_days: check_missed_days(scenario.missed_days, scenario.shoppers_per_day.size),
  }
}

fn check_products(products: [Product]) -> List<Item> fails Problem {
  claim succeeds == every product in products { is_valid_product(product) }
  claim if succeeds {
    result.size == products.size and every at, product in products {
      result[at].has_terms_of(product) and result[at].has_width_of(product, is_dropped: false)
    }
  }

  var items = List<Item>()
  for product in products { items.push(check_product(product)) }
  items
}

fn check_product(product: Product) -> Item fails Problem {
  claim succeeds == is_valid_product(product)
  claim if succeeds {
    result.has_terms_of(product) and result.has_width_of(product, is_dropped: false)
  }

  claim if succeeds { result.facings * product.pack_width <= product.shelf_width }

  // In Go's tables, the empty SKU stands for leaving with nothing.
  if product.sku.is_empty() {
    fail Problem { reason: :out_of_range, message: "a product's SKU is empty" }
  }

  owner = "product \"{product.sku}\""
  shelf_width = count(product.shelf_width, "{owner}: shelf width")
  pack_width = positive(product.pack_width, "{owner}: pack width")
  refuse_too_narrow(shelf_width, pack_width, owner)

  Item {
    sku: product.sku,
    price: count(product.price, "{owner}: price"),
    cost: count(product.cost, "{owner}: cost"),
    facings: shelf_width / pack_width,
    packs_per_facing: positive(product.packs_per_facing, "{owner}: packs per facing"),
    case_size: positive(product.case_size, "{owner}: case size"),
    delivery_days: positive(product.delivery_days, "{owner}: delivery days"),
    life_days: positive(product.life_days, "{owner}: life days"),
    recent_sales: product.recent_sales.map(sold => count(sold, "{owner}: a day's recent sales")),
  }
}

fn check_segments(segments: [Segment], catalog: Catalog) -> List<Profile> fails Problem {
  claim succeeds == every segment in segments {
    is_valid_segment(segment, catalog.items.map(item => item.sku))
  }

  claim if succeeds {
    result.size == segments.size
      and every at, segment in segments { result[at].has_choices_of(segment, catalog.items) }
  }

  var profiles = List<Profile>()
  for segment in segments { profiles.push(check_segment(segment, catalog)) }
  profiles
}

fn check_segment(segment: Segment, catalog: Catalog) -> Profile fails Problem {
  claim succeeds == is_valid_segment(segment, catalog.items.map(item => item.sku))
  claim if succeeds { result.has_choices_of(segment, catalog.items) }

  owner = "segment \"{segment.name}\""
  skus = [segment.favorite] + segment.substitutes.map(substitute => substitute.sku)
  refuse_repeats(skus, "the choices of {owner}")

  Profile {
    name: segment.name,
    share: count(segment.share, "{owner}: share"),
    favorite: catalog.find(segment.favorite, owner),
    fallbacks: segment.substitutes.map(substitute => Fallback {
      product: catalog.find(substitute.sku, owner),
      accept_percent: in_range(substitute.accept_percent, 0, 100, "{owner}: accept percent"),
    }),
    reach_percent: in_range(segment.reach_percent, 0, 100, "{owner}: reach percent"),
    min_days_left: count(segment.min_days_left, "{owner}: min days left"),
  }
}

fn check_missed_days(days: [Int], last_day: Int) -> MissedDays fails Problem {
  claim succeeds == are_valid_missed_days(days, last_day)
  claim if succeeds {
    every day: Int { result.has(day) == days.has(day) }
  }

  var missed = Set<Int>()
  for day in days {
    if not missed.add(in_range(day, 1, last_day, "a missed day")) {
      fail Problem { reason: :duplicate, message: "day {day} appears twice in the missed days" }
    }
  }

  Frozen.of(missed)
}

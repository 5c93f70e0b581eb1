// Why a Shop's outcomes count each day's shoppers, and its table counts the same ones.

part of shop

pub proof fn day_is_served(shop: Shop, plan: Plan, day: Int) {
  require 0 <= day < plan.shoppers_per_day.size, shop.is_open_after(day)
  require shop.shoppers_served() == plan.shoppers_per_day[..day].sum() + plan.shoppers_per_day[day]
  claim shop.has_served_today(plan.shoppers_per_day)
}

spec fn names_outcome(row: Switch, outcome: Outcome, shop: Shop) -> Bool {
  outcome.segment < shop.profiles.size
    and row.segment == shop.profiles[outcome.segment].name
    and if outcome.bought is some(product) {
      product < shop.lines.size and row.bought == shop.lines[product].item.sku
    } else {
      row.bought is none
    }
}

proof fn rows_count_outcomes(shop: Shop, entries: [MapEntry<Outcome, Int>], rows: [Switch]) {
  require is_permutation(entries, shop.outcomes.entry_list())
  require rows.size == entries.size and every at, entry in entries {
    rows[at].shoppers == entry.value and names_outcome(rows[at], entry.key, shop)
  }

  claim every line in shop.lines { line.stock.sold == buyers_of(rows, line.item.sku) }
  claim shop.is_tabled_in(rows)

  prove every product, line in shop.lines { line.stock.sold == buyers_of(rows, line.item.sku) } by {
    prove buyers_of(rows, line.item.sku)
      == entries.sum(entry => if entry.key.bought == product { entry.value } else { 0 })
  }

  prove every plan: Plan, name: Text, sku: Text? {
    if shop.has_names_of(plan) {
      shoppers_with(rows, name, sku) == count_row(shop.outcomes, plan, name, sku)
    }
  } by {
    prove shoppers_with(rows, name, sku)
      == entries.sum(entry => if plan.is_named(entry.key.segment, entry.key.bought, name, sku) {
        entry.value
      } else {
        0
      })
  }
}

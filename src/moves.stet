// The shoppers who bought one thing from the shelf as it is, and another from the changed one.

part proofs/moves

import ./plan { Plan }
import ./promises { displaced_in, former_buyers, gained_in, later_buyers, moved_from, moved_to }
import ./report { DroppedProduct, ListedProduct, Move }
import ./shop { Outcome, count_row, table_position }

// What a shopper of that segment left each shelf with.
data OutcomePair { segment: Size, before: Size?, after: Size? }

pub type Moves { shoppers: Map<OutcomePair, Int> }
  claim every pair, shoppers in @shoppers { shoppers > 0 and pair.before != pair.after }

// The shoppers who left the row that has these names.
pub spec fn Moves.leaving(self, plan: Plan, name: Text, sku: Text?) -> Int {
  @shoppers.entry_list()
    .sum(entry => if plan.is_named(entry.key.segment, entry.key.before, name, sku) {
      entry.value
    } else {
      0
    })
}

pub spec fn Moves.joining(self, plan: Plan, name: Text, sku: Text?) -> Int {
  @shoppers.entry_list()
    .sum(entry => if plan.is_named(entry.key.segment, entry.key.after, name, sku) {
      entry.value
    } else {
      0
    })
}

// They account for all that differs between the two shelves' outcomes.
pub spec fn Moves.lead(self, from: Map<Outcome, Int>, to: Map<Outcome, Int>, plan: Plan) -> Bool {
  every name: Text, sku: Text? {
    stayed = count_row(from, plan, name, sku) - @leaving(plan, name, sku)
    stayed >= 0 and count_row(to, plan, name, sku) == stayed + @joining(plan, name, sku)
  }
}

// The product's buyers who now buy something else, or with is_lost, nothing.
pub spec fn Moves.giving_up(self, product: Int, is_lost: Bool) -> Int {
  @shoppers.entry_list()
    .sum(entry => if entry.key.before == product and (entry.key.after is none) == is_lost {
      entry.value
    } else {
      0
    })
}

// The product's buyers who bought something else before, or with is_new, nothing.
pub spec fn Moves.taking_up(self, product: Int, is_new: Bool) -> Int {
  @shoppers.entry_list()
    .sum(entry => if entry.key.after == product and (entry.key.before is none) == is_new {
      entry.value
    } else {
      0
    })
}

// The rows count the same shoppers by their names as the moves do by position.
pub spec fn Moves.are_tabled_in(self, rows: [Move], plan: Plan) -> Bool {
  every name: Text, sku: Text? { moved_from(rows, name, sku) == @leaving(plan, name, sku) }
    and every name: Text, sku: Text? { moved_to(rows, name, sku) == @joining(plan, name, sku) }
    and every product in 0..plan.items.size, is_lost: Bool {
      former_buyers(rows, plan.items[product].sku, is_lost) == @giving_up(product, is_lost)
    }
    and every product in 0..plan.items.size, is_new: Bool {
      later_buyers(rows, plan.items[product].sku, is_new) == @taking_up(product, is_new)
    }
}

pub fn Moves.new() -> Moves { Moves { shoppers: Map() } }

pub fn Moves.record(edit self, segment: Size, before: Size?, after: Size?) {
  claim every plan: Plan, name: Text, sku: Text? {
    @leaving(plan, name, sku)
      == (old self).leaving(plan, name, sku)
        + if before != after and plan.is_named(segment, before, name, sku) { 1 } else { 0 }
  }

  claim every plan: Plan, name: Text, sku: Text? {
    @joining(plan, name, sku)
      == (old self).joining(plan, name, sku)
        + if before != after and plan.is_named(segment, after, name, sku) { 1 } else { 0 }
  }

  claim every product: Size, is_lost: Bool {
    @giving_up(product, is_lost)
      == (old self).giving_up(product, is_lost)
        + if before != after and before == product and (after is none) == is_lost { 1 } else { 0 }
  }

  if before != after {
    @shoppers.get_or_insert(OutcomePair { segment, before, after }, 0) += 1
  }
}

// Says where each product's former buyers went, in the plan's order.
pub fn Moves.fates(self, plan: Plan) -> List<DroppedProduct> {
  claim result.size == plan.items.size and every product, fate in result {
    fate.sku == plan.items[product].sku
      and fate.moved == @giving_up(product, is_lost: false)
      and fate.lost == @giving_up(product, is_lost: true)
  }

  var fates = plan.items.map(item => DroppedProduct { sku: item.sku, moved: 0, lost: 0 })
  for pair, shoppers in @shoppers {
    product = pair.before else continue
    edit fate = fates[product]
    if pair.after is none { fate.lost += shoppers } else { fate.moved += shoppers }
  }

  fates
}

// Says where each product's new buyers came from, in the plan's order.
pub fn Moves.origins(self, plan: Plan) -> List<ListedProduct> {
  claim result.size == plan.items.size and every product, origin in result {
    origin.sku == plan.items[product].sku
      and origin.taken == @taking_up(product, is_new: false)
      and origin.new == @taking_up(product, is_new: true)
  }

  var origins = plan.items.map(item => ListedProduct { sku: item.sku, taken: 0, new: 0 })
  for pair, shoppers in @shoppers {
    product = pair.after else continue
    edit origin = origins[product]
    if pair.before is none { origin.new += shoppers } else { origin.taken += shoppers }
  }

  origins
}

pub fn Moves.rows(self, plan: Plan) -> List<Move> {
  proved require plan.has_distinct_names()
  claim every row in result { row.shoppers > 0 and row.before != row.after }
  claim @are_tabled_in(result, plan)

  var entries = @shoppers.entry_list()
  entries.sort_by(
    entry => (entry.key.segment, table_position(entry.key.before), table_position(entry.key.after))
  )
  rows = entries.map(entry => Move {
    segment: plan.profiles[entry.key.segment].name,
    before: entry.key.before.map(product => plan.items[product].sku),
    after: entry.key.after.map(product => plan.items[product].sku),
    shoppers: entry.value,
  })

  proof rows_count_moves(self, entries, rows, plan)
  rows
}

// The shoppers who bought a product that isn't dropped, and now leave with nothing.
pub fn count_displaced(rows: [Move], dropped_skus: [Text]) -> Int {
  claim result == displaced_in(rows, dropped_skus)

  dropped = Set.of(dropped_skus)
  rows.sum(row => if row.before is some(sku) and not dropped.has(sku) and row.after is none {
    row.shoppers
  } else {
    0
  })
}

// The shoppers who left with nothing, and now buy something.
pub fn count_gained(rows: [Move]) -> Int {
  claim result == gained_in(rows)

  rows.sum(row => if row.before is none and row.after is not none { row.shoppers } else { 0 })
}

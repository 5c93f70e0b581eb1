// Why the moves, which explain each segment's rows, also explain the totals over all the segments.

import ../promises {
  buyers_of, explains_row, former_buyers, is_consistent, later_buyers, moves_explain_sales,
  moves_explain_tables, shoppers_with,
}
import ../report { Comparison, Move, Switch }
import ../scenario { Scenario }

pub proof fn sales_are_explained(comparison: Comparison, scenario: Scenario) {
  spec before = comparison.before.switches
  spec after = comparison.after.switches

  require is_consistent(comparison.before, scenario), is_consistent(comparison.after, scenario)
  require moves_explain_tables(before, comparison.moves, after)

  claim moves_explain_sales(comparison)

  prove every sku: Text { explains_buyers(before, comparison.moves, after, sku) } by {
    moves_explain_purchase(before, comparison.moves, after, sku)
  }
}

spec fn explains_buyers(before: [Switch], moves: [Move], after: [Switch], sku: Text) -> Bool {
  left = former_buyers(moves, sku, is_lost: false) + former_buyers(moves, sku, is_lost: true)
  joined = later_buyers(moves, sku, is_new: false) + later_buyers(moves, sku, is_new: true)
  0 <= left <= buyers_of(before, sku)
    and joined >= 0
    and buyers_of(after, sku) == buyers_of(before, sku) - left + joined
}

pub spec fn all_with(switches: [Switch], bought: Text?) -> Int {
  switches.sum(row => if row.bought == bought { row.shoppers } else { 0 })
}

pub spec fn all_leaving(moves: [Move], bought: Text?) -> Int {
  moves.sum(row => if row.before == bought { row.shoppers } else { 0 })
}

pub spec fn all_joining(moves: [Move], bought: Text?) -> Int {
  moves.sum(row => if row.after == bought { row.shoppers } else { 0 })
}

// The purchase is a product, or none for leaving with nothing.
pub proof fn moves_explain_purchase(
  before: [Switch],
  moves: [Move],
  after: [Switch],
  bought: Text?,
) {
  require moves_explain_tables(before, moves, after)
  claim all_leaving(moves, bought) <= all_with(before, bought)
  claim all_with(after, bought)
    == all_with(before, bought) - all_leaving(moves, bought) + all_joining(moves, bought)

  segments =
    before.map(row => row.segment) + moves.map(row => row.segment) + after.map(row => row.segment)
  segments_add_up(before, moves, after, segments, bought)
  prove every row in before { segments.has(row.segment) }
  prove every row in moves { segments.has(row.segment) }
  prove every row in after { segments.has(row.segment) }
}

spec fn with_among(switches: [Switch], segments: [Text], bought: Text?) -> Int {
  switches.sum(row => if segments.has(row.segment) and row.bought == bought {
    row.shoppers
  } else {
    0
  })
}

spec fn leaving_among(moves: [Move], segments: [Text], bought: Text?) -> Int {
  moves.sum(row => if segments.has(row.segment) and row.before == bought {
    row.shoppers
  } else {
    0
  })
}

spec fn joining_among(moves: [Move], segments: [Text], bought: Text?) -> Int {
  moves.sum(row => if segments.has(row.segment) and row.after == bought { row.shoppers } else { 0 })
}

// A segment may be named more than once.
proof fn segments_add_up(
  before: [Switch],
  moves: [Move],
  after: [Switch],
  segments: [Text],
  bought: Text?,
) {
  require every segment in segments { explains_row(before, moves, after, segment, bought) }
  claim leaving_among(moves, segments, bought) <= with_among(before, segments, bought)
  claim with_among(after, segments, bought)
    == with_among(before, segments, bought)
      - leaving_among(moves, segments, bought)
      + joining_among(moves, segments, bought)

  last = segments.last() else return
  others = segments[..segments.size - 1]
  segments_add_up(before, moves, after, others, bought)
  prove every name: Text { segments.has(name) == (others.has(name) or name == last) }
  prove with_among(before, segments, bought)
    == with_among(before, others, bought)
      + if others.has(last) { 0 } else { shoppers_with(before, last, bought) }
  prove with_among(after, segments, bought)
    == with_among(after, others, bought)
      + if others.has(last) { 0 } else { shoppers_with(after, last, bought) }
}

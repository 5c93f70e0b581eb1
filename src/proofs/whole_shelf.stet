// Why the change in packs sold is those gained, less those displaced and lost. It follows from a
// comparison's other promises: every shopper buys one pack or leaves with nothing, and the moves
// say who joins and who leaves those with nothing.

import ../promises {
  accounts_for_drop, buyers_of, displaced_in, empty_handed, explains_row, explains_sold_change,
  former_buyers, gained_in, is_sound, measures_whole_shelf, moved_from, moved_to,
  moves_explain_tables, packs_sold, shoppers_with,
}
import ../report { Comparison, Move, Report, Switch }
import ../scenario { Scenario }
import ../valid { are_distinct }

pub proof fn sold_change_is_explained(
  comparison: Comparison,
  scenario: Scenario,
  dropped_skus: [Text],
) {
  require are_distinct(scenario.products.map(product => product.sku)), are_distinct(dropped_skus)
  require is_sound(comparison.before, scenario, [])
  require is_sound(comparison.after, scenario, dropped_skus)
  require moves_explain_tables(
    comparison.before.switches, comparison.moves, comparison.after.switches,
  )
  require accounts_for_drop(comparison, dropped_skus)
  require measures_whole_shelf(comparison, dropped_skus)
  claim explains_sold_change(comparison)

  each_shopper_buys_or_leaves(comparison.before, scenario, [])

  // Both shelves had as many shoppers, so a pack less sold is a shopper more with nothing.
  each_shopper_buys_or_leaves(comparison.after, scenario, dropped_skus)
  moves_explain_empty_handed(
    comparison.before.switches, comparison.moves, comparison.after.switches,
  )
  lost_add_up(comparison, dropped_skus)
}

proof fn each_shopper_buys_or_leaves(report: Report, scenario: Scenario, dropped_skus: [Text]) {
  require are_distinct(scenario.products.map(product => product.sku))
  require is_sound(report, scenario, dropped_skus)
  claim packs_sold(report) + empty_handed(report.switches) == scenario.shoppers_per_day.sum()

  skus = scenario.products.map(product => product.sku)
  buyers_add_up(report.switches, skus)
  prove report.products.map(product => product.sold)
    == skus.map(sku => buyers_of(report.switches, sku))
}

spec fn buyers_among(switches: [Switch], skus: [Text]) -> Int {
  switches.sum(row => if row.bought is some(sku) and skus.has(sku) { row.shoppers } else { 0 })
}

proof fn buyers_add_up(switches: [Switch], skus: [Text]) {
  require are_distinct(skus)
  claim skus.sum(sku => buyers_of(switches, sku)) == buyers_among(switches, skus)

  last = skus.last() else return
  others = skus[..skus.size - 1]
  buyers_add_up(switches, others)
  prove buyers_among(switches, skus) == buyers_among(switches, others) + buyers_of(switches, last)
}

// The shoppers who bought something, and now leave with nothing.
spec fn turned_away(moves: [Move]) -> Int {
  moves.sum(row => if row.after is none { row.shoppers } else { 0 })
}

proof fn moves_explain_empty_handed(before: [Switch], moves: [Move], after: [Switch]) {
  require moves_explain_tables(before, moves, after)
  claim gained_in(moves) <= empty_handed(before)
  claim empty_handed(after) == empty_handed(before) - gained_in(moves) + turned_away(moves)

  segments =
    before.map(row => row.segment) + moves.map(row => row.segment) + after.map(row => row.segment)
  segments_add_up(before, moves, after, segments)
  prove every row in before { segments.has(row.segment) }
  prove every row in moves { segments.has(row.segment) }
  prove every row in after { segments.has(row.segment) }
}

spec fn empty_handed_among(switches: [Switch], segments: [Text]) -> Int {
  switches.sum(row => if segments.has(row.segment) and row.bought is none {
    row.shoppers
  } else {
    0
  })
}

spec fn gained_among(moves: [Move], segments: [Text]) -> Int {
  moves.sum(row => if segments.has(row.segment) and row.before is none { row.shoppers } else { 0 })
}

spec fn turned_away_among(moves: [Move], segments: [Text]) -> Int {
  moves.sum(row => if segments.has(row.segment) and row.after is none { row.shoppers } else { 0 })
}

// A segment may be named more than once.
proof fn segments_add_up(before: [Switch], moves: [Move], after: [Switch], segments: [Text]) {
  require every segment in segments { explains_row(before, moves, after, segment, none) }
  claim gained_among(moves, segments) <= empty_handed_among(before, segments)
  claim empty_handed_among(after, segments)
    == empty_handed_among(before, segments)
      - gained_among(moves, segments)
      + turned_away_among(moves, segments)

  last = segments.last() else return
  others = segments[..segments.size - 1]
  segments_add_up(before, moves, after, others)
  prove every name: Text { segments.has(name) == (others.has(name) or name == last) }
  prove empty_handed_among(before, segments)
    == empty_handed_among(before, others)
      + if others.has(last) { 0 } else { shoppers_with(before, last, none) }
  prove empty_handed_among(after, segments)
    == empty_handed_among(after, others)
      + if others.has(last) { 0 } else { shoppers_with(after, last, none) }
}

proof fn lost_add_up(comparison: Comparison, dropped_skus: [Text]) {
  require are_distinct(dropped_skus), accounts_for_drop(comparison, dropped_skus)
  require every row in comparison.moves { row.before != row.after }
  claim turned_away(comparison.moves)
    == displaced_in(comparison.moves, dropped_skus) + comparison.dropped.sum(fate => fate.lost)

  displaced_or_lost(comparison.moves, dropped_skus)
}

proof fn displaced_or_lost(moves: [Move], skus: [Text]) {
  require are_distinct(skus), every row in moves { row.before != row.after }
  claim turned_away(moves)
    == displaced_in(moves, skus) + skus.sum(sku => former_buyers(moves, sku, is_lost: true))

  last = skus.last() else return
  others = skus[..skus.size - 1]
  displaced_or_lost(moves, others)
  prove displaced_in(moves, others)
    == displaced_in(moves, skus) + former_buyers(moves, last, is_lost: true)
}

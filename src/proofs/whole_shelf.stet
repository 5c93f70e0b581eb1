// Why the change in packs sold is those gained, less those displaced and lost. It follows from a
// comparison's other promises: every shopper buys one pack or leaves with nothing, and the moves
// say who joins and who leaves those with nothing.

import ./sales { moves_explain_purchase }
import ../promises {
  buyers_of, displaced_in, empty_handed, explains_sold_change, former_buyers, gained_in,
  is_consistent, measures_whole_shelf, moves_explain_tables, packs_sold, shows_fates,
}
import ../report { Comparison, Move, Report, Switch }
import ../scenario { Scenario }
import ../valid { are_distinct }

pub proof fn sold_change_is_explained(
  comparison: Comparison,
  scenario: Scenario,
  dropped_skus: [Text],
) {
  require are_distinct(scenario.products.map(product => product.sku)), are_distinct(dropped_skus)
  require is_consistent(comparison.before, scenario), is_consistent(comparison.after, scenario)
  require moves_explain_tables(
    comparison.before.switches, comparison.moves, comparison.after.switches,
  )
  require shows_fates(comparison, dropped_skus)
  require measures_whole_shelf(comparison, dropped_skus)
  claim explains_sold_change(comparison)

  each_shopper_buys_or_leaves(comparison.before, scenario)

  // Both shelves had as many shoppers, so a pack less sold is a shopper more with nothing.
  each_shopper_buys_or_leaves(comparison.after, scenario)
  moves_explain_empty_handed(
    comparison.before.switches, comparison.moves, comparison.after.switches,
  )
  lost_add_up(comparison, dropped_skus)
}

proof fn each_shopper_buys_or_leaves(report: Report, scenario: Scenario) {
  require are_distinct(scenario.products.map(product => product.sku))
  require is_consistent(report, scenario)
  claim packs_sold(report) + empty_handed(report.switches) == scenario.shoppers_per_day.sum()

  skus = scenario.products.map(product => product.sku)
  buyers_add_up(report.switches, skus)
  prove report.products.map(product => product.sold)
    == skus.map(sku => buyers_of(report.switches, sku))
}

spec fn buyers_among(switches: [Switch], skus: [Text]) -> Int {
  switches.sum(row => if row.bought is some(sku) and skus.has(sku) { row.shoppers } else { 0 })
}

proof fn buyers_add_up(switches: [Switch], skus: [Text]) {
  require are_distinct(skus)
  claim skus.sum(sku => buyers_of(switches, sku)) == buyers_among(switches, skus)

  last = skus.last() else return
  others = skus[..skus.size - 1]
  buyers_add_up(switches, others)
  prove buyers_among(switches, skus) == buyers_among(switches, others) + buyers_of(switches, last)
}

// The shoppers who bought something, and now leave with nothing.
spec fn turned_away(moves: [Move]) -> Int {
  moves.sum(row => if row.after is none { row.shoppers } else { 0 })
}

proof fn moves_explain_empty_handed(before: [Switch], moves: [Move], after: [Switch]) {
  require moves_explain_tables(before, moves, after)
  claim gained_in(moves) <= empty_handed(before)
  claim empty_handed(after) == empty_handed(before) - gained_in(moves) + turned_away(moves)

  moves_explain_purchase(before, moves, after, none)
}

proof fn lost_add_up(comparison: Comparison, dropped_skus: [Text]) {
  require are_distinct(dropped_skus), shows_fates(comparison, dropped_skus)
  require every row in comparison.moves { row.before != row.after }
  claim turned_away(comparison.moves)
    == displaced_in(comparison.moves, dropped_skus) + comparison.dropped.sum(fate => fate.lost)

  displaced_or_lost(comparison.moves, dropped_skus)
}

proof fn displaced_or_lost(moves: [Move], skus: [Text]) {
  require are_distinct(skus), every row in moves { row.before != row.after }
  claim turned_away(moves)
    == displaced_in(moves, skus) + skus.sum(sku => former_buyers(moves, sku, is_lost: true))

  last = skus.last() else return
  others = skus[..skus.size - 1]
  displaced_or_lost(moves, others)
  prove displaced_in(moves, others)
    == displaced_in(moves, skus) + former_buyers(moves, last, is_lost: true)
}

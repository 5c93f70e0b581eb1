// Why the sorted and named rows count the same shoppers as the Moves that they came from.

part of moves

type Entry = MapEntry<OutcomePair, Int>

proof fn rows_count_moves(moves: Moves, entries: [Entry], rows: [Move], plan: Plan) {
  require plan.has_distinct_names(), is_permutation(entries, moves.shoppers.entry_list())
  require rows.size == entries.size and every at, entry in entries {
    rows[at].shoppers == entry.value
      and plan.is_named(entry.key.segment, entry.key.before, rows[at].segment, rows[at].before)
      and plan.is_named(entry.key.segment, entry.key.after, rows[at].segment, rows[at].after)
  }

  claim moves.are_tabled_in(rows, plan)

  prove every name: Text, sku: Text? {
    moved_from(rows, name, sku) == moves.leaving(plan, name, sku)
      and moved_to(rows, name, sku) == moves.joining(plan, name, sku)
  } by {
    count_alike(
      moves,
      entries,
      rows,
      row => row.segment == name and row.before == sku,
      pair => plan.is_named(pair.segment, pair.before, name, sku),
    )
    count_alike(
      moves,
      entries,
      rows,
      row => row.segment == name and row.after == sku,
      pair => plan.is_named(pair.segment, pair.after, name, sku),
    )
  }

  prove every product, item in plan.items, is_nothing: Bool {
    former_buyers(rows, item.sku, is_nothing) == moves.giving_up(product, is_nothing)
      and later_buyers(rows, item.sku, is_nothing) == moves.taking_up(product, is_nothing)
  } by {
    count_alike(
      moves,
      entries,
      rows,
      row => row.before == item.sku and (row.after is none) == is_nothing,
      pair => pair.before == product and (pair.after is none) == is_nothing,
    )
    count_alike(
      moves,
      entries,
      rows,
      row => row.after == item.sku and (row.before is none) == is_nothing,
      pair => pair.after == product and (pair.before is none) == is_nothing,
    )
  }
}

// Two tests that agree on each row and its entry pick out as many shoppers.
proof fn count_alike(
  moves: Moves,
  entries: [Entry],
  rows: [Move],
  picks_row: fn(Move) -> Bool,
  picks_pair: fn(OutcomePair) -> Bool,
) {
  require is_permutation(entries, moves.shoppers.entry_list())
  require rows.size == entries.size and every at, entry in entries {
    rows[at].shoppers == entry.value and picks_row(rows[at]) == picks_pair(entry.key)
  }

  claim rows.sum(row => if picks_row(row) { row.shoppers } else { 0 })
    == moves.shoppers.entry_list().sum(entry => if picks_pair(entry.key) { entry.value } else { 0 })

  prove rows.sum(row => if picks_row(row) { row.shoppers } else { 0 })
    == entries.sum(entry => if picks_pair(entry.key) { entry.value } else { 0 })
}

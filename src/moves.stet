// The shoppers who bought one thing from the full shelf, and another from the reduced one.

import ./plan { Plan }
import ./report { DroppedProduct, Move }
import ./shop { table_position }

data Change { segment: Size, before: Size?, after: Size? }

pub type Moves { shoppers: Map<Change, Int> }

pub fn Moves.new() -> Moves { Moves { shoppers: Map() } }

pub fn Moves.record(edit self, segment: Size, before: Size?, after: Size?) {
  if before != after {
    @shoppers.get_or_insert(Change { segment, before, after }, 0) += 1
  }
}

// Says where a dropped product's buyers went.
pub fn Moves.fate_of(self, product: Size, plan: Plan) -> DroppedProduct {
  var fate = DroppedProduct { sku: plan.listings[product].sku, moved: 0, lost: 0 }
  for change, shoppers in @shoppers {
    if change.before != product { continue }
    if change.after is none { fate.lost += shoppers } else { fate.moved += shoppers }
  }

  fate
}

pub fn Moves.rows(self, plan: Plan) -> List<Move> {
  var entries = @shoppers.entry_list()
  entries.sort_by(
    entry => (entry.key.segment, table_position(entry.key.before), table_position(entry.key.after))
  )
  entries.map(entry => Move {
    segment: plan.profiles[entry.key.segment].name,
    before: entry.key.before.map(product => plan.listings[product].sku),
    after: entry.key.after.map(product => plan.listings[product].sku),
    shoppers: entry.value,
  })
}

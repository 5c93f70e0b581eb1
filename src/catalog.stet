// Finds a product by its SKU, without searching through them all.

import ./checks { refuse_repeats }
import ./plan { Item, has_sku_at }
import ./problem { Problem }
import ./valid { are_distinct }

pub type Catalog { pub readonly items: [Item], positions: Map<Text, Size> }
  claim every sku, at in @positions { has_sku_at(@items, at, sku) }
  claim every item in @items { @positions.has(item.sku) }

pub fn Catalog.new(items: [Item]) -> Catalog {
  claim result.items == items

  var positions = Map<Text, Size>()
  for at, item in items { positions[item.sku] = at }
  Catalog { items, positions }
}

pub fn Catalog.find(self, sku: Str, owner: Str) -> Size fails Problem {
  claim fails == not @items.any(item => item.sku == sku)
  claim if succeeds { result < @items.size and @items[result].sku == sku }

  @positions.get(sku)
    else fail Problem { reason: :unknown_product, message: "{owner}: there's no product \"{sku}\"" }
}

// Returns the positions of the products in one of the caller's lists.
pub fn find_products(items: [Item], skus: [Text], place: Str) -> List<Size> fails Problem {
  claim succeeds
    == (are_distinct(skus) and every sku in skus { items.any(item => item.sku == sku) })
  claim if succeeds {
    result.size == skus.size and every at, sku in skus { has_sku_at(items, result[at], sku) }
  }

  checks.refuse_repeats(skus, place)
  catalog = Catalog.new(items)
  skus.map(sku => catalog.find(sku, place))
}

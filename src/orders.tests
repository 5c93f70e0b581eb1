test "an order is rounded up to whole cases" {
  (packs, cases) = each((-3, 0), (0, 0), (1, 1), (6, 1), (7, 2))
  var orders = Orders.new(6)
  orders.cover(packs, 3)
  expect orders.cases_on_the_way() == cases
}

test "what's on the way isn't ordered again" {
  var orders = Orders.new(6)
  orders.cover(10, 3)
  orders.cover(12, 4)
  expect orders.cases_ordered == 2
  orders.cover(13, 5)
  expect orders.cases_ordered == 3
}

test "each order arrives once, on its day" {
  var orders = Orders.new(6)
  orders.cover(10, 2)
  orders.cover(13, 4)
  var arrivals = List<Int>()
  for day in 1..=5 { arrivals.push(orders.deliver(day)) }
  expect arrivals == [0, 12, 0, 6, 0]
  expect orders.cases_on_the_way() == 0
}

test "an order too large to count is refused" {
  var orders = Orders.new(6)
  expect orders.cover(Int.max_value(), 2) fails Problem { reason: :too_large, .. }
  expect orders.cases_ordered == 0
}

test "orders can add up to the largest total, and no further" {
  var orders = Orders.new(1)
  orders.cover(5, 1)
  expect orders.deliver(1) == 5
  orders.cover(Int.max_value() - 5, 2)
  expect orders.cases_ordered == Int.max_value()
  expect orders.cover(Int.max_value() - 4, 3) fails Problem { reason: :too_large, .. }
}

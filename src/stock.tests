const from_front = Habit { reaches_behind: false, min_days_left: 0 }
const from_behind = Habit { reaches_behind: true, min_days_left: 0 }

// It's day 2, with two packs dated day 3 and three dated day 4.
fn two_deliveries(capacity: Total) -> Stock {
  var stock = Stock.new(capacity, 3)
  stock.receive(2)
  stock.end_day()
  stock.receive(3)
  stock.refill()
  stock
}

test "most shoppers take the oldest pack, and some reach for the freshest" {
  var stock = two_deliveries(5)
  expect stock.sell(from_front) == 3
  expect stock.sell(from_behind) == 4
  expect stock.sell(from_front) == 3
  expect stock.sell(from_front) == 4
}

test "nobody can reach into the back room" {
  var stock = two_deliveries(2)
  expect stock.sell(from_behind) == 3
  expect stock.sell(from_behind) == 3
  expect stock.sell(from_behind) is none
  stock.refill()
  expect stock.on_shelf() == 2 and stock.on_hand() == 3
  expect stock.sell(from_behind) == 4
}

test "a short date at the front puts off a shopper who doesn't reach behind" {
  var stock = two_deliveries(5)
  expect stock.sell(Habit { reaches_behind: false, min_days_left: 2 }) is none
  expect stock.sell(Habit { reaches_behind: true, min_days_left: 2 }) == 4
  expect stock.sell(Habit { reaches_behind: true, min_days_left: 3 }) is none
}

test "a pack is sold on its last day, and discarded that night wherever it is" {
  var stock = Stock.new(2, 1)
  stock.receive(5)
  stock.refill()
  expect stock.sell(from_front) == 1
  stock.end_day()
  expect (stock.received, stock.sold, stock.discarded, stock.on_hand()) == (5, 1, 4, 0)
  expect stock.sell(from_front) is none
}

test "on a smaller shelf the freshest packs go to the back room" {
  var stock = two_deliveries(5)
  stock.resize(3)
  expect stock.lots
    == [Lot { last_day: 3, on_shelf: 2, in_back: 0 }, Lot { last_day: 4, on_shelf: 1, in_back: 2 }]
}

test "with no shelf, all the packs wait in the back room until their dates" {
  var stock = two_deliveries(5), discarded = List<Int>()
  stock.resize(0)
  for _ in 2..=4 {
    stock.refill()
    expect stock.sell(from_front) is none
    stock.end_day()
    discarded.push(stock.discarded)
  }

  expect discarded == [0, 2, 5]
}

test "a larger shelf takes more packs when it's next filled" {
  var stock = two_deliveries(2)
  stock.resize(4)
  expect stock.on_shelf() == 2
  stock.refill()
  expect stock.on_shelf() == 4
}

// One product's packs, on the shelf and in the back room.

import ./numbers { Count, Positive, Total }

// The packs of one delivery. They can be sold up to and including last_day.
pub data Lot { last_day: Int, on_shelf: Total, in_back: Total }

// How a shopper picks a pack.
pub data Habit {
  // Whether they take the freshest pack on the shelf, and not the one at the front.
  reaches_behind: Bool,
  // They refuse a pack unless its date is at least this many days after today.
  min_days_left: Count,
}

pub type Stock {
  pub readonly capacity: Total,
  // For how many days a delivery can be sold, counting the day it arrives.
  pub readonly life_days: Positive,
  pub readonly today: Int = 1,
  pub readonly lots: List<Lot> = [],
  pub readonly received: Total = 0,
  pub readonly sold: Total = 0,
  pub readonly discarded: Total = 0,
}
  // Every pack that was received is in stock, sold or discarded.
  claim @received == @lots.sum(lot => lot.on_shelf + lot.in_back) + @sold + @discarded
  // Nothing in stock is past its date.
  claim every lot in @lots { @today <= lot.last_day < @today + @life_days }
  claim @lots.sum(lot => lot.on_shelf) <= @capacity
  // The shelf is rotated, with the oldest packs at the front.
  claim every i in 0..@lots.size, j in 0..i { @lots[j].last_day <= @lots[i].last_day }
  // No pack waits in the back room while a fresher one is on the shelf.
  claim every shelved in @lots, waiting in @lots {
    shelved.on_shelf == 0 or waiting.in_back == 0 or shelved.last_day <= waiting.last_day
  }

pub fn Stock.new(capacity: Total, life_days: Positive) -> Stock { Stock { capacity, life_days } }

pub fn Stock.on_shelf(self) -> Int { @lots.sum(lot => lot.on_shelf) }

pub fn Stock.on_hand(self) -> Int { @lots.sum(lot => lot.on_shelf + lot.in_back) }

// Counts the packs whose date will have passed by that day.
pub fn Stock.expiring_before(self, day: Int) -> Int {
  @lots.sum(lot => if lot.last_day < day { lot.on_shelf + lot.in_back } else { 0 })
}

// The packs whose date is at least `from`, and before `to`.
pub spec fn Stock.packs_dated(self, from: Int, to: Int) -> Int {
  @lots.sum(lot => if from <= lot.last_day < to { lot.on_shelf + lot.in_back } else { 0 })
}

// No pack has been added, or given another date.
pub spec fn Stock.is_within(self, earlier: Stock) -> Bool {
  every from: Int, to: Int { @packs_dated(from, to) <= earlier.packs_dated(from, to) }
}

// Puts a fresh delivery in the back room.
pub fn Stock.receive(edit self, packs: Total) {
  claim @received == old @received + packs
  claim if packs > 0 {
    @lots == old @lots + [Lot { last_day: @today + @life_days - 1, on_shelf: 0, in_back: packs }]
  } else {
    @lots == old @lots
  }

  claim identical(self, Stock { ..old self, lots: @lots, received: @received })

  if packs == 0 { return }
  @lots.push(Lot { last_day: @today + @life_days - 1, on_shelf: 0, in_back: packs })
  @received += packs
}

// Gives the shelf a new capacity. Packs that no longer fit go to the back room, freshest first.
pub fn Stock.resize(edit self, capacity: Total) {
  claim @lots.sum(lot => lot.on_shelf) == min(capacity, (old @lots).sum(lot => lot.on_shelf))
  claim @lots.size == old @lots.size and every at, was in old @lots {
    @lots[at].last_day == was.last_day
      and @lots[at].on_shelf + @lots[at].in_back == was.on_shelf + was.in_back
  }

  claim @is_within(old self)
  claim identical(self, Stock { ..old self, capacity, lots: @lots })

  var room = capacity
  for at, edit lot in @lots {
    invariant room == capacity - @lots[..at].sum(other => other.on_shelf)
    invariant room == max(0, capacity - (old @lots)[..at].sum(other => other.on_shelf))
    invariant room == 0 or every i in 0..at { @lots[i] == (old @lots)[i] }

    kept = min(room, lot.on_shelf)
    lot.in_back += lot.on_shelf - kept
    lot.on_shelf = kept
    room -= kept
  }

  @capacity = capacity
}

// The shelf is as full as the stock allows.
pub spec fn Stock.is_refilled(self) -> Bool {
  @lots.sum(lot => lot.on_shelf) == min(@capacity, @lots.sum(lot => lot.on_shelf + lot.in_back))
}

// Fills the shelf from the back room, oldest packs first.
pub fn Stock.refill(edit self) {
  claim @is_refilled()
  claim @is_within(old self)
  claim identical(self, Stock { ..old self, lots: @lots })

  var room = @capacity - @on_shelf()
  for at, edit lot in @lots {
    invariant room >= 0 and room == @capacity - @lots.sum(other => other.on_shelf)
    invariant room == 0 or every i in 0..at { @lots[i].in_back == 0 }

    moved = min(room, lot.in_back)
    lot.in_back -= moved
    lot.on_shelf += moved
    room -= moved
  }
}

// Finds the lot that a shopper would take a pack from. One who doesn't reach behind judges the
// product by the pack at the front, even if there are fresher ones behind it.
pub fn Stock.pick(self, habit: Habit) -> Int? {
  claim if result is some(at) {
    0 <= at < @lots.size
      and @lots[at].on_shelf > 0
      and @lots[at].last_day >= @today + habit.min_days_left
  }

  // It's the oldest on the shelf, or the freshest if they reach behind.
  claim if result is some(at) {
    every lot in @lots {
      if lot.on_shelf > 0 {
        if habit.reaches_behind {
          lot.last_day <= @lots[at].last_day
        } else {
          lot.last_day >= @lots[at].last_day
        }
      }
    }
  }

  // They only give up on a shelf that has packs if the date of one that they'd look at is too near.
  claim if result is none and @lots.any(lot => lot.on_shelf > 0) {
    if habit.reaches_behind {
      every lot in @lots {
        lot.on_shelf == 0 or lot.last_day < @today + habit.min_days_left
      }
    } else {
      any lot in @lots {
        lot.on_shelf > 0 and lot.last_day < @today + habit.min_days_left
      }
    }
  }

  at = try if habit.reaches_behind {
    @lots.find_last_where(lot => lot.on_shelf > 0)
  } else {
    @lots.find_where(lot => lot.on_shelf > 0)
  }

  if @lots[at].last_day - @today >= habit.min_days_left { at } else { none }
}

// The pack that this shopper picked has been sold, and no other has moved.
pub spec fn Stock.has_sold_pick(self, earlier: Stock, habit: Habit) -> Bool {
  earlier.pick(habit) is some(picked)
    and @sold == earlier.sold + 1
    and @lots.size == earlier.lots.size
    and every at, was in earlier.lots {
      @lots[at].last_day == was.last_day
        and @lots[at].in_back == was.in_back
        and @lots[at].on_shelf == was.on_shelf - if at == picked { 1 } else { 0 }
    }
}

// Sells one pack and returns its date, or returns none if the shopper finds none to take.
pub fn Stock.sell(edit self, habit: Habit) -> Int? {
  claim (result is none) == ((old self).pick(habit) is none)
  claim if result is some(last_day) {
    last_day >= @today + habit.min_days_left and @sold == old @sold + 1
  } else {
    identical(self, old self)
  }

  claim if result is some(last_day) {
    every lot in old @lots {
      if lot.on_shelf > 0 {
        if habit.reaches_behind { lot.last_day <= last_day } else { lot.last_day >= last_day }
      }
    }
  }

  claim result is none or @has_sold_pick(old self, habit)
  claim @is_within(old self)
  claim identical(self, Stock { ..old self, lots: @lots, sold: @sold })

  at = try @pick(habit)
  @lots[at].on_shelf -= 1
  @sold += 1
  @lots[at].last_day
}

// Discards the packs whose last day this was, and moves on to tomorrow.
pub fn Stock.end_day(edit self) {
  claim @today == old @today + 1
  claim @discarded
    == old @discarded + (old @lots).sum(lot => if lot.last_day == old @today {
      lot.on_shelf + lot.in_back
    } else {
      0
    })

  claim @is_within(old self)
  claim identical(self, Stock { ..old self, today: @today, lots: @lots, discarded: @discarded })

  tomorrow = @today + 1
  @discarded += @expiring_before(tomorrow)
  @lots.retain(lot => lot.last_day >= tomorrow and lot.on_shelf + lot.in_back > 0)
  @today = tomorrow
}

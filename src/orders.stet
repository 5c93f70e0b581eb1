// One product's orders with its supplier.

import ./numbers { Positive, Total }
import ./problem { Problem, narrow }

pub data Order { due_day: Int, cases: Total }

pub type Orders {
  pub readonly case_size: Positive,
  pub readonly pending: List<Order> = [],
  pub readonly cases_ordered: Total = 0,
  pub readonly cases_delivered: Total = 0,
}
  // Every case that was ordered has been delivered or is on the way.
  claim @cases_ordered == @cases_delivered + @pending.sum(order => order.cases)

pub fn Orders.new(case_size: Positive) -> Orders { Orders { case_size } }

pub fn Orders.cases_on_the_way(self) -> Total {
  claim result == @pending.sum(order => order.cases)

  @cases_ordered - @cases_delivered
}

// The cases that have come, and those on the way that should have by that day.
pub spec fn Orders.cases_due_by(self, day: Int) -> Int {
  @cases_delivered + @pending.sum(order => if order.due_day > day { 0 } else { order.cases })
}

// Orders the fewest cases that, with those already on the way, bring this many packs.
pub fn Orders.cover(edit self, packs: Int, due_day: Int) fails Problem {
  claim if succeeds { @cases_on_the_way() * @case_size >= packs }
  claim if @cases_ordered == old @cases_ordered {
    @pending == old @pending
  } else {
    (@cases_on_the_way() - 1) * @case_size < packs
      and @pending == old @pending + [Order { due_day, cases: @cases_ordered - old @cases_ordered }]
  }

  claim @case_size == old @case_size and @cases_delivered == old @cases_delivered

  // It only refuses an order that would take the packs ever ordered beyond 64 bits.
  claim if fails {
    (@cases_delivered + packs.ceil_div(@case_size)) * @case_size > Int.max_value()
  }

  shortfall = i128(packs) - i128(@cases_on_the_way()) * @case_size
  if shortfall <= 0 { return }
  cases = (shortfall + @case_size - 1) / @case_size

  // Every other count of this product's packs is at most this one.
  _ = narrow((@cases_ordered + cases) * @case_size, "the number of packs ordered")
  @pending.push(Order { due_day, cases: Int(cases) })
  @cases_ordered += Int(cases)
}

// Takes in the orders that are due or late, and returns how many packs they bring.
pub fn Orders.deliver(edit self, today: Int) -> Total {
  claim result == (@cases_delivered - old @cases_delivered) * @case_size
  claim @pending == (old @pending).filter(order => order.due_day > today)
  claim @cases_delivered == (old self).cases_due_by(today)
  claim every day: Int {
    day < today or @cases_due_by(day) == (old self).cases_due_by(day)
  }

  claim @case_size == old @case_size and @cases_ordered == old @cases_ordered

  cases = @pending.sum(order => if order.due_day > today { 0 } else { order.cases })
  @pending.retain(order => order.due_day > today)
  @cases_delivered += cases
  cases * @case_size
}

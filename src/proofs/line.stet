// Why each step of a day leaves the daily figures in step with the packs' dates.

part of line

spec fn have_same_deliveries(a: [DayReport], b: [DayReport]) -> Bool {
  a.size == b.size and every at in 0..a.size { a[at].received == b[at].received }
}

proof fn same_deliveries_same_sums(a: [DayReport], b: [DayReport], from: Int, to: Int) {
  require have_same_deliveries(a, b)
  claim received_between(a, from, to) == received_between(b, from, to)
}

proof fn one_more_delivery(days: [DayReport], day: DayReport, from: Int, to: Int) {
  claim received_between(days + [day], from, to)
    == received_between(days, from, to) + if from <= days.size < to { day.received } else { 0 }
}

proof fn stays_dated(was: Stock, now: Stock, days: [DayReport], later: [DayReport]) {
  spec life = was.life_days

  require is_dated_by_arrival(was, days), have_same_deliveries(days, later)
  require now.life_days == life, now.is_within(was)

  claim is_dated_by_arrival(now, later)

  prove every from: Int, to: Int {
    now.packs_dated(from, to) <= received_between(later, from - life, to - life)
  }
}

proof fn order_keeps_dates(days: [DayReport], later: [DayReport], life: Int) {
  require keeps_dates(days, life), days.size == later.size
  require every at, day in days {
    later[at] == DayReport { ..day, cases_ordered: later[at].cases_ordered }
  }

  claim keeps_dates(later, life)
}

proof fn morning_keeps_dates(
  night: Stock,
  delivered: Stock,
  refilled: Stock,
  days: [DayReport],
  today: DayReport,
) {
  spec life = night.life_days

  require is_dated_by_arrival(night, days + [DayReport {}]), night.today == days.size + 1
  require delivered.life_days == life, refilled.life_days == life, refilled.is_within(delivered)
  require today.received >= 0
  require every from: Int, to: Int {
    delivered.packs_dated(from, to)
      == night.packs_dated(from, to)
        + if from <= days.size + life < to { today.received } else { 0 }
  }

  claim is_dated_by_arrival(refilled, days + [today])

  prove every from: Int, to: Int {
    refilled.packs_dated(from, to) <= received_between(days + [today], from - life, to - life)
  }
}

// The stock goes from `evening` to `morning`, and the day's figures from `today` to `tonight`.
proof fn night_keeps_dates(
  evening: Stock,
  morning: Stock,
  days: [DayReport],
  today: DayReport,
  tonight: DayReport,
) {
  spec life = evening.life_days
  spec oldest = evening.today - life
  spec so_far = days + [today]
  spec next = days + [tonight] + [DayReport {}]

  require days.size <= 1 << 56, evening.today == days.size + 1, morning.today == evening.today + 1
  require morning.life_days == life, morning.is_within(evening)
  require keeps_dates(days, life), is_dated_by_arrival(evening, so_far)
  require tonight.received == today.received
  require tonight.sold <= stock_after(days, days.size) + tonight.received
  require tonight.discarded == evening.packs_dated(evening.today, evening.today + 1)
  require tonight.in_stock == morning.lots.sum(lot => lot.on_shelf + lot.in_back)

  claim keeps_dates(days + [tonight], life) and is_dated_by_arrival(morning, next)

  prove every from: Int, to: Int {
    morning.packs_dated(from, to) <= received_between(next, from - life, to - life)
  } by {
    same_deliveries_same_sums(so_far, days + [tonight], from - life, to - life)
    one_more_delivery(days + [tonight], DayReport {}, from - life, to - life)
  }

  prove tonight.discarded <= received_between(so_far, oldest, oldest + 1)
  prove tonight.in_stock == morning.packs_dated(morning.today, morning.today + life)
  prove tonight.in_stock <= received_between(so_far, oldest + 1, morning.today)
}

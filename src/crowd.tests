import ./intake { check_scenario }
import ./samples { fans_of, quiet_week }
import ./scenario { Scenario, Segment, Substitute }

fn draw(segments: [Segment], seed: Int = 1) -> List<Shopper> {
  var crowd = Crowd.new(check_scenario(Scenario { ..quiet_week(), segments }).profiles, seed)
  var shoppers = List<Shopper>()
  for _ in 0..10_000 { shoppers.push(crowd.next()) }
  shoppers
}

// In 10,000 draws, 200 is at least four standard deviations.
fn is_near(count: Int, expected: Int) -> Bool { (count - expected).abs() <= 200 }

test "segments come in proportion to their shares" {
  shoppers = draw([
    Segment { ..fans_of("plain"), share: 1 },
    Segment { ..fans_of("fig"), share: 0 },
    Segment { ..fans_of("lime"), share: 3 },
  ])

  expect is_near(shoppers.count(shopper => shopper.segment == 0), 2_500)
  expect not shoppers.any(shopper => shopper.segment == 1)
}

test "each substitute is accepted by its own share of the segment, in the order given" {
  substitutes: List<Substitute> = [
    Substitute { sku: "lime", accept_percent: 50 },
    Substitute { sku: "plain", accept_percent: 20 },
  ]

  shoppers = draw([Segment { ..fans_of("fig"), substitutes }])
  expect is_near(shoppers.count(shopper => shopper.choices == [1]), 4_000)
  expect is_near(shoppers.count(shopper => shopper.choices == [1, 2]), 4_000)
  expect is_near(shoppers.count(shopper => shopper.choices == [1, 0]), 1_000)
  expect is_near(shoppers.count(shopper => shopper.choices == [1, 2, 0]), 1_000)
}

test "the given share reaches behind, and 0 and 100 percent are exact" {
  reach_percent = each(0, 30, 100)
  reachers = draw([Segment { ..fans_of("fig"), reach_percent }])
    .count(shopper => shopper.habit.reaches_behind)
  expect if reach_percent == 30 {
    is_near(reachers, 3_000)
  } else {
    reachers == reach_percent * 100
  }
}

test "the seed decides who comes" {
  segments = [fans_of("plain"), fans_of("fig")]
  expect draw(segments, 7) == draw(segments, 7)
  expect draw(segments, 7) != draw(segments, 8)
}

// The shoppers. Each is drawn whole, before they see the shelf, so what's on the shelf can't change
// who comes next. That's what lets two runs be compared shopper by shopper.

import random
import ./numbers { Percent }
import ./plan { Profile }
import ./stock { Habit }

pub data Shopper {
  segment: Size,
  habit: Habit,
  // The positions of the products that this shopper would accept, best first.
  choices: List<Size>,
}

pub type Crowd {
  pub readonly profiles: List<Profile>,
  // The running totals of the profiles' shares.
  share_totals: List<Int>,
  rng: random.Rng,
}

pub fn Crowd.new(profiles: [Profile], seed: Int) -> Crowd {
  require profiles.any(profile => profile.share > 0)
  claim result.profiles == profiles

  var share_totals = List<Int>(), total = 0
  for profile in profiles {
    total += profile.share
    share_totals.push(total)
  }

  Crowd { profiles, share_totals, rng: random.new(seed) }
}

// Some of the segment's shoppers would buy this product.
pub spec fn may_buy(profile: Profile, product: Int) -> Bool {
  product == profile.favorite or any fallback in profile.fallbacks {
    fallback.product == product and fallback.accept_percent > 0
  }
}

pub fn Crowd.next(edit self) -> Shopper {
  claim @profiles == old @profiles
  claim result.segment < @profiles.size
  claim result.choices.first() == @profiles[result.segment].favorite
  claim every product in result.choices { may_buy(@profiles[result.segment], product) }
  claim result.habit.min_days_left == @profiles[result.segment].min_days_left

  ticket = @rng.below(@share_totals[@share_totals.size - 1])
  segment = @share_totals.partition_point(total => total <= ticket)
  profile = @profiles[segment]

  reaches_behind = happens(edit @rng, profile.reach_percent)
  var choices: List<Size> = [profile.favorite]
  for fallback in profile.fallbacks {
    if happens(edit @rng, fallback.accept_percent) { choices.push(fallback.product) }
  }

  Shopper {
    segment,
    habit: Habit { reaches_behind, min_days_left: profile.min_days_left },
    choices,
  }
}

fn happens(edit rng: random.Rng, percent: Percent) -> Bool { rng.below(100) < percent }

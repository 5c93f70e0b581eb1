// The shoppers. Each is drawn whole, before they see the shelf, so what's on the shelf can't change
// who comes next. That's what lets two runs be compared shopper by shopper.

import random
import ./numbers { Percent }
import ./plan { Profile }
import ./stock { Habit }

pub data Shopper {
  segment: Size,
  habit: Habit,
  // The positions of the products that this shopper would accept, best first.
  choices: List<Size>,
}

pub type Crowd {
  pub readonly profiles: List<Profile>,
  // The running totals of the profiles' shares.
  share_totals: List<Int>,
  rng: random.Rng,
}
  claim @share_totals.size == @profiles.size and every at in 0..@profiles.size {
    @share_totals[at] == @profiles[..at + 1].sum(profile => profile.share)
  }

pub fn Crowd.new(profiles: [Profile], seed: Int) -> Crowd {
  require profiles.any(profile => profile.share > 0)
  claim result.profiles == profiles

  var share_totals = List<Int>(), total = 0
  for profile in profiles {
    total += profile.share
    share_totals.push(total)
  }

  Crowd { profiles, share_totals, rng: random.new(seed) }
}

// Some of the segment's shoppers would buy this product.
pub spec fn may_buy(profile: Profile, product: Int) -> Bool {
  product == profile.favorite or any fallback in profile.fallbacks {
    fallback.product == product and fallback.accept_percent > 0
  }
}

// The profile could have produced this shopper.
pub spec fn is_drawn_from(shopper: Shopper, profile: Profile) -> Bool {
  profile.share > 0
    and shopper.habit.min_days_left == profile.min_days_left
    and (if shopper.habit.reaches_behind {
      profile.reach_percent > 0
    } else {
      profile.reach_percent < 100
    })
    and shopper.choices.first() == profile.favorite
    and every product in shopper.choices { may_buy(profile, product) }
    and every fallback in profile.fallbacks {
      if fallback.accept_percent == 100 { shopper.choices.has(fallback.product) }
    }
    and keeps_ranking(shopper.choices, profile)
}

// Any two substitutes come in the order that the profile ranks them.
spec fn keeps_ranking(choices: [Size], profile: Profile) -> Bool {
  every later in 2..choices.size, earlier in 1..later {
    any worse in 0..profile.fallbacks.size, better in 0..worse {
      profile.fallbacks[better].product == choices[earlier]
        and profile.fallbacks[worse].product == choices[later]
    }
  }
}

pub fn Crowd.next(edit self) -> Shopper {
  claim @profiles == old @profiles
  claim result.segment < @profiles.size and is_drawn_from(result, @profiles[result.segment])

  ticket = @rng.below(@share_totals[@share_totals.size - 1])
  segment = @share_totals.partition_point(total => total <= ticket)
  profile = @profiles[segment]

  reaches_behind = happens(edit @rng, profile.reach_percent)
  var choices: List<Size> = [profile.favorite]
  for rank, fallback in profile.fallbacks {
    invariant every at in 1..choices.size {
      any better in 0..rank { profile.fallbacks[better].product == choices[at] }
    }

    invariant keeps_ranking(choices, profile)

    if happens(edit @rng, fallback.accept_percent) { choices.push(fallback.product) }
  }

  Shopper {
    segment,
    habit: Habit { reaches_behind, min_days_left: profile.min_days_left },
    choices,
  }
}

fn happens(edit rng: random.Rng, percent: Percent) -> Bool { rng.below(100) < percent }

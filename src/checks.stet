// The checks on one number or one list of names, and the words that refuse them.

import ./numbers { Count, Positive, max_input }
import ./problem { Problem }
import ./valid { are_distinct }

// This is likelier to be a mix-up of units than a way to say that the product isn't stocked.
pub fn refuse_too_narrow(shelf_width: Int, pack_width: Int, owner: Str) fails Problem {
  if 0 < shelf_width < pack_width {
    fail Problem {
      reason: :out_of_range,
      message: "{owner}: a pack {pack_width} wide doesn't fit in a shelf width of {shelf_width}",
    }
  }
}

pub fn refuse_repeats(names: [Text], place: Str) fails Problem {
  claim succeeds == are_distinct(names)

  var seen = Set<Text>()
  for at, name in names {
    invariant every other in seen {
      any earlier in 0..at { names[earlier] == other }
    }

    if seen.has(name) {
      fail Problem { reason: :duplicate, message: "\"{name}\" appears twice in {place}" }
    }

    seen.add(name)
  }
}

pub fn count(value: Int, what: Str) -> Count fails Problem { in_range(value, 0, max_input, what) }

pub fn positive(value: Int, what: Str) -> Positive fails Problem {
  in_range(value, 1, max_input, what)
}

pub fn in_range(value: Int, low: Int, high: Int, what: Str) -> Int fails Problem {
  claim fails == not (low <= value <= high)
  claim if succeeds { result == value }

  if low <= value <= high { return value }
  fail Problem {
    reason: :out_of_range,
    message: "{what} is {value}, but has to be from {low} to {high}",
  }
}

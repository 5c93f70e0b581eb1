// Why a scenario couldn't be run.

pub type Reason = out_of_range | duplicate | unknown_product | too_large

pub data Problem { reason: Reason, message: Text }

Problem is Shown {
  fn text(self) -> Text { @message }
}

// Narrows a total that was worked out in a wider type.
pub fn narrow(total: i128, what: Str) -> Int fails Problem {
  claim fails == not (Int.min_value() <= total <= Int.max_value())
  claim if succeeds { result == total }

  Int.of(total) else fail Problem { reason: :too_large, message: "{what} doesn't fit in 64 bits" }
}

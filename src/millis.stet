// Virtual time, in whole milliseconds. This isn't a Duration, whose arithmetic clamps, because a
// doubling backoff can reach any limit, and the report would then show times that are wrong.

// A length of time, or the time since a scenario began.
pub type Millis = Int where it >= 0

pub data Overflow {}

pub fn add(a: Millis, b: Millis) -> Millis {
  claim if a + b <= Int.max_value() { succeeds and result == a + b } else { fails }

  a.checked_add(b) else fail Overflow {}
}

pub fn show(time: Millis) -> Text { "{time.with_commas()}ms" }

expect show(1250) == "1,250ms"
expect add(Int.max_value(), 1) fails Overflow {}

// The policies that a call can be wrapped in, and when they allow another attempt.
import ./budget { Budget }
import ./millis { Millis }
import ./plan { Count }

pub type Policy = timeout(Timeout) | retry(Retry) | backup(Backup) | breaker(Size)

// With no time at all, the first attempt would already be too late.
pub type Timeout = Int where it >= 1

// In both, `limit` doesn't count the first attempt.
pub data Retry { limit: Count, backoff: Millis = 0, doubles: Bool = false }
pub data Backup { limit: Count, delay: Millis }

spec fn is_in_time(at: Int, budget: Budget) -> Bool {
  if budget.cutoff is some(end) { at < end } else { true }
}

// Returns when to try again, now that `failures` tries have failed, or none to give up.
pub fn Retry.next_at(self, failures: Count, now: Millis, budget: Budget) -> Millis? {
  // Every declared retry that can start in time is made, after exactly its backoff.
  spec due = now + (if @doubles { @backoff * Int(2).power(failures - 1) } else { @backoff })
  claim fails == (failures <= @limit and due > Int.max_value())
  claim if succeeds {
    if failures <= @limit and is_in_time(due, budget) { result == due } else { result is none }
  }

  // None is one too many, too soon or too late.
  claim if succeeds and result is some(at) {
    failures <= @limit and at >= now + @backoff and not (budget.cutoff is some(end) and at >= end)
  }

  if failures > @limit { return none }

  var pause = @backoff
  if @doubles and pause > 0 {
    for number in 1..failures {
      invariant pause == @backoff * Int(2).power(number - 1)

      proof power_grows_with_exponent(2, number, failures - 1)
      pause = millis.add(pause, pause)
    }
  }

  start_after(pause, now, budget)
}

// Returns when the next backup is due, now that `sent` copies have gone out, or none if none is.
pub fn Backup.next_at(self, sent: Count, now: Millis, budget: Budget) -> Millis? {
  // Every declared backup that can start in time falls due.
  claim fails == (sent <= @limit and now + @delay > Int.max_value())
  claim if succeeds and sent <= @limit and is_in_time(now + @delay, budget) { result is not none }

  // None is one too many, off its interval or too late.
  claim if succeeds and result is some(at) {
    sent <= @limit and at == now + @delay and not (budget.cutoff is some(end) and at >= end)
  }

  if sent > @limit { none } else { start_after(@delay, now, budget) }
}

fn start_after(pause: Millis, now: Millis, budget: Budget) -> Millis? {
  at = millis.add(now, pause)
  if budget.allows_start(at) { at } else { none }
}

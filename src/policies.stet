// The policies that a call can be wrapped in, and when they allow another attempt.
import ./budget { Budget }
import ./millis { Millis }
import ./plan { Count }

pub type Policy = timeout(Millis) | retry(Retry) | backup(Backup) | breaker(Size)

// In both, `limit` doesn't count the first attempt.
pub data Retry { limit: Count, backoff: Millis = 0, doubles: Bool = false }
pub data Backup { limit: Count, delay: Millis }

// Returns when to try again, now that `failures` tries have failed, or none to give up.
pub fn Retry.next_at(self, failures: Count, now: Millis, budget: Budget) -> Millis? {
  claim if succeeds and result is some(at) {
    failures <= @limit and at >= now + @backoff and not (budget.cutoff is some(end) and at >= end)
  }

  if failures > @limit { return none }

  var pause = @backoff
  if @doubles and pause > 0 {
    for _ in 1..failures { pause = millis.add(pause, pause) }
  }

  start_after(pause, now, budget)
}

// Returns when the next backup is due, now that `sent` copies have gone out, or none if none is.
pub fn Backup.next_at(self, sent: Count, now: Millis, budget: Budget) -> Millis? {
  claim if succeeds and result is some(at) {
    sent <= @limit and at == now + @delay and not (budget.cutoff is some(end) and at >= end)
  }

  if sent > @limit { none } else { start_after(@delay, now, budget) }
}

fn start_after(pause: Millis, now: Millis, budget: Budget) -> Millis? {
  at = millis.add(now, pause)
  if budget.allows_start(at) { at } else { none }
}

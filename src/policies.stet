// The policies that a call can be wrapped in, and when they allow another attempt.
import ./budget { Budget, is_no_later }
import ./millis { Millis }
import ./plan { Count }

pub type Policy = timeout(Timeout) | retry(Retry) | backup(Backup) | breaker(Size)

// With no time at all, the first attempt would already be too late.
pub type Timeout = Int where it >= 1

// In both, `limit` doesn't count the first attempt.
pub data Retry { limit: Count, backoff: Millis = 0, doubles: Bool = false }
pub data Backup { limit: Count, delay: Millis }

// Returns when to try again, now that `failures` tries have failed, or none to give up.
pub fn Retry.next_at(self, failures: Count, now: Millis, budget: Budget) -> Millis? {
  // A retry is due after exactly its backoff, unless it's one too many or the cutoff comes by then.
  spec due = now + (if @doubles { @backoff * Int(2).power(failures - 1) } else { @backoff })
  claim fails == (failures <= @limit and due > Int.max_value())
  claim if succeeds {
    if failures > @limit or is_no_later(budget.cutoff, due) {
      result is none
    } else {
      result == due
    }
  }

  if failures > @limit { return none }

  var pause = @backoff
  if @doubles and pause > 0 {
    for number in 1..failures {
      invariant pause == @backoff * Int(2).power(number - 1)

      proof power_grows_with_exponent(2, number, failures - 1)
      pause = millis.add(pause, pause)
    }
  }

  start_after(pause, now, budget)
}

// Returns when the next backup is due, now that `sent` copies have gone out, or none if none is.
pub fn Backup.next_at(self, sent: Count, now: Millis, budget: Budget) -> Millis? {
  // A backup is due after exactly its delay, unless it's one too many or the cutoff comes by then.
  spec due = now + @delay
  claim fails == (sent <= @limit and due > Int.max_value())
  claim if succeeds {
    if sent > @limit or is_no_later(budget.cutoff, due) { result is none } else { result == due }
  }

  if sent > @limit { none } else { start_after(@delay, now, budget) }
}

fn start_after(pause: Millis, now: Millis, budget: Budget) -> Millis? {
  at = millis.add(now, pause)
  if budget.allows_start(at) { at } else { none }
}

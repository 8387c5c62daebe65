// A circuit breaker. It opens after a run of failures, and then blocks every call until its
// cooldown is over. After that it lets in its trial calls. It closes if they all succeed, and if
// one fails, a new cooldown begins.
import ./millis { Millis }
import ./plan { Count }

pub data Limits { failures: Count, cooldown: Millis, trials: Count }

pub type Change = opened | reopened | closed

pub type Breaker {
  limits: Limits,
  era: Int = 0,               // how many Changes there have been
  opened_at: Millis? = none,  // none while it's closed
  failures: Size = 0,         // in a row
  trials_sent: Size = 0,
  trials_passed: Size = 0,
}
  claim @trials_sent <= @limits.trials

// Leave for one call to go through. It's handed back with that call's outcome.
pub unique type Pass { era: Int, pub readonly is_trial: Bool }

pub fn Breaker.new(limits: Limits) -> Breaker {
  claim result.limits == limits and result.opened_at is none and result.failures == 0

  Breaker { limits }
}

// Returns none if the call is blocked.
pub fn Breaker.admit(edit self, now: Millis) -> Pass? {
  // An open breaker lets nothing through but a trial, after its cooldown, and counts each of them.
  claim if old @opened_at is some(since) and result is some(pass) {
    pass.is_trial
      and now >= since + @limits.cooldown
      and @trials_sent == old @trials_sent + 1
      and self == Breaker { ..old self, trials_sent: @trials_sent }
  } else {
    self == old self
  }

  // No call is blocked without a reason.
  claim if result is none {
    @opened_at is some(since) and (now < since + @limits.cooldown or @trials_sent == @limits.trials)
  }

  claim if result is some(pass) {
    pass.era == @era and pass.is_trial == (@opened_at is not none)
  }

  since = @opened_at else return Pass { era: @era, is_trial: false }
  if now - since < @limits.cooldown or @trials_sent == @limits.trials { return none }
  @trials_sent += 1
  Pass { era: @era, is_trial: true }
}

pub fn Breaker.record(edit self, take pass: Pass, is_ok: Bool, now: Millis) -> Change? {
  // A straggler, which was let in before the last change, counts for nothing.
  claim if old pass.era != old @era { self == old self }

  // An open breaker keeps its cooldown and its count of trials until one fails, or all have passed.
  claim if old pass.era == old @era and old @opened_at is not none {
    if not is_ok {
      @opened_at == now and @era > old @era
    } else if old @trials_passed + 1 >= @limits.trials {
      @opened_at is none and @era > old @era
    } else {
      @trials_passed == old @trials_passed + 1
        and self == Breaker { ..old self, trials_passed: @trials_passed }
    }
  }

  // A closed breaker opens on the last of its failures in a row, and then earlier passes are stale.
  claim if old pass.era == old @era and old @opened_at is none {
    if not is_ok and old @failures + 1 >= @limits.failures {
      @opened_at == now and @era > old @era
    } else {
      @opened_at is none and @failures == (if is_ok { 0 } else { old @failures + 1 })
    }
  }

  // Every change is reported as what it was, and nothing else is.
  claim match result {
    none => @era == old @era and @opened_at == old @opened_at
    some(:opened) => old @opened_at is none and @opened_at == now
    some(:reopened) => old @opened_at is not none and @opened_at == now and @era > old @era
    some(:closed) => old @opened_at is not none and @opened_at is none
  }

  claim if @era != old @era { @trials_sent == 0 and @trials_passed == 0 and @failures == 0 }
  claim @limits == old @limits and @era >= old @era

  if pass.era != @era { return none }

  if @opened_at is none {
    @failures = if is_ok { 0 } else { @failures + 1 }
    if @failures >= @limits.failures { return @begin_era(:opened, now) }
  } else if is_ok {
    @trials_passed += 1
    if @trials_passed >= @limits.trials { return @begin_era(:closed, now) }
  } else {
    return @begin_era(:reopened, now)
  }

  none
}

fn Breaker.begin_era(edit self, change: Change, now: Millis) -> Change {
  opened_at: Millis? = if change is :closed { none } else { now }
  self = Breaker { limits: @limits, era: @era + 1, opened_at }
  change
}

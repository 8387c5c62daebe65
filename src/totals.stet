// Adds up an audit, by service and by the policy to blame.
import ./audit { Audit, Serving }
import ./millis { Millis }
import ./plan { Plan, Site }

pub data Load {
  calls: Int = 0,
  kept_running: Int = 0,
  work: Millis = 0,
  wasted: Millis = 0,  // the work that no successful request used
  late: Millis = 0,    // the wasted work that was done after a caller gave up
}

// The calls that are blamed on one policy. It made `attempts` of them, and those made the others.
pub data Extras { attempts: Int = 0, load: Load = Load {} }

pub data Totals {
  all: Load = Load {},
  by_service: Map<Size, Load> = Map(),
  by_policy: Map<Site, Extras> = Map(),
  blocked: Int = 0,      // These weren't sent, so they're in no Load.
  quiet_at: Millis = 0,  // the last time that a service answered or an attempt ended
}

pub fn Totals.new(plan: Plan, audit: Audit) -> Totals {
  // Every call and all of its work is counted once, and so is each extra call.
  claim if succeeds {
    result.all.calls == audit.attempts.count(attempt => attempt.serving is not none)
      and result.all.calls + result.blocked == audit.attempts.size
      and result.all.work == audit.attempts.sum(attempt => attempt.serving?.work else 0)
      and result.by_service.values().sum(load => load.calls) == result.all.calls
      and result.by_service.values().sum(load => load.work) == result.all.work
      and result.by_policy.values().sum(extras => extras.load.calls) == audit.attempts.count(
        attempt => attempt.serving is not none and attempt.blame is not none
      )
  }

  // All is quiet once every attempt has ended and every service has answered, and no later.
  claim if succeeds {
    every attempt in audit.attempts {
      attempt.ending.at <= result.quiet_at and (attempt.serving?.ended_at else 0) <= result.quiet_at
    }
  }

  claim if succeeds and not audit.attempts.is_empty() {
    any attempt in audit.attempts {
      attempt.ending.at == result.quiet_at or attempt.serving?.ended_at == result.quiet_at
    }
  }

  stops = audit.attempts.map(attempt => max(attempt.ending.at, attempt.serving?.ended_at else 0))
  var totals = Totals { quiet_at: stops.max() else 0 }
  for attempt in audit.attempts {
    serving = attempt.serving else {
      totals.blocked += 1
      continue
    }

    totals.all.add(serving)
    edit service = totals.by_service.get_or_insert(plan.calls[attempt.call].callee, Load {})
    service.add(serving)

    site = attempt.blame else continue
    edit extras = totals.by_policy.get_or_insert(site, Extras {})
    extras.load.add(serving)
    if site.call == attempt.call { extras.attempts += 1 }
  }

  totals
}

pub fn Totals.extra_calls(self) -> Int { @by_policy.values().sum(extras => extras.load.calls) }

fn Load.add(edit self, serving: Serving) {
  @calls += 1
  if serving.kept_running() { @kept_running += 1 }
  @work = millis.add(@work, serving.work)
  @late = millis.add(@late, serving.late_work)
  if not serving.is_useful { @wasted = millis.add(@wasted, serving.work) }
}

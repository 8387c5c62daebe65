// Sums up what happened in the queue of each service that declares workers.
import ./audit { Attempt, Audit }
import ./millis { Millis }
import ./plan { Plan }

pub data Backlog {
  peak: Int = 0,  // the most calls that were left waiting at the end of an instant
  longest_wait: Millis = 0,
  expired: Int = 0,
  rejected: Int = 0,
  cleared_at: Millis? = none,  // when the last wait of more than 0ms ended
}

// Lists the services in the order that they were first called.
pub fn by_service(plan: Plan, audit: Audit) -> Map<Size, Backlog> {
  var backlogs = Map<Size, Backlog>(), wait_ends = Map<Size, Heap<Millis>>()
  for attempt in audit.attempts {
    service = plan.calls[attempt.call].callee
    if attempt.serving is none or plan.services[service].capacity is none { continue }
    edit backlog = backlogs.get_or_insert(service, Backlog {})
    backlog.add(attempt, edit wait_ends.get_or_insert(service, Heap()))
  }

  backlogs
}

// Attempts come as they were sent. `wait_ends` has the time when each that's still waiting leaves.
fn Backlog.add(edit self, attempt: Attempt, edit wait_ends: Heap<Millis>) {
  wait = attempt.serving?.wait else return
  if wait.outcome is :timed_out { @expired += 1 }
  if wait.outcome is :rejected { @rejected += 1 }
  if attempt.time_queued() == 0 { return }

  @longest_wait = max(@longest_wait, attempt.time_queued())
  @cleared_at = max(@cleared_at else wait.at, wait.at)
  while wait_ends.peek() is some(at) and at <= attempt.sent_at {
    _ = wait_ends.pop((a, b) => a < b)
  }

  wait_ends.push(wait.at, (a, b) => a < b)
  @peak = max(@peak, wait_ends.size)
}

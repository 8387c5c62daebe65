// How much time a span has, and how that's handed down.
import ./millis { Millis }

// The deadline travels with every call. The cutoff is when this span really stops waiting. They
// differ only in a service that ignores deadlines, where just its own timeouts set the cutoff.
// None means never.
pub data Budget { deadline: Millis? = none, cutoff: Millis? = none }

// What lies between a span and its parent.
pub type Boundary = nothing | timeout(ends_at: Millis) | service(heeds_deadline: Bool)

pub spec fn is_no_later(time: Millis?, limit: Millis?) -> Bool {
  latest = limit else return true
  time is some(at) and at <= latest
}

pub fn Budget.across(self, boundary: Boundary) -> Budget {
  claim is_no_later(result.deadline, @deadline)
  claim if boundary is :timeout(at) {
    is_no_later(result.deadline, at) and is_no_later(result.cutoff, at)
  }

  // No time is lost on the way down, other than to a timeout.
  claim result.deadline == @deadline or (boundary is :timeout(at) and result.deadline == at)

  match boundary {
    :nothing => self
    :timeout(at) => Budget { deadline: earlier(@deadline, at), cutoff: earlier(@cutoff, at) }
    :service(heeds) => Budget { deadline: @deadline, cutoff: if heeds { @deadline } else { none } }
  }
}

// Returns whether a step or an attempt may begin at that time.
pub fn Budget.allows_start(self, at: Millis) -> Bool {
  cutoff = @cutoff else return true
  at < cutoff
}

fn earlier(limit: Millis?, at: Millis) -> Millis { min(limit else at, at) }

// How much time a span has, and how that's handed down.
import ./millis { Millis }

// The deadline travels with every call. The cutoff is when this span really stops waiting. They
// differ only in a service that ignores deadlines, where just its own timeouts set the cutoff.
// None means never.
pub data Budget { deadline: Millis? = none, cutoff: Millis? = none }

// What lies between a span and its parent.
pub type Boundary = nothing | timeout(ends_at: Millis) | service(heeds_deadline: Bool)

pub spec fn is_no_later(time: Millis?, limit: Millis?) -> Bool {
  latest = limit else return true
  time is some(at) and at <= latest
}

pub fn Budget.across(self, boundary: Boundary) -> Budget {
  claim is_no_later(result.deadline, @deadline)
  claim if boundary is :timeout(at) {
    is_no_later(result.deadline, at) and is_no_later(result.cutoff, at)
  }

  // No time is lost on the way down, other than to a timeout.
  claim result.deadline == @deadline or (boundary is :timeout(at) and result.deadline == at)

  // Within a service, an inherited cutoff is kept, and only a timeout brings it forward.
  claim if boundary is not :service(_) {
    is_no_later(result.cutoff, @cutoff)
      and (result.cutoff == @cutoff or (boundary is :timeout(at) and result.cutoff == at))
  }

  // A service that heeds its deadline stops waiting then. Any other begins with no cutoff.
  claim if boundary is :service(heeds_deadline) {
    if heeds_deadline { result.cutoff == @deadline } else { result.cutoff is none }
  }

  // No timeout lets a service that heeds its deadline wait past it, or makes it give up before it.
  claim if @cutoff == @deadline and boundary is not :service(false) {
    result.cutoff == result.deadline
  }

  match boundary {
    :nothing => self
    :timeout(at) => Budget { deadline: earlier(@deadline, at), cutoff: earlier(@cutoff, at) }
    :service(heeds) => Budget { deadline: @deadline, cutoff: if heeds { @deadline } else { none } }
  }
}

// Returns whether a step or an attempt may begin at that time.
pub fn Budget.allows_start(self, at: Millis) -> Bool {
  claim result == not is_no_later(@cutoff, at)

  cutoff = @cutoff else return true
  at < cutoff
}

fn earlier(limit: Millis?, at: Millis) -> Millis { min(limit else at, at) }

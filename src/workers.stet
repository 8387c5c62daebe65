// A service's workers, and the queue of calls that are waiting for one.
import ./budget { Budget }
import ./millis { Millis }
import ./plan { Count }

pub type QueueLimit = Int where it >= 0

// With no `queue`, any number of calls can wait.
pub data Capacity { workers: Count, queue: QueueLimit? = none, is_newest_first: Bool = false }

pub type Admission = begins | waits | rejected

// A call that expires isn't looked for in `line`, which would be slow in a long queue. It stays
// there until a free worker passes over it.
pub type Pool {
  capacity: Capacity,
  busy: Size = 0,
  waiting: Map<Size, Budget> = Map(),  // by the call's id
  line: Deque<Size> = Deque(),         // in the order that they joined
}

pub fn Pool.new(capacity: Capacity) -> Pool { Pool { capacity } }

pub fn Pool.admit(edit self, call: Size, budget: Budget) -> Admission {
  if @busy < @capacity.workers {
    @busy += 1
    return :begins
  }

  if @capacity.queue is some(limit) and @waiting.size >= limit { return :rejected }
  @waiting[call] = budget
  @line.push_back(call)
  :waits
}

// Takes back a worker, and returns the call that it goes to. One that expires at this instant is
// passed over, but takes up room in the queue until it leaves.
pub fn Pool.release(edit self, now: Millis) -> Size? {
  while (if @capacity.is_newest_first { @line.pop_back() } else { @line.pop_front() })
      is some(call) {
    if @waiting.get(call) is some(budget) and budget.allows_start(now) {
      @leave(call)
      return call
    }
  }

  @busy -= 1
  none
}

// Takes a call out of the queue, if it's there.
pub fn Pool.leave(edit self, call: Size) { _ = @waiting.swap_remove(call) }

// A service's workers, and the queue of calls that are waiting for one.
import ./budget { Budget, is_no_later }
import ./millis { Millis }
import ./plan { Count }

pub type QueueLimit = Int where it >= 0

// With no `queue`, any number of calls can wait.
pub data Capacity { workers: Count, queue: QueueLimit? = none, is_newest_first: Bool = false }

pub type Admission = begins | waits | rejected | down

// A call that expires isn't looked for in `line`, which would be slow in a long queue. It stays
// there until a free worker passes over it.
//
// `capacity.workers` is the number that the pool was last given. A busy worker stays until it's
// released, so after a scaling down, `busy` can be more than that.
pub type Pool {
  capacity: Capacity,
  busy: Size = 0,
  waiting: Map<Size, Budget> = Map(),  // by the call's id
  line: Deque<Size> = Deque(),         // in the order that they joined
}
  claim if @capacity.queue is some(limit) { @waiting.size <= limit }
  claim every method {
    @capacity == Capacity { ..old @capacity, workers: @capacity.workers }
  }

  // More workers only become busy within the number that was last given.
  claim every method { @busy <= max(old @busy, @capacity.workers) }

  // No worker stays free while a call is in line.
  claim @line.size == 0 or @busy >= @capacity.workers

pub fn Pool.new(capacity: Capacity) -> Pool {
  claim result.capacity == capacity and result.busy == 0 and result.waiting.size == 0

  Pool { capacity }
}

pub fn Pool.admit(edit self, call: Size, budget: Budget, is_down: Bool) -> Admission {
  // A call only waits if every worker is busy, and is only rejected if the queue is full too.
  claim (result is :begins) == (old @busy < @capacity.workers)
  claim (result is :rejected)
    == (old @busy >= @capacity.workers and not is_down and @capacity.queue == old @waiting.size)

  // A service that's down lets no call wait, since the wait could outlast the outage.
  claim (result is :down) == (old @busy >= @capacity.workers and is_down)

  claim @capacity == old @capacity
  claim @busy == old @busy + (if result is :begins { 1 } else { 0 })
  claim @line.items()
    == if result is :waits { old @line.items() + [call] } else { old @line.items() }
  claim every id: Size {
    @waiting.get(id)
      == if result is :waits and id == call { budget } else { (old @waiting).get(id) }
  }

  if @busy < @capacity.workers {
    @busy += 1
    return :begins
  }

  if is_down { return :down }
  if @capacity.queue is some(limit) and @waiting.size >= limit { return :rejected }
  @waiting[call] = budget
  @line.push_back(call)
  :waits
}

// Takes back a worker, and returns the call that it goes to. One that expires at this instant is
// passed over, but takes up room in the queue until it leaves.
pub fn Pool.release(edit self, now: Millis) -> Size? {
  // Of the calls in line that could take the worker, the oldest or the newest does, and the others
  // keep their order. No call gets it if there's none, or if it's one worker too many.
  spec is_surplus = old @busy > old @capacity.workers
  spec able = able_calls(old @line.items(), old @waiting, now)
  claim match result {
    some(call) if @capacity.is_newest_first =>
      able == able_calls(@line.items(), old @waiting, now) + [call]
    some(call) => able == [call] + able_calls(@line.items(), old @waiting, now)
    none => is_surplus or able.size == 0
  }

  claim if is_surplus { result is none and @line == old @line }
  claim @capacity == old @capacity
  claim @busy == old @busy - (if result is none { 1 } else { 0 })

  // That call leaves the queue, and no other does.
  claim every id: Size {
    @waiting.get(id) == if result == id { none } else { (old @waiting).get(id) }
  }

  if @busy > @capacity.workers {
    @busy -= 1
    return none
  }

  while (if @capacity.is_newest_first { @line.pop_back() } else { @line.pop_front() })
      is some(call) {
    invariant able_calls(@line.items(), @waiting, now)
      == able_calls(old @line.items(), @waiting, now)

    if @waiting.get(call) is some(budget) and budget.allows_start(now) {
      @leave(call)
      return call
    }
  }

  @busy -= 1
  none
}

// Changes the number of workers, and returns the calls that the new ones go to, in turn.
pub fn Pool.scale(edit self, workers: Count, now: Millis) -> List<Size> {
  claim @capacity.workers == workers

  // No call loses its worker, and none is given one beyond the new number.
  claim @busy == old @busy + result.size
  claim result.is_empty() or @busy <= workers

  // Those calls leave the queue, and no other does.
  claim every id: Size {
    @waiting.get(id) == if result.has(id) { none } else { (old @waiting).get(id) }
  }

  // If no call is in line twice, they're the oldest or the newest that could take a worker, in that
  // order, and the others keep theirs.
  spec able = able_calls(old @line.items(), old @waiting, now)
  claim if is_distinct(able) {
    able == with_calls_back(able_calls(@line.items(), @waiting, now), result, @capacity)
  }

  // The number that it already has changes nothing.
  claim if workers == old @capacity.workers {
    result.is_empty() and @waiting == old @waiting and @line.items() == old @line.items()
  }

  var calls = List<Size>()
  while @busy < workers {
    invariant if is_distinct(able) {
      able == with_calls_back(able_calls(@line.items(), @waiting, now), calls, @capacity)
        and is_distinct(able_calls(@line.items(), @waiting, now))
    }

    // A new worker joins as a busy one, and is released.
    @busy += 1
    @capacity.workers = @busy
    spec before = @waiting
    call = @release(now) else break
    proof taken_once(able_calls(@line.items(), before, now), call)
    proof same_able_calls(@line.items(), before, @waiting, call, now)
    calls.push(call)
  }

  @capacity.workers = workers
  calls
}

// Takes a call out of the queue, if it's there.
pub fn Pool.leave(edit self, call: Size) {
  claim @capacity == old @capacity and @busy == old @busy and @line == old @line
  claim every id: Size {
    @waiting.get(id) == if id == call { none } else { (old @waiting).get(id) }
  }

  _ = @waiting.swap_remove(call)
}

// Those that are still waiting, and don't expire by that time.
spec fn able_calls(line: [Size], waiting: Map<Size, Budget>, now: Millis) -> [Size] {
  line.filter(call => waiting.get(call) is some(budget) and not is_no_later(budget.cutoff, now))
}

spec fn is_distinct(line: [Size]) -> Bool {
  every call in line { line.count(other => other == call) == 1 }
}

// Puts calls that were taken in that order back where they came from.
spec fn with_calls_back(line: [Size], taken: [Size], capacity: Capacity) -> [Size] {
  if capacity.is_newest_first { line + taken.reversed() } else { taken + line }
}

// A call that leaves the queue makes no difference to a line where it isn't among the able.
proof fn same_able_calls(
  line: [Size],
  before: Map<Size, Budget>,
  after: Map<Size, Budget>,
  call: Size,
  now: Millis,
) {
  require every id: Size {
    after.get(id) == if id == call { none } else { before.get(id) }
  }

  claim if not able_calls(line, before, now).has(call) {
    able_calls(line, after, now) == able_calls(line, before, now)
  }
}

proof fn taken_once(rest: [Size], call: Size) {
  claim if is_distinct([call] + rest) or is_distinct(rest + [call]) {
    not rest.has(call) and is_distinct(rest)
  }
}

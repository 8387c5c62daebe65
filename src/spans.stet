// The record of all that happened in a scenario, as a tree of spans for each request. The
// simulation can only change it through `open` and `end`, so the claims here cover every run.
import ./budget { Boundary, Budget, is_no_later }
import ./millis { Millis }
import ./plan { ParallelCalls, Site }

pub table Outcome | label: Str {
  ok              | "ok"
  down            | "down"
  failed          | "failed"
  timed_out       | "timed out"
  blocked         | "blocked"
  rejected        | "rejected"
}

// What a span does. A call has a span for each of its policies, from the outermost in. Below those
// are its attempts. An attempt is the caller's wait, and the `serve` below it is the callee's side.
// If the callee declares workers, that begins with a `wait` for one, which may take no time.
pub type Task =
  | request(call: Size)
  | policy(Site)
  | attempt(call: Size)
  | serve(service: Size)
  | wait(service: Size)
  | work(Millis)
  | parallel(calls: ParallelCalls)

// `order` counts the openings and endings before this one, so it places it within its instant.
pub data Ending { at: Millis, outcome: Outcome, order: Int }

pub data Span {
  parent: Size?,
  task: Task,
  budget: Budget,
  started_at: Millis,
  ending: Ending? = none,
}

// A span's id is its position in `all`.
pub type Spans { pub readonly all: List<Span> = [], ended: Int = 0 }
  // An inherited deadline is never later than its parent's.
  claim every id, span in @all {
    if span.parent is some(parent) {
      parent < id and is_no_later(span.budget.deadline, @all[parent].budget.deadline)
    }
  }

  // Once a span has an outcome, nothing changes it.
  claim every method {
    @all.size >= old @all.size and every id, span in old @all {
      if span.ending is not none { @all[id] == span }
    }
  }

pub fn Spans.new() -> Spans { Spans {} }

pub fn Spans.open(
  edit self,
  parent: Size?,
  take task: Task,
  boundary: Boundary,
  now: Millis,
) -> Size {
  require if parent is some(id) { id < @all.size }

  claim result == old @all.size and @all == old @all + [@all[result]]
  claim @all[result].parent == parent and @is_open(result)
  claim @all[result].task == old task and @all[result].started_at == now
  claim @all[result].budget
    == (if parent is some(id) { @all[id].budget } else { Budget {} }).across(boundary)

  inherited = if parent is some(id) { @all[id].budget } else { Budget {} }
  @all.push(Span { parent, task, budget: inherited.across(boundary), started_at: now })
  @all.size - 1
}

// Gives a span its outcome, unless it already has one. Returns the parent if it's to be told.
pub fn Spans.end(edit self, id: Size, outcome: Outcome, now: Millis) -> Size? {
  require id < @all.size

  claim if old @is_open(id) {
    @all[id].ending is some(ending) and ending.outcome == outcome and ending.at == now
  }

  claim @all == (old @all).with_item_at(id, Span { ..(old @all)[id], ending: @all[id].ending })

  // A parent is told of a span's first outcome only, and only while it's still waiting.
  claim if old @is_open(id) and @all[id].parent is some(parent) and @is_open(parent) {
    result == parent
  } else {
    result is none
  }

  if not @is_open(id) { return none }
  @all[id].ending = Ending { at: now, outcome, order: @all.size + @ended }
  @ended += 1
  parent = try @all[id].parent
  if @is_open(parent) { parent } else { none }
}

pub fn Spans.is_open(self, id: Size) -> Bool { @all[id].ending is none }

// For use once the scenario is over.
pub fn Span.end(self) -> Ending { @ending else panic("a span was left without an outcome") }

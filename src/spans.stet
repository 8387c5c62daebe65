// The record of all that happened in a scenario, as a tree of spans for each request. The
// simulation can only change it through `open` and `end`, so the claims here cover every run.
import ./millis { Millis }

pub table Outcome | label: Str {
  ok              | "ok"
  down            | "down"
  failed          | "failed"
}

// What a span does. A request or a `serve` makes attempts, and an attempt, which is the caller's
// wait, has one `serve` below it, which is what the callee does.
pub type Task = request(call: Size) | attempt(call: Size) | serve(service: Size) | work(Millis)

// `order` counts the endings before this one, so it tells apart those at the same instant.
pub data Ending { at: Millis, outcome: Outcome, order: Int }

pub data Span { parent: Size?, task: Task, started_at: Millis, ending: Ending? = none }

// A span's id is its position in `all`.
pub type Spans { pub readonly all: List<Span> = [], ended: Int = 0 }
  claim every id, span in @all {
    if span.parent is some(parent) { parent < id }
  }

  // Once a span has an outcome, nothing changes it.
  claim every method {
    @all.size >= old @all.size and every id, span in old @all {
      if span.ending is not none { @all[id] == span }
    }
  }

pub fn Spans.new() -> Spans { Spans {} }

pub fn Spans.open(edit self, parent: Size?, task: Task, now: Millis) -> Size {
  require if parent is some(id) { id < @all.size }

  @all.push(Span { parent, task, started_at: now })
  @all.size - 1
}

// Gives a span its outcome, unless it already has one. Returns the parent if it's to be told.
pub fn Spans.end(edit self, id: Size, outcome: Outcome, now: Millis) -> Size? {
  require id < @all.size

  claim if old @is_open(id) {
    @all[id].ending is some(ending) and ending.outcome == outcome and ending.at == now
  }

  // A parent is told of a span's first outcome only, and only while it's still waiting.
  claim if old @is_open(id) and @all[id].parent is some(parent) and @is_open(parent) {
    result == parent
  } else {
    result is none
  }

  if not @is_open(id) { return none }
  @all[id].ending = Ending { at: now, outcome, order: @ended }
  @ended += 1
  parent = try @all[id].parent
  if @is_open(parent) { parent } else { none }
}

pub fn Spans.is_open(self, id: Size) -> Bool { @all[id].ending is none }

// For use once the scenario is over.
pub fn Span.end(self) -> Ending { @ending else panic("a span was left without an outcome") }

// The virtual clock, and the events that are waiting for it.
import ./lineage { Lineage }
import ./millis { Millis }
import ./rank { Kind, Rank }

type Entry<T> { at: Millis, rank: Rank, serial: Int, event: T }

// Places are slow to compare, so events are only put in order of rank when their instant begins.
// They were mostly added in about that order, which makes a sort much quicker than a heap.
pub type Agenda<T> {
  pub readonly now: Millis = 0,
  due: List<Entry<T>> = [],  // those that were waiting for this instant, with the next one last
  fresh: Heap<Entry<T>>,     // those that were added during it
  later: Heap<Entry<T>>,
  pub readonly added: Int = 0,
}
  claim is_heap(@later.items(), (a, b) => is_sooner(a, b))

  // The clock never passes an event that's still waiting, and never runs backward.
  claim every entry in @due { entry.at == @now }
  claim every entry in @fresh.items() { entry.at == @now }
  claim every entry in @later.items() { entry.at >= @now }
  claim every method { @now >= old @now }

// Returns whether that event is waiting for that time.
pub spec fn Agenda.has(self, at: Millis, event: T) -> Bool {
  is_in(@due, at, event) or is_in(@fresh.items(), at, event) or is_in(@later.items(), at, event)
}

spec fn is_in<T>(entries: [Entry<T>], at: Millis, event: T) -> Bool {
  any entry in entries { entry.at == at and identical(entry.event, event) }
}

pub fn Agenda.new() -> Agenda<T> { Agenda { fresh: Heap(), later: Heap() } }

pub fn Agenda.add(edit self, at: Millis, rank: Rank, take event: T, lineage: Lineage) {
  require at >= @now

  claim @now == old @now
  claim every time: Millis {
    every other: T {
      @has(time, other)
        == ((old self).has(time, other) or (time == at and identical(other, old event)))
    }
  }

  entry = Entry { at, rank, serial: @added, event }
  @added += 1
  if at == @now {
    @fresh.push(entry, (a, b) => a.rank.is_before(b.rank, lineage))
  } else {
    @later.push(entry, (a, b) => is_sooner(a, b))
  }
}

// Moves the clock to the next event, and returns that event.
pub fn Agenda.advance(edit self, lineage: Lineage) -> T? {
  // An event comes out at its own time. None is lost, and none is made up.
  claim every at: Millis {
    every event: T {
      if result is some(next) and identical(next, event) and at == @now {
        (old self).has(at, event)
      } else {
        @has(at, event) == (old self).has(at, event)
      }
    }
  }

  claim if result is none { @due.is_empty() and @fresh.is_empty() and @later.is_empty() }

  if @due.is_empty() and @fresh.is_empty() { @begin_next_instant(lineage) }
  entry = try if @is_fresh_next(lineage) {
    @fresh.pop((a, b) => a.rank.is_before(b.rank, lineage))
  } else {
    @due.pop()
  }

  take entry.event
}

fn Agenda.begin_next_instant(edit self, lineage: Lineage) {
  proved require @due.is_empty() and @fresh.is_empty()

  claim every at: Millis {
    every event: T { @has(at, event) == (old self).has(at, event) }
  }

  claim if @due.is_empty() { @later.is_empty() }

  @now = @later.peek()?.at else return
  while @later.peek()?.at == @now and @later.pop((a, b) => is_sooner(a, b)) is some(entry) {
    @due.push(entry)
  }

  @due.sort_with((a, b) => b.rank.is_before(a.rank, lineage))
}

fn Agenda.is_fresh_next(self, lineage: Lineage) -> Bool {
  waiting = @due.last() else return true
  @fresh.peek() is some(added) and added.rank.is_before(waiting.rank, lineage)
}

fn is_sooner<T>(a: Entry<T>, b: Entry<T>) -> Bool { (a.at, a.serial) < (b.at, b.serial) }

// Each event has a root of its own, so the tree's order is the order of adding.
test "events come out by time, kind, turn and then place" (events: List<(u8, Bool, Bool)>) {
  var agenda = Agenda<Int>.new(), lineage = Lineage(), expected = List<(Int, Int, Int, Int)>()
  for span, (at, is_late_kind, is_late_turn) in events {
    kind: Kind = if is_late_kind { :timer } else { :delivery }
    turn = if is_late_turn { 1 } else { 0 }
    lineage.add(none)
    agenda.add(at, Rank { kind, turn, span }, span, lineage)
    expected.push((at, Int(kind), turn, span))
  }

  for (at, _, _, span) in expected.sorted() {
    expect agenda.advance(lineage) == span and agenda.now == at
  }

  expect agenda.advance(lineage) is none
}

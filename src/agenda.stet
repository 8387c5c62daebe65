// The virtual clock, and the events that are waiting for it.
import ./millis { Millis }

// Of the events at one instant, a lower rank goes first. Equal ranks go in the order of adding.
pub type Rank = (Int, Int)

type Entry<T> { at: Millis, rank: Rank, serial: Int, event: T }

pub type Agenda<T> { pub readonly now: Millis = 0, entries: Heap<Entry<T>>, added: Int = 0 }
  claim is_heap(@entries.items(), (a, b) => is_before(a, b))

  // The clock never passes an event that's still waiting, and never runs backward.
  claim every entry in @entries.items() { entry.at >= @now }
  claim every method { @now >= old @now }

// Returns whether that event is waiting for that time.
pub spec fn Agenda.has(self, at: Millis, event: T) -> Bool {
  any entry in @entries.items() { entry.at == at and identical(entry.event, event) }
}

pub fn Agenda.new() -> Agenda<T> { Agenda { entries: Heap() } }

pub fn Agenda.add(edit self, at: Millis, rank: Rank, take event: T) {
  require at >= @now

  claim @now == old @now
  claim every time: Millis {
    every other: T {
      @has(time, other)
        == ((old self).has(time, other) or (time == at and identical(other, old event)))
    }
  }

  @entries.push(Entry { at, rank, serial: @added, event }, (a, b) => is_before(a, b))
  @added += 1
}

// Moves the clock to the next event, and returns that event.
pub fn Agenda.advance(edit self) -> T? {
  // An event comes out at its own time. None is lost, and none is made up.
  claim every at: Millis {
    every event: T {
      if result is some(next) and identical(next, event) and at == @now {
        (old self).has(at, event)
      } else {
        @has(at, event) == (old self).has(at, event)
      }
    }
  }

  claim if result is none { @entries.is_empty() }

  entry = try @entries.pop((a, b) => is_before(a, b))
  @now = entry.at
  take entry.event
}

fn is_before<T>(a: Entry<T>, b: Entry<T>) -> Bool {
  (a.at, a.rank, a.serial) < (b.at, b.rank, b.serial)
}

test "events come out by time, then by rank, and then as they went in" (events: List<(u8, Bool)>) {
  var agenda = Agenda<Int>.new(), expected = List<(Int, Bool, Int)>()
  for index, (at, is_late) in events {
    agenda.add(at, (if is_late { 1 } else { 0 }, 0), index)
    expected.push((at, is_late, index))
  }

  for (at, _, index) in expected.sorted() { expect agenda.advance() == index and agenda.now == at }
  expect agenda.advance() is none
}

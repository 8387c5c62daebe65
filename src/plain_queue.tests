// A plain model of a service's workers and queue, written from the rules. It keeps two lists, and
// searches them.
import ./spans { Outcome }
import ./ties { Instant }
import ./workers { Capacity }

// A call that arrived in time. Its answer only counts if it has a worker, and its expiry only if
// it's still waiting.
pub data Stay { arrived: Instant, answered: Instant, expires: Instant? }

// When a call got its worker, expired or was rejected.
pub data Turn { at: Int, outcome: Outcome }

// There's a turn for each stay, which is none if the call was left waiting.
pub data Replay { turns: List<Turn?>, peak: Int = 0 }

type Happening = arrival | answer | expiry

pub fn replay(capacity: Capacity, stays: [Stay]) -> Replay {
  var events = List<(Instant, Happening, Int)>()
  for id, stay in stays {
    events.push((stay.arrived, :arrival, id))
    events.push((stay.answered, :answer, id))
    if stay.expires is some(instant) { events.push((instant, :expiry, id)) }
  }

  events.sort_by(event => event.0)
  var found = Replay { turns: List.filled(stays.size, none) }
  var working = List<Int>(), queue = List<Int>()
  for index, (Instant { at, .. }, happening, id) in events {
    match happening {
      :arrival if working.size < capacity.workers => {
        working.push(id)
        found.turns[id] = Turn { at, outcome: :ok }
      }
      :arrival if capacity.queue == queue.size => found.turns[id] = Turn { at, outcome: :rejected }
      :arrival => queue.push(id)
      :expiry => if queue.find(id) is some(place) {
        queue.remove(place)
        found.turns[id] = Turn { at, outcome: :timed_out }
      }
      :answer => if working.find(id) is some(worker) {
        working.remove(worker)
        able = queue.filter(other => stays[other].expires?.at != at)
        if (if capacity.is_newest_first { able.last() } else { able.first() }) is some(next) {
          queue.retain(other => other != next)
          working.push(next)
          found.turns[next] = Turn { at, outcome: :ok }
        }
      }
    }

    is_instant_over = events.get(index + 1).map(event => event.0.at) != at
    if is_instant_over { found.peak = max(found.peak, queue.size) }
  }

  found
}

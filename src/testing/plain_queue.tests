// A plain model of a service's workers and queue, written from the rules. It keeps two lists, and
// searches them.
import ../plan { Scaling }
import ../spans { Outcome }
import ./ties { Instant }
import ../workers { Capacity }

// A call that arrived in time. Its answer only counts if it has a worker, and its expiry only if
// it's still waiting.
pub data Stay { arrived: Instant, finds_outage: Bool, answered: Instant, expires: Instant? }

// When a call got its worker, expired or was turned away.
pub data Turn { at: Int, outcome: Outcome }

// There's a turn for each stay, which is none if the call was left waiting.
pub data Replay { turns: List<Turn?>, peak: Int = 0 }

type Happening = scaling | arrival | answer | expiry

// `scalings` are those of this service.
pub fn replay(capacity: Capacity, scalings: [Scaling], stays: [Stay]) -> Replay {
  var events = List<(Instant, Happening, Int)>()
  for id, scaling in scalings {
    events.push((Instant { at: scaling.at, order: -1 }, :scaling, id))
  }

  for id, stay in stays {
    events.push((stay.arrived, :arrival, id))
    events.push((stay.answered, :answer, id))
    if stay.expires is some(instant) { events.push((instant, :expiry, id)) }
  }

  events.sort_by(event => event.0)
  var found = Replay { turns: List.filled(stays.size, none) }
  var workers = capacity.workers, working = List<Int>(), queue = List<Int>()
  for index, (Instant { at, .. }, happening, id) in events {
    match happening {
      :scaling => workers = scalings[id].workers
      :arrival if working.size < workers => {
        working.push(id)
        found.turns[id] = Turn { at, outcome: :ok }
      }
      :arrival if stays[id].finds_outage => found.turns[id] = Turn { at, outcome: :down }
      :arrival if capacity.queue == queue.size => found.turns[id] = Turn { at, outcome: :rejected }
      :arrival => queue.push(id)
      :expiry => if queue.find(id) is some(place) {
        queue.remove(place)
        found.turns[id] = Turn { at, outcome: :timed_out }
      }
      :answer => working.retain(other => other != id)
    }

    // Each free worker goes to a waiting call, whether it's new or was freed.
    while working.size < workers {
      able = queue.filter(other => stays[other].expires?.at != at)
      next = (if capacity.is_newest_first { able.last() } else { able.first() }) else break
      queue.retain(other => other != next)
      working.push(next)
      found.turns[next] = Turn { at, outcome: :ok }
    }

    is_instant_over = events.get(index + 1).map(event => event.0.at) != at
    if is_instant_over { found.peak = max(found.peak, queue.size) }
  }

  found
}

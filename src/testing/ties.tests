// The model has no events, so it asks a run which of two concurrent calls went first at the same
// instant. It takes no time and no outcome from here. That order has tests of its own.
import ../spans { Span }

// A time, and a place among all that happened then.
pub data Instant { at: Int, order: Int = 0 }
pub Instant is Ordered

pub fn end_of(span: Span) -> Instant { Instant { at: span.end().at, order: span.end().order } }

// These go by the names that the model gives to attempts.
pub data Ties {
  starts: Map<Text, Int> = Map(),       // when its caller set out to make it
  endings: Map<Text, Int> = Map(),      // when its caller stopped waiting
  asks: Map<(Text, Int), Int> = Map(),  // when it asked the breaker in one of its layers
  arrivals: Map<Text, Int> = Map(),     // when it asked for a worker
  expiries: Map<Text, Int> = Map(),
  handed: Set<Text> = Set(),        // those that got a worker, but not as soon as they asked
  answers: Map<Text, Int> = Map(),  // when its callee answered
}

pub fn request_name(index: Int) -> Text { "request {index + 1}" }

pub fn call_name(caller: Str, call: Int) -> Text { "{caller} > call {call}" }

pub fn extra_name(first: Str, layer: Int, number: Int) -> Text {
  "{first}, layer {layer} #{number}"
}

pub fn Ties.new(spans: [Span]) -> Ties {
  (name_of, opened) = (names(spans), openings(spans))
  var ties = Ties {}
  for id, span in spans {
    // A span shares its name with those that it's wrapped in, so the innermost is kept.
    if span.task is :attempt(_) | :policy(_) { ties.endings[name_of[id]] = span.end().order }

    if span.task is :attempt(_) | :policy(_) {
      _ = ties.starts.get_or_insert(name_of[id], opened[id].order)
    }

    if span.task is :serve(_) { ties.answers[name_of[id]] = span.end().order }
    if span.task is :wait(_) {
      ties.arrivals[name_of[id]] = opened[id].order
      if span.end().outcome is :timed_out { ties.expiries[name_of[id]] = span.end().order }
      if span.end().outcome is :ok and span.end().order > opened[id].order + 1 {
        ties.handed.add(name_of[id])
      }
    }

    // A breaker that's asked ends the call at once, or else opens what it wraps.
    if span.task is :policy(site) { ties.asks[(name_of[id], site.layer)] = span.end().order }
    if span.parent is some(parent) and spans[parent].task is :policy(site) {
      ties.asks[(name_of[parent], site.layer)] = opened[id].order
    }
  }

  ties
}

// Spans open in the order of their ids, and take the places that their endings leave free.
pub fn openings(spans: [Span]) -> List<Instant> {
  endings = Set.of(spans.map(span => span.end().order))
  var all = List<Instant>()
  for order in 0..2 * spans.size {
    if not endings.has(order) { all.push(Instant { at: spans[all.size].started_at, order }) }
  }

  all
}

pub fn names(spans: [Span]) -> List<Text> {
  var all = List<Text>(), child_counts = Map<Size?, Int>()
  for span in spans {
    number = child_counts.get(span.parent) else 0
    child_counts[span.parent] = number + 1
    parent = span.parent else {
      all.push(request_name(number))
      continue
    }

    all.push(match (spans[parent].task, span.task) {
      (:policy(site), _) if number > 0 => extra_name(all[parent], site.layer, number)
      (:policy(_), _) => all[parent]
      (_, :policy(site)) => call_name(all[parent], site.call)
      (_, :attempt(call)) => call_name(all[parent], call)
      else => all[parent]
    })
  }

  all
}

// What a scenario's faults do to each service over time. A script may have a line for each second
// of a day, so they're added up once, and each call finds its own period by a binary search.
import ./millis { Millis }
import ./plan { Fault }

// All the faults that are in force, from that time until the next period. The delay may be more
// than Millis can hold, which is only an error if a call meets it.
type Period { from: Millis = 0, delay: i128 = 0, outages: Int = 0 }

// A fault begins, with a `sign` of 1, or ends, with -1.
type Edge { at: Millis, sign: Int, fault: Fault }

// Each service's periods are in order. Of several that begin at one time, the last one holds.
pub type Timeline { periods: Map<Size, List<Period>> }

pub fn Timeline.new(faults: [Fault]) -> Timeline {
  var edges = List<Edge>()
  for fault in faults {
    edges.push(Edge { at: fault.from, sign: 1, fault })
    if fault.until is some(at) { edges.push(Edge { at, sign: -1, fault }) }
  }

  edges.sort_by_int(edge => edge.at)

  var timeline = Timeline { periods: Map() }
  for edge in edges {
    edit periods = timeline.periods.get_or_insert(edge.fault.service, [])
    periods.push((periods.last() else Period {}).after(edge))
  }

  timeline
}

// Delays that overlap add up.
pub fn Timeline.delay(self, service: Size, began_at: Millis) -> Millis {
  Millis.of(@period(service, began_at).delay) else fail millis.Overflow {}
}

pub fn Timeline.is_down(self, service: Size, at: Millis) -> Bool {
  @period(service, at).outages > 0
}

fn Timeline.period(self, service: Size, at: Millis) -> Period {
  periods = @periods.get(service) else return Period {}
  begun = periods.partition_point(period => period.from <= at)
  if begun == 0 { Period {} } else { periods[begun - 1] }
}

fn Period.after(self, edge: Edge) -> Period {
  match edge.fault.effect {
    :slow(delay) => Period { ..self, from: edge.at, delay: @delay + edge.sign * delay }
    :down => Period { ..self, from: edge.at, outages: @outages + edge.sign }
  }
}

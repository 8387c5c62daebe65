// Why every span gets an outcome: until it has one, it's waiting for an event, for a child or
// for a worker.
part of simulation

spec fn Event.span(self) -> Size? {
  match self {
    :start(id) | :got_worker(id) | :work_done(id) | :cutoff(id) => id
    :instant_retry(id, _, _) | :retry_due(id, _) | :backup_due(id, _) => id
    :arrival(_, _) | :scaling(_) => none
  }
}

// Backups don't count, since a span mustn't depend on having one.
spec fn has_event(events: Agenda<Event>, id: Size) -> Bool {
  any at: Millis {
    any event: Event {
      events.has(at, event) and event.span() == id and event is not :backup_due(_, _)
    }
  }
}

spec fn open_children(record: Spans, id: Int) -> Int {
  record.all.count(span => span.parent == id and span.ending is none)
}

// Each open span knows how many of its children are open, and has something to wait for. That
// needn't be so of the one that's now being handled. Time limits are being kept too.
spec fn Simulation.is_on_track(self, apart_from: Size?) -> Bool {
  @is_on_time(apart_from) and @progress.size == @spans.all.size and every id in 0..@spans.all.size {
    if @spans.all[id].ending is none {
      @progress[id].children - @progress[id].heard == open_children(@spans, id)
        and (apart_from == id
          or open_children(@spans, id) > 0
          or has_event(@agenda, id)
          or @spans.all[id].task is :wait(_))
    }
  }
}

// A child comes after its parent, so with no events left, the last open span would have nothing to
// wait for.
proof fn all_have_ended(simulation: Simulation, from: Size) {
  require simulation.is_on_track(apart_from: none),
    every at: Millis {
      every event: Event { not simulation.agenda.has(at, event) }
    },
    not simulation.spans.all.any(span => span.task is :wait(_) and span.ending is none)

  claim every id in from..simulation.spans.all.size { simulation.spans.all[id].ending is not none }
  decreases simulation.spans.all.size - from

  if from < simulation.spans.all.size { all_have_ended(simulation, from + 1) }
}

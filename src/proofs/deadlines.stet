// Why cutoffs are kept: nothing is scheduled to begin too late, and the clock can't pass a timer.
part of simulation

spec fn is_well_timed(record: Spans, at: Millis, event: Event) -> Bool {
  id = event.span() else return true
  span = record.all.get(id) else return false
  match event {
    :start(_) => span.task is :serve(_) or span.budget.allows_start(at)
    :instant_retry(_, _, _) | :retry_due(_, _) | :backup_due(_, _) =>
      span.task is not :attempt(_) | :wait(_) and span.budget.allows_start(at)
    else => true
  }
}

spec fn Simulation.needs_timer(self, id: Size) -> Bool {
  @spans.all.get(id) is some(span) and span.task is :attempt(_) | :wait(_)
}

spec fn Simulation.may_begin_in(self, id: Size) -> Bool {
  id < @spans.all.size and not @needs_timer(id) and @spans.all[id].budget.allows_start(@agenda.now)
}

// Also true of a span that has no cutoff.
spec fn Simulation.has_timer(self, id: Size) -> Bool {
  span = @spans.all.get(id) else return true
  cutoff = span.budget.cutoff else return true
  @agenda.has(cutoff, :cutoff(id))
}

spec fn are_well_timed(record: Spans, events: Agenda<Event>) -> Bool {
  every at: Millis {
    every event: Event {
      if events.has(at, event) { is_well_timed(record, at, event) }
    }
  }
}

// A waiting caller or a queued call has set its timer, unless it has yet to start or is now being
// handled.
spec fn Simulation.has_all_timers(self, apart_from: Size?) -> Bool {
  every id, span in @spans.all {
    if span.task is :attempt(_) | :wait(_)
        and span.ending is none
        and span.budget.cutoff is some(cutoff) {
      @agenda.now <= cutoff
        and (apart_from == id or @has_timer(id) or any at: Millis { @agenda.has(at, :start(id)) })
    }
  }
}

spec fn Simulation.is_on_time(self, apart_from: Size?) -> Bool {
  keeps_time_limits(@plan, @spans.all)
    and are_well_timed(@spans, @agenda)
    and @has_all_timers(apart_from)
}

// What it means for the record of a run to keep to its file's timeouts, and to their deadlines.
import ./budget { is_no_later }
import ./plan { Plan }
import ./spans { Span }

pub spec fn keeps_time_limits(plan: Plan, spans: [Span]) -> Bool {
  every span in spans {
    applies_timeout(plan, span)
      and applies_deadline(plan, span)
      and inherits_cutoff(spans, span)
      and keeps_to_cutoff(span)
  }
}

spec fn applies_timeout(plan: Plan, span: Span) -> Bool {
  :policy(site) = span.task else return true
  call = plan.calls.get(site.call) else return false
  layer = call.layers.get(site.layer) else return false
  :timeout(limit) = layer.policy else return true
  (some(cutoff), some(deadline)) = (span.budget.cutoff, span.budget.deadline) else return false
  max(cutoff, deadline) <= span.started_at + limit
}

spec fn applies_deadline(plan: Plan, span: Span) -> Bool {
  :serve(id) = span.task else return true
  service = plan.services.get(id) else return false
  not service.heeds_deadline or span.budget.cutoff == span.budget.deadline
}

// A cutoff holds for all that lies below it in the same service.
spec fn inherits_cutoff(spans: [Span], span: Span) -> Bool {
  id = span.parent else return true
  parent = spans.get(id) else return false
  span.task is :serve(_) or is_no_later(span.budget.cutoff, parent.budget.cutoff)
}

// Nothing begins once its cutoff has come, though a call may arrive then. No caller waits past it,
// and no call stays in a queue past it.
spec fn keeps_to_cutoff(span: Span) -> Bool {
  cutoff = span.budget.cutoff else return true
  match span.task {
    :serve(_) => true
    :attempt(_) | :wait(_) if span.ending is some(ending) =>
      span.started_at < cutoff and ending.at <= cutoff
    else => span.started_at < cutoff
  }
}

// Whole runs of random files, against the model and against the rules in NOTES.md.
import ./model { Model, no_limit }
import ./parser
import ./random_plans

// The service, when it was called, when it stopped, its deadline, its work, its late work, and
// the call and the layer to blame.
type Row = List<Int>

test "a run matches the model" (seed: u32) {
  plan = parser.parse(random_plans.write(seed, has_breakers: false))
  audit = Audit(simulation.run(plan, plan.scenarios[0]))
  answers = Model { plan, scenario: plan.scenarios[0] }.requests()
  expect audit.requests.map(one => (Int(one.ending.at), one.ending.outcome is :ok)).sorted()
    == answers.map(one => (one.at, one.is_ok)).sorted()

  var actual = List<(Row, Bool)>(), expected = List<(Row, Bool)>()
  for attempt in audit.attempts {
    serving = attempt.serving else panic("a call was blocked")
    actual.push(
      (
        [
          plan.calls[attempt.call].callee,
          attempt.sent_at,
          serving.ended_at,
          attempt.deadline else no_limit,
          serving.work,
          serving.late_work,
          attempt.blame?.call else no_limit,
          attempt.blame?.layer else no_limit,
        ],
        serving.is_useful,
      )
    )
  }

  for visit in answers.flat_map(one => one.visits) {
    (call, layer) = visit.blame else (no_limit, no_limit)
    work = visit.work.sum(((from, until)) => until - from)
    late = visit.work.sum(((from, until)) => max(until - max(from, visit.abandoned_at), 0))
    row: Row = [visit.service, visit.from, visit.until, visit.deadline, work, late, call, layer]
    expected.push((row, visit.is_useful))
  }

  expect actual.sorted() == expected.sorted()
}

test "every call keeps within its time, whatever the policies" (seed: u32) {
  plan = parser.parse(random_plans.write(seed, has_breakers: true))
  audit = Audit(simulation.run(plan, plan.scenarios[0]))
  for caller in audit.attempts {
    heeds_deadline = plan.services[plan.calls[caller.call].callee].heeds_deadline
    for id in caller.children {
      attempt = audit.attempts[id]
      deadline = attempt.deadline else no_limit
      expect deadline <= (caller.deadline else no_limit)
      expect caller.sent_at <= attempt.sent_at <= attempt.ending.at
      if heeds_deadline {
        expect attempt.sent_at < deadline and attempt.ending.at <= deadline
      }
    }
  }
}

test "while a breaker is open, nothing gets through it but its trials" (seed: u32) {
  plan = parser.parse(random_plans.write(seed, has_breakers: true))
  run = simulation.run(plan, plan.scenarios[0])
  for id, breaker in plan.breakers {
    passed_at = run.spans.all.filter_map(span => {
      :policy(site) = run.spans.all[try span.parent].task else return none
      if plan.layer(site).policy == :breaker(id) { span.started_at } else { none }
    })

    changes = run.changes.filter(change => change.breaker == id)
    for index, opening in changes {
      if opening.change is :closed { continue }
      until = changes.get(index + 1)?.at else no_limit
      trials = passed_at.filter(at => opening.at < at < until)
      expect trials.size <= breaker.limits.trials
      expect trials.all(at => at >= opening.at + breaker.limits.cooldown)
    }
  }
}

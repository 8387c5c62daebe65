// Whole runs of random files, against the model and against the rules in NOTES.md.
import ./model { Model, no_limit }
import ./parser
import ./random_plans

// The service, when it was called, when it stopped, its deadline, its work, its late work, and
// the call and the layer to blame.
type Row = List<Int>

fn compare_with_model(seed: u32) {
  plan = parser.parse(random_plans.write(seed, has_breakers: false))
  audit = Audit(simulation.run(plan, plan.scenarios[0]))
  answers = Model { plan, scenario: plan.scenarios[0] }.requests()
  expect audit.requests.map(one => (Int(one.ending.at), one.ending.outcome is :ok)).sorted()
    == answers.map(one => (one.at, one.is_ok)).sorted()

  var expected = List<Row>(), could_be_useful = Set<Row>()
  for visit in answers.flat_map(one => one.visits) {
    (call, layer) = visit.blame else (no_limit, no_limit)
    work = visit.work.sum(((from, until)) => until - from)
    late = visit.work.sum(((from, until)) => max(until - max(from, visit.abandoned_at), 0))
    row: Row = [visit.service, visit.from, visit.until, visit.deadline, work, late, call, layer]
    if visit.could_be_useful { could_be_useful.add(row) }
    expected.push(row)
  }

  var actual = List<Row>()
  for attempt in audit.attempts {
    serving = attempt.serving else panic("a call was blocked")
    row: Row = [
      plan.calls[attempt.call].callee,
      attempt.sent_at,
      serving.ended_at,
      attempt.deadline else no_limit,
      serving.work,
      serving.late_work,
      attempt.blame?.call else no_limit,
      attempt.blame?.layer else no_limit,
    ]
    if serving.is_useful { expect could_be_useful.has(row) }
    actual.push(row)
  }

  expect actual.sorted() == expected.sorted()
  audit.expect_one_answer_each()
}

fn Attempt.is_useful(self) -> Bool { @serving?.is_useful else false }

// A request that succeeds uses exactly one answer for each of its calls, and so on down.
fn Audit.expect_one_answer_each(self) {
  callers = @requests.map(request => (request.ending.outcome is :ok, request.children))
    + @attempts.map(attempt => (attempt.is_useful(), attempt.children))
  for (is_useful, children) in callers {
    attempts = children.map(id => @attempts[id])
    for call in Set.of(attempts.map(one => one.call)) {
      used = attempts.count(one => one.call == call and one.is_useful())
      expect used == (if is_useful { 1 } else { 0 })
      expect attempts.count(
        one => one.call == call and one.ending.outcome is :ok and not one.is_ignored
      ) <= 1
    }
  }
}

test "a run matches the model" (seed: u32) { compare_with_model(seed) }

test "a run in which backups tie matches the model" { compare_with_model(1736) }

test "each call has one answer and keeps to its time, whatever the policies" (seed: u32) {
  plan = parser.parse(random_plans.write(seed, has_breakers: true))
  audit = Audit(simulation.run(plan, plan.scenarios[0]))
  audit.expect_one_answer_each()
  for caller in audit.attempts {
    heeds_deadline = plan.services[plan.calls[caller.call].callee].heeds_deadline
    for id in caller.children {
      attempt = audit.attempts[id]
      deadline = attempt.deadline else no_limit
      expect deadline <= (caller.deadline else no_limit)
      expect caller.sent_at <= attempt.sent_at <= attempt.ending.at
      if heeds_deadline {
        expect attempt.sent_at < deadline and attempt.ending.at <= deadline
      }
    }
  }
}

test "while a breaker is open, nothing gets through it but its trials" (seed: u32) {
  plan = parser.parse(random_plans.write(seed, has_breakers: true))
  run = simulation.run(plan, plan.scenarios[0])
  for id, breaker in plan.breakers {
    passed_at = run.spans.all.filter_map(span => {
      :policy(site) = run.spans.all[try span.parent].task else return none
      if plan.layer(site).policy == :breaker(id) { span.started_at } else { none }
    })

    changes = run.changes.filter(change => change.breaker == id)
    for index, opening in changes {
      if opening.change is :closed { continue }
      until = changes.get(index + 1)?.at else no_limit
      trials = passed_at.filter(at => opening.at < at < until)
      expect trials.size <= breaker.limits.trials
      expect trials.all(at => at >= opening.at + breaker.limits.cooldown)
    }
  }
}

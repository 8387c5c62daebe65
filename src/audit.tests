// Compares all that the audit says of each attempt with the plain model.
import ./testing/model { Model, Prediction, Visit, no_limit }
import ./plan { Plan }
import ./testing/random_plans
import ./testing/runs { play }
import ./rules/outcomes
import ./spans { Outcome }
import ./testing/ties { Instant }

// All that the report knows of one attempt.
data Row {
  sent_at: Int,
  deadline: Int,
  ended_at: Int,
  outcome: Outcome,
  is_ignored: Bool,
  blame: Site?,
  trial_layers: List<Size>,
  callee: Callee?,
}

data Callee {
  stopped_at: Int,
  time_queued: Int,
  work: Int,
  late_work: Int,
  is_useful: Bool,
  overrun: Int,
  abandoned: (Int, Size?)?,  // when, and by whom, if it hadn't stopped by then
}

fn expected_row(visit: Visit) -> Row {
  Row {
    sent_at: visit.from,
    deadline: visit.deadline,
    ended_at: visit.ended.at,
    outcome: visit.outcome,
    is_ignored: visit.is_ignored,
    blame: visit.blame,
    trial_layers: visit.trial_layers,
    callee: if visit.was_sent() { expected_callee(visit) } else { none },
  }
}

fn expected_callee(visit: Visit) -> Callee {
  Callee {
    stopped_at: visit.until,
    time_queued: visit.time_queued(),
    work: visit.total_work(),
    late_work: visit.late_work(),
    is_useful: visit.is_useful,
    overrun: visit.overrun(),
    abandoned: if visit.kept_running() { (visit.abandoned.at, visit.abandoned_by) } else { none },
  }
}

fn actual_row(plan: Plan, attempt: Attempt) -> Row {
  Row {
    sent_at: attempt.sent_at,
    deadline: attempt.deadline else no_limit,
    ended_at: attempt.ending.at,
    outcome: attempt.ending.outcome,
    is_ignored: attempt.is_ignored,
    blame: attempt.blame,
    trial_layers: attempt.marks.filter(mark => mark.role is :trial).map(mark => mark.site.layer),
    callee: actual_callee(plan, attempt),
  }
}

fn actual_callee(plan: Plan, attempt: Attempt) -> Callee? {
  serving = try attempt.serving
  Callee {
    stopped_at: serving.ended_at,
    time_queued: attempt.time_queued(),
    work: serving.work,
    late_work: serving.late_work,
    is_useful: serving.is_useful,
    overrun: attempt.overrun(),
    abandoned: if serving.abandoned is some(by) and by.at < serving.ended_at {
      (Int(by.at), plan.calls[by.call].caller)
    } else {
      none
    },
  }
}

// Names each attempt by its place in the call tree, and by its marks.
fn Audit.names(self) -> List<Text> {
  var names = List.filled(@attempts.size, Text(""))
  for index, request in @requests {
    for id in request.children { names[id] = @attempts[id].name(ties.request_name(index)) }
  }

  for caller, attempt in @attempts {
    for id in attempt.children { names[id] = @attempts[id].name(names[caller]) }
  }

  names
}

fn Attempt.name(self, caller: Str) -> Text {
  var name = ties.call_name(caller, @call)
  for mark in @marks {
    if mark.role is :extra(number) { name = ties.extra_name(name, mark.site.layer, number) }
  }

  name
}

pub fn compare_with_model(text: Str) {
  played = play(text)
  plan = played.plan
  audit = played.audit()
  model = Model(played)
  Prediction { requests, visits } = model.predict()
  expect audit.requests.map(one => (Int(one.sent_at), Int(one.ending.at), one.ending.outcome))
    == requests

  names = audit.names()
  expect names.sorted() == visits.map(visit => visit.name).sorted()

  expected = Map.of(visits, visit => (visit.name, expected_row(visit)))
  for id, attempt in audit.attempts { expect actual_row(plan, attempt) == expected[names[id]] }

  for breaker in 0..plan.breakers.size {
    changes = played.run.changes.filter(one => one.breaker == breaker)
    expect changes.map(one => (Int(one.at), one.change))
      == model.checked_history(breaker, visits).changes
        .map(((instant, change)) => (instant.at, change))
  }

  for service in 0..plan.services.size { _ = model.checked_queue(service, visits) }

  outcomes.expect_one_answer_each(audit)
}

test "a run matches the model" (seed: u32) {
  for text in random_plans.write_all(seed) { compare_with_model(text) }
}

test "a run in which backups tie matches the model" {
  compare_with_model("""
    service s0 \{
      work 10ms
      call s2 | backup 2 after 5ms | retry 1 backoff 5ms | retry 1 backoff 10ms
    }
    service s2 \{ call s3 | timeout 5ms | timeout 10ms | retry 1 backoff 5ms }
    service s3 \{ work 0ms }
    scenario tied \{
      request s0 times 3 every 10ms
      slow s2 by 10ms from 15ms until 50ms
      slow s3 by 25ms from 20ms until 50ms
    }
    """)
}

// Returns whether a backup was sent at the instant that the last of the copies before it ended.
// An answer wins such a tie, unless it has to wait for a worker.
fn has_backup_that_won_a_tie(text: Str) -> Bool {
  played = play(text)
  for parent, copies in played.spans().group_by(span => span.parent) {
    :policy(site) = played.spans()[parent else continue].task else continue
    if played.plan.layer(site).policy is not :backup(_) { continue }
    for sent in 1..copies.size {
      if copies[..sent].all(earlier => earlier.end().at <= copies[sent].started_at) { return true }
    }
  }

  false
}

test "a run in which an answer waits for a later timeout to free its worker matches the model" {
  // The tie is rare. If a change to the random files loses it, keep the old file here as text.
  files = random_plans.write_all(823252713)
  expect files.any(has_backup_that_won_a_tie)
  for text in files { compare_with_model(text) }
  compare_with_model("""
    service db ignores deadlines workers 1 \{ call slow | timeout 10ms }
    service slow \{ work 1s }
    service web \{ work 1ms  call db | {each("timeout 9ms", "backup 1 after 9ms")} }
    scenario tied \{ {each("request web  request db", "request db  request web")}  down db from 10ms }
    """)
}

// Whole reports.
import random
import ./parser
import ./plan { Layer, Scaling, Site }
import ./policies { Backup, Policy, Retry }
import ./testing/random_plans
import ./testing/runs { Played, report_on, report_on_plan }

test "new workers go at once to the calls that are waiting" {
  text = """
    service db workers 1 \{ work 100ms }

    scenario more_hands \{
      request db times 5 every 10ms
      scale db to 3 at 50ms
    }
    """
  expect report_on(text) == """
    == more_hands ==

    CALL       SENT  ENDED  DEADLINE  OUTCOME  NOTES
    request 1   0ms  100ms            ok
    └─ db       0ms  100ms         -  ok
    request 2  10ms  150ms            ok
    └─ db      10ms  150ms         -  ok       queued 40ms
    request 3  20ms  150ms            ok
    └─ db      20ms  150ms         -  ok       queued 30ms
    request 4  30ms  200ms            ok
    └─ db      30ms  200ms         -  ok       queued 70ms
    request 5  40ms  250ms            ok
    └─ db      40ms  250ms         -  ok       queued 110ms

    SERVICE  CALLS  KEPT RUNNING   WORK  WASTED  TOO LATE
    db           5             0  500ms     0ms       0ms

    SERVICE  WORKERS  PEAK QUEUE  LONGEST WAIT  EXPIRED  REJECTED  CLEARED AT
    db        1 to 3           4         110ms        0         0       150ms

    5 requests (5 ok) became 5 calls, 0 of them extra.
    Of 500ms of work, 0ms was wasted.
    """
}

test "a new worker goes to the newest call, unless that's expiring" {
  text = """
    service db workers 1 newest first \{ work 100ms }

    scenario last_one_expires \{
      request db times 3 every 10ms
      request db at 30ms | timeout 20ms
      scale db to 2 at 50ms
    }
    """
  expect report_on(text) == """
    == last_one_expires ==

    CALL       SENT  ENDED  DEADLINE  OUTCOME    NOTES
    request 1   0ms  100ms            ok
    └─ db       0ms  100ms         -  ok
    request 2  10ms  200ms            ok
    └─ db      10ms  200ms         -  ok         queued 90ms
    request 3  20ms  150ms            ok
    └─ db      20ms  150ms         -  ok         queued 30ms
    request 4  30ms   50ms            timed out
    └─ db      30ms   50ms      50ms  timed out  queued 20ms

    SERVICE  CALLS  KEPT RUNNING   WORK  WASTED  TOO LATE
    db           4             0  300ms     0ms       0ms

    SERVICE  WORKERS  PEAK QUEUE  LONGEST WAIT  EXPIRED  REJECTED  CLEARED AT
    db        1 to 2           3          90ms        1         0       100ms

    4 requests (3 ok, 1 timed out) became 4 calls, 0 of them extra.
    Of 300ms of work, 0ms was wasted.
    """
}

test "scaling at 0ms replaces the declared number, for that scenario alone" {
  text = """
    service db workers 1 \{ work 10ms }

    scenario larger \{
      scale db to 3
      request db times 3 every 0ms
    }

    scenario as_declared \{
      request db times 3 every 0ms
    }
    """
  expect report_on(text) == """
    == larger ==

    CALL       SENT  ENDED  DEADLINE  OUTCOME  NOTES
    request 1   0ms   10ms            ok
    └─ db       0ms   10ms         -  ok
    request 2   0ms   10ms            ok
    └─ db       0ms   10ms         -  ok
    request 3   0ms   10ms            ok
    └─ db       0ms   10ms         -  ok

    SERVICE  CALLS  KEPT RUNNING  WORK  WASTED  TOO LATE
    db           3             0  30ms     0ms       0ms

    SERVICE  WORKERS  PEAK QUEUE  LONGEST WAIT  EXPIRED  REJECTED  CLEARED AT
    db             3           0           0ms        0         0           -

    3 requests (3 ok) became 3 calls, 0 of them extra.
    Of 30ms of work, 0ms was wasted.

    == as_declared ==

    CALL       SENT  ENDED  DEADLINE  OUTCOME  NOTES
    request 1   0ms   10ms            ok
    └─ db       0ms   10ms         -  ok
    request 2   0ms   20ms            ok
    └─ db       0ms   20ms         -  ok       queued 10ms
    request 3   0ms   30ms            ok
    └─ db       0ms   30ms         -  ok       queued 20ms

    SERVICE  CALLS  KEPT RUNNING  WORK  WASTED  TOO LATE
    db           3             0  30ms     0ms       0ms

    SERVICE  WORKERS  PEAK QUEUE  LONGEST WAIT  EXPIRED  REJECTED  CLEARED AT
    db             1           2          20ms        0         0        20ms

    3 requests (3 ok) became 3 calls, 0 of them extra.
    Of 30ms of work, 0ms was wasted.
    """
}

test "scale lines go by their times, whatever their order" {
  text = """
    service db workers 2 \{ work 10ms }

    scenario night_and_day \{
      scale db to 3 at 200ms
      scale db to 1 at 50ms
      request db times 2 every 0ms
      request db at 100ms times 2 every 0ms
      request db at 300ms times 3 every 0ms
    }
    """
  expect report_on(text) == """
    == night_and_day ==

    CALL        SENT  ENDED  DEADLINE  OUTCOME  NOTES
    request 1    0ms   10ms            ok
    └─ db        0ms   10ms         -  ok
    request 2    0ms   10ms            ok
    └─ db        0ms   10ms         -  ok
    request 3  100ms  110ms            ok
    └─ db      100ms  110ms         -  ok
    request 4  100ms  120ms            ok
    └─ db      100ms  120ms         -  ok       queued 10ms
    request 5  300ms  310ms            ok
    └─ db      300ms  310ms         -  ok
    request 6  300ms  310ms            ok
    └─ db      300ms  310ms         -  ok
    request 7  300ms  310ms            ok
    └─ db      300ms  310ms         -  ok

    SERVICE  CALLS  KEPT RUNNING  WORK  WASTED  TOO LATE
    db           7             0  70ms     0ms       0ms

    SERVICE  WORKERS  PEAK QUEUE  LONGEST WAIT  EXPIRED  REJECTED  CLEARED AT
    db        1 to 3           1          10ms        0         0       110ms

    7 requests (7 ok) became 7 calls, 0 of them extra.
    Of 70ms of work, 0ms was wasted.
    """
}

test "a call can take a worker that's added as it arrives, and a late scaling is no work" {
  text = """
    service scale workers 1 queue 0 \{ work 100ms }

    scenario just_in_time \{
      request scale times 3 every 20ms | timeout 60ms
      scale scale to 2 at 40ms
      scale scale to 1000 at 1h
    }
    """
  expect report_on(text) == """
    == just_in_time ==

    CALL       SENT  ENDED  DEADLINE  OUTCOME    NOTES
    request 1   0ms   60ms            timed out
    └─ scale    0ms   60ms      60ms  timed out  ran 40ms after the client gave up
    request 2  20ms   20ms            rejected
    └─ scale   20ms   20ms      80ms  rejected
    request 3  40ms  100ms            timed out
    └─ scale   40ms  100ms     100ms  timed out  ran 40ms after the client gave up

    SERVICE  CALLS  KEPT RUNNING   WORK  WASTED  TOO LATE
    scale        3             2  200ms   200ms      80ms

    SERVICE     WORKERS  PEAK QUEUE  LONGEST WAIT  EXPIRED  REJECTED  CLEARED AT
    scale    1 to 1,000           0           0ms        0         1           -

    3 requests (2 timed out, 1 rejected) became 3 calls, 0 of them extra.
    Of 200ms of work, 200ms was wasted.
    2 calls kept running after a caller gave up, for 80ms of that work. All was quiet at 140ms.
    """
}

test "all is quiet once the last attempt has ended, even a blocked one, and the last service" {
  text = """
    breaker b \{ failures 1  cooldown 1h  trials 1 }
    service db \{ work 100ms }
    scenario still_retrying \{
      request db | timeout 10ms | breaker b | retry 3 backoff 1s
    }
    scenario service_ends_last \{
      request db | timeout 10ms | breaker b | retry 3 backoff 10ms
    }
    """
  expect report_on(text) == """
    == still_retrying ==

    CALL          SENT    ENDED  DEADLINE  OUTCOME    NOTES
    request 1      0ms  3,010ms            blocked
    ├─ db          0ms     10ms      10ms  timed out  ran 90ms after the client gave up
    ├─ db      1,010ms  1,010ms         -  blocked    retry 1/3 (line 4); breaker b is open
    ├─ db      2,010ms  2,010ms         -  blocked    retry 2/3 (line 4); breaker b is open
    └─ db      3,010ms  3,010ms         -  blocked    retry 3/3 (line 4); breaker b is open

    BREAKER    AT  CHANGE
    b        10ms  opened after 1 failure

    SERVICE  CALLS  KEPT RUNNING   WORK  WASTED  TOO LATE
    db           1             1  100ms   100ms      90ms

    1 request (1 blocked) became 1 call, 0 of them extra. Breakers blocked 3 more.
    Of 100ms of work, 100ms was wasted.
    1 call kept running after a caller gave up, for 90ms of that work. All was quiet at 3,010ms.

    == service_ends_last ==

    CALL       SENT  ENDED  DEADLINE  OUTCOME    NOTES
    request 1   0ms   40ms            blocked
    ├─ db       0ms   10ms      10ms  timed out  ran 90ms after the client gave up
    ├─ db      20ms   20ms         -  blocked    retry 1/3 (line 7); breaker b is open
    ├─ db      30ms   30ms         -  blocked    retry 2/3 (line 7); breaker b is open
    └─ db      40ms   40ms         -  blocked    retry 3/3 (line 7); breaker b is open

    BREAKER    AT  CHANGE
    b        10ms  opened after 1 failure

    SERVICE  CALLS  KEPT RUNNING   WORK  WASTED  TOO LATE
    db           1             1  100ms   100ms      90ms

    1 request (1 blocked) became 1 call, 0 of them extra. Breakers blocked 3 more.
    Of 100ms of work, 100ms was wasted.
    1 call kept running after a caller gave up, for 90ms of that work. All was quiet at 100ms.
    """
}

// Longer than any random file's run.
const ages = 1_000_000

// The retry gives up, since it couldn't start within the timeout around it.
const idle_policies: List<List<Policy>> = [
  [:timeout(ages)],
  [:backup(Backup { limit: 1, delay: ages })],
  [:retry(Retry { limit: 1, backoff: 2 * ages }), :timeout(ages)],
]

fn with_idle_policies(take plan: Plan, seed: u32) -> Plan {
  var rng = random.new(seed)
  for edit call in plan.calls {
    for _ in 0..rng.below(3) {
      at = rng.below(call.layers.size + 1)
      for policy in idle_policies[rng.below(idle_policies.size)].reversed() {
        call.layers.insert(at, Layer { policy, line: 0 })
      }
    }
  }

  plan
}

// Removes each retry and backup that sent nothing, however nearly it did.
fn without_idle_policies(take plan: Plan) -> Plan {
  attempts = Played(plan).audit().attempts
  used = Set.of(attempts.flat_map(attempt => attempt.marks.map(mark => mark.site)))
  for call in 0..plan.calls.size {
    edit layers = plan.calls[call].layers
    for layer in reverse 0..layers.size {
      if layers[layer].policy is :retry(_) | :backup(_) and not used.has(Site { call, layer }) {
        layers.remove(layer)
      }
    }
  }

  plan
}

fn report_without_deadlines(plan: Plan) -> Text {
  played = Played(plan)
  var audit = played.audit()
  for edit attempt in audit.attempts { attempt.deadline = none }
  sections = summary.sections(plan, played.scenario(), audit, played.run.changes)
  tree.draw(plan, audit) + sections.join("\n")
}

test "adding or removing idle policies changes nothing in a report but its deadlines" (seed: u32) {
  for text in random_plans.write_all(seed) {
    plan = parser.parse(text)
    expected = report_without_deadlines(plan)
    expect report_without_deadlines(with_idle_policies(plan, seed)) == expected
    expect report_without_deadlines(without_idle_policies(plan)) == expected
  }
}

fn printed_time(word: Str) -> Int? { (try word.strip_suffix("ms")).replace(",", "").to_int() }

// A row's first two times are when it was sent and when it ended.
test "nothing in a report's tree ends after all was quiet" (seed: u32) {
  files = random_plans.write_all(seed)
  for text in files + files.map(random_plans.with_late_retries) {
    report = report_on(text)
    sentence = report.cut_text("All was quiet at ").1 else continue
    quiet_at = printed_time(sentence.trim_suffix(".")) else panic("{sentence}")
    for row in report.split_text("\n\n").list()[1].lines()[1..] {
      expect row.words().filter_map(printed_time)[1] <= quiet_at
    }
  }
}

// Adds scalings to the number that a service was last given, at random places among the others.
fn with_idle_scalings(take plan: Plan, seed: u32) -> Plan {
  var rng = random.new(seed)
  for service in 0..plan.services.size {
    var workers = plan.services[service].capacity?.workers else continue
    edit scalings = plan.scenarios[0].scalings
    for at in 0..200 {
      if scalings.first_where(one => one.service == service and one.at == at) is some(given) {
        workers = given.workers
      } else if rng.chance(0.3) {
        scalings.insert(rng.below(scalings.size + 1), Scaling { service, workers, at })
      }
    }
  }

  plan
}

test "scaling a service to the number that it was last given changes nothing" (seed: u32) {
  for text in random_plans.write_all(seed) {
    plan = parser.parse(text)
    expect report_on_plan(with_idle_scalings(plan, seed)) == report_on_plan(plan)
  }
}

test "scaling a service at 0ms is the same as declaring that number" (seed: u32) {
  for text in random_plans.write_all(seed) {
    var plan = parser.parse(text)
    expected = report_on_plan(plan)
    for scaling in plan.scenarios[0].scalings.filter(one => one.at == 0) {
      edit capacity = plan.services[scaling.service].capacity else panic("it has no workers")
      capacity.workers = scaling.workers
    }

    plan.scenarios[0].scalings.retain(one => one.at > 0)
    expect report_on_plan(plan) == expected
  }
}

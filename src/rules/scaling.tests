// What `scale` lines do to a run. queues.tests counts the busy workers against the number that was
// last given, and summary.tests has the column WORKERS.
import random
import ../millis { Millis }
import ../parser
import ../plan { Plan, Scaling }
import ../simulation { BreakerChange, Run, Verdict }
import ../spans { Span }
import ../testing/random_plans
import ../testing/runs { Played, endings, play, report_on, report_on_plan, requests, served, waits }
import ../testing/samples { one_place, one_worker }

const two_workers = `service db workers 2 { work 10ms } `

test "new workers go at once to the calls that are waiting" {
  text = """
    service db workers 1 \{ work 100ms }

    scenario more_hands \{
      request db times 5 every 10ms
      scale db to 3 at 50ms
    }
    """
  expect report_on(text) == """
    == more_hands ==

    CALL       SENT  ENDED  DEADLINE  OUTCOME  NOTES
    request 1   0ms  100ms            ok
    └─ db       0ms  100ms         -  ok
    request 2  10ms  150ms            ok
    └─ db      10ms  150ms         -  ok       queued 40ms
    request 3  20ms  150ms            ok
    └─ db      20ms  150ms         -  ok       queued 30ms
    request 4  30ms  200ms            ok
    └─ db      30ms  200ms         -  ok       queued 70ms
    request 5  40ms  250ms            ok
    └─ db      40ms  250ms         -  ok       queued 110ms

    SERVICE  CALLS  KEPT RUNNING   WORK  WASTED  TOO LATE
    db           5             0  500ms     0ms       0ms

    SERVICE  WORKERS  PEAK QUEUE  LONGEST WAIT  EXPIRED  REJECTED  CLEARED AT
    db        1 to 3           4         110ms        0         0       150ms

    5 requests (5 ok) became 5 calls, 0 of them extra.
    Of 500ms of work, 0ms was wasted.
    """
}

test "a new worker goes to the newest call, unless that's expiring" {
  text = """
    service db workers 1 newest first \{ work 100ms }

    scenario last_one_expires \{
      request db times 3 every 10ms
      request db at 30ms | timeout 20ms
      scale db to 2 at 50ms
    }
    """
  expect report_on(text) == """
    == last_one_expires ==

    CALL       SENT  ENDED  DEADLINE  OUTCOME    NOTES
    request 1   0ms  100ms            ok
    └─ db       0ms  100ms         -  ok
    request 2  10ms  200ms            ok
    └─ db      10ms  200ms         -  ok         queued 90ms
    request 3  20ms  150ms            ok
    └─ db      20ms  150ms         -  ok         queued 30ms
    request 4  30ms   50ms            timed out
    └─ db      30ms   50ms      50ms  timed out  queued 20ms

    SERVICE  CALLS  KEPT RUNNING   WORK  WASTED  TOO LATE
    db           4             0  300ms     0ms       0ms

    SERVICE  WORKERS  PEAK QUEUE  LONGEST WAIT  EXPIRED  REJECTED  CLEARED AT
    db        1 to 2           3          90ms        1         0       100ms

    4 requests (3 ok, 1 timed out) became 4 calls, 0 of them extra.
    Of 300ms of work, 0ms was wasted.
    """
}

test "scaling down lets the calls that have workers finish, and hands on none of the surplus" {
  script = "request db times 2 every 2ms  request db at 3ms times 2 every 0ms  scale db to 1 at 5ms"
  expect served(two_workers, script) == ["db 0-10 ok", "db 2-12 ok", "db 3-22 ok", "db 3-32 ok"]
}

test "scaling up counts the busy workers that a scaling down has yet to take" {
  script = "request db times 4 every 0ms  scale db to 1 at 1ms  scale db to 2 at 2ms"
  expect waits(two_workers, "{script}  scale db to 3 at 3ms")
    == ["db 0-0 ok", "db 0-0 ok", "db 0-3 ok", "db 0-10 ok"]
}

test "busy workers stay through a scaling down, and count toward the next scaling up" {
  text = """
    service db workers 3 \{ work 100ms }
    scenario busy_workers_stay \{
      request db times 6 every 10ms
      scale db to 1 at 60ms
      scale db to 2 at 105ms
    }
    """
  expect report_on(text) == """
    == busy_workers_stay ==

    CALL       SENT  ENDED  DEADLINE  OUTCOME  NOTES
    request 1   0ms  100ms            ok
    └─ db       0ms  100ms         -  ok
    request 2  10ms  110ms            ok
    └─ db      10ms  110ms         -  ok
    request 3  20ms  120ms            ok
    └─ db      20ms  120ms         -  ok
    request 4  30ms  210ms            ok
    └─ db      30ms  210ms         -  ok       queued 80ms
    request 5  40ms  220ms            ok
    └─ db      40ms  220ms         -  ok       queued 80ms
    request 6  50ms  310ms            ok
    └─ db      50ms  310ms         -  ok       queued 160ms

    SERVICE  CALLS  KEPT RUNNING   WORK  WASTED  TOO LATE
    db           6             0  600ms     0ms       0ms

    SERVICE  WORKERS  PEAK QUEUE  LONGEST WAIT  EXPIRED  REJECTED  CLEARED AT
    db        1 to 3           3         160ms        0         0       210ms

    6 requests (6 ok) became 6 calls, 0 of them extra.
    Of 600ms of work, 0ms was wasted.
    """
}

test "a queue keeps its limit through a scaling" {
  script = "request db times 2 every 0ms  request db at 5ms times 2 every 0ms"
  expect waits(one_place, "{script}  scale db to 2 at 5ms")
    == ["db 0-0 ok", "db 0-5 ok", "db 5-10 ok", "db 5-5 rejected"]
  expect waits(one_place, "{script}  scale db to 2  scale db to 1 at 5ms")
    == ["db 0-0 ok", "db 0-0 ok", "db 5-10 ok", "db 5-5 rejected"]
}

test "scaling at 0ms replaces the declared number, for that scenario alone" {
  text = """
    service db workers 1 \{ work 10ms }

    scenario larger \{
      scale db to 3
      request db times 3 every 0ms
    }

    scenario as_declared \{
      request db times 3 every 0ms
    }
    """
  expect report_on(text) == """
    == larger ==

    CALL       SENT  ENDED  DEADLINE  OUTCOME  NOTES
    request 1   0ms   10ms            ok
    └─ db       0ms   10ms         -  ok
    request 2   0ms   10ms            ok
    └─ db       0ms   10ms         -  ok
    request 3   0ms   10ms            ok
    └─ db       0ms   10ms         -  ok

    SERVICE  CALLS  KEPT RUNNING  WORK  WASTED  TOO LATE
    db           3             0  30ms     0ms       0ms

    SERVICE  WORKERS  PEAK QUEUE  LONGEST WAIT  EXPIRED  REJECTED  CLEARED AT
    db             3           0           0ms        0         0           -

    3 requests (3 ok) became 3 calls, 0 of them extra.
    Of 30ms of work, 0ms was wasted.

    == as_declared ==

    CALL       SENT  ENDED  DEADLINE  OUTCOME  NOTES
    request 1   0ms   10ms            ok
    └─ db       0ms   10ms         -  ok
    request 2   0ms   20ms            ok
    └─ db       0ms   20ms         -  ok       queued 10ms
    request 3   0ms   30ms            ok
    └─ db       0ms   30ms         -  ok       queued 20ms

    SERVICE  CALLS  KEPT RUNNING  WORK  WASTED  TOO LATE
    db           3             0  30ms     0ms       0ms

    SERVICE  WORKERS  PEAK QUEUE  LONGEST WAIT  EXPIRED  REJECTED  CLEARED AT
    db             1           2          20ms        0         0        20ms

    3 requests (3 ok) became 3 calls, 0 of them extra.
    Of 30ms of work, 0ms was wasted.
    """
}

test "scale lines go by their times, whatever their order" {
  text = """
    service db workers 2 \{ work 10ms }

    scenario night_and_day \{
      scale db to 3 at 200ms
      scale db to 1 at 50ms
      request db times 2 every 0ms
      request db at 100ms times 2 every 0ms
      request db at 300ms times 3 every 0ms
    }
    """
  expect report_on(text) == """
    == night_and_day ==

    CALL        SENT  ENDED  DEADLINE  OUTCOME  NOTES
    request 1    0ms   10ms            ok
    └─ db        0ms   10ms         -  ok
    request 2    0ms   10ms            ok
    └─ db        0ms   10ms         -  ok
    request 3  100ms  110ms            ok
    └─ db      100ms  110ms         -  ok
    request 4  100ms  120ms            ok
    └─ db      100ms  120ms         -  ok       queued 10ms
    request 5  300ms  310ms            ok
    └─ db      300ms  310ms         -  ok
    request 6  300ms  310ms            ok
    └─ db      300ms  310ms         -  ok
    request 7  300ms  310ms            ok
    └─ db      300ms  310ms         -  ok

    SERVICE  CALLS  KEPT RUNNING  WORK  WASTED  TOO LATE
    db           7             0  70ms     0ms       0ms

    SERVICE  WORKERS  PEAK QUEUE  LONGEST WAIT  EXPIRED  REJECTED  CLEARED AT
    db        1 to 3           1          10ms        0         0       110ms

    7 requests (7 ok) became 7 calls, 0 of them extra.
    Of 70ms of work, 0ms was wasted.
    """
}

test "scaling comes before the work that ends at its instant" {
  expect waits(two_workers, "request db times 4 every 0ms  scale db to 1 at 10ms")
    == ["db 0-0 ok", "db 0-0 ok", "db 0-10 ok", "db 0-20 ok"]
  script = "request db times 2 every 0ms  scale db to 2 at 10ms  down db from 10ms"
  expect endings(one_worker, script) == "db 0-10 down, db 0-10 ok"
}

test "calls that get new workers begin in the file's order, once all the scaling is done" {
  services = one_worker + `service web workers 1 { call db } service log workers 1 { work 1s }`
  script = "request db times 2 every 0ms  request log times 2 every 0ms"
    + "  down db from 5ms  down log from 5ms"
  expect endings(services, "{script}  scale db to 2 at 5ms  scale log to 2 at 5ms")
    .starts_with("db 0-5 down, log 0-5 down")
  expect endings(services, "{script}  scale log to 2 at 5ms  scale db to 2 at 5ms")
    .starts_with("log 0-5 down, db 0-5 down")

  // The second call to `web` would be rejected by `db` if it got there between the two lines.
  expect requests(
    services.replace("db workers 1", "db workers 1 queue 0"),
    "request web times 2 every 0ms  scale web to 2 at 5ms  scale db to 2 at 5ms",
  ) == ["web 0-10 ok", "web 0-15 ok"]
}

test "a call can take a worker that's added as it arrives, and a late scaling is no work" {
  text = """
    service scale workers 1 queue 0 \{ work 100ms }

    scenario just_in_time \{
      request scale times 3 every 20ms | timeout 60ms
      scale scale to 2 at 40ms
      scale scale to 1000 at 1h
    }
    """
  expect report_on(text) == """
    == just_in_time ==

    CALL       SENT  ENDED  DEADLINE  OUTCOME    NOTES
    request 1   0ms   60ms            timed out
    └─ scale    0ms   60ms      60ms  timed out  ran 40ms after the client gave up
    request 2  20ms   20ms            rejected
    └─ scale   20ms   20ms      80ms  rejected
    request 3  40ms  100ms            timed out
    └─ scale   40ms  100ms     100ms  timed out  ran 40ms after the client gave up

    SERVICE  CALLS  KEPT RUNNING   WORK  WASTED  TOO LATE
    scale        3             2  200ms   200ms      80ms

    SERVICE     WORKERS  PEAK QUEUE  LONGEST WAIT  EXPIRED  REJECTED  CLEARED AT
    scale    1 to 1,000           0           0ms        0         1           -

    3 requests (2 timed out, 1 rejected) became 3 calls, 0 of them extra.
    Of 200ms of work, 200ms was wasted.
    2 calls kept running after a caller gave up, for 80ms of that work. All was quiet at 140ms.
    """
}

test "a service can be scaled to the largest count, at the latest time" {
  most = Int.max_value()
  script = "request db times 2 every 0ms  scale db to {most} at 1ms  scale db to 1 at {most}ms"
  expect served(one_worker, script) == ["db 0-10 ok", "db 0-11 ok"]
}

// Returns the record as it stood just before that time.
fn Run.before(self, time: Millis) -> (List<Span>, List<Verdict?>, List<BreakerChange>) {
  var begun = @spans.all.filter(span => span.started_at < time)
  for edit span in begun {
    if span.end().at >= time { span.ending = none }
  }

  verdicts = List.filled_by(begun.size, id => @verdicts.get(id))
  (begun, verdicts, @changes.filter(change => change.at < time))
}

test "a scaling changes nothing that happened before its time" (seed: u32) {
  for text in random_plans.write_all(seed) {
    scaled = play(text)
    for index, scaling in scaled.scenario().scalings {
      var without = copy scaled.plan
      without.scenarios[0].scalings.remove(index)
      expect Played(without).run.before(scaling.at) == scaled.run.before(scaling.at)
    }
  }
}

// Adds scalings to the number that a service was last given, at random places among the others.
fn with_idle_scalings(take plan: Plan, seed: u32) -> Plan {
  var rng = random.new(seed)
  for service in 0..plan.services.size {
    var workers = plan.services[service].capacity?.workers else continue
    edit scalings = plan.scenarios[0].scalings
    for at in 0..200 {
      if scalings.first_where(one => one.service == service and one.at == at) is some(given) {
        workers = given.workers
      } else if rng.chance(0.3) {
        scalings.insert(rng.below(scalings.size + 1), Scaling { service, workers, at })
      }
    }
  }

  plan
}

test "scaling a service to the number that it was last given changes nothing" (seed: u32) {
  for text in random_plans.write_all(seed) {
    plan = parser.parse(text)
    expect report_on_plan(with_idle_scalings(plan, seed)) == report_on_plan(plan)
  }
}

test "scaling a service at 0ms is the same as declaring that number" (seed: u32) {
  for text in random_plans.write_all(seed) {
    var plan = parser.parse(text)
    expected = report_on_plan(plan)
    for scaling in plan.scenarios[0].scalings.filter(one => one.at == 0) {
      edit capacity = plan.services[scaling.service].capacity else panic("it has no workers")
      capacity.workers = scaling.workers
    }

    plan.scenarios[0].scalings.retain(one => one.at > 0)
    expect report_on_plan(plan) == expected
  }
}

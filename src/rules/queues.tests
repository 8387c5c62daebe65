// Workers and queues in whole runs. workers.tests tries one pool by itself. Which of two things at
// one instant goes first is in instants.tests, and what an outage does to a queue in faults.tests.
import ../parser
import ../plan { Scaling }
import ../spans { Span }
import ../testing/random_plans
import ../testing/runs { play, report_on, report_on_plan, served, waits }
import ../testing/samples { fuse, one_place, one_worker }
import ../testing/ties { Instant }
import ../workers { Capacity }

test "a worker is held through delays, work and calls, even after its caller has given up" {
  services = `service web ignores deadlines workers 1 { work 5ms call db } `
    + `service db ignores deadlines { work 10ms }`
  expect waits(services, "request web | timeout 1ms  request web  slow web by 100ms")
    == ["web 0-0 ok", "web 0-115 ok"]
}

test "a worker is free once its service has answered, though a call that it made runs on" {
  services = `service web workers 1 { call db | timeout 5ms } service db { work 1s }`
  expect waits(services, "request web times 2 every 0ms") == ["web 0-0 ok", "web 0-5 ok"]
}

test "a call keeps its worker while it waits for another service" {
  text = """
    service checkout workers 2 \{
      work 10ms
      call db
    }
    service db workers 5 \{ work 30ms }
    service unused workers 1 \{ work 1ms }
    scenario rush \{ request checkout times 4 every 5ms }
    """
  expect report_on(text) == """
    == rush ==

    CALL         SENT  ENDED  DEADLINE  OUTCOME  NOTES
    request 1     0ms   40ms            ok
    └─ checkout   0ms   40ms         -  ok
       └─ db     10ms   40ms         -  ok
    request 2     5ms   45ms            ok
    └─ checkout   5ms   45ms         -  ok
       └─ db     15ms   45ms         -  ok
    request 3    10ms   80ms            ok
    └─ checkout  10ms   80ms         -  ok       queued 30ms
       └─ db     50ms   80ms         -  ok
    request 4    15ms   85ms            ok
    └─ checkout  15ms   85ms         -  ok       queued 30ms
       └─ db     55ms   85ms         -  ok

    SERVICE   CALLS  KEPT RUNNING   WORK  WASTED  TOO LATE
    checkout      4             0   40ms     0ms       0ms
    db            4             0  120ms     0ms       0ms

    SERVICE   WORKERS  PEAK QUEUE  LONGEST WAIT  EXPIRED  REJECTED  CLEARED AT
    checkout        2           2          30ms        0         0        45ms
    db              5           0           0ms        0         0           -

    4 requests (4 ok) became 8 calls, 0 of them extra.
    Of 160ms of work, 0ms was wasted.
    """
}

test "a rejection is a failure to a retry, a breaker and a calling service" {
  script = "request db times 2 every 0ms  request web | retry 9 | timeout 1s"
  expect served(fuse + one_place + `service web { call db | breaker fuse }`, script).first_items(7)
    == [
      "db 0-10 ok", "db 0-20 ok", "web 0-0 failed", "db 0-0 rejected", "web 0-0 failed",
      "db 0-0 rejected", "web 0-0 failed",
    ]
}

test "a full queue rejects calls, which retries and breakers take as failures" {
  text = """
    breaker fuse \{ failures 2 cooldown 50ms trials 1 }
    service cart \{ call db | breaker fuse | retry 2 backoff 10ms }
    service db workers 1 queue 1 \{ work 40ms }
    scenario full \{
      request db times 3 every 0ms
      request cart at 5ms
      request db at 30ms | retry 1 backoff 10ms
    }
    """
  expect report_on(text) == """
    == full ==

    CALL       SENT  ENDED  DEADLINE  OUTCOME   NOTES
    request 1   0ms   40ms            ok
    └─ db       0ms   40ms         -  ok
    request 2   0ms   80ms            ok
    └─ db       0ms   80ms         -  ok        queued 40ms
    request 3   0ms    0ms            rejected
    └─ db       0ms    0ms         -  rejected
    request 4   5ms   25ms            failed
    └─ cart     5ms   25ms         -  failed
       ├─ db    5ms    5ms         -  rejected
       ├─ db   15ms   15ms         -  rejected  retry 1/2 (line 2)
       └─ db   25ms   25ms         -  blocked   retry 2/2 (line 2); breaker fuse is open
    request 5  30ms  120ms            ok
    ├─ db      30ms   30ms         -  rejected
    └─ db      40ms  120ms         -  ok        retry 1/1 (line 7); queued 40ms

    CALL              POLICY   LINE  EXTRA ATTEMPTS  LED TO  WORK
    cart -> db        retry 2     2               1       0   0ms
    the client -> db  retry 1     7               1       0  40ms

    BREAKER    AT  CHANGE
    fuse     15ms  opened after 2 failures

    SERVICE  CALLS  KEPT RUNNING   WORK  WASTED  TOO LATE
    db           7             0  120ms     0ms       0ms
    cart         1             0    0ms     0ms       0ms

    SERVICE  WORKERS  PEAK QUEUE  LONGEST WAIT  EXPIRED  REJECTED  CLEARED AT
    db             1           1          40ms        0         4        80ms

    5 requests (3 ok, 1 failed, 1 rejected) became 8 calls, 2 of them extra. Breakers blocked 1 more.
    Of 120ms of work, 0ms was wasted.
    """
}

test "the newest call can go first, and a queue can have no room" {
  text = """
    service db workers 1 queue 2 newest first \{ work 30ms }
    service cache workers 1 queue 0 \{ work 30ms }
    scenario newest \{
      request db times 5 every 10ms
    }
    scenario no_queue \{
      request cache times 3 every 15ms
    }
    """
  expect report_on(text) == """
    == newest ==

    CALL       SENT  ENDED  DEADLINE  OUTCOME   NOTES
    request 1   0ms   30ms            ok
    └─ db       0ms   30ms         -  ok
    request 2  10ms  120ms            ok
    └─ db      10ms  120ms         -  ok        queued 80ms
    request 3  20ms   60ms            ok
    └─ db      20ms   60ms         -  ok        queued 10ms
    request 4  30ms   90ms            ok
    └─ db      30ms   90ms         -  ok        queued 30ms
    request 5  40ms   40ms            rejected
    └─ db      40ms   40ms         -  rejected

    SERVICE  CALLS  KEPT RUNNING   WORK  WASTED  TOO LATE
    db           5             0  120ms     0ms       0ms

    SERVICE  WORKERS  PEAK QUEUE  LONGEST WAIT  EXPIRED  REJECTED  CLEARED AT
    db             1           2          80ms        0         1        90ms

    5 requests (4 ok, 1 rejected) became 5 calls, 0 of them extra.
    Of 120ms of work, 0ms was wasted.

    == no_queue ==

    CALL       SENT  ENDED  DEADLINE  OUTCOME   NOTES
    request 1   0ms   30ms            ok
    └─ cache    0ms   30ms         -  ok
    request 2  15ms   15ms            rejected
    └─ cache   15ms   15ms         -  rejected
    request 3  30ms   60ms            ok
    └─ cache   30ms   60ms         -  ok

    SERVICE  CALLS  KEPT RUNNING  WORK  WASTED  TOO LATE
    cache        3             0  60ms     0ms       0ms

    SERVICE  WORKERS  PEAK QUEUE  LONGEST WAIT  EXPIRED  REJECTED  CLEARED AT
    cache          1           0           0ms        0         1           -

    3 requests (2 ok, 1 rejected) became 3 calls, 0 of them extra.
    Of 60ms of work, 0ms was wasted.
    """
}

test "a call that arrives too late neither waits, is rejected nor frees a worker" {
  services = one_place + `service web ignores deadlines { work 5ms call db }`
  script = "request db times 2 every 0ms  request web | timeout 1ms"
  expect served(services, script)
    == ["db 0-10 ok", "db 0-20 ok", "web 0-5 failed", "db 5-5 timed out"]
  expect waits(services, script) == ["db 0-0 ok", "db 0-10 ok"]
}

test "a call expires at its deadline, though its caller ignores that" {
  services = one_worker + `service web ignores deadlines { call db }`
  expect served(services, "request db  request web | timeout 4ms")
    == ["db 0-10 ok", "web 0-4 failed", "db 0-4 timed out"]
}

test "a waiting call expires at its deadline, and can't get a worker then" {
  text = """
    service db workers 1 \{ work 50ms }
    scenario expiry \{
      request db
      request db | timeout 30ms
      request db | timeout 50ms
      request db | timeout 80ms
      request db at 10ms | timeout 60ms | retry 1
    }
    """
  expect report_on(text) == """
    == expiry ==

    CALL       SENT  ENDED  DEADLINE  OUTCOME    NOTES
    request 1   0ms   50ms            ok
    └─ db       0ms   50ms         -  ok
    request 2   0ms   30ms            timed out
    └─ db       0ms   30ms      30ms  timed out  queued 30ms
    request 3   0ms   50ms            timed out
    └─ db       0ms   50ms      50ms  timed out  queued 50ms
    request 4   0ms   80ms            timed out
    └─ db       0ms   80ms      80ms  timed out  queued 50ms; ran 20ms after the client gave up
    request 5  10ms  130ms            timed out
    ├─ db      10ms   70ms      70ms  timed out  queued 60ms
    └─ db      70ms  130ms     130ms  timed out  retry 1/1 (line 7); queued 30ms; ran 20ms after the client gave up

    CALL              POLICY   LINE  EXTRA ATTEMPTS  LED TO  WORK
    the client -> db  retry 1     7               1       0  50ms

    SERVICE  CALLS  KEPT RUNNING   WORK  WASTED  TOO LATE
    db           6             2  150ms   100ms      40ms

    SERVICE  WORKERS  PEAK QUEUE  LONGEST WAIT  EXPIRED  REJECTED  CLEARED AT
    db             1           4          60ms        3         0       100ms

    5 requests (1 ok, 4 timed out) became 6 calls, 1 of them extra.
    Of 150ms of work, 100ms was wasted.
    2 calls kept running after a caller gave up, for 40ms of that work. All was quiet at 150ms.
    """
}

test "late calls stay in the queue of a service that ignores deadlines" {
  text = """
    service legacy ignores deadlines workers 1 \{ work 50ms }
    scenario backlog \{
      request legacy | timeout 20ms | retry 2
      request legacy at 60ms
    }
    """
  expect report_on(text) == """
    == backlog ==

    CALL       SENT  ENDED  DEADLINE  OUTCOME    NOTES
    request 1   0ms   60ms            timed out
    ├─ legacy   0ms   20ms      20ms  timed out  ran 30ms after the client gave up
    ├─ legacy  20ms   40ms      40ms  timed out  retry 1/2 (line 3); queued 30ms; ran 60ms after the client gave up
    └─ legacy  40ms   60ms      60ms  timed out  retry 2/2 (line 3); queued 60ms; ran 90ms after the client gave up
    request 2  60ms  200ms            ok
    └─ legacy  60ms  200ms         -  ok         queued 90ms

    CALL                  POLICY   LINE  EXTRA ATTEMPTS  LED TO   WORK
    the client -> legacy  retry 2     3               2       0  100ms

    SERVICE  CALLS  KEPT RUNNING   WORK  WASTED  TOO LATE
    legacy       4             3  200ms   150ms     130ms

    SERVICE  WORKERS  PEAK QUEUE  LONGEST WAIT  EXPIRED  REJECTED  CLEARED AT
    legacy         1           2          90ms        0         0       150ms

    2 requests (1 ok, 1 timed out) became 4 calls, 2 of them extra.
    Of 200ms of work, 150ms was wasted.
    3 calls kept running after a caller gave up, for 130ms of that work. All was quiet at 200ms.
    """
}

test "a backup that lost keeps its place, and a call meets the faults when it gets its worker" {
  text = """
    service db workers 1 \{ work 10ms }
    scenario faults \{
      request db | backup 1 after 20ms
      request db at 30ms
      request db at 40ms
      slow db by 90ms until 50ms
      down db from 115ms until 125ms
    }
    """
  expect report_on(text) == """
    == faults ==

    CALL       SENT  ENDED  DEADLINE  OUTCOME      NOTES
    request 1   0ms  100ms            ok
    ├─ db       0ms  100ms         -  ok
    └─ db      20ms  110ms         -  ok, ignored  backup 1/1 (line 3); queued 80ms; ran 10ms after the client gave up
    request 2  30ms  120ms            ok
    └─ db      30ms  120ms         -  ok           queued 80ms
    request 3  40ms  120ms            down
    └─ db      40ms  120ms         -  down         queued 80ms

    CALL              POLICY    LINE  EXTRA ATTEMPTS  LED TO  WORK
    the client -> db  backup 1     3               1       0  10ms

    SERVICE  CALLS  KEPT RUNNING   WORK  WASTED  TOO LATE
    db           4             1  120ms    10ms      10ms

    SERVICE  WORKERS  PEAK QUEUE  LONGEST WAIT  EXPIRED  REJECTED  CLEARED AT
    db             1           3          80ms        0         0       120ms

    3 requests (2 ok, 1 down) became 4 calls, 1 of them extra.
    Of 120ms of work, 10ms was wasted.
    1 call kept running after a caller gave up, for 10ms of that work. All was quiet at 120ms.
    """
}

// Counts the calls that a service is handling and keeping waiting, from the record alone.
fn expect_within_capacity(all: [Span], service: Size, capacity: Capacity, scalings: [Scaling]) {
  var changes = List<(Instant, Int, Int)>()  // to the number working, and the number waiting
  for scaling in scalings { changes.push((Instant { at: scaling.at }, 0, 0)) }
  for id, opened in ties.openings(all) {
    wait = all[id]
    if wait.task != :wait(service) or wait.end().outcome is :rejected | :down { continue }
    serve = all[wait.parent else panic("a wait is part of no call")]
    (left, answered) = (ties.end_of(wait), ties.end_of(serve))
    expect wait.budget.allows_start(left.at) == (wait.end().outcome is :ok)
    changes.extend([(opened, 0, 1), (left, 0, -1)])
    if wait.end().outcome is :ok { changes.extend([(left, 1, 0), (answered, -1, 0)]) }
  }

  var working = 0, waiting = 0
  for at, together in changes.sorted().group_by(change => change.0.at) {
    workers =
      scalings.filter(one => one.at <= at).max_by(one => one.at)?.workers else capacity.workers
    for (_, more_working, more_waiting) in together {
      working += more_working
      waiting += more_waiting
      if more_working > 0 { expect working <= workers }
    }

    if capacity.queue is some(limit) { expect waiting <= limit }
    expect waiting == 0 or working >= workers
  }
}

test "no service has too many calls working or waiting, or a free worker and a queue" (seed: u32) {
  for text in random_plans.write_all(seed) {
    played = play(text)
    for id, service in played.plan.services {
      capacity = service.capacity else continue
      scalings = played.scenario().scalings.filter(scaling => scaling.service == id)
      expect_within_capacity(played.spans(), id, capacity, scalings)
    }
  }
}

fn without_queue_table(report: Str) -> List<Str> {
  report.split_text("\n\n").filter(section => not section.contains("PEAK QUEUE"))
}

test "workers that are never all busy add a table to a report, and change nothing else" (
  seed: u32,
) {
  for text in random_plans.write_all(seed) {
    var plan = parser.parse(text)
    expected = report_on_plan(plan)
    for edit service in plan.services {
      service.capacity = service.capacity else Capacity { workers: 1_000_000, queue: 0 }
    }

    expect without_queue_table(report_on_plan(plan)) == without_queue_table(expected)
  }
}

// Whole reports.
import random
import ./parser
import ./plan { Layer, Scaling, Site }
import ./policies { Backup, Policy, Retry }
import ./testing/random_plans
import ./testing/runs { Played, report_on, report_on_plan }
import ./workers { Capacity }

test "a call keeps its worker while it waits for another service" {
  text = """
    service checkout workers 2 \{
      work 10ms
      call db
    }
    service db workers 5 \{ work 30ms }
    service unused workers 1 \{ work 1ms }
    scenario rush \{ request checkout times 4 every 5ms }
    """
  expect report_on(text) == """
    == rush ==

    CALL         SENT  ENDED  DEADLINE  OUTCOME  NOTES
    request 1     0ms   40ms            ok
    └─ checkout   0ms   40ms         -  ok
       └─ db     10ms   40ms         -  ok
    request 2     5ms   45ms            ok
    └─ checkout   5ms   45ms         -  ok
       └─ db     15ms   45ms         -  ok
    request 3    10ms   80ms            ok
    └─ checkout  10ms   80ms         -  ok       queued 30ms
       └─ db     50ms   80ms         -  ok
    request 4    15ms   85ms            ok
    └─ checkout  15ms   85ms         -  ok       queued 30ms
       └─ db     55ms   85ms         -  ok

    SERVICE   CALLS  KEPT RUNNING   WORK  WASTED  TOO LATE
    checkout      4             0   40ms     0ms       0ms
    db            4             0  120ms     0ms       0ms

    SERVICE   WORKERS  PEAK QUEUE  LONGEST WAIT  EXPIRED  REJECTED  CLEARED AT
    checkout        2           2          30ms        0         0        45ms
    db              5           0           0ms        0         0           -

    4 requests (4 ok) became 8 calls, 0 of them extra.
    Of 160ms of work, 0ms was wasted.
    """
}

test "a full queue rejects calls, which retries and breakers take as failures" {
  text = """
    breaker fuse \{ failures 2 cooldown 50ms trials 1 }
    service cart \{ call db | breaker fuse | retry 2 backoff 10ms }
    service db workers 1 queue 1 \{ work 40ms }
    scenario full \{
      request db times 3 every 0ms
      request cart at 5ms
      request db at 30ms | retry 1 backoff 10ms
    }
    """
  expect report_on(text) == """
    == full ==

    CALL       SENT  ENDED  DEADLINE  OUTCOME   NOTES
    request 1   0ms   40ms            ok
    └─ db       0ms   40ms         -  ok
    request 2   0ms   80ms            ok
    └─ db       0ms   80ms         -  ok        queued 40ms
    request 3   0ms    0ms            rejected
    └─ db       0ms    0ms         -  rejected
    request 4   5ms   25ms            failed
    └─ cart     5ms   25ms         -  failed
       ├─ db    5ms    5ms         -  rejected
       ├─ db   15ms   15ms         -  rejected  retry 1/2 (line 2)
       └─ db   25ms   25ms         -  blocked   retry 2/2 (line 2); breaker fuse is open
    request 5  30ms  120ms            ok
    ├─ db      30ms   30ms         -  rejected
    └─ db      40ms  120ms         -  ok        retry 1/1 (line 7); queued 40ms

    CALL              POLICY   LINE  EXTRA ATTEMPTS  LED TO  WORK
    cart -> db        retry 2     2               1       0   0ms
    the client -> db  retry 1     7               1       0  40ms

    BREAKER    AT  CHANGE
    fuse     15ms  opened after 2 failures

    SERVICE  CALLS  KEPT RUNNING   WORK  WASTED  TOO LATE
    db           7             0  120ms     0ms       0ms
    cart         1             0    0ms     0ms       0ms

    SERVICE  WORKERS  PEAK QUEUE  LONGEST WAIT  EXPIRED  REJECTED  CLEARED AT
    db             1           1          40ms        0         4        80ms

    5 requests (3 ok, 1 failed, 1 rejected) became 8 calls, 2 of them extra. Breakers blocked 1 more.
    Of 120ms of work, 0ms was wasted.
    """
}

test "a waiting call expires at its deadline, and can't get a worker then" {
  text = """
    service db workers 1 \{ work 50ms }
    scenario expiry \{
      request db
      request db | timeout 30ms
      request db | timeout 50ms
      request db | timeout 80ms
      request db at 10ms | timeout 60ms | retry 1
    }
    """
  expect report_on(text) == """
    == expiry ==

    CALL       SENT  ENDED  DEADLINE  OUTCOME    NOTES
    request 1   0ms   50ms            ok
    └─ db       0ms   50ms         -  ok
    request 2   0ms   30ms            timed out
    └─ db       0ms   30ms      30ms  timed out  queued 30ms
    request 3   0ms   50ms            timed out
    └─ db       0ms   50ms      50ms  timed out  queued 50ms
    request 4   0ms   80ms            timed out
    └─ db       0ms   80ms      80ms  timed out  queued 50ms; ran 20ms after the client gave up
    request 5  10ms  130ms            timed out
    ├─ db      10ms   70ms      70ms  timed out  queued 60ms
    └─ db      70ms  130ms     130ms  timed out  retry 1/1 (line 7); queued 30ms; ran 20ms after the client gave up

    CALL              POLICY   LINE  EXTRA ATTEMPTS  LED TO  WORK
    the client -> db  retry 1     7               1       0  50ms

    SERVICE  CALLS  KEPT RUNNING   WORK  WASTED  TOO LATE
    db           6             2  150ms   100ms      40ms

    SERVICE  WORKERS  PEAK QUEUE  LONGEST WAIT  EXPIRED  REJECTED  CLEARED AT
    db             1           4          60ms        3         0       100ms

    5 requests (1 ok, 4 timed out) became 6 calls, 1 of them extra.
    Of 150ms of work, 100ms was wasted.
    2 calls kept running after a caller gave up, for 40ms of that work. All was quiet at 150ms.
    """
}

test "late calls stay in the queue of a service that ignores deadlines" {
  text = """
    service legacy ignores deadlines workers 1 \{ work 50ms }
    scenario backlog \{
      request legacy | timeout 20ms | retry 2
      request legacy at 60ms
    }
    """
  expect report_on(text) == """
    == backlog ==

    CALL       SENT  ENDED  DEADLINE  OUTCOME    NOTES
    request 1   0ms   60ms            timed out
    ├─ legacy   0ms   20ms      20ms  timed out  ran 30ms after the client gave up
    ├─ legacy  20ms   40ms      40ms  timed out  retry 1/2 (line 3); queued 30ms; ran 60ms after the client gave up
    └─ legacy  40ms   60ms      60ms  timed out  retry 2/2 (line 3); queued 60ms; ran 90ms after the client gave up
    request 2  60ms  200ms            ok
    └─ legacy  60ms  200ms         -  ok         queued 90ms

    CALL                  POLICY   LINE  EXTRA ATTEMPTS  LED TO   WORK
    the client -> legacy  retry 2     3               2       0  100ms

    SERVICE  CALLS  KEPT RUNNING   WORK  WASTED  TOO LATE
    legacy       4             3  200ms   150ms     130ms

    SERVICE  WORKERS  PEAK QUEUE  LONGEST WAIT  EXPIRED  REJECTED  CLEARED AT
    legacy         1           2          90ms        0         0       150ms

    2 requests (1 ok, 1 timed out) became 4 calls, 2 of them extra.
    Of 200ms of work, 150ms was wasted.
    3 calls kept running after a caller gave up, for 130ms of that work. All was quiet at 200ms.
    """
}

test "the newest call can go first, and a queue can have no room" {
  text = """
    service db workers 1 queue 2 newest first \{ work 30ms }
    service cache workers 1 queue 0 \{ work 30ms }
    scenario newest \{
      request db times 5 every 10ms
    }
    scenario no_queue \{
      request cache times 3 every 15ms
    }
    """
  expect report_on(text) == """
    == newest ==

    CALL       SENT  ENDED  DEADLINE  OUTCOME   NOTES
    request 1   0ms   30ms            ok
    └─ db       0ms   30ms         -  ok
    request 2  10ms  120ms            ok
    └─ db      10ms  120ms         -  ok        queued 80ms
    request 3  20ms   60ms            ok
    └─ db      20ms   60ms         -  ok        queued 10ms
    request 4  30ms   90ms            ok
    └─ db      30ms   90ms         -  ok        queued 30ms
    request 5  40ms   40ms            rejected
    └─ db      40ms   40ms         -  rejected

    SERVICE  CALLS  KEPT RUNNING   WORK  WASTED  TOO LATE
    db           5             0  120ms     0ms       0ms

    SERVICE  WORKERS  PEAK QUEUE  LONGEST WAIT  EXPIRED  REJECTED  CLEARED AT
    db             1           2          80ms        0         1        90ms

    5 requests (4 ok, 1 rejected) became 5 calls, 0 of them extra.
    Of 120ms of work, 0ms was wasted.

    == no_queue ==

    CALL       SENT  ENDED  DEADLINE  OUTCOME   NOTES
    request 1   0ms   30ms            ok
    └─ cache    0ms   30ms         -  ok
    request 2  15ms   15ms            rejected
    └─ cache   15ms   15ms         -  rejected
    request 3  30ms   60ms            ok
    └─ cache   30ms   60ms         -  ok

    SERVICE  CALLS  KEPT RUNNING  WORK  WASTED  TOO LATE
    cache        3             0  60ms     0ms       0ms

    SERVICE  WORKERS  PEAK QUEUE  LONGEST WAIT  EXPIRED  REJECTED  CLEARED AT
    cache          1           0           0ms        0         1           -

    3 requests (2 ok, 1 rejected) became 3 calls, 0 of them extra.
    Of 60ms of work, 0ms was wasted.
    """
}

test "a backup that lost keeps its place, and a call meets the faults when it gets its worker" {
  text = """
    service db workers 1 \{ work 10ms }
    scenario faults \{
      request db | backup 1 after 20ms
      request db at 30ms
      request db at 40ms
      slow db by 90ms until 50ms
      down db from 115ms until 125ms
    }
    """
  expect report_on(text) == """
    == faults ==

    CALL       SENT  ENDED  DEADLINE  OUTCOME      NOTES
    request 1   0ms  100ms            ok
    ├─ db       0ms  100ms         -  ok
    └─ db      20ms  110ms         -  ok, ignored  backup 1/1 (line 3); queued 80ms; ran 10ms after the client gave up
    request 2  30ms  120ms            ok
    └─ db      30ms  120ms         -  ok           queued 80ms
    request 3  40ms  120ms            down
    └─ db      40ms  120ms         -  down         queued 80ms

    CALL              POLICY    LINE  EXTRA ATTEMPTS  LED TO  WORK
    the client -> db  backup 1     3               1       0  10ms

    SERVICE  CALLS  KEPT RUNNING   WORK  WASTED  TOO LATE
    db           4             1  120ms    10ms      10ms

    SERVICE  WORKERS  PEAK QUEUE  LONGEST WAIT  EXPIRED  REJECTED  CLEARED AT
    db             1           3          80ms        0         0       120ms

    3 requests (2 ok, 1 down) became 4 calls, 1 of them extra.
    Of 120ms of work, 10ms was wasted.
    1 call kept running after a caller gave up, for 10ms of that work. All was quiet at 120ms.
    """
}

test "new workers go at once to the calls that are waiting" {
  text = """
    service db workers 1 \{ work 100ms }

    scenario more_hands \{
      request db times 5 every 10ms
      scale db to 3 at 50ms
    }
    """
  expect report_on(text) == """
    == more_hands ==

    CALL       SENT  ENDED  DEADLINE  OUTCOME  NOTES
    request 1   0ms  100ms            ok
    └─ db       0ms  100ms         -  ok
    request 2  10ms  150ms            ok
    └─ db      10ms  150ms         -  ok       queued 40ms
    request 3  20ms  150ms            ok
    └─ db      20ms  150ms         -  ok       queued 30ms
    request 4  30ms  200ms            ok
    └─ db      30ms  200ms         -  ok       queued 70ms
    request 5  40ms  250ms            ok
    └─ db      40ms  250ms         -  ok       queued 110ms

    SERVICE  CALLS  KEPT RUNNING   WORK  WASTED  TOO LATE
    db           5             0  500ms     0ms       0ms

    SERVICE  WORKERS  PEAK QUEUE  LONGEST WAIT  EXPIRED  REJECTED  CLEARED AT
    db        1 to 3           4         110ms        0         0       150ms

    5 requests (5 ok) became 5 calls, 0 of them extra.
    Of 500ms of work, 0ms was wasted.
    """
}

test "a new worker goes to the newest call, unless that's expiring" {
  text = """
    service db workers 1 newest first \{ work 100ms }

    scenario last_one_expires \{
      request db times 3 every 10ms
      request db at 30ms | timeout 20ms
      scale db to 2 at 50ms
    }
    """
  expect report_on(text) == """
    == last_one_expires ==

    CALL       SENT  ENDED  DEADLINE  OUTCOME    NOTES
    request 1   0ms  100ms            ok
    └─ db       0ms  100ms         -  ok
    request 2  10ms  200ms            ok
    └─ db      10ms  200ms         -  ok         queued 90ms
    request 3  20ms  150ms            ok
    └─ db      20ms  150ms         -  ok         queued 30ms
    request 4  30ms   50ms            timed out
    └─ db      30ms   50ms      50ms  timed out  queued 20ms

    SERVICE  CALLS  KEPT RUNNING   WORK  WASTED  TOO LATE
    db           4             0  300ms     0ms       0ms

    SERVICE  WORKERS  PEAK QUEUE  LONGEST WAIT  EXPIRED  REJECTED  CLEARED AT
    db        1 to 2           3          90ms        1         0       100ms

    4 requests (3 ok, 1 timed out) became 4 calls, 0 of them extra.
    Of 300ms of work, 0ms was wasted.
    """
}

test "scaling at 0ms replaces the declared number, for that scenario alone" {
  text = """
    service db workers 1 \{ work 10ms }

    scenario larger \{
      scale db to 3
      request db times 3 every 0ms
    }

    scenario as_declared \{
      request db times 3 every 0ms
    }
    """
  expect report_on(text) == """
    == larger ==

    CALL       SENT  ENDED  DEADLINE  OUTCOME  NOTES
    request 1   0ms   10ms            ok
    └─ db       0ms   10ms         -  ok
    request 2   0ms   10ms            ok
    └─ db       0ms   10ms         -  ok
    request 3   0ms   10ms            ok
    └─ db       0ms   10ms         -  ok

    SERVICE  CALLS  KEPT RUNNING  WORK  WASTED  TOO LATE
    db           3             0  30ms     0ms       0ms

    SERVICE  WORKERS  PEAK QUEUE  LONGEST WAIT  EXPIRED  REJECTED  CLEARED AT
    db             3           0           0ms        0         0           -

    3 requests (3 ok) became 3 calls, 0 of them extra.
    Of 30ms of work, 0ms was wasted.

    == as_declared ==

    CALL       SENT  ENDED  DEADLINE  OUTCOME  NOTES
    request 1   0ms   10ms            ok
    └─ db       0ms   10ms         -  ok
    request 2   0ms   20ms            ok
    └─ db       0ms   20ms         -  ok       queued 10ms
    request 3   0ms   30ms            ok
    └─ db       0ms   30ms         -  ok       queued 20ms

    SERVICE  CALLS  KEPT RUNNING  WORK  WASTED  TOO LATE
    db           3             0  30ms     0ms       0ms

    SERVICE  WORKERS  PEAK QUEUE  LONGEST WAIT  EXPIRED  REJECTED  CLEARED AT
    db             1           2          20ms        0         0        20ms

    3 requests (3 ok) became 3 calls, 0 of them extra.
    Of 30ms of work, 0ms was wasted.
    """
}

test "scale lines go by their times, whatever their order" {
  text = """
    service db workers 2 \{ work 10ms }

    scenario night_and_day \{
      scale db to 3 at 200ms
      scale db to 1 at 50ms
      request db times 2 every 0ms
      request db at 100ms times 2 every 0ms
      request db at 300ms times 3 every 0ms
    }
    """
  expect report_on(text) == """
    == night_and_day ==

    CALL        SENT  ENDED  DEADLINE  OUTCOME  NOTES
    request 1    0ms   10ms            ok
    └─ db        0ms   10ms         -  ok
    request 2    0ms   10ms            ok
    └─ db        0ms   10ms         -  ok
    request 3  100ms  110ms            ok
    └─ db      100ms  110ms         -  ok
    request 4  100ms  120ms            ok
    └─ db      100ms  120ms         -  ok       queued 10ms
    request 5  300ms  310ms            ok
    └─ db      300ms  310ms         -  ok
    request 6  300ms  310ms            ok
    └─ db      300ms  310ms         -  ok
    request 7  300ms  310ms            ok
    └─ db      300ms  310ms         -  ok

    SERVICE  CALLS  KEPT RUNNING  WORK  WASTED  TOO LATE
    db           7             0  70ms     0ms       0ms

    SERVICE  WORKERS  PEAK QUEUE  LONGEST WAIT  EXPIRED  REJECTED  CLEARED AT
    db        1 to 3           1          10ms        0         0       110ms

    7 requests (7 ok) became 7 calls, 0 of them extra.
    Of 70ms of work, 0ms was wasted.
    """
}

test "a call can take a worker that's added as it arrives, and a late scaling is no work" {
  text = """
    service scale workers 1 queue 0 \{ work 100ms }

    scenario just_in_time \{
      request scale times 3 every 20ms | timeout 60ms
      scale scale to 2 at 40ms
      scale scale to 1000 at 1h
    }
    """
  expect report_on(text) == """
    == just_in_time ==

    CALL       SENT  ENDED  DEADLINE  OUTCOME    NOTES
    request 1   0ms   60ms            timed out
    └─ scale    0ms   60ms      60ms  timed out  ran 40ms after the client gave up
    request 2  20ms   20ms            rejected
    └─ scale   20ms   20ms      80ms  rejected
    request 3  40ms  100ms            timed out
    └─ scale   40ms  100ms     100ms  timed out  ran 40ms after the client gave up

    SERVICE  CALLS  KEPT RUNNING   WORK  WASTED  TOO LATE
    scale        3             2  200ms   200ms      80ms

    SERVICE     WORKERS  PEAK QUEUE  LONGEST WAIT  EXPIRED  REJECTED  CLEARED AT
    scale    1 to 1,000           0           0ms        0         1           -

    3 requests (2 timed out, 1 rejected) became 3 calls, 0 of them extra.
    Of 200ms of work, 200ms was wasted.
    2 calls kept running after a caller gave up, for 80ms of that work. All was quiet at 140ms.
    """
}

test "all is quiet once the last attempt has ended, even a blocked one, and the last service" {
  text = """
    breaker b \{ failures 1  cooldown 1h  trials 1 }
    service db \{ work 100ms }
    scenario still_retrying \{
      request db | timeout 10ms | breaker b | retry 3 backoff 1s
    }
    scenario service_ends_last \{
      request db | timeout 10ms | breaker b | retry 3 backoff 10ms
    }
    """
  expect report_on(text) == """
    == still_retrying ==

    CALL          SENT    ENDED  DEADLINE  OUTCOME    NOTES
    request 1      0ms  3,010ms            blocked
    ├─ db          0ms     10ms      10ms  timed out  ran 90ms after the client gave up
    ├─ db      1,010ms  1,010ms         -  blocked    retry 1/3 (line 4); breaker b is open
    ├─ db      2,010ms  2,010ms         -  blocked    retry 2/3 (line 4); breaker b is open
    └─ db      3,010ms  3,010ms         -  blocked    retry 3/3 (line 4); breaker b is open

    BREAKER    AT  CHANGE
    b        10ms  opened after 1 failure

    SERVICE  CALLS  KEPT RUNNING   WORK  WASTED  TOO LATE
    db           1             1  100ms   100ms      90ms

    1 request (1 blocked) became 1 call, 0 of them extra. Breakers blocked 3 more.
    Of 100ms of work, 100ms was wasted.
    1 call kept running after a caller gave up, for 90ms of that work. All was quiet at 3,010ms.

    == service_ends_last ==

    CALL       SENT  ENDED  DEADLINE  OUTCOME    NOTES
    request 1   0ms   40ms            blocked
    ├─ db       0ms   10ms      10ms  timed out  ran 90ms after the client gave up
    ├─ db      20ms   20ms         -  blocked    retry 1/3 (line 7); breaker b is open
    ├─ db      30ms   30ms         -  blocked    retry 2/3 (line 7); breaker b is open
    └─ db      40ms   40ms         -  blocked    retry 3/3 (line 7); breaker b is open

    BREAKER    AT  CHANGE
    b        10ms  opened after 1 failure

    SERVICE  CALLS  KEPT RUNNING   WORK  WASTED  TOO LATE
    db           1             1  100ms   100ms      90ms

    1 request (1 blocked) became 1 call, 0 of them extra. Breakers blocked 3 more.
    Of 100ms of work, 100ms was wasted.
    1 call kept running after a caller gave up, for 90ms of that work. All was quiet at 100ms.
    """
}

// Longer than any random file's run.
const ages = 1_000_000

// The retry gives up, since it couldn't start within the timeout around it.
const idle_policies: List<List<Policy>> = [
  [:timeout(ages)],
  [:backup(Backup { limit: 1, delay: ages })],
  [:retry(Retry { limit: 1, backoff: 2 * ages }), :timeout(ages)],
]

fn with_idle_policies(take plan: Plan, seed: u32) -> Plan {
  var rng = random.new(seed)
  for edit call in plan.calls {
    for _ in 0..rng.below(3) {
      at = rng.below(call.layers.size + 1)
      for policy in idle_policies[rng.below(idle_policies.size)].reversed() {
        call.layers.insert(at, Layer { policy, line: 0 })
      }
    }
  }

  plan
}

// Removes each retry and backup that sent nothing, however nearly it did.
fn without_idle_policies(take plan: Plan) -> Plan {
  attempts = Played(plan).audit().attempts
  used = Set.of(attempts.flat_map(attempt => attempt.marks.map(mark => mark.site)))
  for call in 0..plan.calls.size {
    edit layers = plan.calls[call].layers
    for layer in reverse 0..layers.size {
      if layers[layer].policy is :retry(_) | :backup(_) and not used.has(Site { call, layer }) {
        layers.remove(layer)
      }
    }
  }

  plan
}

fn report_without_deadlines(plan: Plan) -> Text {
  played = Played(plan)
  var audit = played.audit()
  for edit attempt in audit.attempts { attempt.deadline = none }
  sections = summary.sections(plan, played.scenario(), audit, played.run.changes)
  tree.draw(plan, audit) + sections.join("\n")
}

test "adding or removing idle policies changes nothing in a report but its deadlines" (seed: u32) {
  for text in random_plans.write_all(seed) {
    plan = parser.parse(text)
    expected = report_without_deadlines(plan)
    expect report_without_deadlines(with_idle_policies(plan, seed)) == expected
    expect report_without_deadlines(without_idle_policies(plan)) == expected
  }
}

fn printed_time(word: Str) -> Int? { (try word.strip_suffix("ms")).replace(",", "").to_int() }

// A row's first two times are when it was sent and when it ended.
test "nothing in a report's tree ends after all was quiet" (seed: u32) {
  files = random_plans.write_all(seed)
  for text in files + files.map(random_plans.with_late_retries) {
    report = report_on(text)
    sentence = report.cut_text("All was quiet at ").1 else continue
    quiet_at = printed_time(sentence.trim_suffix(".")) else panic("{sentence}")
    for row in report.split_text("\n\n").list()[1].lines()[1..] {
      expect row.words().filter_map(printed_time)[1] <= quiet_at
    }
  }
}

test "workers that are never all busy add a table to a report, and change nothing else" (
  seed: u32,
) {
  for text in random_plans.write_all(seed) {
    var plan = parser.parse(text)
    expected = report_on_plan(plan)
    for edit service in plan.services {
      service.capacity = service.capacity else Capacity { workers: 1_000_000, queue: 0 }
    }

    expect without_queue_table(report_on_plan(plan)) == without_queue_table(expected)
  }
}

fn without_queue_table(report: Str) -> List<Str> {
  report.split_text("\n\n").filter(section => not section.contains("PEAK QUEUE"))
}

// Adds scalings to the number that a service was last given, at random places among the others.
fn with_idle_scalings(take plan: Plan, seed: u32) -> Plan {
  var rng = random.new(seed)
  for service in 0..plan.services.size {
    var workers = plan.services[service].capacity?.workers else continue
    edit scalings = plan.scenarios[0].scalings
    for at in 0..200 {
      if scalings.first_where(one => one.service == service and one.at == at) is some(given) {
        workers = given.workers
      } else if rng.chance(0.3) {
        scalings.insert(rng.below(scalings.size + 1), Scaling { service, workers, at })
      }
    }
  }

  plan
}

test "scaling a service to the number that it was last given changes nothing" (seed: u32) {
  for text in random_plans.write_all(seed) {
    plan = parser.parse(text)
    expect report_on_plan(with_idle_scalings(plan, seed)) == report_on_plan(plan)
  }
}

test "scaling a service at 0ms is the same as declaring that number" (seed: u32) {
  for text in random_plans.write_all(seed) {
    var plan = parser.parse(text)
    expected = report_on_plan(plan)
    for scaling in plan.scenarios[0].scalings.filter(one => one.at == 0) {
      edit capacity = plan.services[scaling.service].capacity else panic("it has no workers")
      capacity.workers = scaling.workers
    }

    plan.scenarios[0].scalings.retain(one => one.at > 0)
    expect report_on_plan(plan) == expected
  }
}

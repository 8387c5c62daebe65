// Whole reports.
import random
import ./parser
import ./plan { Layer, Site }
import ./policies { Backup, Policy, Retry }
import ./random_plans

fn report_on(text: Str) -> Text {
  plan = parser.parse(text)
  settings = Settings { has_tree: true, max_depth: none, max_calls: none }
  evaluate(plan, plan.scenarios[0], settings).trim_end()
}

test "the first parallel call takes the trial, though it has a timeout as well" {
  text = """
    breaker fuse \{ failures 1 cooldown 100ms trials 1 }
    service page \{
      parallel \{
        call stock | breaker fuse | timeout 1h
        call prices | breaker fuse
      }
    }
    service stock \{ work 20ms }
    service prices \{ work 20ms }
    scenario outage \{
      request stock | breaker fuse
      request page at 200ms
      slow stock by 20ms
      down stock
    }
    """
  expect report_on(text) == """
    == outage ==

    CALL           SENT  ENDED     DEADLINE  OUTCOME        NOTES
    request 1       0ms   20ms               down
    └─ stock        0ms   20ms            -  down
    request 2     200ms  200ms               failed
    └─ page       200ms  200ms            -  failed
       ├─ stock   200ms  220ms  3,600,200ms  down, ignored  trial for breaker fuse; ran 20ms after page gave up
       └─ prices  200ms  200ms            -  blocked        breaker fuse is open

    BREAKER     AT  CHANGE
    fuse      20ms  opened after 1 failure
    fuse     220ms  stayed open after a failed trial

    SERVICE  CALLS  KEPT RUNNING  WORK  WASTED  TOO LATE
    stock        2             1  40ms    40ms      20ms
    page         1             0   0ms     0ms       0ms

    2 requests (1 down, 1 failed) became 3 calls, 0 of them extra. Breakers blocked 1 more.
    Of 40ms of work, 40ms was wasted.
    1 call kept running after a caller gave up, for 20ms of that work. All was quiet at 220ms.
    """
}

test "the first parallel call takes the trial, though it has a retry and a backup as well" {
  text = """
    breaker fuse \{ failures 1 cooldown 100ms trials 1 }
    service page \{
      parallel \{
        call stock | breaker fuse | retry 2 | backup 1 after 1h
        call prices | breaker fuse
      }
    }
    service stock \{ work 20ms }
    service prices \{ work 30ms }
    scenario recovered \{
      request stock | breaker fuse
      request page at 200ms
      down stock until 100ms
    }
    """
  expect report_on(text) == """
    == recovered ==

    CALL           SENT  ENDED  DEADLINE  OUTCOME      NOTES
    request 1       0ms    0ms            down
    └─ stock        0ms    0ms         -  down
    request 2     200ms  200ms            failed
    └─ page       200ms  200ms         -  failed
       ├─ stock   200ms  220ms         -  ok, ignored  trial for breaker fuse; ran 20ms after page gave up
       └─ prices  200ms  200ms         -  blocked      breaker fuse is open

    BREAKER     AT  CHANGE
    fuse       0ms  opened after 1 failure
    fuse     220ms  closed after 1 good trial

    SERVICE  CALLS  KEPT RUNNING  WORK  WASTED  TOO LATE
    stock        2             1  20ms    20ms      20ms
    page         1             0   0ms     0ms       0ms

    2 requests (1 down, 1 failed) became 3 calls, 0 of them extra. Breakers blocked 1 more.
    Of 20ms of work, 20ms was wasted.
    1 call kept running after a caller gave up, for 20ms of that work. All was quiet at 220ms.
    """
}

test "parallel calls that go on in step make their own calls in the same order" {
  text = """
    breaker fuse \{ failures 1 cooldown 100ms trials 1 }
    service page \{
      parallel \{
        call stock | timeout 1h
        call prices
      }
    }
    service stock \{ work 5ms call db | breaker fuse }
    service prices \{ work 5ms call db | breaker fuse }
    service db \{ work 10ms }
    scenario recovered \{
      request db | breaker fuse
      request page at 200ms
      down db until 100ms
    }
    """
  expect report_on(text) == """
    == recovered ==

    CALL           SENT  ENDED     DEADLINE  OUTCOME      NOTES
    request 1       0ms    0ms               down
    └─ db           0ms    0ms            -  down
    request 2     200ms  205ms               failed
    └─ page       200ms  205ms            -  failed
       ├─ stock   200ms  215ms  3,600,200ms  ok, ignored  ran 10ms after page gave up
       │  └─ db   205ms  215ms  3,600,200ms  ok           trial for breaker fuse; ran 10ms after page gave up
       └─ prices  200ms  205ms            -  failed
          └─ db   205ms  205ms            -  blocked      breaker fuse is open

    BREAKER     AT  CHANGE
    fuse       0ms  opened after 1 failure
    fuse     215ms  closed after 1 good trial

    SERVICE  CALLS  KEPT RUNNING  WORK  WASTED  TOO LATE
    db           2             1  10ms    10ms      10ms
    page         1             0   0ms     0ms       0ms
    stock        1             1   5ms     5ms       0ms
    prices       1             0   5ms     5ms       0ms

    2 requests (1 down, 1 failed) became 5 calls, 0 of them extra. Breakers blocked 1 more.
    Of 20ms of work, 20ms was wasted.
    2 calls kept running after a caller gave up, for 10ms of that work. All was quiet at 215ms.
    """
}

test "parallel calls that time out together do so as written, however many timeouts they have" {
  text = """
    service page \{
      parallel \{
        call stock | timeout 50ms
        call prices | timeout 1h | timeout 50ms
      }
    }
    service stock \{ work 80ms }
    service prices \{ work 90ms }
    scenario both_slow \{ request page }
    """
  expect report_on(text) == """
    == both_slow ==

    CALL          SENT  ENDED  DEADLINE  OUTCOME             NOTES
    request 1      0ms   50ms            failed
    └─ page        0ms   50ms         -  failed
       ├─ stock    0ms   50ms      50ms  timed out           ran 30ms after page gave up
       └─ prices   0ms   50ms      50ms  timed out, ignored  ran 40ms after page gave up

    SERVICE  CALLS  KEPT RUNNING  WORK  WASTED  TOO LATE
    page         1             0   0ms     0ms       0ms
    stock        1             1  80ms    80ms      30ms
    prices       1             1  90ms    90ms      40ms

    1 request (1 failed) became 3 calls, 0 of them extra.
    Of 170ms of work, 170ms was wasted.
    2 calls kept running after a caller gave up, for 70ms of that work. All was quiet at 90ms.
    """
}

test "calls side by side share a breaker, inside a different one" {
  text = """
    breaker front \{ failures 2 cooldown 100ms trials 1 }
    breaker back \{ failures 2 cooldown 100ms trials 1 }
    service checkout \{
      call stock | breaker back
      call prices | breaker back
    }
    service stock \{ work 10ms }
    service prices \{ work 10ms }
    scenario blip \{
      request checkout times 5 every 60ms | breaker front
      down stock until 100ms
    }
    """
  expect report_on(text) == """
    == blip ==

    CALL           SENT  ENDED  DEADLINE  OUTCOME  NOTES
    request 1       0ms    0ms            failed
    └─ checkout     0ms    0ms         -  failed
       └─ stock     0ms    0ms         -  down
    request 2      60ms   60ms            failed
    └─ checkout    60ms   60ms         -  failed
       └─ stock    60ms   60ms         -  down
    request 3     120ms  120ms            blocked
    └─ checkout   120ms  120ms         -  blocked  breaker front is open
    request 4     180ms  200ms            ok
    └─ checkout   180ms  200ms         -  ok       trial for breaker front
       ├─ stock   180ms  190ms         -  ok       trial for breaker back
       └─ prices  190ms  200ms         -  ok
    request 5     240ms  260ms            ok
    └─ checkout   240ms  260ms         -  ok
       ├─ stock   240ms  250ms         -  ok
       └─ prices  250ms  260ms         -  ok

    BREAKER     AT  CHANGE
    back      60ms  opened after 2 failures
    front     60ms  opened after 2 failures
    back     190ms  closed after 1 good trial
    front    200ms  closed after 1 good trial

    SERVICE   CALLS  KEPT RUNNING  WORK  WASTED  TOO LATE
    checkout      4             0   0ms     0ms       0ms
    stock         4             0  20ms     0ms       0ms
    prices        2             0  20ms     0ms       0ms

    5 requests (2 ok, 2 failed, 1 blocked) became 10 calls, 0 of them extra. Breakers blocked 1 more.
    Of 40ms of work, 0ms was wasted.
    """
}

// Longer than any random file's run.
const ages = 1_000_000

// The retry gives up, since it couldn't start within the timeout around it.
const idle_policies: List<List<Policy>> = [
  [:timeout(ages)],
  [:backup(Backup { limit: 1, delay: ages })],
  [:retry(Retry { limit: 1, backoff: 2 * ages }), :timeout(ages)],
]

fn with_idle_policies(take plan: Plan, seed: u32) -> Plan {
  var rng = random.new(seed)
  for edit call in plan.calls {
    for _ in 0..rng.below(3) {
      at = rng.below(call.layers.size + 1)
      for policy in idle_policies[rng.below(idle_policies.size)].reversed() {
        call.layers.insert(at, Layer { policy, line: 0 })
      }
    }
  }

  plan
}

// Removes each retry and backup that sent nothing, however nearly it did.
fn without_idle_policies(take plan: Plan) -> Plan {
  attempts = Audit(simulation.run(plan, plan.scenarios[0])).attempts
  used = Set.of(attempts.flat_map(attempt => attempt.marks.map(mark => mark.site)))
  for call in 0..plan.calls.size {
    edit layers = plan.calls[call].layers
    for layer in reverse 0..layers.size {
      if layers[layer].policy is :retry(_) | :backup(_) and not used.has(Site { call, layer }) {
        layers.remove(layer)
      }
    }
  }

  plan
}

fn report_without_deadlines(plan: Plan) -> Text {
  run = simulation.run(plan, plan.scenarios[0])
  var audit = Audit(run)
  for edit attempt in audit.attempts { attempt.deadline = none }
  tree.draw(plan, audit) + summary.sections(plan, audit, run.changes).join("\n")
}

test "adding or removing idle policies changes nothing in a report but its deadlines" (seed: u32) {
  for text in random_plans.write_all(seed) {
    plan = parser.parse(text)
    expected = report_without_deadlines(plan)
    expect report_without_deadlines(with_idle_policies(plan, seed)) == expected
    expect report_without_deadlines(without_idle_policies(plan)) == expected
  }
}

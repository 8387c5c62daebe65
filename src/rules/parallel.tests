// Parallel steps: when one ends, and that its calls keep the order in which they're written.
import ../audit { Attempt, Audit }
import ../testing/random_plans
import ../testing/runs { endings, play, report_on, served }
import ../testing/samples { both_timed, pair }

test "parallel calls succeed with the last of them, and fail with the first" {
  services =
    `service a { parallel { call b call c } } service b { work 9ms } service c { work 4ms }`
  expect served(services, "request a") == ["a 0-9 ok", "b 0-9 ok", "c 0-4 ok"]
  expect served(services, "request a  down c") == ["a 0-0 failed", "b 0-9 ok", "c 0-0 down"]
}

test "parallel calls are all sent before any arrives, and calls arrive as they were sent" {
  expect endings(pair("call a | breaker fuse  call b | breaker fuse"), "request web  down a")
    == "a 0-0 down, web 0-0 failed, b 0-0 ok"
  expect endings(pair("call a  call b", a: "call cache"), "request web")
    == "b 0-0 ok, cache 0-0 ok, a 0-0 ok, web 0-0 ok"
}

test "parallel calls time out as they're written, whatever each was doing" {
  first = "a 0-10 timed out, web 0-10 failed"
  expect endings(pair(both_timed, a: "work 1s", b: "call db"), "request web")
    == "{first}, db 0-10 timed out, b 0-10 timed out"
  expect endings(pair(both_timed, a: "work 1s", b: "work 10ms work 1ms"), "request web")
    == "{first}, b 0-10 timed out"

  script = "request web  slow cache by 10ms  down cache"
  expect endings(pair(both_timed, a: "work 1s", b: "call cache"), script)
    == "cache 0-10 down, {first}, b 0-10 timed out"

  calls = "call a | timeout 5ms | retry 1  call b | timeout 10ms"
  expect endings(pair(calls, a: "work 1s", b: "work 1s"), "request web")
    == "a 0-5 timed out, a 5-10 timed out, web 0-10 failed, b 0-10 timed out"
}

test "the first parallel call takes the trial, though it has a timeout as well" {
  text = """
    breaker fuse \{ failures 1 cooldown 100ms trials 1 }
    service page \{
      parallel \{
        call stock | breaker fuse | timeout 1h
        call prices | breaker fuse
      }
    }
    service stock \{ work 20ms }
    service prices \{ work 20ms }
    scenario outage \{
      request stock | breaker fuse
      request page at 200ms
      slow stock by 20ms
      down stock
    }
    """
  expect report_on(text) == """
    == outage ==

    CALL           SENT  ENDED     DEADLINE  OUTCOME        NOTES
    request 1       0ms   20ms               down
    └─ stock        0ms   20ms            -  down
    request 2     200ms  200ms               failed
    └─ page       200ms  200ms            -  failed
       ├─ stock   200ms  220ms  3,600,200ms  down, ignored  trial for breaker fuse; ran 20ms after page gave up
       └─ prices  200ms  200ms            -  blocked        breaker fuse is open

    BREAKER     AT  CHANGE
    fuse      20ms  opened after 1 failure
    fuse     220ms  stayed open after a failed trial

    SERVICE  CALLS  KEPT RUNNING  WORK  WASTED  TOO LATE
    stock        2             1  40ms    40ms      20ms
    page         1             0   0ms     0ms       0ms

    2 requests (1 down, 1 failed) became 3 calls, 0 of them extra. Breakers blocked 1 more.
    Of 40ms of work, 40ms was wasted.
    1 call kept running after a caller gave up, for 20ms of that work. All was quiet at 220ms.
    """
}

test "the first parallel call takes the trial, though it has a retry and a backup as well" {
  text = """
    breaker fuse \{ failures 1 cooldown 100ms trials 1 }
    service page \{
      parallel \{
        call stock | breaker fuse | retry 2 | backup 1 after 1h
        call prices | breaker fuse
      }
    }
    service stock \{ work 20ms }
    service prices \{ work 30ms }
    scenario recovered \{
      request stock | breaker fuse
      request page at 200ms
      down stock until 100ms
    }
    """
  expect report_on(text) == """
    == recovered ==

    CALL           SENT  ENDED  DEADLINE  OUTCOME      NOTES
    request 1       0ms    0ms            down
    └─ stock        0ms    0ms         -  down
    request 2     200ms  200ms            failed
    └─ page       200ms  200ms         -  failed
       ├─ stock   200ms  220ms         -  ok, ignored  trial for breaker fuse; ran 20ms after page gave up
       └─ prices  200ms  200ms         -  blocked      breaker fuse is open

    BREAKER     AT  CHANGE
    fuse       0ms  opened after 1 failure
    fuse     220ms  closed after 1 good trial

    SERVICE  CALLS  KEPT RUNNING  WORK  WASTED  TOO LATE
    stock        2             1  20ms    20ms      20ms
    page         1             0   0ms     0ms       0ms

    2 requests (1 down, 1 failed) became 3 calls, 0 of them extra. Breakers blocked 1 more.
    Of 20ms of work, 20ms was wasted.
    1 call kept running after a caller gave up, for 20ms of that work. All was quiet at 220ms.
    """
}

test "parallel calls that go on in step make their own calls in the same order" {
  text = """
    breaker fuse \{ failures 1 cooldown 100ms trials 1 }
    service page \{
      parallel \{
        call stock | timeout 1h
        call prices
      }
    }
    service stock \{ work 5ms call db | breaker fuse }
    service prices \{ work 5ms call db | breaker fuse }
    service db \{ work 10ms }
    scenario recovered \{
      request db | breaker fuse
      request page at 200ms
      down db until 100ms
    }
    """
  expect report_on(text) == """
    == recovered ==

    CALL           SENT  ENDED     DEADLINE  OUTCOME      NOTES
    request 1       0ms    0ms               down
    └─ db           0ms    0ms            -  down
    request 2     200ms  205ms               failed
    └─ page       200ms  205ms            -  failed
       ├─ stock   200ms  215ms  3,600,200ms  ok, ignored  ran 10ms after page gave up
       │  └─ db   205ms  215ms  3,600,200ms  ok           trial for breaker fuse; ran 10ms after page gave up
       └─ prices  200ms  205ms            -  failed
          └─ db   205ms  205ms            -  blocked      breaker fuse is open

    BREAKER     AT  CHANGE
    fuse       0ms  opened after 1 failure
    fuse     215ms  closed after 1 good trial

    SERVICE  CALLS  KEPT RUNNING  WORK  WASTED  TOO LATE
    db           2             1  10ms    10ms      10ms
    page         1             0   0ms     0ms       0ms
    stock        1             1   5ms     5ms       0ms
    prices       1             0   5ms     5ms       0ms

    2 requests (1 down, 1 failed) became 5 calls, 0 of them extra. Breakers blocked 1 more.
    Of 20ms of work, 20ms was wasted.
    2 calls kept running after a caller gave up, for 10ms of that work. All was quiet at 215ms.
    """
}

test "parallel calls that time out together do so as written, however many timeouts they have" {
  text = """
    service page \{
      parallel \{
        call stock | timeout 50ms
        call prices | timeout 1h | timeout 50ms
      }
    }
    service stock \{ work 80ms }
    service prices \{ work 90ms }
    scenario both_slow \{ request page }
    """
  expect report_on(text) == """
    == both_slow ==

    CALL          SENT  ENDED  DEADLINE  OUTCOME             NOTES
    request 1      0ms   50ms            failed
    └─ page        0ms   50ms         -  failed
       ├─ stock    0ms   50ms      50ms  timed out           ran 30ms after page gave up
       └─ prices   0ms   50ms      50ms  timed out, ignored  ran 40ms after page gave up

    SERVICE  CALLS  KEPT RUNNING  WORK  WASTED  TOO LATE
    page         1             0   0ms     0ms       0ms
    stock        1             1  80ms    80ms      30ms
    prices       1             1  90ms    90ms      40ms

    1 request (1 failed) became 3 calls, 0 of them extra.
    Of 170ms of work, 170ms was wasted.
    2 calls kept running after a caller gave up, for 70ms of that work. All was quiet at 90ms.
    """
}

// Calls are numbered as they're written, and attempts are listed as they're sent.
fn expect_written_order(attempts: [Attempt]) {
  for _, together in attempts.group_by(one => one.sent_at) {
    var senders = List<Size>()
    for one in together { senders.push_unique(one.call) }
    expect senders.is_sorted()
  }

  waits = attempts.filter(one => one.ending.outcome is :timed_out and one.sent_at < one.ending.at)
  expect waits.sorted_by(one => one.ending.order).map(one => (one.ending.at, one.call)).is_sorted()
}

test "the calls of a parallel step are sent, and time out, as they're written" (seed: u32) {
  for text in random_plans.write_all(seed) {
    played = play(text)
    plan = played.plan
    audit = played.audit()
    for caller in audit.attempts {
      attempts = caller.children.map(id => audit.attempts[id])
      for step in plan.services[plan.calls[caller.call].callee].steps {
        :parallel(calls) = step else continue
        expect_written_order(attempts.filter(one => calls.has(one.call)))
      }
    }
  }
}

fn Audit.expect_ahead(self, first: Size, second: Size) {
  (leader, follower) = (@attempts[first], @attempts[second])
  expect first < second and leader.ending.order < follower.ending.order
  expect leader.children.size == follower.children.size
  for index, child in leader.children { @expect_ahead(child, follower.children[index]) }
}

test "of two parallel calls that do just the same, the first stays ahead at every level" (
  seed: u32,
) {
  audit = play("""
    service twins \{ parallel \{ call s0 | timeout 1h  call s0 } }
    scenario in_step \{ request twins  down s3 until 20ms }
    {random_plans.deep(seed, has_breakers: false).text()}
    """)
    .audit()
  twins = audit.attempts[0].children.sorted_by(id => audit.attempts[id].call)
  audit.expect_ahead(twins[0], twins[1])
}

// Breakers in whole runs. breaker.tests tries one by itself, and nesting.tests has the files that
// are refused for their breakers.
import ../audit { compare_with_model }
import ../plan { Plan }
import ../spans { Span }
import ../testing/model { no_limit }
import ../testing/plain_breaker { Passage }
import ../testing/random_plans
import ../testing/runs { play, report_on, requests, served }
import ../testing/samples { fuse, shop }
import ../testing/ties { Instant }

test "a breaker blocks requests through an outage, tries one, and recovers" {
  script = "request db times 8 every 50ms | breaker fuse  down db until 200ms"
  expect requests(fuse + shop, script) == [
    "db 0-0 down", "db 50-50 down", "db 100-100 blocked", "db 150-150 down", "db 200-200 blocked",
    "db 250-260 ok", "db 300-310 ok", "db 350-360 ok",
  ]
}

test "of many requests at once, only one is the trial" {
  script = """
    request db times 2 every 0ms | timeout 1ms | breaker fuse
    request db at 101ms times 50 every 0ms | breaker fuse
    """
  expect served(fuse + shop, script) == ["db 0-10 ok", "db 0-10 ok", "db 101-111 ok"]
}

test "a breaker inside a retry sees each attempt, and one outside sees one outcome" {
  expect served(fuse + shop, "request db | breaker fuse | retry 9  down db").size == 2
  expect served(fuse + shop, "request db | retry 9 | breaker fuse  down db").size == 10
}

test "a breaker closes once all its trials have passed, and a trial may retry" {
  text = """
    breaker fuse \{ failures 1  cooldown 100ms  trials 2 }
    service db \{ work 30ms }
    scenario two_trials \{
      request db | breaker fuse
      request db at 100ms times 3 every 10ms | retry 1 backoff 5ms | breaker fuse
      request db at 140ms | breaker fuse
      down db until 101ms
    }
    """
  expect report_on(text) == """
    == two_trials ==

    CALL        SENT  ENDED  DEADLINE  OUTCOME  NOTES
    request 1    0ms    0ms            down
    └─ db        0ms    0ms         -  down
    request 2  100ms  135ms            ok
    ├─ db      100ms  100ms         -  down     trial for breaker fuse
    └─ db      105ms  135ms         -  ok       trial for breaker fuse; retry 1/1 (line 5)
    request 3  110ms  140ms            ok
    └─ db      110ms  140ms         -  ok       trial for breaker fuse
    request 4  120ms  120ms            blocked
    └─ db      120ms  120ms         -  blocked  breaker fuse is open
    request 5  140ms  170ms            ok
    └─ db      140ms  170ms         -  ok

    CALL              POLICY   LINE  EXTRA ATTEMPTS  LED TO  WORK
    the client -> db  retry 1     5               1       0  30ms

    BREAKER     AT  CHANGE
    fuse       0ms  opened after 1 failure
    fuse     140ms  closed after 2 good trials

    SERVICE  CALLS  KEPT RUNNING  WORK  WASTED  TOO LATE
    db           5             0  90ms     0ms       0ms

    5 requests (3 ok, 1 down, 1 blocked) became 5 calls, 1 of them extra. Breakers blocked 1 more.
    Of 90ms of work, 0ms was wasted.
    """
}

test "calls side by side share a breaker, inside a different one" {
  text = """
    breaker front \{ failures 2 cooldown 100ms trials 1 }
    breaker back \{ failures 2 cooldown 100ms trials 1 }
    service checkout \{
      call stock | breaker back
      call prices | breaker back
    }
    service stock \{ work 10ms }
    service prices \{ work 10ms }
    scenario blip \{
      request checkout times 5 every 60ms | breaker front
      down stock until 100ms
    }
    """
  expect report_on(text) == """
    == blip ==

    CALL           SENT  ENDED  DEADLINE  OUTCOME  NOTES
    request 1       0ms    0ms            failed
    └─ checkout     0ms    0ms         -  failed
       └─ stock     0ms    0ms         -  down
    request 2      60ms   60ms            failed
    └─ checkout    60ms   60ms         -  failed
       └─ stock    60ms   60ms         -  down
    request 3     120ms  120ms            blocked
    └─ checkout   120ms  120ms         -  blocked  breaker front is open
    request 4     180ms  200ms            ok
    └─ checkout   180ms  200ms         -  ok       trial for breaker front
       ├─ stock   180ms  190ms         -  ok       trial for breaker back
       └─ prices  190ms  200ms         -  ok
    request 5     240ms  260ms            ok
    └─ checkout   240ms  260ms         -  ok
       ├─ stock   240ms  250ms         -  ok
       └─ prices  250ms  260ms         -  ok

    BREAKER     AT  CHANGE
    back      60ms  opened after 2 failures
    front     60ms  opened after 2 failures
    back     190ms  closed after 1 good trial
    front    200ms  closed after 1 good trial

    SERVICE   CALLS  KEPT RUNNING  WORK  WASTED  TOO LATE
    checkout      4             0   0ms     0ms       0ms
    stock         4             0  20ms     0ms       0ms
    prices        2             0  20ms     0ms       0ms

    5 requests (2 ok, 2 failed, 1 blocked) became 10 calls, 0 of them extra. Breakers blocked 1 more.
    Of 40ms of work, 0ms was wasted.
    """
}

// Lists all that really got past a breaker, whatever the run says of its verdicts.
fn passages_through(plan: Plan, spans: [Span], breaker: Size) -> List<Passage> {
  var passages = List<Passage>()
  for id, asked in ties.openings(spans) {
    :policy(site) = spans[spans[id].parent else continue].task else continue
    if plan.layer(site).policy != :breaker(breaker) { continue }
    is_ok = spans[id].end().outcome is :ok
    passages.push(Passage { asked, answered: ties.end_of(spans[id]), is_ok })
  }

  passages
}

// When a breaker should be open is worked out from how the calls through it ended.
fn expect_only_trials(text: Str) {
  played = play(text)
  for id, breaker in played.plan.breakers {
    passages = passages_through(played.plan, played.spans(), id)
    changes = plain_breaker.replay(breaker.limits, passages).changes
    for index, (opened, change) in changes {
      if change is :closed { continue }
      until = changes.get(index + 1).map(next => next.0) else Instant { at: no_limit }
      trials = passages.filter(passage => opened < passage.asked < until)
      expect trials.size <= breaker.limits.trials
      expect trials.all(trial => trial.asked.at >= opened.at + breaker.limits.cooldown)
    }
  }
}

test "while a breaker is open, nothing gets through it but its trials" (seed: u32) {
  for text in random_plans.write_all(seed) { expect_only_trials(text) }
}

// Each trial is sent, fails and is retried at the instant that the breaker opens again.
const instant_trials = """
  breaker fuse \{ failures 1 cooldown 10ms trials 2 }
  policy careful = breaker fuse | retry 3
  service web \{ parallel \{ call db | careful  call db | careful  call db | careful } }
  service db \{}
  scenario s \{ request web times 8 every 5ms  down db until 25ms }
  """

test "only trials get through a breaker at the instant that it changes" {
  expect_only_trials(instant_trials)
  compare_with_model(instant_trials)
}

// Scripted delays and outages: which calls meet them, with or without a queue, and what they do.
import ../testing/model { no_limit }
import ../testing/random_plans
import ../testing/runs { play, report_on, requests, served }
import ../testing/samples { one_place, one_worker, shop }

test "requests overlap, and each meets the faults in force when its call arrives" {
  script = "request web times 3 every 10ms  slow db by 100ms until 25ms  slow db by 1s from 15ms"
  expect requests(shop, script) == ["web 0-116 ok", "web 10-1126 ok", "web 20-1036 ok"]
}

test "an outage fails the caller, which takes no more steps" {
  expect served(shop, "request web  down db") == ["web 0-5 failed", "db 5-5 down"]
}

test "a service that's both slow and down fails after the delay" {
  expect served(shop, "request db  down db  slow db by 1s") == ["db 0-1000 down"]
}

test "a call meets the faults that are in force when it gets its worker" {
  script = "request db times 3 every 0ms  slow db by 5ms until 1ms  down db from 20ms until 26ms"
  expect served(one_worker, script) == ["db 0-15 ok", "db 0-25 ok", "db 0-25 down"]
}

test "a call that's sent into an outage only meets its delay if it finds a free worker" {
  script = "request db times 2 every 0ms  down db  slow db by 5ms"
  expect served(each(one_worker, one_place, `service db workers 1 queue 0 {}`), script)
    == ["db 0-5 down", "db 0-0 down"]
}

test "a call that's sent into an outage can't have a worker that's freed later in that instant" {
  services = one_worker + `service web { work 10ms call db }`
  faults = "down db from 10ms  slow db by 5ms from 10ms"
  expect served(services, "request web  request db  {faults}").last() == "db 10-10 down"
  expect served(services, "request db  request web  {faults}").last() == "db 10-15 down"
}

test "a busy service that's down says so at once, and its breaker opens" {
  text = """
    breaker fuse \{ failures 2  cooldown 10s  trials 1 }
    service export workers 2 \{ work 30s }
    scenario restart \{
      request export times 7 every 5s | breaker fuse
      down export from 8s until 28s
    }
    """
  expect report_on(text) == """
    == restart ==

    CALL           SENT     ENDED  DEADLINE  OUTCOME  NOTES
    request 1       0ms  30,000ms            ok
    └─ export       0ms  30,000ms         -  ok
    request 2   5,000ms  35,000ms            ok
    └─ export   5,000ms  35,000ms         -  ok
    request 3  10,000ms  10,000ms            down
    └─ export  10,000ms  10,000ms         -  down
    request 4  15,000ms  15,000ms            down
    └─ export  15,000ms  15,000ms         -  down
    request 5  20,000ms  20,000ms            blocked
    └─ export  20,000ms  20,000ms         -  blocked  breaker fuse is open
    request 6  25,000ms  25,000ms            down
    └─ export  25,000ms  25,000ms         -  down     trial for breaker fuse
    request 7  30,000ms  30,000ms            blocked
    └─ export  30,000ms  30,000ms         -  blocked  breaker fuse is open

    BREAKER        AT  CHANGE
    fuse     15,000ms  opened after 2 failures
    fuse     25,000ms  stayed open after a failed trial

    SERVICE  CALLS  KEPT RUNNING      WORK  WASTED  TOO LATE
    export       5             0  60,000ms     0ms       0ms

    SERVICE  WORKERS  PEAK QUEUE  LONGEST WAIT  EXPIRED  REJECTED  CLEARED AT
    export         2           0           0ms        0         0           -

    7 requests (2 ok, 3 down, 2 blocked) became 5 calls, 0 of them extra. Breakers blocked 2 more.
    Of 60,000ms of work, 0ms was wasted.
    """
}

test "an outage turns away just the calls that arrive in it, in time, and find no worker" {
  text = """
    service db workers 1 queue 2 \{ work 100ms }
    service old ignores deadlines \{ work 20ms  call db }
    scenario edges \{
      request db times 3 every 0ms
      request old | timeout 5ms
      request db at 10ms times 3 every 20ms
      down db from 10ms until 50ms
    }
    scenario slow_too \{
      request db times 2 every 10ms | retry 1 backoff 45ms
      slow db by 40ms until 50ms
      down db until 50ms
    }
    """
  expect report_on(text) == """
    == edges ==

    CALL       SENT  ENDED  DEADLINE  OUTCOME    NOTES
    request 1   0ms  100ms            ok
    └─ db       0ms  100ms         -  ok
    request 2   0ms  200ms            ok
    └─ db       0ms  200ms         -  ok         queued 100ms
    request 3   0ms  300ms            ok
    └─ db       0ms  300ms         -  ok         queued 200ms
    request 4   0ms    5ms            timed out
    └─ old      0ms    5ms       5ms  timed out  ran 15ms after the client gave up
       └─ db   20ms   20ms       5ms  timed out  sent after the client gave up, ran 0ms
    request 5  10ms   10ms            down
    └─ db      10ms   10ms         -  down
    request 6  30ms   30ms            down
    └─ db      30ms   30ms         -  down
    request 7  50ms   50ms            rejected
    └─ db      50ms   50ms         -  rejected

    SERVICE  CALLS  KEPT RUNNING   WORK  WASTED  TOO LATE
    db           7             1  300ms     0ms       0ms
    old          1             1   20ms    20ms      15ms

    SERVICE  WORKERS  PEAK QUEUE  LONGEST WAIT  EXPIRED  REJECTED  CLEARED AT
    db             1           2         200ms        0         1       200ms

    7 requests (3 ok, 2 down, 1 timed out, 1 rejected) became 8 calls, 0 of them extra.
    Of 320ms of work, 20ms was wasted.
    2 calls kept running after a caller gave up, for 15ms of that work. All was quiet at 300ms.

    == slow_too ==

    CALL       SENT  ENDED  DEADLINE  OUTCOME  NOTES
    request 1   0ms  255ms            ok
    ├─ db       0ms   40ms         -  down
    └─ db      85ms  255ms         -  ok       retry 1/1 (line 10); queued 70ms
    request 2  10ms  155ms            ok
    ├─ db      10ms   10ms         -  down
    └─ db      55ms  155ms         -  ok       retry 1/1 (line 10)

    CALL              POLICY   LINE  EXTRA ATTEMPTS  LED TO   WORK
    the client -> db  retry 1    10               2       0  200ms

    SERVICE  CALLS  KEPT RUNNING   WORK  WASTED  TOO LATE
    db           4             0  240ms    40ms       0ms

    SERVICE  WORKERS  PEAK QUEUE  LONGEST WAIT  EXPIRED  REJECTED  CLEARED AT
    db             1           1          70ms        0         0       155ms

    2 requests (2 ok) became 4 calls, 2 of them extra.
    Of 240ms of work, 40ms was wasted.
    """
}

test "a call that reaches a service while it's down never succeeds, waits or is rejected" (
  seed: u32,
) {
  for text in random_plans.write_all(seed) {
    played = play(text)
    outages = played.scenario().faults.filter(fault => fault.effect is :down)
    for attempt in played.audit().attempts {
      is_in_outage = outages.any(outage => {
        outage.service == played.plan.calls[attempt.call].callee
          and outage.from <= attempt.sent_at < (outage.until else no_limit)
      })

      if not is_in_outage { continue }
      expect attempt.ending.outcome is :down | :timed_out | :blocked
      expect attempt.time_queued() == 0 and attempt.children.is_empty()
    }
  }
}

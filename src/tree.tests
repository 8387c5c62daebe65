import ./testing/runs { play_script }

fn drawn(services: Str, script: Str, max_depth: Count? = none) -> Text {
  played = play_script(services, script)
  draw(played.plan, played.audit(), max_depth).trim_end()
}

test "each call is drawn under its caller" {
  services = `service web { call cart call db } service cart { call db } service db { work 10ms }`
  expect drawn(services, "request web  request db at 1s  down db from 1s") == """
    CALL            SENT    ENDED  DEADLINE  OUTCOME  NOTES
    request 1        0ms     20ms            ok
    └─ web           0ms     20ms         -  ok
       ├─ cart       0ms     10ms         -  ok
       │  └─ db      0ms     10ms         -  ok
       └─ db        10ms     20ms         -  ok
    request 2    1,000ms  1,000ms            down
    └─ db        1,000ms  1,000ms         -  down
    """
}

test "an attempt names each of its call's policies that had a hand in it" {
  services = """
    breaker fuse \{ failures 1 cooldown 15ms trials 1 }
    service web \{ call db | backup 1 after 4ms | breaker fuse | retry 2 backoff 10ms }
    service db \{ work 10ms }
    """
  expect drawn(services, "request web | timeout 90ms  down db until 1ms  down db from 24ms") == """
    CALL       SENT  ENDED  DEADLINE  OUTCOME  NOTES
    request 1   0ms   30ms            ok
    └─ web      0ms   30ms      90ms  ok
       ├─ db    0ms    0ms      90ms  down
       ├─ db   10ms   10ms      90ms  blocked  retry 1/2 (line 2); breaker fuse is open
       ├─ db   20ms   30ms      90ms  ok       retry 2/2 (line 2); trial for breaker fuse
       └─ db   24ms   24ms      90ms  down     retry 2/2 (line 2); trial for breaker fuse; backup 1/1 (line 2)
    """
}

test "what kept running says for how long, and who gave up on it" {
  services = `service web { call db call db } service db { work 10ms }`
  expect drawn(services, "request web | backup 1 after 5ms  slow db by 50ms until 1ms") == """
    CALL       SENT  ENDED  DEADLINE  OUTCOME      NOTES
    request 1   0ms   25ms            ok
    ├─ web      0ms   70ms         -  ok, ignored  ran 45ms after the client gave up
    │  ├─ db    0ms   60ms         -  ok           ran 35ms after the client gave up
    │  └─ db   60ms   70ms         -  ok           sent after the client gave up, ran 10ms
    └─ web      5ms   25ms         -  ok           backup 1/1 (line 1)
       ├─ db    5ms   15ms         -  ok
       └─ db   15ms   25ms         -  ok
    """
}

test "a failed parallel call abandons the others" {
  services = `service a { parallel { call b call c | timeout 2ms } }`
    + `service b { work 9ms } service c { work 4ms }`
  expect drawn(services, "request a") == """
    CALL       SENT  ENDED  DEADLINE  OUTCOME      NOTES
    request 1   0ms    2ms            failed
    └─ a        0ms    2ms         -  failed
       ├─ b     0ms    9ms         -  ok, ignored  ran 7ms after a gave up
       └─ c     0ms    2ms       2ms  timed out    ran 2ms after a gave up
    """
}

test "calls that are too deep are counted" {
  services = `service web { call cart call db } service cart { call db } service db {}`
  expect drawn(services, "request web", max_depth: 1) == """
    CALL            SENT  ENDED  DEADLINE  OUTCOME  NOTES
    request 1        0ms    0ms            ok
    └─ web           0ms    0ms         -  ok
       └─ (3 more)
    """
}

test "a call is only noted as too late if it outlasted the instant that its caller gave up" {
  services = `service web ignores deadlines { call db call db work 1ms call db }`
    + `service db ignores deadlines {}`
  expect drawn(services, "request web | timeout 5ms  slow db by 5ms until 6ms") == """
    CALL       SENT  ENDED  DEADLINE  OUTCOME    NOTES
    request 1   0ms    5ms            timed out
    └─ web      0ms    5ms       5ms  timed out  ran 6ms after the client gave up
       ├─ db    0ms    5ms       5ms  ok
       ├─ db    5ms   10ms       5ms  ok         ran 5ms after the client gave up
       └─ db   11ms   11ms       5ms  ok         sent after the client gave up, ran 0ms
    """
  expect not drawn(`service db { work 5ms }`, "request db | backup 1 after 0ms").contains("gave up")
}

test "of several breakers, a note names the one that acted" {
  services = """
    breaker slack \{ failures 9 cooldown 1s trials 1 }
    breaker fuse \{ failures 1 cooldown 2ms trials 1 }
    service db \{}
    """
  script = "request db times 3 every 1ms | breaker slack | timeout 1s | breaker fuse  down db"
  expect drawn(services, script) == """
    CALL       SENT  ENDED  DEADLINE  OUTCOME  NOTES
    request 1   0ms    0ms            down
    └─ db       0ms    0ms   1,000ms  down
    request 2   1ms    1ms            blocked
    └─ db       1ms    1ms         -  blocked  breaker fuse is open
    request 3   2ms    2ms            down
    └─ db       2ms    2ms   1,002ms  down     trial for breaker fuse
    """
}

test "a wait is noted after the policies and before the overrun, unless it took no time" {
  services =
    `service db ignores deadlines workers 1 { work 1s } service cache workers 1 { work 0ms }`
      + ` service web { parallel { call cache call cache } }`
  expect drawn(services, "request db | timeout 20ms | retry 1  request web") == """
    CALL         SENT  ENDED  DEADLINE  OUTCOME    NOTES
    request 1     0ms   40ms            timed out
    ├─ db         0ms   20ms      20ms  timed out  ran 980ms after the client gave up
    └─ db        20ms   40ms      40ms  timed out  retry 1/1 (line 1); queued 980ms; ran 1,960ms after the client gave up
    request 2     0ms    0ms            ok
    └─ web        0ms    0ms         -  ok
       ├─ cache   0ms    0ms         -  ok
       └─ cache   0ms    0ms         -  ok
    """
}

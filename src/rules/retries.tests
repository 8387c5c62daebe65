// When a retry is sent, and when it gives up.
import ../testing/runs { report_on, requests, served }
import ../testing/samples { shop }

test "a retry stops at its first success, or at its limit" {
  expect served(shop, "request db | retry 5 backoff 10ms  down db until 15ms")
    == ["db 0-0 down", "db 10-10 down", "db 20-30 ok"]
  expect served(shop, "request db | retry 3 backoff 10ms doubling  down db")
    == ["db 0-0 down", "db 10-10 down", "db 30-30 down", "db 70-70 down"]
}

test "a retry doesn't wait out a backoff that would use up its time" {
  expect requests(shop, "request db | retry 5 backoff 10ms | timeout 20ms  down db")
    == ["db 0-10 down"]
}

test "a doubling backoff gives up if it would end at the deadline, but not just before it" {
  text = """
    service db \{ work 10ms }
    scenario gives_up \{
      request db | retry 5 backoff 10ms doubling | timeout 150ms
      down db
    }
    scenario just_in_time \{
      request db | retry 5 backoff 10ms doubling | timeout 160ms
      down db until 100ms
    }
    """
  expect report_on(text) == """
    == gives_up ==

    CALL       SENT  ENDED  DEADLINE  OUTCOME  NOTES
    request 1   0ms   70ms            down
    ├─ db       0ms    0ms     150ms  down
    ├─ db      10ms   10ms     150ms  down     retry 1/5 (line 3)
    ├─ db      30ms   30ms     150ms  down     retry 2/5 (line 3)
    └─ db      70ms   70ms     150ms  down     retry 3/5 (line 3)

    CALL              POLICY   LINE  EXTRA ATTEMPTS  LED TO  WORK
    the client -> db  retry 5     3               3       0   0ms

    SERVICE  CALLS  KEPT RUNNING  WORK  WASTED  TOO LATE
    db           4             0   0ms     0ms       0ms

    1 request (1 down) became 4 calls, 3 of them extra.
    Of 0ms of work, 0ms was wasted.

    == just_in_time ==

    CALL        SENT  ENDED  DEADLINE  OUTCOME  NOTES
    request 1    0ms  160ms            ok
    ├─ db        0ms    0ms     160ms  down
    ├─ db       10ms   10ms     160ms  down     retry 1/5 (line 7)
    ├─ db       30ms   30ms     160ms  down     retry 2/5 (line 7)
    ├─ db       70ms   70ms     160ms  down     retry 3/5 (line 7)
    └─ db      150ms  160ms     160ms  ok       retry 4/5 (line 7)

    CALL              POLICY   LINE  EXTRA ATTEMPTS  LED TO  WORK
    the client -> db  retry 5     7               4       0  10ms

    SERVICE  CALLS  KEPT RUNNING  WORK  WASTED  TOO LATE
    db           5             0  10ms     0ms       0ms

    1 request (1 ok) became 5 calls, 4 of them extra.
    Of 10ms of work, 0ms was wasted.
    """
}

test "a timeout inside a retry is for each attempt, and one outside is for them all" {
  expect served(shop, "request db | timeout 4ms | retry 2")
    == ["db 0-10 ok", "db 4-14 ok", "db 8-18 ok"]
  expect served(shop, "request db | retry 2 | timeout 4ms") == ["db 0-10 ok"]
}

test "nested retries multiply" {
  services = `service a { call b | retry 3 } service b { call c | retry 4 } service c {}`
  expect served(services, "request a | retry 2  down c").count(run => run == "c 0-0 down") == 60
}

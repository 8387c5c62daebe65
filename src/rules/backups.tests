// When a backup is sent, and what becomes of the copies that lose.
import ../testing/runs { report_on, requests, served }
import ../testing/samples { shop }

test "a backup overtakes a slow attempt, which runs on unheard" {
  script = "request db | backup 1 after 20ms  slow db by 1s until 1ms"
  expect requests(shop, script) == ["db 0-30 ok"]
  expect served(shop, script) == ["db 0-1010 ok", "db 20-30 ok"]
}

test "no backup is sent after an answer, after a failure, or at the deadline" {
  expect served(shop, "request db | backup 2 after 10ms") == ["db 0-10 ok"]
  expect served(shop, "request db | backup 2 after 10ms  down db") == ["db 0-0 down"]
  expect served(shop, "request db | backup 9 after 2ms | timeout 4ms")
    == ["db 0-10 ok", "db 2-12 ok"]
}

test "a backup that fails doesn't spoil an attempt that's still running" {
  expect requests(shop, "request db | backup 1 after 2ms  down db from 1ms") == ["db 0-10 ok"]
}

test "the backups inside a copy that lost go on being sent" {
  text = """
    service db \{ work 10ms }
    scenario losers_go_on \{
      request db | backup 3 after 50ms | backup 1 after 5ms
      slow db by 1s until 1ms
      slow db by 1s from 50ms until 120ms
    }
    """
  expect report_on(text) == """
    == losers_go_on ==

    CALL        SENT    ENDED  DEADLINE  OUTCOME      NOTES
    request 1    0ms     15ms            ok
    ├─ db        0ms  1,010ms         -  ok, ignored  ran 995ms after the client gave up
    ├─ db        5ms     15ms         -  ok           backup 1/1 (line 3)
    ├─ db       50ms  1,060ms         -  ok, ignored  backup 1/3 (line 3); sent after the client gave up, ran 1,010ms
    ├─ db      100ms  1,110ms         -  ok, ignored  backup 2/3 (line 3); sent after the client gave up, ran 1,010ms
    └─ db      150ms    160ms         -  ok, ignored  backup 3/3 (line 3); sent after the client gave up, ran 10ms

    CALL              POLICY    LINE  EXTRA ATTEMPTS  LED TO     WORK
    the client -> db  backup 3     3               3       0  2,030ms
    the client -> db  backup 1     3               1       0     10ms

    SERVICE  CALLS  KEPT RUNNING     WORK   WASTED  TOO LATE
    db           5             4  3,050ms  3,040ms   3,025ms

    1 request (1 ok) became 5 calls, 4 of them extra.
    Of 3,050ms of work, 3,040ms was wasted.
    4 calls kept running after a caller gave up, for 3,025ms of that work. All was quiet at 1,110ms.
    """
}

// The time that a report gives in "All was quiet".
import ../testing/random_plans
import ../testing/runs { report_on }

test "all is quiet once the last attempt has ended, even a blocked one, and the last service" {
  text = """
    breaker b \{ failures 1  cooldown 1h  trials 1 }
    service db \{ work 100ms }
    scenario still_retrying \{
      request db | timeout 10ms | breaker b | retry 3 backoff 1s
    }
    scenario service_ends_last \{
      request db | timeout 10ms | breaker b | retry 3 backoff 10ms
    }
    """
  expect report_on(text) == """
    == still_retrying ==

    CALL          SENT    ENDED  DEADLINE  OUTCOME    NOTES
    request 1      0ms  3,010ms            blocked
    ├─ db          0ms     10ms      10ms  timed out  ran 90ms after the client gave up
    ├─ db      1,010ms  1,010ms         -  blocked    retry 1/3 (line 4); breaker b is open
    ├─ db      2,010ms  2,010ms         -  blocked    retry 2/3 (line 4); breaker b is open
    └─ db      3,010ms  3,010ms         -  blocked    retry 3/3 (line 4); breaker b is open

    BREAKER    AT  CHANGE
    b        10ms  opened after 1 failure

    SERVICE  CALLS  KEPT RUNNING   WORK  WASTED  TOO LATE
    db           1             1  100ms   100ms      90ms

    1 request (1 blocked) became 1 call, 0 of them extra. Breakers blocked 3 more.
    Of 100ms of work, 100ms was wasted.
    1 call kept running after a caller gave up, for 90ms of that work. All was quiet at 3,010ms.

    == service_ends_last ==

    CALL       SENT  ENDED  DEADLINE  OUTCOME    NOTES
    request 1   0ms   40ms            blocked
    ├─ db       0ms   10ms      10ms  timed out  ran 90ms after the client gave up
    ├─ db      20ms   20ms         -  blocked    retry 1/3 (line 7); breaker b is open
    ├─ db      30ms   30ms         -  blocked    retry 2/3 (line 7); breaker b is open
    └─ db      40ms   40ms         -  blocked    retry 3/3 (line 7); breaker b is open

    BREAKER    AT  CHANGE
    b        10ms  opened after 1 failure

    SERVICE  CALLS  KEPT RUNNING   WORK  WASTED  TOO LATE
    db           1             1  100ms   100ms      90ms

    1 request (1 blocked) became 1 call, 0 of them extra. Breakers blocked 3 more.
    Of 100ms of work, 100ms was wasted.
    1 call kept running after a caller gave up, for 90ms of that work. All was quiet at 100ms.
    """
}

fn printed_time(word: Str) -> Int? { (try word.strip_suffix("ms")).replace(",", "").to_int() }

// A row's first two times are when it was sent and when it ended.
test "nothing in a report's tree ends after all was quiet" (seed: u32) {
  for text in random_plans.write_all_with_late_retries(seed) {
    report = report_on(text)
    sentence = report.cut_text("All was quiet at ").1 else continue
    quiet_at = printed_time(sentence.trim_suffix(".")) else panic("{sentence}")
    for row in report.split_text("\n\n").list()[1].lines()[1..] {
      expect row.words().filter_map(printed_time)[1] <= quiet_at
    }
  }
}

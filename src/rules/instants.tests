// The order within an instant, as NOTES.md gives it. That parallel calls keep their written order
// is in parallel.tests, and that scaling comes first is in scaling.tests.
import ../testing/random_plans
import ../testing/runs { endings, play, report_on, requests, served, waits }
import ../testing/samples { both_timed, one_place, one_worker, pair }
import ../testing/ties { Instant }

test "work that ends at one instant goes in the tree's order, whenever it began" {
  expect endings(pair("call a  call b", a: "work 5ms work 5ms", b: "work 10ms"), "request web")
    == "a 0-10 ok, b 0-10 ok, web 0-10 ok"
  expect endings(
    pair("call a", a: "work 5ms work 5ms", b: "work 8ms"),
    "request b at 2ms request a",
  ) == "a 0-10 ok, b 2-10 ok"
  script = "request a | backup 1 after 2ms  slow a by 2ms until 1ms"
  expect endings(pair("call a", a: "work 8ms"), script) == "a 0-10 ok, a 2-10 ok"
}

test "an answer at the deadline comes before the timeout of a call that's written above it" {
  expect endings(pair(both_timed, a: "work 1s", b: "work 10ms"), "request web")
    == "b 0-10 ok, a 0-10 timed out, web 0-10 failed"
}

test "a backup and a retry that are due together are sent as their calls are written" {
  calls = "call a | backup 1 after 10ms  call b | retry 1 backoff 10ms"
  expect served(pair(calls, a: "work 20ms"), "request web  down b until 1ms")
    == ["web 0-20 ok", "a 0-20 ok", "b 0-0 down", "a 10-30 ok", "b 10-10 ok"]
}

test "retries at the instant of their first try take turns, whichever failed sooner" {
  services = pair("call a | retry 2  call b | retry 2", a: "call cache")
  expect served(services, "request web  down cache  down b").map(line => line.cut(' ').0).join(" ")
    == "web a b cache a cache b a cache b"
}

test "retries that take turns reach a shared breaker in turn" {
  text = """
    breaker fuse \{ failures 4  cooldown 1s  trials 1 }
    service web \{
      parallel \{
        call stock | breaker fuse | retry 3
        call prices | breaker fuse | retry 3
      }
    }
    service stock \{ call db }
    service prices \{}
    service db \{}
    scenario retries_take_turns \{ request web  down db  down prices }
    """
  expect report_on(text) == """
    == retries_take_turns ==

    CALL          SENT  ENDED  DEADLINE  OUTCOME           NOTES
    request 1      0ms    0ms            failed
    └─ web         0ms    0ms         -  failed
       ├─ stock    0ms    0ms         -  failed
       │  └─ db    0ms    0ms         -  down
       ├─ prices   0ms    0ms         -  down
       ├─ stock    0ms    0ms         -  failed            retry 1/3 (line 4)
       │  └─ db    0ms    0ms         -  down
       ├─ prices   0ms    0ms         -  down              retry 1/3 (line 5)
       ├─ stock    0ms    0ms         -  blocked           retry 2/3 (line 4); breaker fuse is open
       ├─ prices   0ms    0ms         -  blocked           retry 2/3 (line 5); breaker fuse is open
       ├─ stock    0ms    0ms         -  blocked           retry 3/3 (line 4); breaker fuse is open
       └─ prices   0ms    0ms         -  blocked, ignored  retry 3/3 (line 5); breaker fuse is open

    CALL           POLICY   LINE  EXTRA ATTEMPTS  LED TO  WORK
    web -> stock   retry 3     4               1       1   0ms
    web -> prices  retry 3     5               1       0   0ms

    BREAKER   AT  CHANGE
    fuse     0ms  opened after 4 failures

    SERVICE  CALLS  KEPT RUNNING  WORK  WASTED  TOO LATE
    web          1             0   0ms     0ms       0ms
    stock        2             0   0ms     0ms       0ms
    prices       2             0   0ms     0ms       0ms
    db           2             0   0ms     0ms       0ms

    1 request (1 failed) became 7 calls, 3 of them extra. Breakers blocked 4 more.
    Of 0ms of work, 0ms was wasted.
    """
}

test "a call can't get a worker as it expires, so a newcomer does" {
  services = one_place + `service web { work 10ms call db }`
  expect waits(services, "request db  request db | timeout 10ms  request web")
    == ["db 0-0 ok", "db 0-10 timed out", "db 10-10 ok"]
}

test "a call that expires fills the queue until its turn among the timeouts" {
  services = one_place + `service web { work 5ms call db }`
  expect waits(services, "request db  request db | timeout 5ms  request web  request db at 5ms")
    == ["db 0-0 ok", "db 0-5 timed out", "db 5-5 rejected", "db 5-10 ok"]
}

test "calls expire in the tree's order, along with other timeouts" {
  services = one_worker + `service slow { work 1s }`
  script =
    "request db  request slow | timeout 5ms  request db | timeout 5ms  request slow | timeout 5ms"
  expect endings(services, script)
    == "slow 0-5 timed out, db 0-5 timed out, slow 0-5 timed out, db 0-10 ok"
}

test "a worker goes to a waiting call, and not to one that the answer leads to" {
  services = `service web { call db call db } service db workers 1 newest first { work 10ms }`
  expect waits(services, "request web  request db") == ["db 0-0 ok", "db 0-10 ok", "db 10-20 ok"]
}

test "a call that's handed a worker begins ahead of the calls that the answer leads to" {
  services =
    `service web { call db call cache } service db workers 1 { work 10ms } service cache {}`
  expect endings(services, "request web  request db  down db from 10ms")
    == "db 0-10 ok, db 0-10 down, cache 10-10 ok, web 0-10 ok"
}

// At 10ms, the first request sends `cache` and then `log`. The answer from `cache` ends `db`.
test "a call that's handed a worker begins after the calls that were already sent" {
  services = `service db workers 1 { work 10ms parallel { call cache call log } } `
    + `service cache {} service log {}`
  expect endings(services, "request db times 2 every 0ms  down cache  down db from 10ms")
    == "cache 10-10 down, db 0-10 failed, log 10-10 ok, db 0-10 down"
}

test "workers that one answer frees begin their calls from the innermost out" {
  services = one_worker + `service web workers 1 { call db }`
  script = "request web times 2 every 0ms  request db at 1ms  down web from 10ms  down db from 10ms"
  expect endings(services, script) == "db 0-10 ok, web 0-10 ok, db 1-10 down, web 0-10 down"
}

test "a caller's next call reaches a breaker before a call that's handed its worker begins" {
  services = """
    breaker fuse \{ failures 1 cooldown 5ms trials 1 }
    service web \{ call db  call cache | breaker fuse }
    service db workers 1 \{ call log | breaker fuse  work 10ms }
    service cache \{ work 1ms } service log \{}
    """
  script = "request web  request db  request cache | breaker fuse  down cache until 1ms"
  expect requests(services, script) == ["web 0-11 ok", "db 0-10 failed", "cache 0-0 down"]
}

// At 10ms, `db` times out on `slow`. The call from `web` gets its worker, and finds it down.
test "an answer loses a tie with a timeout or a backup if its worker is freed after that" {
  services = `service db ignores deadlines workers 1 { call slow | timeout 10ms } `
    + `service slow { work 1s } service web { work 1ms call db | POLICY }`
  (timed, backed) =
    (services.replace("POLICY", "timeout 9ms"), services.replace("POLICY", "backup 1 after 9ms"))
  (before, after) = ("request db  request web", "request web  request db")
  expect endings(timed, "{before}  down db from 10ms").contains("db 1-10 down")
  expect endings(timed, "{after}  down db from 10ms").contains("db 1-10 timed out")
  expect waits(backed, "{before}  down db from 10ms") == ["db 0-0 ok", "db 1-10 ok"]
  expect waits(backed, "{after}  down db from 10ms") == ["db 0-0 ok", "db 1-10 ok", "db 10-10 down"]
}

// The model takes the order within an instant from the run, so it can't check this.
test "a new request arrives after all else at its instant" (seed: u32) {
  for text in random_plans.write_all(seed) {
    played = play(text)
    all = played.spans()

    // Each opening and ending, with the span of the request that it's part of.
    var roots = List<Int>(), events = List<(Instant, Int)>()
    for id, opened in ties.openings(all) {
      roots.push(if all[id].parent is some(parent) { roots[parent] } else { id })
      events.push((opened, roots[id]))
      events.push((ties.end_of(all[id]), roots[id]))
    }

    var newest = 0
    for (instant, request) in events.sorted() {
      newest = max(newest, request)
      expect request == newest or instant.at > all[newest].started_at
    }
  }
}

import random { Rng }
import ./plan { Site }
import ./testing/runs { play }

fn summarized(text: Str) -> Text {
  played = play(text)
  sections(played.plan, played.scenario(), played.audit(), played.run.changes).join("\n").trim_end()
}

// web is called 3 times, and db 3 * 4 times. Each call to db works for 100ms, and is awaited
// for 10.
test "each extra call is blamed on the nearest policy that made it one" {
  text = """
    service web \{ work 1ms  call db | timeout 10ms | retry 3 }
    service db \{ work 100ms }
    scenario s \{ request web | retry 2 }
    """
  expect summarized(text) == """
    CALL               POLICY   LINE  EXTRA ATTEMPTS  LED TO   WORK
    web -> db          retry 3     1               9       0  900ms
    the client -> web  retry 2     3               2       2  202ms

    SERVICE  CALLS  KEPT RUNNING     WORK   WASTED  TOO LATE
    web          3             0      3ms      3ms       0ms
    db          12            12  1,200ms  1,200ms   1,080ms

    1 request (1 failed) became 15 calls, 13 of them extra.
    Of 1,203ms of work, 1,203ms was wasted.
    12 calls kept running after a caller gave up, for 1,080ms of that work. All was quiet at 213ms.
    """
}

test "of two answers at the same instant, one is used and one is wasted" {
  text = `service db { work 9ms } scenario s { request db | backup 1 after 5ms  slow db by 5ms until 1ms }`
  expect summarized(text).ends_with("Of 23ms of work, 9ms was wasted.")
}

test "a breaker's changes are listed, and what it blocked isn't counted as a call" {
  text = """
    breaker fuse \{ failures 2 cooldown 100ms trials 1 }
    service db \{ work 10ms }
    scenario s \{ request db times 7 every 50ms | breaker fuse  down db until 200ms }
    """
  expect summarized(text) == """
    BREAKER     AT  CHANGE
    fuse      50ms  opened after 2 failures
    fuse     150ms  stayed open after a failed trial
    fuse     260ms  closed after 1 good trial

    SERVICE  CALLS  KEPT RUNNING  WORK  WASTED  TOO LATE
    db           5             0  20ms     0ms       0ms

    7 requests (2 ok, 3 down, 2 blocked) became 5 calls, 0 of them extra. Breakers blocked 2 more.
    Of 20ms of work, 0ms was wasted.
    """
}

test "a change is listed under its own breaker" {
  text = """
    breaker slack \{ failures 2 cooldown 1s trials 1 }
    breaker fuse \{ failures 1 cooldown 1s trials 1 }
    service db \{}
    scenario s \{ request db times 2 every 5ms | breaker fuse | breaker slack  down db }
    """
  expect summarized(text).starts_with("""
    BREAKER   AT  CHANGE
    fuse     0ms  opened after 1 failure
    slack    5ms  opened after 2 failures
    """)
}

test "the policy that led to the most calls is listed first" {
  text = """
    service web \{ parallel \{ call db  call db  call db } }
    service db \{}
    scenario s \{ request db | retry 2  request web | retry 1  down db }
    """
  expect summarized(text).starts_with("""
    CALL               POLICY   LINE  EXTRA ATTEMPTS  LED TO  WORK
    the client -> web  retry 1     3               1       3   0ms
    the client -> db   retry 2     3               2       0   0ms
    """)
}

test "rows for two calls that use one named policy say which call they're for" {
  text = """
    policy p = timeout 50ms | retry 2
    service checkout \{
      call stock | p
      work 5ms
      call stock | p
      call prices | p
    }
    service stock \{ work 20ms }
    service prices \{ work 20ms }
    scenario twice \{
      request checkout
      slow stock by 100ms until 10ms
      slow stock by 100ms from 70ms until 130ms
      slow prices by 200ms until 200ms
    }
    """
  expect summarized(text) == """
    CALL                        POLICY   LINE  EXTRA ATTEMPTS  LED TO   WORK
    checkout -> stock (line 5)  retry 2     1               2       0  120ms
    checkout -> stock (line 3)  retry 2     1               1       0   20ms
    checkout -> prices          retry 2     1               1       0   20ms

    SERVICE   CALLS  KEPT RUNNING   WORK  WASTED  TOO LATE
    checkout      1             0    5ms     0ms       0ms
    stock         5             3  340ms   300ms     150ms
    prices        2             1  220ms   200ms     150ms

    1 request (1 ok) became 8 calls, 4 of them extra.
    Of 565ms of work, 500ms was wasted.
    4 calls kept running after a caller gave up, for 300ms of that work. All was quiet at 395ms.
    """
}

// The named policies share lines, and two of them differ only in what the table doesn't show.
fn draw_calls(edit rng: Rng, keyword: Str, callees: [Str]) -> Text {
  policies = ["p", "q", "r", "p | p", "p | r", "s", "retry 1"]
  var text = ""
  for _ in 0..rng.between(1, 4) {
    text += "{keyword} {callees[rng.below(callees.size)]} | {policies[rng.below(policies.size)]}"
    text += if rng.chance(0.8) { "\n" } else { " " }
  }

  text
}

fn plain_heading(plan: Plan, site: Site) -> List<Text> {
  layer = plan.layer(site)
  :retry(retry) = layer.policy else panic("only retries are drawn")
  call = "{plan.caller_name(site.call)} -> {plan.callee_name(site.call)}"
  [call, "retry {retry.limit}", "{layer.line}"]
}

test "a row adds its call's line just when another call's row would look the same" (seed: u32) {
  var rng = random.new(seed)
  played = play("""
    policy p = retry 1  policy q = retry 1 backoff 1ms  policy r = retry 2
    policy s = retry 1
    service db \{} service cache \{}
    service web \{ parallel \{ {draw_calls(edit rng, "call", ["db", "cache"])} } }
    service api \{ parallel \{ {draw_calls(edit rng, "call", ["db"])} } }
    scenario s \{ {draw_calls(edit rng, "request", ["web", "api", "db"])} down db  down cache }
    """)
  plan = played.plan
  totals = Totals(plan, played.audit())
  sites = totals.by_policy.keys()
  expected = sites.map(site => {
    var heading = plain_heading(plan, site)
    if sites.any(other => other.call != site.call and plain_heading(plan, other) == heading) {
      heading[0] += " (line {plan.calls[site.call].line})"
    }

    heading.join(" ")
  })

  // The last three words of a row are its counts and its work.
  rows = policy_table(plan, totals).lines()[1..].map(row => row.words().list())
  expect rows.map(words => words[..words.size - 3].join(" ")).sorted() == expected.sorted()
}

// The two calls to `cache` wait for no time, and the one to `late` comes after its deadline.
test "each service with workers that was called has a queue's row, in the same order" {
  text = """
    breaker fuse \{ failures 1 cooldown 1s trials 1 }
    service spared workers 1 \{}
    service late workers 1000 \{}
    service db workers 1 queue 1 \{ work 1s }
    service cache workers 1 \{ work 0ms }
    service web ignores deadlines \{ parallel \{ call cache  call cache }  work 5ms  call late }
    scenario s \{
      request web | timeout 1ms
      request db times 3 every 0ms | breaker fuse
      request spared | breaker fuse
    }
    """
  expect summarized(text).ends_with("""
    SERVICE  CALLS  KEPT RUNNING     WORK  WASTED  TOO LATE
    web          1             1      5ms     5ms       4ms
    cache        2             0      0ms     0ms       0ms
    db           3             0  2,000ms     0ms       0ms
    late         1             1      0ms     0ms       0ms

    SERVICE  WORKERS  PEAK QUEUE  LONGEST WAIT  EXPIRED  REJECTED  CLEARED AT
    cache          1           0           0ms        0         0           -
    db             1           1       1,000ms        0         1     1,000ms
    late       1,000           0           0ms        0         0           -

    5 requests (2 ok, 1 timed out, 1 blocked, 1 rejected) became 7 calls, 0 of them extra. Breakers blocked 1 more.
    Of 2,005ms of work, 5ms was wasted.
    2 calls kept running after a caller gave up, for 4ms of that work. All was quiet at 2,000ms.
    """)
}

// Returns the WORKERS of the only row in the table of queues.
fn workers_shown(script: Str) -> Text {
  services = `service db workers 4 { work 10ms } service spare workers 1 {}`
  report = summarized("{services} scenario s \{ request db times 2 every 0ms  {script} }")
  [queues] =
    report.split_text("\n\n").filter(part => part.contains("WORKERS")) else panic("{report}")
  [_, row] = queues.lines() else panic("{queues}")
  cells = row.words().list()
  cells[1..cells.size - 5].join(" ")
}

test "WORKERS runs from the lowest number that a scenario asks for to the highest" {
  expect workers_shown("scale db to 8 at 1ms") == "4 to 8"
  expect workers_shown("scale db to 1 at 1ms") == "1 to 4"
  expect workers_shown("scale db to 4 at 1ms") == "4"
  expect workers_shown("scale db to 2000 at 1h  scale db to 1000") == "1,000 to 2,000"
  expect workers_shown("scale db to 3 at 2ms  scale db to 9 at 1ms  scale db to 5 at 3ms")
    == "3 to 9"
  expect workers_shown("scale spare to 9") == "4"
}

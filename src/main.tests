// These tests run the real main on a simulated machine.
import server/scenarios { CommandResult, run_command, start_command, write_file }

const shop = """
  service db \{ work 10ms }
  scenario calm \{ request db }
  scenario outage \{ request db  down db }
  """

fn with_tool(scene: fn()) {
  scenarios.run(main, autostart: false, files: [("shop", shop)], scene)
}

fn refusal(exit_code: u8, message: Str) -> CommandResult {
  CommandResult { exit_code, stderr: "retries: {message}\n" }
}

fn headings(result: CommandResult) -> List<Str> {
  result.stdout.lines().filter(line => line.starts_with("=="))
}

test "every scenario is run, from a file or from standard input" with scenarios {
  with_tool(() => {
    result = run_command("shop")
    expect result.exit_code == 0 and headings(result) == ["== calm ==", "== outage =="]
    expect run_command("", input: shop) == result
    expect run_command("-", input: "\u{feff}" + shop.replace("\n", "\r\n")) == result
  })
}

test "a lone CR ends a comment, and counts as a line" with scenarios {
  with_tool(() => {
    text = "service db \{}\r\nscenario a \{ request db }\r# an outage\r\r"
      + "scenario b \{\r  request db | retry 1  # once more\r  down db\r}\r"
    expected = """
      == a ==

      CALL       SENT  ENDED  DEADLINE  OUTCOME  NOTES
      request 1   0ms    0ms            ok
      └─ db       0ms    0ms         -  ok

      SERVICE  CALLS  KEPT RUNNING  WORK  WASTED  TOO LATE
      db           1             0   0ms     0ms       0ms

      1 request (1 ok) became 1 call, 0 of them extra.
      Of 0ms of work, 0ms was wasted.

      == b ==

      CALL       SENT  ENDED  DEADLINE  OUTCOME  NOTES
      request 1   0ms    0ms            down
      ├─ db       0ms    0ms         -  down
      └─ db       0ms    0ms         -  down     retry 1/1 (line 6)

      CALL              POLICY   LINE  EXTRA ATTEMPTS  LED TO  WORK
      the client -> db  retry 1     6               1       0   0ms

      SERVICE  CALLS  KEPT RUNNING  WORK  WASTED  TOO LATE
      db           2             0   0ms     0ms       0ms

      1 request (1 down) became 2 calls, 1 of them extra.
      Of 0ms of work, 0ms was wasted.
      """
    expect run_command("", input: text) == CommandResult { exit_code: 0, stdout: expected + "\n" }
  })
}

test "each failure has its message and its exit code" with scenarios {
  with_tool(() => {
    expect run_command("x") == refusal(2, "\"x\": no such file or folder")
    write_file("typo", "service a \{\n  call 5\n}")
    expect run_command("typo") == refusal(1, "typo:2:8: expected a service's name, but found `5`")
    write_file("binary", [0xff])
    expect run_command("binary") == refusal(1, "the input isn't UTF-8")
    write_file("long", `service a { work 1s } scenario s { request a at 9223372036854775807ms }`)
    expect run_command("long")
      == refusal(1, "scenario `s` takes more milliseconds than can be counted")
  })
}

test "a reader that goes away ends the tool with 141" with scenarios {
  with_tool(() => {
    process = start_command("shop")
    process.close_output()
    expect process.wait_for_exit(1m) == 141
  })
}

test "options choose the scenario, and how much of the tree is drawn" with scenarios {
  with_tool(() => {
    expect headings(run_command("shop -s outage")) == ["== outage =="]
    expect run_command("shop -s storm")
      == refusal(2, "there's no scenario `storm`, only calm, outage")

    write_file("chain", `service a { call b } service b {} scenario s { request a }`)
    expect run_command("chain --depth 1").stdout.contains("└─ (1 more)")
    expect run_command("chain --depth 2") == run_command("chain")
    expect run_command("chain --depth 0").exit_code == 2
    brief = run_command("chain --summary").stdout
    expect brief.contains("became 2 calls") and not brief.contains("└─")
  })
}

test "--max-calls stops a storm, even one that a breaker blocks" with scenarios {
  with_tool(() => {
    write_file(
      "storm",
      """
        breaker fuse \{ failures 1 cooldown 1s trials 1 }
        service a \{}
        scenario s \{ request a | breaker fuse | retry 9  down a }
        """,
    )
    expect run_command("storm --max-calls 10").exit_code == 0
    expect run_command("storm --max-calls 9")
      == refusal(1, "scenario `s` makes more calls than the limit of 9; --max-calls raises it")
  })
}

test "each scenario has the whole limit to itself" with scenarios {
  with_tool(() => {
    expect run_command("shop --max-calls 1") == run_command("shop")
  })
}

test "a breaker that's used at two levels is refused, even if no scenario gets there"
    with scenarios {
  with_tool(() => {
    write_file(
      "named",
      """
        breaker fuse \{ failures 3 cooldown 1s trials 1 }
        policy standard = timeout 500ms | breaker fuse
        service checkout \{ work 5ms call stock | standard }
        service stock \{ work 20ms }
        scenario blip \{
          request checkout times 600 every 100ms | standard
          down stock from 1s until 1300ms
        }
        """,
    )
    expect run_command("--summary named") == refusal(
      1,
      "named:3:29: the call on line 6 can lead to the call on line 3, and both name breaker `fuse`; declare a second breaker for one of them",
    )

    write_file(
      "unused",
      """
        breaker fuse \{ failures 3 cooldown 1s trials 2 }
        service checkout \{ call cart | breaker fuse | retry 1 }
        service cart \{ work 5ms call stock }
        service stock \{
          parallel \{
            call cache
            call db | timeout 50ms | breaker fuse
          }
        }
        service cache \{ work 1ms }
        service db \{ work 10ms }
        scenario only_cache \{ request cache }
        """,
    )
    expect run_command("unused") == refusal(
      1,
      "unused:7:5: the call on line 2 can lead to the call on line 7, and both name breaker `fuse`; declare a second breaker for one of them",
    )
  })
}

test "a named policy can stand for 100 policies and no more, but a call can have more"
    with scenarios {
  with_tool(() => {
    policies = "policy ten = timeout 1s{" | timeout 1s".repeat(9)}\n"
      + "policy hundred = ten{" | ten".repeat(9)}\n"
    db = "service db \{ work 1ms }\n"
    expected = """
      == s ==

      CALL       SENT  ENDED  DEADLINE  OUTCOME  NOTES
      request 1   0ms    1ms            ok
      └─ db       0ms    1ms   1,000ms  ok

      SERVICE  CALLS  KEPT RUNNING  WORK  WASTED  TOO LATE
      db           1             0   1ms     0ms       0ms

      1 request (1 ok) became 1 call, 0 of them extra.
      Of 1ms of work, 0ms was wasted.
      """
    expect run_command("", input: policies + db + `scenario s { request db | hundred | hundred }`)
      == CommandResult { exit_code: 0, stdout: expected + "\n" }

    unused = "policy oversized = hundred | retry 1\n"
    expect run_command("", input: policies + unused + db + `scenario s { request db }`)
      == refusal(1, "-:3:8: policy `oversized` stands for more than the limit of 100 policies")
  })
}

test "an overload outlasts its cause, unless the queue is short" with scenarios {
  with_tool(() => {
    text = """
      # Each database can serve 400 calls a second, and gets 200. It's slow for five seconds.
      service checkout \{ work 5ms  call db | timeout 100ms | retry 3 }
      service db workers 4 \{ work 10ms }
      service checkout2 \{ work 5ms  call db2 | timeout 100ms | retry 3 }
      service db2 workers 4 queue 20 \{ work 10ms }
      scenario never_recovers \{
        request checkout times 6000 every 5ms | timeout 1s
        slow db by 200ms from 5s until 10s
      }
      scenario short_queue \{
        request checkout2 times 6000 every 5ms | timeout 1s
        slow db2 by 200ms from 5s until 10s
      }
      """
    expected = """
      == never_recovers ==

      CALL            POLICY   LINE  EXTRA ATTEMPTS  LED TO      WORK
      checkout -> db  retry 3     2          15,003       0  41,180ms

      SERVICE    CALLS  KEPT RUNNING       WORK     WASTED  TOO LATE
      checkout   6,000             0   30,000ms   24,910ms       0ms
      db        21,003         8,219  111,370ms  101,190ms  59,715ms

      SERVICE  WORKERS  PEAK QUEUE  LONGEST WAIT  EXPIRED  REJECTED  CLEARED AT
      db             4          80         100ms   11,766         0    30,345ms

      6,000 requests (1,018 ok, 4,982 failed) became 27,003 calls, 15,003 of them extra.
      Of 141,370ms of work, 126,100ms was wasted.
      8,219 calls kept running after a caller gave up, for 59,715ms of that work. All was quiet at 30,355ms.

      == short_queue ==

      CALL              POLICY   LINE  EXTRA ATTEMPTS  LED TO      WORK
      checkout2 -> db2  retry 3     4           2,968       0  10,910ms

      SERVICE    CALLS  KEPT RUNNING      WORK    WASTED  TOO LATE
      checkout2  6,000             0  30,000ms   4,925ms       0ms
      db2        8,968           107  70,220ms  20,070ms  19,070ms

      SERVICE  WORKERS  PEAK QUEUE  LONGEST WAIT  EXPIRED  REJECTED  CLEARED AT
      db2            4          20         100ms      875     2,971    10,115ms

      6,000 requests (5,015 ok, 985 failed) became 14,968 calls, 2,968 of them extra.
      Of 100,220ms of work, 24,995ms was wasted.
      107 calls kept running after a caller gave up, for 19,070ms of that work. All was quiet at 30,010ms.
      """
    expect run_command("--summary", input: text)
      == CommandResult { exit_code: 0, stdout: expected + "\n" }
  })
}

test "a queue without workers is refused" with scenarios {
  with_tool(() => {
    write_file("idle", "service db queue 5 \{ work 10ms }\nscenario s \{ request db }\n")
    expect run_command("idle") == refusal(1, "idle:1:12: `queue` needs `workers` before it")
  })
}

test "two more workers don't end an overload, but twice as many do" with scenarios {
  with_tool(() => {
    text = """
      service checkout \{ work 5ms  call db | timeout 100ms | retry 3 }
      service db workers 4 \{ work 10ms }

      scenario two_more \{
        request checkout times 6000 every 5ms
        slow db by 200ms from 5s until 10s
        scale db to 6 at 15s
      }

      scenario twice_as_many \{
        request checkout times 6000 every 5ms
        slow db by 200ms from 5s until 10s
        scale db to 8 at 15s
      }
      """
    expected = """
      == two_more ==

      CALL            POLICY   LINE  EXTRA ATTEMPTS  LED TO      WORK
      checkout -> db  retry 3     1          14,984       0  71,390ms

      SERVICE    CALLS  KEPT RUNNING       WORK     WASTED  TOO LATE
      checkout   6,000             0   30,000ms   24,760ms       0ms
      db        20,984        11,210  141,580ms  131,100ms  74,670ms

      SERVICE  WORKERS  PEAK QUEUE  LONGEST WAIT  EXPIRED  REJECTED  CLEARED AT
      db        4 to 6          80         100ms    8,726         0    30,265ms

      6,000 requests (1,048 ok, 4,952 failed) became 26,984 calls, 14,984 of them extra.
      Of 171,580ms of work, 155,860ms was wasted.
      11,210 calls kept running after a caller gave up, for 74,670ms of that work. All was quiet at 30,275ms.

      == twice_as_many ==

      CALL            POLICY   LINE  EXTRA ATTEMPTS  LED TO      WORK
      checkout -> db  retry 3     1           5,942       0  11,170ms

      SERVICE    CALLS  KEPT RUNNING      WORK    WASTED  TOO LATE
      checkout   6,000             0  30,000ms   9,665ms       0ms
      db        11,942         2,169  81,360ms  40,690ms  29,465ms

      SERVICE  WORKERS  PEAK QUEUE  LONGEST WAIT  EXPIRED  REJECTED  CLEARED AT
      db        4 to 8          80         100ms    5,706         0    15,225ms

      6,000 requests (4,067 ok, 1,933 failed) became 17,942 calls, 5,942 of them extra.
      Of 111,360ms of work, 50,355ms was wasted.
      2,169 calls kept running after a caller gave up, for 29,465ms of that work. All was quiet at 30,010ms.
      """
    expect run_command("--summary", input: text)
      == CommandResult { exit_code: 0, stdout: expected + "\n" }
  })
}

test "scaling a service without workers is refused, as is scaling one twice at once"
    with scenarios {
  with_tool(() => {
    unlimited = """
      service db \{ work 10ms }

      scenario unlimited \{
        request db
        scale db to 8 at 1s
      }
      """
    expect run_command("", input: unlimited)
      == refusal(1, "-:5:9: service `db` can't be scaled, since it doesn't declare `workers`")

    undecided = """
      service db workers 4 \{ work 10ms }

      scenario undecided \{
        request db
        scale db to 8 at 1s
        scale db to 6 at 1000ms
      }
      """
    expect run_command("", input: undecided)
      == refusal(1, "-:6:9: service `db` is scaled twice at 1,000ms")
  })
}

const checkout_example: [u8] = embed "../examples/checkout.calls"
const checkout_report: [u8] = embed "../examples/checkout.out"
const marketplace_example: [u8] = embed "../examples/marketplace.calls"
const breaker_example: [u8] = embed "../examples/breaker.calls"
const legacy_example: [u8] = embed "../examples/legacy.calls"
const overload_example: [u8] = embed "../examples/overload.calls"

fn output_for(example: [u8]) -> Text { run_command("", input: example.utf8_lossy()).stdout }

fn call_counts(example: [u8]) -> Text {
  output_for(example).lines().filter(line => line.contains(" became ")).join("\n")
}

test "the examples show what they say they do" with scenarios {
  with_tool(() => {
    expect output_for(checkout_example) == checkout_report.utf8_lossy()

    // On the slow day: 2 checkouts, 8 carts, 8 pricings, 8 * 4 stocks, and 32 * 4 * 2 queries.
    expect call_counts(marketplace_example) == """
      1 request (1 ok) became 6 calls, 0 of them extra.
      1 request (1 ok) became 7 calls, 1 of them extra.
      1 request (1 failed) became 306 calls, 301 of them extra.
      """
    expect call_counts(breaker_example) == """
      8 requests (2 ok, 1 down, 5 blocked) became 6 calls, 2 of them extra. Breakers blocked 14 more.
      8 requests (3 ok, 3 down, 2 blocked) became 12 calls, 6 of them extra. Breakers blocked 2 more.
      """
    expect call_counts(legacy_example) == """
      1 request (1 timed out) became 3 calls, 1 of them extra.
      1 request (1 timed out) became 7 calls, 5 of them extra.
      """
  })
}

test "the overload's example shows a queue that never clears, and three that do" with scenarios {
  with_tool(() => {
    report = run_command("--summary", input: overload_example.utf8_lossy()).stdout
    queues = report.split_text("\n\n").filter(section => section.contains("CLEARED AT"))
    expect queues.map(table => table.words().last())
      == ["30,345ms", "10,115ms", "10,205ms", "15,225ms"]
  })
}

// The command's input, options and exit codes, with the real main on a simulated machine.
import server/scenarios { CommandResult, run_command, start_command, write_file }
import ./testing/runs { report_on }

const shop = """
  service db \{ work 10ms }
  scenario calm \{ request db }
  scenario outage \{ request db  down db }
  """

pub fn with_tool(scene: fn()) {
  scenarios.run(main, autostart: false, files: [("shop", shop)], scene)
}

fn refusal(exit_code: u8, message: Str) -> CommandResult {
  CommandResult { exit_code, stderr: "retries: {message}\n" }
}

fn headings(result: CommandResult) -> List<Str> {
  result.stdout.lines().filter(line => line.starts_with("=="))
}

test "every scenario is run, from a file or from standard input" with scenarios {
  with_tool(() => {
    result = run_command("shop")
    expect result.exit_code == 0 and headings(result) == ["== calm ==", "== outage =="]
    expect run_command("", input: shop) == result
    expect run_command("-", input: "\u{feff}" + shop.replace("\n", "\r\n")) == result
  })
}

test "the reports are all that's printed, with a blank line between them" with scenarios {
  with_tool(() => {
    expect run_command("shop") == CommandResult { exit_code: 0, stdout: report_on(shop) + "\n" }
    expect run_command("shop --summary")
      == CommandResult { exit_code: 0, stdout: report_on(shop, has_tree: false) + "\n" }
  })
}

test "each failure has its message and its exit code" with scenarios {
  with_tool(() => {
    expect run_command("x") == refusal(2, "\"x\": no such file or folder")
    write_file("typo", "service a \{\n  call 5\n}")
    expect run_command("typo") == refusal(1, "typo:2:8: expected a service's name, but found `5`")
    expect run_command("", input: "service db queue 5 \{}")
      == refusal(1, "-:1:12: `queue` needs `workers` before it")
    write_file("binary", [0xff])
    expect run_command("binary") == refusal(1, "the input isn't UTF-8")
    write_file("long", `service a { work 1s } scenario s { request a at 9223372036854775807ms }`)
    expect run_command("long")
      == refusal(1, "scenario `s` takes more milliseconds than can be counted")
  })
}

test "a scenario that fails keeps the reports before it, and stops those after it" with scenarios {
  with_tool(() => {
    text = """
      service db \{ work 1s }
      scenario calm \{ request db }
      scenario endless \{ request db | retry 100 backoff 1h doubling  down db }
      scenario never_run \{ request db }
      """
    expected = """
      == calm ==

      SERVICE  CALLS  KEPT RUNNING     WORK  WASTED  TOO LATE
      db           1             0  1,000ms     0ms       0ms

      1 request (1 ok) became 1 call, 0 of them extra.
      Of 1,000ms of work, 0ms was wasted.
      """
    expect run_command("--summary", input: text) == CommandResult {
      ..refusal(1, "scenario `endless` takes more milliseconds than can be counted"),
      stdout: expected + "\n",
    }
  })
}

test "a reader that goes away ends the tool with 141" with scenarios {
  with_tool(() => {
    process = start_command("shop")
    process.close_output()
    expect process.wait_for_exit(1m) == 141
  })
}

test "options choose the scenario, and how much of the tree is drawn" with scenarios {
  with_tool(() => {
    expect headings(run_command("shop -s outage")) == ["== outage =="]
    expect run_command("shop -s storm")
      == refusal(2, "there's no scenario `storm`, only calm, outage")

    write_file("chain", `service a { call b } service b {} scenario s { request a }`)
    expect run_command("chain --depth 1").stdout.contains("└─ (1 more)")
    expect run_command("chain --depth 2") == run_command("chain")
    expect run_command("chain --depth 0").exit_code == 2
    brief = run_command("chain --summary").stdout
    expect brief.contains("became 2 calls") and not brief.contains("└─")
  })
}

test "--depth folds the tree of the chosen scenario, and leaves its totals whole" with scenarios {
  with_tool(() => {
    text = """
      service web \{ call cart  call db }
      service cart \{ call db | retry 1 }
      service db \{ call disk }
      service disk \{ work 5ms }
      scenario calm \{ request web }
      scenario blip \{ request web  slow disk by 5ms until 1ms  down disk until 1ms }
      """
    expected = """
      == blip ==

      CALL               SENT  ENDED  DEADLINE  OUTCOME  NOTES
      request 1           0ms   15ms            ok
      └─ web              0ms   15ms         -  ok
         ├─ cart          0ms   10ms         -  ok
         │  └─ (4 more)
         └─ db           10ms   15ms         -  ok
            └─ (1 more)

      CALL        POLICY   LINE  EXTRA ATTEMPTS  LED TO  WORK
      cart -> db  retry 1     2               1       1   5ms

      SERVICE  CALLS  KEPT RUNNING  WORK  WASTED  TOO LATE
      web          1             0   0ms     0ms       0ms
      cart         1             0   0ms     0ms       0ms
      db           3             0   0ms     0ms       0ms
      disk         3             0  15ms     5ms       0ms

      1 request (1 ok) became 8 calls, 2 of them extra.
      Of 15ms of work, 5ms was wasted.
      """
    expect run_command("-s blip --depth 2", input: text)
      == CommandResult { exit_code: 0, stdout: expected + "\n" }
  })
}

test "--max-calls stops a storm, even one that a breaker blocks" with scenarios {
  with_tool(() => {
    write_file(
      "storm",
      """
        breaker fuse \{ failures 1 cooldown 1s trials 1 }
        service a \{}
        scenario s \{ request a | breaker fuse | retry 9  down a }
        """,
    )
    expect run_command("storm --max-calls 10").exit_code == 0
    expect run_command("storm --max-calls 9")
      == refusal(1, "scenario `s` makes more calls than the limit of 9; --max-calls raises it")
  })
}

test "each scenario has the whole limit to itself" with scenarios {
  with_tool(() => {
    expect run_command("shop --max-calls 1") == run_command("shop")
  })
}

// Numbers, comments and line endings, as the parser meets them.
import random { Rng }
import ./parser { parse }
import ./testing/random_plans
import ./testing/runs { problem, report_on }

test "numbers are checked as they're read" {
  expect problem(`service a { work 5 }`) == "1:18: `5` isn't a whole number of ms, s, m or h"
  expect problem(`service a { work 1.5s }`) == "1:18: `1.5s` isn't a whole number of ms, s, m or h"
  expect problem(`service a { work -1s }`)
    == "1:18: expected a duration, such as 250ms or 2s, but found `-1s`"
  expect problem(`service a { work 9999999999999999h }`) == "1:18: `9999999999999999h` is too large"
  expect problem(`scenario s { request a times 0`) == "1:30: a count has to be at least 1"
  expect problem(`scenario s { request a times 2s`) == "1:30: expected a count, but found `2s`"
}

test "one byte-order mark is dropped, and takes up no column" {
  expect problem("\u{feff}service 5") == "1:9: expected a service's name, but found `5`"
  expect problem("\u{feff}\u{feff}service a \{}").starts_with("1:1: expected `service`")
}

test "a lone CR ends a comment, and counts as a line" {
  text = "service db \{}\r\nscenario a \{ request db }\r# an outage\r\r"
    + "scenario b \{\r  request db | retry 1  # once more\r  down db\r}\r"
  expect report_on(text) == """
    == a ==

    CALL       SENT  ENDED  DEADLINE  OUTCOME  NOTES
    request 1   0ms    0ms            ok
    └─ db       0ms    0ms         -  ok

    SERVICE  CALLS  KEPT RUNNING  WORK  WASTED  TOO LATE
    db           1             0   0ms     0ms       0ms

    1 request (1 ok) became 1 call, 0 of them extra.
    Of 0ms of work, 0ms was wasted.

    == b ==

    CALL       SENT  ENDED  DEADLINE  OUTCOME  NOTES
    request 1   0ms    0ms            down
    ├─ db       0ms    0ms         -  down
    └─ db       0ms    0ms         -  down     retry 1/1 (line 6)

    CALL              POLICY   LINE  EXTRA ATTEMPTS  LED TO  WORK
    the client -> db  retry 1     6               1       0   0ms

    SERVICE  CALLS  KEPT RUNNING  WORK  WASTED  TOO LATE
    db           2             0   0ms     0ms       0ms

    1 request (1 down) became 2 calls, 1 of them extra.
    Of 0ms of work, 0ms was wasted.
    """
}

// None of these ends a line, though some programs take them to.
const false_endings: List<Text> = ["\u{b}", "\u{c}", "\u{1c}", "\u{85}", "\u{2028}", "\u{2029}"]

test "nothing but LF and CR ends a comment or a line" {
  for ending in false_endings {
    expect problem("# a{ending}b\n# c{ending}d")
      == "2:6: expected a `scenario` to run, but found the end of the file"
  }
}

// Adds comments and blank lines to a random file.
fn annotated_lines(edit rng: Rng, seed: u32) -> List<Text> {
  var lines = List<Text>()
  for line in random_plans.deep(seed, has_breakers: true).text().lines() {
    lines.push(if rng.chance(0.3) { "{line}  # é }" } else { line })
    if rng.chance(0.2) {
      lines.push(if rng.chance(0.5) { "" } else { "#" })
    }
  }

  lines
}

fn with_mixed_endings(edit rng: Rng, lines: [Text]) -> Text {
  var text = ""
  for line in lines {
    text += line

    // After a CR, an LF would be part of the same ending.
    text += ["\r", "\r\n", "\n"][rng.below(if text.ends_with("\r") { 2 } else { 3 })]
  }

  text
}

// A plan holds every line that a report shows.
test "a file gives the same plan or the same mistake with any line endings" (seed: u32) {
  var rng = random.new(seed)
  lines = annotated_lines(edit rng, seed)
  at = rng.below(lines.size)
  cut_short = lines[..at]
  damaged = lines[..at] + ["{lines[at]} ?"] + lines[at + 1..]
  for file in [lines, copy cut_short, damaged] {
    plain = file.map(line => "{line}\n").join("")
    mixed = with_mixed_endings(edit rng, file)
    for text in [plain.replace("\n", "\r"), plain.replace("\n", "\r\n"), mixed] {
      expect problem(text) == problem(plain)
      if problem(plain) == "accepted" { expect parse(text) == parse(plain) }
    }
  }
}

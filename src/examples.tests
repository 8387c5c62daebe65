// The files in examples/, through the real main.
import server/scenarios { run_command }
import ./main { with_tool }

const checkout_example: [u8] = embed "../examples/checkout.calls"
const checkout_report: [u8] = embed "../examples/checkout.out"
const marketplace_example: [u8] = embed "../examples/marketplace.calls"
const breaker_example: [u8] = embed "../examples/breaker.calls"
const legacy_example: [u8] = embed "../examples/legacy.calls"
const overload_example: [u8] = embed "../examples/overload.calls"
const readme: [u8] = embed "../README.md"

fn output_for(example: [u8]) -> Text { run_command("", input: example.utf8_lossy()).stdout }

fn call_counts(example: [u8]) -> Text {
  output_for(example).lines().filter(line => line.contains(" became ")).join("\n")
}

test "the examples show what they say they do" with scenarios {
  with_tool(() => {
    expect output_for(checkout_example) == checkout_report.utf8_lossy()

    // On the slow day: 2 checkouts, 8 carts, 8 pricings, 8 * 4 stocks, and 32 * 4 * 2 queries.
    expect call_counts(marketplace_example) == """
      1 request (1 ok) became 6 calls, 0 of them extra.
      1 request (1 ok) became 7 calls, 1 of them extra.
      1 request (1 failed) became 306 calls, 301 of them extra.
      """
    expect call_counts(breaker_example) == """
      8 requests (2 ok, 1 down, 5 blocked) became 6 calls, 2 of them extra. Breakers blocked 14 more.
      8 requests (3 ok, 3 down, 2 blocked) became 12 calls, 6 of them extra. Breakers blocked 2 more.
      """
    expect call_counts(legacy_example) == """
      1 request (1 timed out) became 3 calls, 1 of them extra.
      1 request (1 timed out) became 7 calls, 5 of them extra.
      """
  })
}

test "the README shows its first example and that one's report as they are" {
  expect readme.contains(checkout_example) and readme.contains(checkout_report)
}

test "the overload's example shows a queue that never clears, and three that do" with scenarios {
  with_tool(() => {
    report = run_command("--summary", input: overload_example.utf8_lossy()).stdout
    queues = report.split_text("\n\n").filter(section => section.contains("CLEARED AT"))
    expect queues.map(table => table.words().last())
      == ["30,345ms", "10,115ms", "10,205ms", "15,225ms"]
  })
}

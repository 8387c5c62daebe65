// A run that's too large: too many calls, or more time than can be counted.
import ../millis
import ../simulation { TooManyCalls, run }
import ../testing/random_plans
import ../testing/runs { play, requests }
import ../testing/samples { shop }

test "a clock that would overflow is a failure" {
  expect requests(shop, "request web at 9223372036854775800ms") fails millis.Overflow {}
}

test "a run finishes just if its calls, sent or blocked, are within the limit" (seed: u32) {
  for text in random_plans.write_all(seed) {
    whole = play(text)
    calls = whole.spans().count(span => span.task is :serve(_))
      + whole.run.verdicts.count((_, verdict) => verdict is :blocked)
    expect run(whole.plan, whole.scenario(), calls).spans.all == whole.spans()

    limit = calls - 1
    expect run(whole.plan, whole.scenario(), limit) fails TooManyCalls { limit }
  }
}

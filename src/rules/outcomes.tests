// A service takes its steps in order, and each call gives its caller exactly one outcome.
import ../audit { Attempt, Audit }
import ../testing/random_plans
import ../testing/runs { play, served }
import ../testing/samples { shop }

test "a service takes its steps in order" {
  expect served(shop, "request web at 100ms") == ["web 100-116 ok", "db 105-115 ok"]
}

test "the caller goes on just once when both attempts answer, even at the same instant" {
  services = `service a { call b | backup 1 after 5ms call c } service b { work 9ms } service c {}`
  expect served(services, "request a") == ["a 0-9 ok", "b 0-9 ok", "b 5-14 ok", "c 9-9 ok"]
  expect served(services, "request a  slow b by 5ms until 1ms")
    == ["a 0-14 ok", "b 0-14 ok", "b 5-14 ok", "c 14-14 ok"]
}

fn Attempt.is_useful(self) -> Bool { @serving?.is_useful else false }

// A request that succeeds uses exactly one answer for each of its calls, and so on down.
pub fn expect_one_answer_each(audit: Audit) {
  callers = audit.requests.map(request => (request.ending.outcome is :ok, request.children))
    + audit.attempts.map(attempt => (attempt.is_useful(), attempt.children))
  for (is_useful, children) in callers {
    attempts = children.map(id => audit.attempts[id])
    for call in Set.of(attempts.map(one => one.call)) {
      used = attempts.count(one => one.call == call and one.is_useful())
      expect used == (if is_useful { 1 } else { 0 })
      expect attempts.count(
        one => one.call == call and one.ending.outcome is :ok and not one.is_ignored
      ) <= 1
    }
  }
}

test "each call has one answer, whatever the policies" (seed: u32) {
  expect_one_answer_each(play(random_plans.deep(seed, has_breakers: true).text()).audit())
}

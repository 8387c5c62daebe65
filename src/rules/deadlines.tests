// Timeouts, the deadlines that calls inherit from them, and services that ignore those.
import ../testing/model { no_limit }
import ../testing/random_plans
import ../testing/runs { play, requests, served }
import ../testing/samples { shop }

test "a timeout ends the wait, but not the work that has begun" {
  script = "request web | timeout 100ms  slow db by 1s"
  expect requests(shop, script) == ["web 0-100 timed out"]
  expect served(shop, script) == ["web 0-100 timed out", "db 5-1005 timed out"]
}

test "an answer at the very deadline counts" {
  expect requests(shop, "request web | timeout 16ms") == ["web 0-16 ok"]
  expect requests(shop, "request web | timeout 15ms") == ["web 0-15 timed out"]
}

test "a service that hears of an outage at its very deadline has timed out" {
  expect served(shop, "request web | timeout 15ms  slow db by 10ms  down db")
    == ["web 0-15 timed out", "db 5-15 down"]
}

test "a longer timeout can't stretch an inherited deadline, but a shorter one shortens it" {
  services = `service web { call db | timeout 50ms } service db { work 1s }`
  expect served(services, "request web | timeout 20ms")[0] == "web 0-20 timed out"
  expect served(services, "request web | timeout 80ms")[0] == "web 0-50 failed"
}

test "a service that ignores its deadline carries on, and still passes it down" {
  services = `service web ignores deadlines { work 50ms call db } service db { work 1s }`
  expect served(services, "request web | timeout 20ms") == ["web 0-50 failed", "db 50-50 timed out"]
}

test "a service that ignores its deadline still keeps to its own timeouts" {
  services = `service web ignores deadlines { call db | timeout 50ms } service db { work 1s }`
  expect served(services, "request web | timeout 20ms") == ["web 0-50 failed", "db 0-1000 ok"]
}

test "each call keeps to its time, whatever the policies" (seed: u32) {
  played = play(random_plans.deep(seed, has_breakers: true).text())
  plan = played.plan
  audit = played.audit()
  for caller in audit.attempts {
    heeds_deadline = plan.services[plan.calls[caller.call].callee].heeds_deadline
    for id in caller.children {
      attempt = audit.attempts[id]
      deadline = attempt.deadline else no_limit
      expect deadline <= (caller.deadline else no_limit)
      expect caller.sent_at <= attempt.sent_at <= attempt.ending.at
      if heeds_deadline {
        expect attempt.sent_at < deadline and attempt.ending.at <= deadline
      }
    }
  }
}

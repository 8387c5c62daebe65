// When a retry is sent, and when it gives up.
import ../testing/runs { requests, served }
import ../testing/samples { shop }

test "a retry stops at its first success, or at its limit" {
  expect served(shop, "request db | retry 5 backoff 10ms  down db until 15ms")
    == ["db 0-0 down", "db 10-10 down", "db 20-30 ok"]
  expect served(shop, "request db | retry 3 backoff 10ms doubling  down db")
    == ["db 0-0 down", "db 10-10 down", "db 30-30 down", "db 70-70 down"]
}

test "a retry doesn't wait out a backoff that would use up its time" {
  expect requests(shop, "request db | retry 5 backoff 10ms | timeout 20ms  down db")
    == ["db 0-10 down"]
}

test "a timeout inside a retry is for each attempt, and one outside is for them all" {
  expect served(shop, "request db | timeout 4ms | retry 2")
    == ["db 0-10 ok", "db 4-14 ok", "db 8-18 ok"]
  expect served(shop, "request db | retry 2 | timeout 4ms") == ["db 0-10 ok"]
}

test "nested retries multiply" {
  services = `service a { call b | retry 3 } service b { call c | retry 4 } service c {}`
  expect served(services, "request a | retry 2  down c").count(run => run == "c 0-0 down") == 60
}

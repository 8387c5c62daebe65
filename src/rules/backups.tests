// When a backup is sent, and what becomes of the copies that lose.
import ../testing/runs { requests, served }
import ../testing/samples { shop }

test "a backup overtakes a slow attempt, which runs on unheard" {
  script = "request db | backup 1 after 20ms  slow db by 1s until 1ms"
  expect requests(shop, script) == ["db 0-30 ok"]
  expect served(shop, script) == ["db 0-1010 ok", "db 20-30 ok"]
}

test "no backup is sent after an answer, after a failure, or at the deadline" {
  expect served(shop, "request db | backup 2 after 10ms") == ["db 0-10 ok"]
  expect served(shop, "request db | backup 2 after 10ms  down db") == ["db 0-0 down"]
  expect served(shop, "request db | backup 9 after 2ms | timeout 4ms")
    == ["db 0-10 ok", "db 2-12 ok"]
}

test "a backup that fails doesn't spoil an attempt that's still running" {
  expect requests(shop, "request db | backup 1 after 2ms  down db from 1ms") == ["db 0-10 ok"]
}

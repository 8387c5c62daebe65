import ./parser
import ./simulation

fn drawn(services: Str, script: Str) -> Text {
  plan = parser.parse("{services} scenario test \{ {script} }")
  draw(plan, Audit(simulation.run(plan, plan.scenarios[0]).spans.all)).trim_end()
}

test "each call is drawn under its caller" {
  services = `service web { call cart call db } service cart { call db } service db { work 10ms }`
  expect drawn(services, "request web  request db at 1s  down db from 1s") == """
    CALL            SENT    ENDED  OUTCOME
    request 1        0ms     20ms  ok
    └─ web           0ms     20ms  ok
       ├─ cart       0ms     10ms  ok
       │  └─ db      0ms     10ms  ok
       └─ db        10ms     20ms  ok
    request 2    1,000ms  1,000ms  down
    └─ db        1,000ms  1,000ms  down
    """
}

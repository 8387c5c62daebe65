import random { Rng }
import ./testing/random_plans
import ./testing/runs { problem, report_on }

test "services may be called before they're declared" {
  plan = parse(`service web { work 2s call db-1 } service db-1 {} scenario s { request web }`)
  expect plan.services
    == [Service { name: "web", steps: [:work(2000), :call(0)] }, Service { name: "db-1" }]
  expect plan.calls
    == [Call { caller: 0, callee: 1, line: 1 }, Call { caller: none, callee: 0, line: 1 }]
}

test "a scenario has requests and faults" {
  plan = parse("""
    service a \{}  # a comment
    scenario busy \{
      request a at 1m times 3 every 10ms
      slow a by 1h from 5ms
      down a until 9ms
    }
    """)
  expect plan.scenarios == [
    Scenario {
      name: "busy",
      traffic: [Traffic { call: 0, first_at: 60_000, count: 3, interval: 10 }],
      faults: [
        Fault { service: 0, effect: :slow(3_600_000), from: 5 },
        Fault { service: 0, effect: :down, until: 9 },
      ],
    },
  ]
}

test "a mistake is reported with its line and column" {
  expect problem("") == "1:1: expected a `scenario` to run, but found the end of the file"
  expect problem("\n  service é") == "2:11: expected a service's name, but found `é`"
  expect problem(`service a {} service a {}`) == "1:22: service `a` is declared twice"
  expect problem(`scenario s {}`) == "1:10: scenario `s` has no `request`"
  expect problem(`scenario s { request a } scenario s`) == "1:35: scenario `s` is declared twice"
  expect problem(`scenario s { down a from 1s until 1s }`)
    == "1:29: a fault has to end after it begins"
}

test "a call's policies are listed from the innermost out" {
  plan = parse("service a \{} scenario s \{ request a | timeout 1s\n | timeout 2s }")
  expect plan.calls[0].layers
    == [Layer { policy: :timeout(1000), line: 1 }, Layer { policy: :timeout(2000), line: 2 }]
  expect problem(`service a { call b | timeout 0s }`) == "1:30: a timeout has to be at least 1ms"
}

test "a parallel step holds calls, and at least one" {
  expect problem(`service a { parallel {} }`) == "1:23: expected `call`, but found `}`"
  expect problem(`service a { parallel { call b work 1s } }`)
    == "1:31: expected `call` or `}`, but found `work`"
}

test "a breaker is declared once, above its use" {
  fuse = `breaker fuse { failures 3 cooldown 1s trials 2 } `
  expect parse(fuse + `service a {} scenario s { request a | breaker fuse }`).breakers[0].limits
    == Limits { failures: 3, cooldown: 1000, trials: 2 }
  expect problem(fuse.replace("1s", "0s")) == "1:36: a cooldown has to be at least 1ms"
  expect problem(fuse + fuse) == "1:58: breaker `fuse` is declared twice"
  expect problem(`service a { call b | breaker fuse }` + fuse)
    == "1:30: there's no breaker named `fuse` above this point"
}

test "a named policy stands for its layers, which keep their own lines" {
  plan = parse("""
    policy quick = timeout 1s
    policy stubborn = quick | retry 2
    service a \{} scenario s \{ request a | stubborn | backup 1 after 5ms }
    """)
  expect plan.calls[0].layers == [
    Layer { policy: :timeout(1000), line: 1 },
    Layer { policy: :retry(Retry { limit: 2 }), line: 2 },
    Layer { policy: :backup(Backup { limit: 1, delay: 5 }), line: 3 },
  ]
  expect problem("policy p = p") == "1:12: there's no policy named `p` above this point"
  expect problem("policy retry = timeout 1s") == "1:8: there's already a policy named `retry`"
}

test "a named policy can stand for 100 policies and no more, but a call can have more" {
  policies = "policy ten = timeout 1s{" | timeout 1s".repeat(9)}\n"
    + "policy hundred = ten{" | ten".repeat(9)}\n"
  db = "service db \{ work 1ms }\n"
  expect report_on(policies + db + `scenario s { request db | hundred | hundred }`) == """
    == s ==

    CALL       SENT  ENDED  DEADLINE  OUTCOME  NOTES
    request 1   0ms    1ms            ok
    └─ db       0ms    1ms   1,000ms  ok

    SERVICE  CALLS  KEPT RUNNING  WORK  WASTED  TOO LATE
    db           1             0   1ms     0ms       0ms

    1 request (1 ok) became 1 call, 0 of them extra.
    Of 1ms of work, 0ms was wasted.
    """

  unused = "policy oversized = hundred | retry 1\n"
  expect problem(policies + unused + db + `scenario s { request db }`)
    == "3:8: policy `oversized` stands for more than the limit of 100 policies"
}

test "named policies that each double the last are refused at the first that's too large" {
  var text = "policy p0 = timeout 1s\n"
  for id in 1..=30 { text += "policy p{id} = p{id - 1} | p{id - 1}\n" }
  expect problem(text) == "8:8: policy `p7` stands for more than the limit of 100 policies"
}

// Each of these is a policy of its own, or else names one of those above.
fn draw_policies(edit rng: Rng, sizes: [Int]) -> (Text, Int) {
  var names = List<Text>(), size = 0
  for _ in 0..rng.between(1, 6) {
    if sizes.is_empty() or rng.chance(0.3) {
      names.push(["timeout 1h", "retry 1", "backup 1 after 1ms"][rng.below(3)])
      size += 1
    } else {
      id = rng.below(sizes.size)
      names.push("p{id}")
      size += sizes[id]
    }
  }

  (names.join(" | "), size)
}

test "a file is refused just if a named policy stands for more than 100" (seed: u32) {
  var rng = random.new(seed), above = "", sizes = List<Int>()
  loop {
    (policies, size) = draw_policies(edit rng, sizes)
    rest = "service a \{} scenario s \{ request a | {policies} }"
    expect parse(above + rest).calls[0].layers.size == size

    id = sizes.size
    above += "policy p{id} = {policies}\n"
    if size > 100 {
      expect problem(above + rest)
        == "{id + 1}:8: policy `p{id}` stands for more than the limit of 100 policies"
      return
    }

    sizes.push(size)
  }
}

fn capacity_of(clauses: Str) -> Capacity? {
  parse("service a {clauses} \{} scenario s \{ request a }").services[0].capacity
}

test "a service may declare workers, and then its queue's size and order" {
  expect capacity_of("") is none
  expect capacity_of("workers 1") == Capacity { workers: 1 }
  expect capacity_of("workers 2 queue 0") == Capacity { workers: 2, queue: 0 }
  expect capacity_of("workers 3 newest first") == Capacity { workers: 3, is_newest_first: true }
  expect capacity_of("ignores deadlines workers 4 queue 20 newest first")
    == Capacity { workers: 4, queue: 20, is_newest_first: true }
}

test "a queue needs workers, and the clauses come in one order" {
  expect problem(`service db queue 5 { work 10ms }`) == "1:12: `queue` needs `workers` before it"
  expect problem(`service db queue 5 workers 1 {}`) == "1:12: `queue` needs `workers` before it"
  expect problem(`service db newest first {}`) == "1:12: `newest first` needs `workers` before it"
  expect problem(`service db workers 0 {}`) == "1:20: a count has to be at least 1"
  expect problem(`service db workers 1 queue -1 {}`) == "1:28: expected a count, but found `-1`"
  expect problem(`service db workers 1 newest {}`) == "1:29: expected `first`, but found `\{`"
  expect problem(`service db workers 1 newest first queue 1 {}`)
    == "1:35: expected `\{`, but found `queue`"
  expect problem(`service db workers 1 ignores deadlines {}`)
    == "1:22: expected `\{`, but found `ignores`"
}

test "the words for workers and queues can still be names" {
  name = each("workers", "queue", "newest", "first", "rejected")
  text = "policy {name} = retry 1  service {name} workers 1 queue 1 \{}"
  expect problem("{text} scenario {name} \{ request {name} | {name} }") == "accepted"
}

test "a scenario may scale a service at any times, even above its declaration" {
  plan = parse(`scenario s { scale a to 8 at 15s  scale a to 1  request a } service a workers 4 {}`)
  expect plan.scenarios[0].scalings
    == [Scaling { service: 0, workers: 8, at: 15_000 }, Scaling { service: 0, workers: 1, at: 0 }]
}

test "a scaling needs a count, and isn't a request" {
  expect problem(`scenario s { scale a to 0 }`) == "1:25: a count has to be at least 1"
  expect problem(`scenario s { scale a 2 }`) == "1:22: expected `to`, but found `2`"
  expect problem(`service a workers 1 {} scenario s { scale a to 2 }`)
    == "1:33: scenario `s` has no `request`"
}

test "a service can't be scaled twice at one time in one scenario" {
  expect problem(`scenario s { scale a to 2  scale a to 3 at 1s  scale a to 2 at 0ms }`)
    == "1:54: service `a` is scaled twice at 0ms"
  expect problem("""
    service db workers 4 \{ work 10ms }

    scenario undecided \{
      request db
      scale db to 8 at 1s
      scale db to 6 at 1000ms
    }
    """)
    == "6:9: service `db` is scaled twice at 1,000ms"
  expect problem("""
    service a workers 1 \{} service b workers 1 \{}
    scenario s \{ request a  scale a to 2  scale b to 2 }
    scenario t \{ request a  scale a to 3 }
    """)
    == "accepted"
}

test "the words for scaling can still be names" {
  name = each("scale", "to", "at")
  text = "policy {name} = retry 1  service {name} workers 1 \{}"
  script = "request {name} | {name}  scale {name} to 2  scale {name} to 3 at 1s"
  expect problem("{text} scenario {name} \{ {script} }") == "accepted"
}

test "a damaged file is read or refused, without a panic" (seed: u32, position: u16, byte: u8?) {
  draft = random_plans.deep(seed, has_breakers: true)
  var input = each(random_plans.variants(draft, seed)).text().into_bytes()
  index = Int(position) % input.size
  if byte is some(new_byte) { input[index] = new_byte } else { input.truncate(index) }
  _ = problem(input.utf8_lossy())
}

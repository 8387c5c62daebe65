// Writes random files for tests. The times are small multiples of 5ms, so that ties are common.
import random { Rng }

const service_count = 4

// The client counts as caller -1. A service only calls those with higher numbers.
data Use { caller: Int, callee: Int, breaker: Int }

type Breakers { count: Int, uses: List<Use> = [] }

// Chooses one of the first two breakers that a call can name without nesting it, so that they're
// often shared. The uses from `first_own` on are that call's own.
fn Breakers.policy(edit self, edit rng: Rng, caller: Int, callee: Int, first_own: Size) -> Text {
  taken =
    @uses[first_own..] + @uses.filter(other => other.callee <= caller or callee <= other.caller)
  free = List.filled_by(@count, id => id).filter(id => taken.all(other => other.breaker != id))
  breaker = rng.choice(free.first_items(2)) else return ""
  @uses.push(Use { caller, callee, breaker })
  " | breaker b{breaker}"
}

pub fn write(seed: u32, has_breakers: Bool) -> Text {
  var rng = random.new(seed), text = ""
  var breakers = Breakers { count: if has_breakers { 5 } else { 0 } }
  for id in 0..breakers.count {
    text += "breaker b{id} \{ failures {count(edit rng)} cooldown {time(edit rng, 1, 6)}"
    text += " trials {count(edit rng)} }\n"
  }

  for id in 0..service_count {
    text += if rng.chance(0.3) {
      "service s{id} ignores deadlines \{\n"
    } else {
      "service s{id} \{\n"
    }

    for _ in 0..count(edit rng) { text += "{step(edit rng, id, edit breakers)}\n" }
    text += "}\n"
  }

  text += "scenario random \{\n"
  for id in 0..count(edit rng) {
    text += "request s{id} at {time(edit rng, 0, 4)} times 3 every {time(edit rng, 0, 5)}"
    text += "{policies(edit rng, -1, id, edit breakers)}\n"
  }

  for _ in 0..rng.below(4) {
    service = "s{rng.below(service_count)}"
    text += if rng.chance(0.5) {
      "down {service}"
    } else {
      "slow {service} by {time(edit rng, 0, 8)}"
    }

    text += " from {time(edit rng, 0, 4)} until {time(edit rng, 5, 12)}\n"
  }

  text + "}"
}

// A shallow file, which can afford larger counts, and enough traffic to work its breakers hard.
pub fn write_busy(seed: u32) -> Text {
  var rng = random.new(seed), text = ""
  for name in ["db1", "db2", "web1", "web2"] {
    text += "breaker {name} \{ failures {rng.between(1, 4)} cooldown {time(edit rng, 1, 4)}"
    text += " trials {rng.between(1, 4)} }\n"
  }

  text += "service web \{ parallel \{\n"
  for _ in 0..rng.between(1, 4) { text += "call db{busy_policies(edit rng, "db")}\n" }
  text += "} }\nservice db \{\n"
  for _ in 0..rng.below(3) { text += "work {time(edit rng, 0, 2)}\n" }

  text += "}\nscenario busy \{\n"
  for service in ["web", "db"] {
    text += "request {service} times {rng.between(1, 10)} every {time(edit rng, 0, 4)}"
    text += "{busy_policies(edit rng, service)}\n"
  }

  for _ in 0..rng.below(5) {
    text += if rng.chance(0.5) { "down db" } else { "slow db by {time(edit rng, 0, 8)}" }
    from = 5 * rng.below(20)
    text += " from {from}ms\n"
    if rng.chance(0.9) { text += "until {from + rng.between(1, 30)}ms\n" }
  }

  text + "}"
}

fn busy_policies(edit rng: Rng, callee: Str) -> Text {
  var text = ""
  for _ in 0..rng.below(3) {
    text += match rng.below(6) {
      0 => " | timeout {time(edit rng, 1, 8)}"
      1 => " | retry {rng.between(1, 4)} backoff {time(edit rng, 0, 2)}"
      2 => " | retry {rng.between(1, 4)} backoff {time(edit rng, 0, 2)} doubling"
      3 => " | backup {rng.between(1, 4)} after {time(edit rng, 0, 2)}"
      else => " | breaker {callee}{text.count("breaker") + 1}"
    }
  }

  text
}

// Gives most of a file's services a few workers.
pub fn with_workers(text: Str, seed: u32) -> Text {
  var rng = random.new(seed), lines = List<Text>()
  for line in text.lines() {
    var clauses = ""
    if line.starts_with("service ") and rng.chance(0.7) {
      clauses += "workers {rng.between(1, 4)} "
      if rng.chance(0.5) { clauses += "queue {rng.below(5)} " }
      if rng.chance(0.4) { clauses += "newest first " }
    }

    (head, body) = line.cut('{')
    lines.push(if body is some(rest) { "{head}{clauses}\{{rest}" } else { line })
  }

  lines.join("\n")
}

// Scales the services that have workers, up and down, at times in any order.
pub fn with_scalings(text: Str, seed: u32) -> Text {
  var rng = random.new(seed), script = ""
  for line in text.lines() {
    ["service", name, ..] = line.words().list() else continue
    if not line.contains(" workers ") { continue }

    var times = List.filled_by(16, step => 5 * step)
    rng.shuffle(edit times)
    for at in times.first_items(rng.below(6)) {
      script += "scale {name} to {rng.between(1, 6)} at {at}ms\n"
    }
  }

  "{text.trim_suffix("}")}{script}}"
}

// Has each client that fails try again much later, so that a run often ends with a blocked call.
pub fn with_late_retries(text: Str) -> Text {
  lines = text.lines().map(line => {
    if line.starts_with("request ") {
      "{line} | breaker late | retry 1 backoff 1s"
    } else {
      "{line}"
    }
  })

  "breaker late \{ failures 2 cooldown 1h trials 1 }\n" + lines.join("\n")
}

// One file of each kind: without workers, with them, and with them scaled.
pub fn write_all(seed: u32) -> List<Text> {
  files = [write(seed, has_breakers: false), write(seed, has_breakers: true), write_busy(seed)]
  files.flat_map(text => {
    limited = with_workers(text, seed)
    [text, limited, with_scalings(limited, seed)]
  })
}

fn step(edit rng: Rng, caller: Int, edit breakers: Breakers) -> Text {
  if caller == service_count - 1 or rng.chance(0.3) { return "work {time(edit rng, 0, 4)}" }
  first = call(edit rng, caller, edit breakers)
  if rng.chance(0.7) {
    first
  } else {
    "parallel \{ {first} {call(edit rng, caller, edit breakers)} }"
  }
}

fn call(edit rng: Rng, caller: Int, edit breakers: Breakers) -> Text {
  callee = caller + 1 + rng.below(service_count - caller - 1)
  "call s{callee}{policies(edit rng, caller, callee, edit breakers)}"
}

fn policies(edit rng: Rng, caller: Int, callee: Int, edit breakers: Breakers) -> Text {
  first_own = breakers.uses.size
  var text = ""
  for _ in 0..rng.below(4) {
    text += match rng.below(if breakers.count > 0 { 8 } else { 5 }) {
      0 | 1 => " | timeout {time(edit rng, 1, 8)}"
      2 => " | retry 1 backoff {time(edit rng, 0, 2)}"
      3 => " | retry 2 backoff {time(edit rng, 0, 2)} doubling"
      4 => " | backup {count(edit rng)} after {time(edit rng, 0, 4)}"
      else => breakers.policy(edit rng, caller, callee, first_own)
    }
  }

  text
}

fn count(edit rng: Rng) -> Int { 1 + rng.below(2) }

fn time(edit rng: Rng, low: Int, high: Int) -> Text { "{5 * (low + rng.below(high - low + 1))}ms" }

// Writes random files for tests. The times are small multiples of 5ms, so that ties are common.
import random { Rng }

const service_count = 4

pub fn write(seed: u32, has_breakers: Bool) -> Text {
  var rng = random.new(seed), text = ""
  for id in 0..2 {
    text += "breaker b{id} \{ failures {count(edit rng)} cooldown {time(edit rng, 1, 6)}"
    text += " trials {count(edit rng)} }\n"
  }

  for id in 0..service_count {
    text += if rng.chance(0.3) {
      "service s{id} ignores deadlines \{\n"
    } else {
      "service s{id} \{\n"
    }

    for _ in 0..count(edit rng) { text += "{step(edit rng, id, has_breakers)}\n" }
    text += "}\n"
  }

  text += "scenario random \{\n"
  for id in 0..count(edit rng) {
    text += "request s{id} at {time(edit rng, 0, 4)} times 3 every {time(edit rng, 0, 5)}"
    text += "{policies(edit rng, has_breakers)}\n"
  }

  for _ in 0..rng.below(4) {
    service = "s{rng.below(service_count)}"
    text += if rng.chance(0.5) {
      "down {service}"
    } else {
      "slow {service} by {time(edit rng, 0, 8)}"
    }

    text += " from {time(edit rng, 0, 4)} until {time(edit rng, 5, 12)}\n"
  }

  text + "}"
}

fn step(edit rng: Rng, caller: Int, has_breakers: Bool) -> Text {
  if caller == service_count - 1 or rng.chance(0.3) { return "work {time(edit rng, 0, 4)}" }
  first = call(edit rng, caller, has_breakers)
  if rng.chance(0.7) {
    first
  } else {
    "parallel \{ {first} {call(edit rng, caller, has_breakers)} }"
  }
}

fn call(edit rng: Rng, caller: Int, has_breakers: Bool) -> Text {
  callee = caller + 1 + rng.below(service_count - caller - 1)
  "call s{callee}{policies(edit rng, has_breakers)}"
}

fn policies(edit rng: Rng, has_breakers: Bool) -> Text {
  var text = ""
  for _ in 0..rng.below(4) {
    text += match rng.below(if has_breakers { 8 } else { 5 }) {
      0 | 1 => " | timeout {time(edit rng, 1, 8)}"
      2 => " | retry 1 backoff {time(edit rng, 0, 2)}"
      3 => " | retry 2 backoff {time(edit rng, 0, 2)} doubling"
      4 => " | backup {count(edit rng)} after {time(edit rng, 0, 4)}"
      else => " | breaker b{rng.below(2)}"
    }
  }

  text
}

fn count(edit rng: Rng) -> Int { 1 + rng.below(2) }

fn time(edit rng: Rng, low: Int, high: Int) -> Text { "{5 * (low + rng.below(high - low + 1))}ms" }

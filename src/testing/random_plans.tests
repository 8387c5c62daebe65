// Writes random files for tests. The times are small multiples of 5ms, so that ties are common.
//
// A file is drawn in one of two shapes, deep or busy, and each `with_` function adds a feature to a
// file of either shape. A test in audit.tests needs a tie that one seed happens to give, so it will
// fail if the draws change.
import random { Rng }
import ../breaker { Limits }
import ../workers { Capacity }
import ./drafts { Draft, DraftService }

// Nine files: a deep one without breakers, a deep one with them and a busy one, each in its three
// variants.
pub fn write_all(seed: u32) -> List<Text> { draw_all(seed).map(draft => draft.text()) }

// Those nine, and each of them again with late retries.
pub fn write_all_with_late_retries(seed: u32) -> List<Text> {
  all = draw_all(seed)
  (all + all.map(draft => with_late_retries(draft))).map(draft => draft.text())
}

fn draw_all(seed: u32) -> List<Draft> {
  shapes = [deep(seed, has_breakers: false), deep(seed, has_breakers: true), busy(seed)]
  shapes.flat_map(draft => variants(draft, seed))
}

// The file as it is, with workers, and with those workers scaled.
pub fn variants(draft: Draft, seed: u32) -> List<Draft> {
  limited = with_workers(draft, seed)
  [draft, limited, with_scalings(limited, seed)]
}

// Gives most of a file's services a few workers.
fn with_workers(take draft: Draft, seed: u32) -> Draft {
  var rng = random.new(seed)
  for edit service in draft.services {
    if not rng.chance(0.7) { continue }
    var capacity = Capacity { workers: rng.between(1, 4) }
    if rng.chance(0.5) { capacity.queue = rng.below(5) }
    capacity.is_newest_first = rng.chance(0.4)
    service.capacity = capacity
  }

  draft
}

// Scales the services that have workers, up and down, at times in any order.
fn with_scalings(take draft: Draft, seed: u32) -> Draft {
  var rng = random.new(seed)
  for service in draft.services {
    if service.capacity is none { continue }

    var times = List.filled_by(16, step => 5 * step)
    rng.shuffle(edit times)
    for at in times.first_items(rng.below(6)) {
      draft.scalings.push("scale {service.name} to {rng.between(1, 6)} at {at}ms")
    }
  }

  draft
}

// Has each client that fails try again much later, so that a run often ends with a blocked call.
fn with_late_retries(take draft: Draft) -> Draft {
  draft.breakers.insert(0, ("late", Limits { failures: 2, cooldown: 3_600_000, trials: 1 }))
  for edit request in draft.requests { request += " | breaker late | retry 1 backoff 1s" }
  draft
}

const service_count = 4

// Services s0 to s3, each of which only calls those with higher numbers.
pub fn deep(seed: u32, has_breakers: Bool) -> Draft {
  var rng = random.new(seed), draft = Draft {}
  var breakers = Breakers { count: if has_breakers { 5 } else { 0 } }
  for id in 0..breakers.count {
    draft.breakers.push(("b{id}", limits(edit rng, max_count: 2, max_cooldown: 6)))
  }

  for id in 0..service_count {
    var service = DraftService { name: "s{id}", heeds_deadline: not rng.chance(0.3) }
    for _ in 0..rng.between(1, 2) { service.steps.push(deep_step(edit rng, id, edit breakers)) }
    draft.services.push(service)
  }

  for id in 0..rng.between(1, 2) {
    request = "request s{id} at {time(edit rng, 0, 4)} times 3 every {time(edit rng, 0, 5)}"
    draft.requests.push(request + deep_policies(edit rng, -1, id, edit breakers))
  }

  for _ in 0..rng.below(4) {
    service = "s{rng.below(service_count)}"
    effect = effect_on(edit rng, service)
    draft.faults.push("{effect} from {time(edit rng, 0, 4)} until {time(edit rng, 5, 12)}")
  }

  draft
}

fn deep_step(edit rng: Rng, caller: Int, edit breakers: Breakers) -> Text {
  if caller == service_count - 1 or rng.chance(0.3) { return "work {time(edit rng, 0, 4)}" }
  first = deep_call(edit rng, caller, edit breakers)
  if rng.chance(0.7) {
    first
  } else {
    "parallel \{ {first} {deep_call(edit rng, caller, edit breakers)} }"
  }
}

fn deep_call(edit rng: Rng, caller: Int, edit breakers: Breakers) -> Text {
  callee = rng.between(caller + 1, service_count - 1)
  "call s{callee}{deep_policies(edit rng, caller, callee, edit breakers)}"
}

fn deep_policies(edit rng: Rng, caller: Int, callee: Int, edit breakers: Breakers) -> Text {
  first_own = breakers.uses.size
  var text = ""
  for _ in 0..rng.below(4) {
    text += match rng.below(if breakers.count > 0 { 8 } else { 5 }) {
      0 | 1 => " | timeout {time(edit rng, 1, 8)}"
      2 => " | retry 1 backoff {time(edit rng, 0, 2)}"
      3 => " | retry 2 backoff {time(edit rng, 0, 2)} doubling"
      4 => " | backup {rng.between(1, 2)} after {time(edit rng, 0, 4)}"
      else => breakers.policy(edit rng, caller, callee, first_own)
    }
  }

  text
}

// The client counts as caller -1.
data Use { caller: Int, callee: Int, breaker: Int }

// A deep file's breakers, and the calls that have named them so far.
type Breakers { count: Int, uses: List<Use> = [] }

// Chooses one of the first two breakers that a call can name without nesting it, so that they're
// often shared. The uses from `first_own` on are that call's own.
fn Breakers.policy(edit self, edit rng: Rng, caller: Int, callee: Int, first_own: Size) -> Text {
  taken =
    @uses[first_own..] + @uses.filter(other => other.callee <= caller or callee <= other.caller)
  free = List.filled_by(@count, id => id).filter(id => taken.all(other => other.breaker != id))
  breaker = rng.choice(free.first_items(2)) else return ""
  @uses.push(Use { caller, callee, breaker })
  " | breaker b{breaker}"
}

// A busy file's call has up to this many policies, so its callee has as many breakers.
const max_busy_policies = 2

// A shallow file, which can afford larger counts, and enough traffic to work its breakers hard.
fn busy(seed: u32) -> Draft {
  var rng = random.new(seed), draft = Draft {}
  for callee in ["db", "web"] {
    for number in 1..=max_busy_policies {
      name = busy_breaker(callee, number)
      draft.breakers.push((name, limits(edit rng, max_count: 4, max_cooldown: 4)))
    }
  }

  var calls = List<Text>(), work = List<Text>()
  for _ in 0..rng.between(1, 4) { calls.push("call db{busy_policies(edit rng, "db")}") }
  for _ in 0..rng.below(3) { work.push("work {time(edit rng, 0, 2)}") }
  draft.services.push(DraftService { name: "web", steps: [drafts.block("parallel", calls)] })
  draft.services.push(DraftService { name: "db", steps: work })

  for service in ["web", "db"] {
    request = "request {service} times {rng.between(1, 10)} every {time(edit rng, 0, 4)}"
    draft.requests.push(request + busy_policies(edit rng, service))
  }

  for _ in 0..rng.below(5) {
    effect = effect_on(edit rng, "db")
    from = 5 * rng.below(20)
    until = if rng.chance(0.9) { " until {from + rng.between(1, 30)}ms" } else { "" }
    draft.faults.push("{effect} from {from}ms{until}")
  }

  draft
}

// A call takes its callee's breakers in turn, so that none is ever inside itself.
fn busy_policies(edit rng: Rng, callee: Str) -> Text {
  var text = "", breakers_named = 0
  for _ in 0..rng.between(0, max_busy_policies) {
    text += match rng.below(6) {
      0 => " | timeout {time(edit rng, 1, 8)}"
      1 => " | retry {rng.between(1, 4)} backoff {time(edit rng, 0, 2)}"
      2 => " | retry {rng.between(1, 4)} backoff {time(edit rng, 0, 2)} doubling"
      3 => " | backup {rng.between(1, 4)} after {time(edit rng, 0, 2)}"
      else => {
        breakers_named += 1
        " | breaker {busy_breaker(callee, breakers_named)}"
      }
    }
  }

  text
}

fn busy_breaker(callee: Str, number: Int) -> Text { "{callee}{number}" }

// `max_cooldown` is in steps of 5ms.
fn limits(edit rng: Rng, max_count: Int, max_cooldown: Int) -> Limits {
  failures = rng.between(1, max_count)
  cooldown = 5 * rng.between(1, max_cooldown)
  Limits { failures, cooldown, trials: rng.between(1, max_count) }
}

fn effect_on(edit rng: Rng, service: Str) -> Text {
  if rng.chance(0.5) { "down {service}" } else { "slow {service} by {time(edit rng, 0, 8)}" }
}

// `low` and `high` are in steps of 5ms.
fn time(edit rng: Rng, low: Int, high: Int) -> Text { "{5 * rng.between(low, high)}ms" }

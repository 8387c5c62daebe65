// The files that are refused for a breaker inside itself. After some examples, random files that
// use their breakers freely are compared with a plain search of every pair of calls.
import random { Rng }
import ./parser
import ./plan { Plan }
import ./simulation
import ./testing/runs { problem }

test "a call can't name a breaker twice, even through a named policy" {
  above = """
    breaker fuse \{ failures 3 cooldown 1s trials 1 }
    policy careful = breaker fuse | retry 1
    service a \{} scenario s \{
    """
  twice = "4:1: the call on line 4 names breaker `fuse` twice; declare a second breaker for one use"
  expect problem("{above}\nrequest a | breaker fuse | timeout 1s | breaker fuse }") == twice
  expect problem("{above}\nrequest\na | careful\n| breaker fuse }") == twice
  expect problem("{above}\nrequest a } policy unused = careful | careful") == "accepted"
}

test "a breaker that's used at two levels is refused, even if no scenario gets there" {
  advice = "and both name breaker `fuse`; declare a second breaker for one of them"
  named = """
    breaker fuse \{ failures 3 cooldown 1s trials 1 }
    policy standard = timeout 500ms | breaker fuse
    service checkout \{ work 5ms call stock | standard }
    service stock \{ work 20ms }
    scenario blip \{
      request checkout times 600 every 100ms | standard
      down stock from 1s until 1300ms
    }
    """
  expect problem(named) == "3:29: the call on line 6 can lead to the call on line 3, {advice}"

  unused = """
    breaker fuse \{ failures 3 cooldown 1s trials 2 }
    service checkout \{ call cart | breaker fuse | retry 1 }
    service cart \{ work 5ms call stock }
    service stock \{
      parallel \{
        call cache
        call db | timeout 50ms | breaker fuse
      }
    }
    service cache \{ work 1ms }
    service db \{ work 10ms }
    scenario only_cache \{ request cache }
    """
  expect problem(unused) == "7:5: the call on line 2 can lead to the call on line 7, {advice}"
}

const service_count = 6
const breaker_count = 4

data DrawnCall { caller: Int?, callee: Int, breakers: List<Int>, line: Int }

type DrawnFile { lines: List<Text> = [], calls: List<DrawnCall> = [] }

fn DrawnFile.add_call(edit self, edit rng: Rng, caller: Int?) {
  callee = rng.between((caller else -1) + 1, service_count - 1)
  var line = if caller is none { "request s{callee}" } else { "call s{callee}" }
  var breakers = List<Int>()
  while rng.chance(0.35) {
    breaker = rng.below(breaker_count)
    breakers.push(breaker)
    line += if rng.chance(0.5) { " | breaker b{breaker}" } else { " | p{breaker}" }
  }

  @lines.push(line)
  @calls.push(DrawnCall { caller, callee, breakers, line: @lines.size })
}

// The services come in any order. Up to 140 other breakers are shared across levels, but
// harmlessly.
fn draw(seed: u32) -> DrawnFile {
  var rng = random.new(seed), file = DrawnFile {}
  others = if rng.chance(0.7) { 0 } else { rng.below(140) }
  var ids = List.filled_by(breaker_count + others, id => id)
  rng.shuffle(edit ids)
  for id in ids {
    file.lines.push("breaker b{id} \{ failures 1 cooldown 1s trials 1 }")
    file.lines.push("policy p{id} = breaker b{id} | timeout 1s")
    if id >= breaker_count {
      file.lines.push("service t{id} \{ call upper | p{id} } service u{id} \{ call lower | p{id} }")
    }
  }

  file.lines.push(`service upper { call lower } service lower {}`)
  var services = List.filled_by(service_count, id => id)
  rng.shuffle(edit services)
  for id in services {
    file.lines.push("service s{id} \{")
    if id < service_count - 1 {
      for _ in 0..rng.below(3) { file.add_call(edit rng, id) }
    }

    file.lines.push("}")
  }

  for id in 0..2 {
    file.lines.push("scenario case{id} \{")
    file.add_call(edit rng, none)
    file.lines.push("}")
  }

  file
}

fn DrawnFile.leads_to(self, outer: DrawnCall, inner: DrawnCall) -> Bool {
  @calls.any(next => next.caller == outer.callee and (next == inner or @leads_to(next, inner)))
}

// Returns how each true complaint about the file would begin.
fn DrawnFile.complaints(self) -> List<Text> {
  var all = List<Text>()
  for outer in @calls {
    for breaker in outer.breakers {
      if outer.breakers.count(other => other == breaker) > 1 {
        all.push("the call on line {outer.line} names breaker `b{breaker}` twice")
      }

      for inner in @calls {
        if not (inner.breakers.has(breaker) and @leads_to(outer, inner)) { continue }
        all.push(
          "the call on line {outer.line} can lead to the call on line {inner.line},"
            + " and both name breaker `b{breaker}`"
        )
      }
    }
  }

  all
}

test "a file is refused just when it nests a breaker, and for two uses that it has" (seed: u32) {
  file = draw(seed)
  _ = parser.parse(file.lines.join("\n")) catch e {
    expect file.complaints().has(e.message.cut(';').0)
    return
  }

  expect file.complaints() == []
}

fn expect_no_breaker_meets_itself(plan: Plan) {
  for scenario in plan.scenarios {
    var wrapping = List<List<Size>>()  // by the span's id
    for span in simulation.run(plan, scenario).spans.all {
      var breakers = span.parent.map(parent => wrapping[parent]) else []
      if span.task is :policy(site) and plan.layer(site).policy is :breaker(breaker) {
        expect not breakers.has(breaker)
        breakers.push(breaker)
      }

      wrapping.push(breakers)
    }
  }
}

test "in a file that's accepted, no call meets a breaker that already wraps it" (seed: u32) {
  plan = parser.parse(draw(seed).lines.join("\n")) catch _ { return }
  expect_no_breaker_meets_itself(plan)
}

const limits = Limits { failures: 2, cooldown: 100, trials: 2 }

fn Breaker.enter(edit self, now: Millis) -> Pass { @admit(now) else panic("the call was blocked") }

// Makes a call that ends at once.
fn Breaker.call(edit self, is_ok: Bool, now: Millis) -> Change? {
  pass = @enter(now)
  @record(take pass, is_ok, now)
}

fn Breaker.trip(edit self, now: Millis) {
  expect @call(false, now) is none
  expect @call(false, now) == :opened
}

test "only failures in a row open it" {
  var breaker = Breaker(limits)
  for is_ok in [false, true, false, true] { expect breaker.call(is_ok, 0) is none }
  breaker.trip(10)
  expect breaker.admit(109) is none
  expect breaker.enter(110).is_trial
}

test "it lets in only its trials, and closes when they have all passed" {
  var breaker = Breaker(limits)
  breaker.trip(0)
  slow_trial = breaker.enter(100)
  expect breaker.call(true, 100) is none
  expect breaker.admit(9000) is none
  expect breaker.record(take slow_trial, true, 9001) == :closed
  expect not breaker.enter(9001).is_trial
}

test "a failed trial begins a new cooldown" {
  var breaker = Breaker(limits)
  breaker.trip(0)
  expect breaker.call(true, 150) is none
  expect breaker.call(false, 150) == :reopened
  expect breaker.admit(249) is none
  expect breaker.call(true, 250) is none
}

test "a call from before it opened isn't taken for a trial" {
  var breaker = Breaker(limits)
  straggler = breaker.enter(0)
  breaker.trip(0)
  expect breaker.call(true, 100) is none
  expect breaker.record(take straggler, each(true, false), 101) is none
  expect breaker.call(true, 102) == :closed
}

// Small pieces of files that the tests of several rules use.

pub const shop = `service web { work 5ms call db work 1ms } service db { work 10ms }`
pub const fuse = `breaker fuse { failures 2 cooldown 100ms trials 1 } `
pub const one_worker = `service db workers 1 { work 10ms } `
pub const one_place = `service db workers 1 queue 1 { work 10ms } `

// `a` and `b` each have some steps, and are called in parallel with some policies.
pub fn pair(calls: Str, a: Str = "", b: Str = "") -> Text {
  "breaker fuse \{ failures 1 cooldown 1s trials 1 } service db \{ work 1s } service cache \{}"
    + " service web \{ parallel \{ {calls} } } service a \{ {a} } service b \{ {b} }"
}

// Calls for a `pair` that have the same deadline.
pub const both_timed = "call a | timeout 10ms  call b | timeout 10ms"

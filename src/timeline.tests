import ./plan { Effect }

test "a fault includes its start and excludes its end" {
  timeline = Timeline([Fault { service: 0, effect: :down, from: 10, until: 20 }])
  expect [9, 10, 19, 20].map(at => timeline.is_down(0, at)) == [false, true, true, false]
  expect not timeline.is_down(1, 15)
}

test "delays that add up to too much are only a failure while they overlap" {
  most = Int.max_value()
  timeline = Timeline([
    Fault { service: 0, effect: :slow(most), until: 20 },
    Fault { service: 0, effect: :slow(most), from: 10 },
  ])
  expect timeline.delay(0, 9) == most and timeline.delay(0, 20) == most
  expect timeline.delay(0, 10) fails millis.Overflow {}
}

// With so few values, faults often overlap, begin together, and begin as another ends.
type Start = Int where 0 <= it <= 4
type Length = Int where 1 <= it <= 3
data Line { service: Start, effect: Effect, from: Start, length: Length? }

test "a call meets just the faults that are in force when it arrives" (lines: List<Line>) {
  faults = lines.map(line => Fault {
    service: line.service % 2,
    effect: line.effect,
    from: line.from,
    until: line.length.map(length => line.from + length),
  })

  timeline = Timeline(faults)
  for service in 0..3 {
    for at in 0..9 {
      var delay: i128 = 0, is_down = false
      for fault in faults {
        if fault.service != service or not (fault.from <= at < (fault.until else 99)) { continue }
        match fault.effect {
          :slow(more) => delay += more
          :down => is_down = true
        }
      }

      expect timeline.is_down(service, at) == is_down
      if delay > Int.max_value() {
        expect timeline.delay(service, at) fails millis.Overflow {}
      } else {
        expect timeline.delay(service, at) == delay
      }
    }
  }
}

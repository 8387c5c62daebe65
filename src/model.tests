// A plain model of the language, with no clock and no events, that shares no logic with the real
// one. Without breakers, a call depends only on when it starts, so plain recursion works it out.
import ./plan { Plan, Scenario }

pub const no_limit = 1_000_000_000

// One time that a service was called.
pub data Visit {
  service: Int,
  from: Int,
  until: Int,
  deadline: Int,
  work: List<(Int, Int)> = [],
  could_be_useful: Bool = true,  // When backups answer at the same instant, any of them may win.
  abandoned_at: Int = no_limit,
  blame: (Int, Int)? = none,
}

pub data Answer { at: Int, is_ok: Bool, visits: List<Visit> = [] }

pub data Model { plan: Plan, scenario: Scenario }

type Limits { deadline: Int = no_limit, patience: Int = no_limit }

pub fn Model.requests(self) -> List<Answer> {
  var answers = List<Answer>()
  for traffic in @scenario.traffic {
    for number in 0..traffic.count {
      answers.push(@call(traffic.call, traffic.first_at + number * traffic.interval, Limits {}))
    }
  }

  answers
}

// Whatever is still running below an answer is abandoned, and nothing below a failure is useful.
fn answer(at: Int, is_ok: Bool, take visits: List<Visit>) -> Answer {
  for edit visit in visits {
    visit.abandoned_at = min(visit.abandoned_at, at)
    visit.could_be_useful = visit.could_be_useful and is_ok
  }

  Answer { at, is_ok, visits }
}

fn all_visits(answers: [Answer]) -> List<Visit> { answers.flat_map(each => each.visits) }

fn Model.call(self, call: Int, at: Int, limits: Limits) -> Answer {
  @through(call, @plan.calls[call].layers.size - 1, at, limits)
}

fn Model.extra(self, call: Int, layer: Int, at: Int, limits: Limits) -> Answer {
  var result = @through(call, layer - 1, at, limits)
  for edit visit in result.visits { visit.blame = visit.blame else (call, layer) }
  result
}

fn Model.through(self, call: Int, layer: Int, at: Int, limits: Limits) -> Answer {
  if layer < 0 {
    served = @serve(@plan.calls[call].callee, at, limits.deadline)
    is_in_time = served.at <= limits.patience
    return answer(min(served.at, limits.patience), served.is_ok and is_in_time, served.visits)
  }

  match @plan.calls[call].layers[layer].policy {
    :timeout(limit) => @through(call, layer - 1, at, Limits {
      deadline: min(limits.deadline, at + limit),
      patience: min(limits.patience, at + limit),
    })
    :retry(retry) => {
      var last = @through(call, layer - 1, at, limits), visits = copy last.visits
      for number in 0..retry.limit {
        next = last.at + retry.backoff * (if retry.doubles { 1 << number } else { 1 })
        if last.is_ok or next >= limits.patience { break }
        last = @extra(call, layer, next, limits)
        visits.extend(last.visits)
      }

      answer(last.at, last.is_ok, visits)
    }
    :backup(backup) => {
      var copies: List<Answer> = [@through(call, layer - 1, at, limits)]
      for number in 1..=backup.limit {
        next = at + number * backup.delay
        is_over =
          copies.any(one => one.is_ok and one.at <= next) or copies.all(one => one.at <= next)
        if is_over or next >= limits.patience { break }
        copies.push(@extra(call, layer, next, limits))
      }

      copies.sort_by(one => if one.is_ok { (0, one.at) } else { (1, -one.at) })
      tied = copies.count(one => one.is_ok and one.at == copies[0].at)
      losers = answer(copies[0].at, false, all_visits(copies[tied..]))
      answer(copies[0].at, copies[0].is_ok, all_visits(copies[..tied]) + losers.visits)
    }
    :breaker(_) => panic("the model has no breakers")
  }
}

fn Model.serve(self, service: Int, from: Int, deadline: Int) -> Answer {
  patience = if @plan.services[service].heeds_deadline { deadline } else { no_limit }
  var own = Visit { service, from, until: from, deadline }, visits = List<Visit>()
  if from >= patience { return answer(from, false, [own]) }

  var is_ok = true
  for fault in @scenario.faults {
    if fault.service != service or not fault.from <= from < (fault.until else no_limit) { continue }
    match fault.effect {
      :slow(delay) => own.add_work(delay)
      :down => is_ok = false
    }
  }

  for step in @plan.services[service].steps {
    if own.until >= patience { is_ok = false }
    if not is_ok { break }
    calls: List<Size> = match step {
      :work(duration) => {
        own.add_work(duration)
        continue
      }
      :call(only) => [only]
      :parallel(several) => several
    }

    answers = calls
      .map(call => @call(call, own.until, Limits { deadline, patience }))
      .sorted_by(one => if one.is_ok { (1, -one.at) } else { (0, one.at) })
    own.until = answers[0].at
    is_ok = answers[0].is_ok
    visits.append(all_visits(answers))
  }

  answer(own.until, is_ok, visits + [own])
}

fn Visit.add_work(edit self, duration: Int) {
  @work.push((@until, @until + duration))
  @until += duration
}

// A plain model of the language, with no clock and no events, that shares no logic with the real
// one. A call depends only on when it starts and on its breakers' verdicts, so plain recursion
// works it out. The model supposes that a run's verdicts were right, and then plays its own calls
// through plain breakers. If any verdict was wrong, those will disagree with the first such.
// It does the same with each call's turn for a worker, and plain queues.
import ./plain_breaker { History, Passage }
import ./plain_queue { Replay, Stay, Turn }
import ../plan { Fault, Plan, Scenario, Site }
import ./runs { Played }
import ../simulation { Verdict }
import ../spans { Outcome }
import ./ties { Instant, Ties, call_name, extra_name, request_name }

pub const no_limit = 1_000_000_000

// One attempt, from both sides.
pub data Visit {
  name: Text,
  call: Size,
  from: Int,
  until: Int,  // when the callee stopped
  deadline: Int,
  turn: Turn? = none,  // as supposed, if it asked for a worker
  work: List<(Int, Int)> = [],
  outcome: Outcome = :ok,
  ended: Instant = Instant { at: no_limit },  // when the caller stopped waiting
  is_ignored: Bool = false,
  is_useful: Bool = true,
  abandoned: Instant = Instant { at: no_limit },
  abandoned_by: Size? = none,  // none for the client
  blame: Site? = none,
  trial_layers: List<Size> = [],  // from the outermost in
  gates: List<Gate> = [],         // those that took its answer, from the innermost out
}

// One time that a breaker was asked.
pub data Gate { breaker: Size, passage: Passage, supposed: Verdict? }

data Answer { ended: Instant, outcome: Outcome, visits: List<Visit> }

// All that should happen in a scenario.
pub data Prediction {
  requests: List<(Int, Int, Outcome)> = [],  // when each was sent, and when and how it ended
  visits: List<Visit> = [],
}

pub type Model {
  plan: Plan,
  scenario: Scenario,
  ties: Ties,
  supposed: Map<(Text, Int), Verdict>,
  supposed_turns: Map<Text, Turn>,
}

// What's handed down to a call.
type Context { name: Text, deadline: Int = no_limit, patience: Int = no_limit, blame: Site? = none }

pub fn Model.new(played: Played) -> Model {
  run = played.run
  var supposed = Map<(Text, Int), Verdict>(), supposed_turns = Map<Text, Turn>()
  for id, name in ties.names(run.spans.all) {
    span = run.spans.all[id]
    if span.task is :wait(_) {
      supposed_turns[name] = Turn { at: span.end().at, outcome: span.end().outcome }
    }

    if span.task is :policy(site) and run.verdicts.get(id) is some(verdict) {
      supposed[(name, site.layer)] = verdict
    }
  }

  Model {
    plan: played.plan,
    scenario: played.scenario(),
    ties: Ties(run.spans.all),
    supposed,
    supposed_turns,
  }
}

// Returns what a plain breaker makes of those visits, and expects that to be what was supposed.
pub fn Model.checked_history(self, breaker: Size, visits: [Visit]) -> History {
  gates = visits.flat_map(visit => visit.gates).filter(gate => gate.breaker == breaker)
  history = plain_breaker.replay(@plan.breakers[breaker].limits, gates.map(gate => gate.passage))
  expect gates.map(gate => gate.supposed) == history.verdicts
  history
}

// Returns what a plain queue makes of those visits, and expects that to be what was supposed.
pub fn Model.checked_queue(self, service: Size, visits: [Visit]) -> Replay {
  capacity = @plan.services[service].capacity else return Replay { turns: [] }
  asked = visits.filter(one => @plan.calls[one.call].callee == service and one.turn is not none)
  scalings = @scenario.scalings.filter(scaling => scaling.service == service)
  found = plain_queue.replay(capacity, scalings, asked.map(visit => @stay(visit)))
  expect asked.map(visit => visit.turn) == found.turns
  found
}

// A call that didn't expire in the run is taken to do so last in its instant, if it's still
// waiting.
fn Model.stay(self, visit: Visit) -> Stay {
  expiry = Instant { at: @patience(visit), order: @ties.expiries.get(visit.name) else no_limit }
  Stay {
    arrived: Instant { at: visit.from, order: @ties.arrivals[visit.name] },
    finds_outage: @faults(@plan.calls[visit.call].callee, visit.from)
      .any(one => one.effect is :down),
    answered: Instant { at: visit.until, order: @ties.answers[visit.name] },
    expires: if expiry.at == no_limit { none } else { expiry },
  }
}

// Lists the requests in the order that they arrive.
pub fn Model.predict(self) -> Prediction {
  var arrivals = List<(Int, Size)>(), prediction = Prediction {}
  for traffic in @scenario.traffic {
    for number in 0..traffic.count {
      arrivals.push((traffic.first_at + number * traffic.interval, traffic.call))
    }
  }

  for index, (at, call) in arrivals.sorted_by(arrival => arrival.0) {
    answer = @call(call, at, Context { name: request_name(index) })
    prediction.requests.push((at, answer.ended.at, answer.outcome))
    prediction.visits.extend(answer.visits)
  }

  prediction
}

// Leaves out the visits that a breaker blocked.
pub fn Prediction.sent(self) -> List<Visit> { @visits.filter(visit => visit.was_sent()) }

fn Answer.is_ok(self) -> Bool { @outcome is :ok }

// The maker of `call` goes on with one of the answers. It ignores those that come later, and
// abandons whatever is still running. Nothing below a failure or an ignored answer is useful.
fn Model.settle(self, call: Size, taken: Answer, take others: List<Answer>) -> Answer {
  for edit other in others {
    if other.ended < taken.ended { continue }
    for edit visit in other.visits { visit.is_useful = false }
  }

  caller = @plan.calls[call].caller
  var visits = taken.visits + others.flat_map(other => other.visits)
  for edit visit in visits {
    if not taken.is_ok() { visit.is_useful = false }
    if @plan.calls[visit.call].caller == caller and taken.ended < visit.ended {
      visit.is_ignored = true
    }

    if taken.ended < visit.abandoned {
      visit.abandoned = taken.ended
      visit.abandoned_by = caller
    }
  }

  Answer { ended: taken.ended, outcome: taken.outcome, visits }
}

// Takes the first answer that decides the matter, or else the last.
fn Model.race(self, call: Size, take answers: List<Answer>, decides: fn(Answer) -> Bool) -> Answer {
  answers.sort_by(one => one.ended)
  taken = answers.remove(answers.find_where(decides) else (answers.size - 1))
  @settle(call, taken, answers)
}

fn Model.call(self, call: Size, at: Int, context: Context) -> Answer {
  outermost = @plan.calls[call].layers.size - 1
  @through(call, outermost, at, Context { ..context, name: call_name(context.name, call) })
}

fn Context.extra(self, call: Size, layer: Size, number: Int) -> Context {
  Context { ..self, name: extra_name(@name, layer, number), blame: Site { call, layer } }
}

fn Model.through(self, call: Size, layer: Int, at: Int, context: Context) -> Answer {
  if layer < 0 { return @attempt(call, at, context) }

  match @plan.calls[call].layers[layer].policy {
    :timeout(limit) => @through(call, layer - 1, at, Context {
      ..context,
      deadline: min(context.deadline, at + limit),
      patience: min(context.patience, at + limit),
    })
    :retry(retry) => {
      var last = @through(call, layer - 1, at, context), earlier = List<Answer>()
      for number in 1..=retry.limit {
        next = last.ended.at + retry.backoff * (if retry.doubles { 1 << (number - 1) } else { 1 })
        if last.is_ok() or next >= context.patience { break }
        earlier.push(last)
        last = @through(call, layer - 1, next, context.extra(call, layer, number))
      }

      @settle(call, last, earlier)
    }
    :backup(backup) => {
      var copies: List<Answer> = [@through(call, layer - 1, at, context)]
      for number in 1..=backup.limit {
        next = at + number * backup.delay
        extra = context.extra(call, layer, number)
        due = Instant { at: next, order: @ties.starts.get(extra.name) else no_limit }
        is_over = copies.any(one => one.is_ok() and @is_in_time(one.ended, one.visits, due))
          or copies.all(one => @is_in_time(one.ended, one.visits, due))
        if is_over or next >= context.patience { break }
        copies.push(@through(call, layer - 1, next, extra))
      }

      @race(call, copies, one => one.is_ok())
    }
    :breaker(breaker) => @through_breaker(breaker, Site { call, layer }, at, context)
  }
}

fn Model.through_breaker(self, breaker: Size, site: Site, at: Int, context: Context) -> Answer {
  key = (context.name, Int(site.layer))
  supposed = @supposed.get(key)
  var answer = if supposed == :blocked {
    @block(site.call, at, context)
  } else {
    @through(site.call, site.layer - 1, at, context)
  }

  asked = Instant { at, order: @ties.asks.get(key) else panic("the run has no {context.name}") }
  passage = Passage { asked, answered: answer.ended, is_ok: answer.is_ok() }
  for edit visit in answer.visits {
    if visit.call != site.call { continue }
    if supposed == :trial { visit.trial_layers.insert(0, site.layer) }
    if visit.ended == answer.ended { visit.gates.push(Gate { breaker, passage, supposed }) }
  }

  answer
}

fn Model.block(self, call: Size, at: Int, context: Context) -> Answer {
  ended = @ending(context.name, at)
  visit = Visit { ..context.visit(call, at), outcome: :blocked, ended }
  Answer { ended, outcome: :blocked, visits: [visit] }
}

fn Model.attempt(self, call: Size, at: Int, context: Context) -> Answer {
  var own = context.visit(call, at), below = List<Visit>()
  reply = @serve(edit own, edit below)
  own.ended = @ending(own.name, min(own.until, context.patience))
  answered = Instant { at: own.until, order: @ties.answers[own.name] }
  limit = Instant { at: context.patience, order: own.ended.order }
  own.outcome = if @is_in_time(answered, below + [own], limit) { reply } else { :timed_out }
  @settle(call, Answer { ended: own.ended, outcome: own.outcome, visits: below + [own] }, [])
}

// An answer wins a tie with a timeout or a backup. But if one of the visits that led to it was
// handed a worker at that instant, the worker may have come later.
fn Model.is_in_time(self, answered: Instant, visits: [Visit], due: Instant) -> Bool {
  was_held_up = visits.any(visit => @ties.handed.has(visit.name) and visit.turn?.at == due.at)
  if was_held_up { answered < due } else { answered.at <= due.at }
}

fn Context.visit(self, call: Size, at: Int) -> Visit {
  Visit { name: @name, call, from: at, until: at, deadline: @deadline, blame: @blame }
}

fn Model.ending(self, name: Str, at: Int) -> Instant {
  Instant { at, order: @ties.endings.get(name) else panic("the run has no {name}") }
}

// Returns when the callee runs out of time.
fn Model.patience(self, visit: Visit) -> Int {
  if @plan.services[@plan.calls[visit.call].callee].heeds_deadline {
    visit.deadline
  } else {
    no_limit
  }
}

// Returns those that are in force at that time.
fn Model.faults(self, service: Size, at: Int) -> List<Fault> {
  @scenario.faults.filter(
    fault => fault.service == service and fault.from <= at < (fault.until else no_limit)
  )
}

// Works out the callee's side of `own`, and adds the calls that it makes to `below`.
fn Model.serve(self, edit own: Visit, edit below: List<Visit>) -> Outcome {
  service = @plan.calls[own.call].callee
  patience = @patience(own)
  if own.from >= patience { return :timed_out }

  if @plan.services[service].capacity is not none {
    turn = @supposed_turns.get(own.name) else panic("{own.name} didn't ask for a worker")
    own.turn = turn
    own.until = turn.at
    if turn.outcome is not :ok { return turn.outcome }
  }

  faults = @faults(service, own.until)
  for fault in faults {
    if fault.effect is :slow(delay) { own.add_work(delay) }
  }

  if faults.any(fault => fault.effect is :down) { return :down }

  context = Context { name: own.name, deadline: own.deadline, patience, blame: own.blame }
  for step in @plan.services[service].steps {
    if own.until >= patience { return :timed_out }
    calls: List<Size> = match step {
      :work(duration) => {
        own.add_work(duration)
        continue
      }
      :call(only) => [only]
      :parallel(several) => several
    }

    answers = calls.map(call => @call(call, own.until, context))
    answer = @race(calls[0], answers, one => not one.is_ok())
    own.until = answer.ended.at
    below.extend(answer.visits)
    if not answer.is_ok() {
      return if own.until >= patience { :timed_out } else { :failed }
    }
  }

  :ok
}

fn Visit.add_work(edit self, duration: Int) {
  @work.push((@until, @until + duration))
  @until += duration
}

pub fn Visit.was_sent(self) -> Bool { @outcome is not :blocked }

pub fn Visit.time_queued(self) -> Int { (@turn?.at else @from) - @from }

pub fn Visit.total_work(self) -> Int { @work.sum(((from, until)) => until - from) }

pub fn Visit.late_work(self) -> Int { @work.sum(((from, until)) => @unwanted(from, until)) }

pub fn Visit.overrun(self) -> Int { @unwanted(@from, @until) }

fn Visit.unwanted(self, from: Int, until: Int) -> Int { max(until - max(from, @abandoned.at), 0) }

// Returns whether it was still going when a caller above it gave up, or began later.
pub fn Visit.kept_running(self) -> Bool { @until > @abandoned.at }

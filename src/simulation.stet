// Runs a scenario on the virtual clock. Each span is a small state machine: `start` sets it going,
// and `hear` tells it how a child ended. Either one returns an outcome if the span is then done.
part proofs/outcomes, proofs/deadlines

import ./agenda { Agenda }
import ./breaker { Breaker, Change, Pass }
import ./budget { Boundary }
import ./lineage { Lineage }
import ./millis { Millis }
import ./plan { Count, Plan, Scenario, Site }
import ./rank { Rank }
import ./spans { Outcome, Spans, Task }
import ./time_limits { keeps_time_limits }
import ./timeline { Timeline }
import ./workers { Pool }

pub data Run {
  spans: Spans,
  verdicts: Map<Size, Verdict>,  // for each breaker's span that found it open
  changes: List<BreakerChange>,
}

pub type Verdict = trial | blocked
pub data BreakerChange { breaker: Size, change: Change, at: Millis }

// Every call stays in the record, so a run always has a limit.
pub const default_max_calls = 2_000_000

pub data TooManyCalls { limit: Count }

type Event =
  | start(span: Size)
  | got_worker(span: Size)
  | work_done(span: Size)
  | instant_retry(span: Size, site: Site, round: Int)  // see `retry_event`
  | retry_due(span: Size, site: Site)
  | backup_due(span: Size, site: Site)
  | cutoff(span: Size)
  | arrival(traffic: Size, number: Int)
  | scaling(index: Size)

// What a span has to remember while it runs.
type Progress {
  next_step: Size = 0,
  children: Size = 0,
  heard: Size = 0,  // how many of the children have ended
  pass: Pass? = none,
  began_at: Millis? = none,  // when a service began on the call, after any wait for a worker
}

type Simulation {
  plan: read Plan,
  scenario: read Scenario,
  timeline: Timeline,
  max_calls: Count,
  calls: Int = 0,  // sent or blocked
  agenda: Agenda<Event>,
  retry_round: Int = 0,  // that of the last instant retry to be sent
  spans: Spans,
  lineage: Lineage,
  progress: List<Progress> = [],         // by the span's id
  breakers: Map<Size, Breaker> = Map(),  // just those that this scenario has used
  pools: Map<Size, Pool> = Map(),        // the same, by the service's id
  verdicts: Map<Size, Verdict> = Map(),
  changes: List<BreakerChange> = [],
}

pub fn run(plan: Plan, scenario: Scenario, max_calls: Count = default_max_calls) -> Run {
  // No call is left without an outcome.
  claim if succeeds {
    every span in result.spans.all { span.ending is not none }
  }

  // Nobody waits past their timeout, and a service that heeds its deadline starts nothing after it.
  claim if succeeds { keeps_time_limits(plan, result.spans.all) }

  // A caller is told only of the outcome that has just been recorded below it, and only once.
  claim before Simulation.hear(_, caller, outcome) {
    last Spans.end(_, _, outcome) returned some(caller)
      and after Simulation.hear returned _ { Spans.end called }
  }

  var simulation = Simulation {
    plan,
    scenario,
    timeline: Timeline(scenario.faults),
    max_calls,
    agenda: Agenda.new(),
    spans: Spans(),
    lineage: Lineage(),
  }

  for index, traffic in scenario.traffic {
    simulation.schedule(traffic.first_at, :arrival(index, 1))
  }

  for index, scaling in scenario.scalings { simulation.schedule(scaling.at, :scaling(index)) }

  while simulation.agenda.advance(simulation.lineage) is some(event) {
    invariant simulation.is_on_track(apart_from: none) and simulation.plan == plan

    simulation.handle(event)
  }

  // Only calls that go in a circle could hold up a queue forever, and the parser refuses those.
  if simulation.spans.all.any(span => span.task is :wait(_) and span.ending is none) {
    panic("a call was left in a queue")
  }

  proof all_have_ended(simulation, 0)

  Run {
    spans: take simulation.spans,
    verdicts: take simulation.verdicts,
    changes: take simulation.changes,
  }
}

// The order mustn't depend on a span's depth, or on how many events lie between two, since an idle
// policy changes those. That's why a call sets out, through all of its policies, before anything is
// delivered.
fn Simulation.rank(self, event: Event) -> Rank {
  as_sent = @agenda.added
  match event {
    :scaling(place_in_file) => Rank { kind: :scaling, turn: place_in_file }
    :start(id) if @spans.all[id].task is :serve(_) => Rank { kind: :delivery, turn: as_sent }
    :start(span) => Rank { kind: :setting_out, span }
    :got_worker(_) => Rank { kind: :delivery, turn: as_sent }
    :work_done(span) => Rank { kind: :end_of_work, span }
    :instant_retry(span, _, round) => Rank { kind: :instant_retry, turn: round, span }
    :cutoff(span) | :retry_due(span, _) | :backup_due(span, _) => Rank { kind: :timer, span }
    :arrival(place_in_file, _) => Rank { kind: :new_request, turn: place_in_file }
  }
}

fn Simulation.schedule(edit self, at: Millis, event: Event) {
  @agenda.add(at, @rank(event), event, @lineage)
}

fn Simulation.after(self, delay: Millis) -> Millis { millis.add(@agenda.now, delay) }

fn Simulation.has_time(self, id: Size) -> Bool { @spans.all[id].budget.allows_start(@agenda.now) }

fn Simulation.has_heard_all(self, id: Size) -> Bool {
  @progress[id].heard == @progress[id].children
}

fn Simulation.handle(edit self, event: Event) {
  proved require is_well_timed(@spans, @agenda.now, event)
  proved require @is_on_track(apart_from: event.span())
  claim if succeeds { @is_on_track(apart_from: none) }

  match event {
    :start(id) => if @start(id) is some(outcome) { @finish(id, outcome) }
    // A wait for a worker is a span of its own, which succeeds when it gets one. The service hears
    // that outcome like any other, and begins on the call.
    :got_worker(wait) => @finish(wait, :ok)
    :work_done(work) => @finish(work, :ok)
    :instant_retry(id, site, round) => {
      @retry_round = round
      @launch(id, site)
    }
    :retry_due(id, site) => @launch(id, site)
    :backup_due(id, site) => if @spans.is_open(id) { @launch(id, site) }
    :cutoff(id) => @finish(id, :timed_out)
    :arrival(index, number) => {
      traffic = @scenario.traffic[index]
      @open(none, :request(traffic.call))
      if number < traffic.count {
        @schedule(@after(traffic.interval), :arrival(index, number + 1))
      }
    }
    :scaling(index) => {
      scaling = @scenario.scalings[index]
      for call in @pool(scaling.service).scale(scaling.workers, @agenda.now) { @hand_worker(call) }
    }
  }
}

fn Simulation.open(edit self, parent: Size?, task: Task) {
  proved require if parent is some(id) {
    @may_begin_in(id) or (task is :serve(_) and @has_timer(id))
  }

  proved require @is_on_track(apart_from: parent)
  claim if succeeds { @is_on_track(apart_from: none) }

  id = @spans.open(parent, task, @boundary(task), @agenda.now)
  @lineage.add(parent)
  @progress.push(Progress {})
  if parent is some(above) { @progress[above].children += 1 }
  @schedule(@agenda.now, :start(id))
}

fn Simulation.boundary(self, task: Task) -> Boundary {
  match task {
    :serve(service) => :service(@plan.services[service].heeds_deadline)
    :policy(site) if @plan.layer(site).policy is :timeout(limit) => :timeout(@after(limit))
    else => :nothing
  }
}

fn Simulation.open_call(edit self, parent: Size, call: Size) {
  proved require @may_begin_in(parent)
  proved require @is_on_track(apart_from: parent)
  claim if succeeds { @is_on_track(apart_from: none) }

  @open(parent, wrapped_by(Site { call, layer: @plan.calls[call].layers.size }))
}

// Returns the next layer in, or the attempt itself if there's none.
fn wrapped_by(site: Site) -> Task {
  if site.layer == 0 {
    :attempt(site.call)
  } else {
    :policy(Site { ..site, layer: site.layer - 1 })
  }
}

// Ends a span, and then each span above it that this completes.
fn Simulation.finish(edit self, first: Size, first_outcome: Outcome) {
  proved require @is_on_track(apart_from: first)
  claim if succeeds { @is_on_track(apart_from: none) }

  var id = first, outcome = first_outcome
  while @end(id, outcome) is some(parent) {
    invariant @is_on_track(apart_from: id)

    @progress[parent].heard += 1
    outcome = @hear(parent, outcome) else return
    id = parent
  }
}

// A span gives up its place in a queue, or its worker, before its parent is told how it ended.
fn Simulation.end(edit self, id: Size, outcome: Outcome) -> Size? {
  match @spans.all[id].task {
    :wait(service) => @pool(service).leave(id)
    :serve(service) if @has_worker(id, service) => @pass_on_worker(service)
    else => {}
  }

  @spans.end(id, outcome, @agenda.now)
}

fn Simulation.start(edit self, id: Size) -> Outcome? {
  proved require is_well_timed(@spans, @agenda.now, :start(id))
  proved require @is_on_track(apart_from: id)
  claim if succeeds {
    @is_on_track(apart_from: if result is none { none } else { id })
  }

  match @spans.all[id].task {
    :request(call) => @open_call(id, call)
    :policy(site) => if @admit(id, site) { @launch(id, site) } else { return :blocked }
    :attempt(call) => @send(id, call)
    :serve(service) => return @receive(id, service)
    :wait(service) => return @ask_for_worker(id, service)
    :work(duration) => @schedule(@after(duration), :work_done(id))
    :parallel(calls) => {
      // It starts again for each call, once the one before has been sent. So its attempts are
      // recorded as they're written, and they're all sent before any can succeed.
      next = @progress[id].children
      (call, is_last) = (calls[next], next == calls.size - 1)
      @open_call(id, call)
      if not is_last { @schedule(@agenda.now, :start(id)) }
    }
  }

  none
}

fn Simulation.hear(edit self, id: Size, outcome: Outcome) -> Outcome? {
  proved require @is_on_track(apart_from: id)
  claim if succeeds {
    @is_on_track(apart_from: if result is none { none } else { id })
  }

  match @spans.all[id].task {
    :request(_) | :attempt(_) => outcome
    :policy(site) => @hear_in_policy(id, site, outcome)
    // Until a service has begun on a call, its only child is the wait for a worker. If that expired
    // or was turned away, the caller is told so, and not that a step failed.
    :serve(service) if not @has_begun(id) => if outcome is :ok {
      @start_serving(id, service)
    } else {
      outcome
    }
    :serve(service) if outcome is :ok => @take_step(id, service)
    :serve(_) => if @has_time(id) { :failed } else { @time_out(id) }
    :parallel(_) => if outcome is not :ok or @has_heard_all(id) { outcome } else { none }
    :wait(_) | :work(_) => panic("waits and work have no children")
  }
}

// Starts what a policy wraps. If that policy is a backup, this also sets the timer for the next
// copy.
fn Simulation.launch(edit self, id: Size, site: Site) {
  proved require @may_begin_in(id)
  proved require @is_on_track(apart_from: id)
  claim if succeeds { @is_on_track(apart_from: none) }

  @open(id, wrapped_by(site))
  :backup(backup) = @plan.layer(site).policy else return
  at = backup.next_at(@progress[id].children, @agenda.now, @spans.all[id].budget) else return
  @schedule(at, :backup_due(id, site))
}

fn Simulation.hear_in_policy(edit self, id: Size, site: Site, outcome: Outcome) -> Outcome? {
  proved require not @needs_timer(id)
  proved require @is_on_track(apart_from: id)
  claim if succeeds {
    @is_on_track(apart_from: if result is none { none } else { id })
  }

  match @plan.layer(site).policy {
    :timeout(_) => outcome
    :breaker(breaker) => {
      @tell_breaker(id, breaker, outcome)
      outcome
    }
    :retry(_) | :backup(_) if outcome is :ok => outcome
    :backup(_) => if @has_heard_all(id) { outcome } else { none }
    :retry(retry) => {
      failures = @progress[id].heard
      at = retry.next_at(failures, @agenda.now, @spans.all[id].budget) else return outcome
      @schedule(at, @retry_event(id, site, at))
      none
    }
  }
}

// Retries at the instant of their first try take turns, in rounds. Each joins the round after the
// one that's being sent, and so waits for all of that. In tree order alone, the first of two
// parallel calls would use up its retries, and perhaps a shared breaker, before the second had one.
fn Simulation.retry_event(self, id: Size, site: Site, at: Millis) -> Event {
  if at == @spans.all[id].started_at {
    :instant_retry(id, site, @retry_round + 1)
  } else {
    :retry_due(id, site)
  }
}

fn Simulation.breaker(edit self, id: Size) -> edit Breaker {
  @breakers.get_or_insert(id, Breaker(@plan.breakers[id].limits))
}

// Returns false if the policy is a breaker that blocks the call.
fn Simulation.admit(edit self, id: Size, site: Site) -> Bool {
  :breaker(breaker) = @plan.layer(site).policy else return true
  pass = @breaker(breaker).admit(@agenda.now) else {
    @count_call()
    @verdicts[id] = :blocked
    return false
  }

  if pass.is_trial { @verdicts[id] = :trial }
  @progress[id].pass = take pass
  true
}

fn Simulation.tell_breaker(edit self, id: Size, breaker: Size, outcome: Outcome) {
  pass = @progress[id].pass.take() else panic("a call got past a breaker without a pass")
  change = @breaker(breaker).record(take pass, outcome is :ok, @agenda.now) else return
  @changes.push(BreakerChange { breaker, change, at: @agenda.now })
}

// A timeout needs no timer of its own, because every attempt inside it stops waiting at the cutoff.
fn Simulation.send(edit self, id: Size, call: Size) {
  proved require @is_on_track(apart_from: id)
  claim if succeeds { @is_on_track(apart_from: none) }

  require @has_time(id)

  @count_call()
  if @spans.all[id].budget.cutoff is some(cutoff) { @schedule(cutoff, :cutoff(id)) }
  @open(id, :serve(@plan.calls[call].callee))
}

fn Simulation.count_call(edit self) {
  @calls += 1
  if @calls > @max_calls { fail TooManyCalls { limit: @max_calls } }
}

// A call that arrives too late needs no worker.
fn Simulation.receive(edit self, id: Size, service: Size) -> Outcome? {
  proved require not @needs_timer(id)
  proved require @is_on_track(apart_from: id)
  claim if succeeds {
    @is_on_track(apart_from: if result is none { none } else { id })
  }

  if not @has_time(id) { return :timed_out }
  if @plan.services[service].capacity is none { return @start_serving(id, service) }
  @open(id, :wait(service))
  none
}

fn Simulation.pool(edit self, service: Size) -> edit Pool {
  capacity = @plan.services[service].capacity else panic("a service without workers has no pool")
  @pools.get_or_insert(service, Pool(capacity))
}

fn Simulation.ask_for_worker(edit self, id: Size, service: Size) -> Outcome? {
  proved require id < @spans.all.size and @spans.all[id].task is :wait(_)
  proved require @is_on_track(apart_from: id)
  claim if succeeds {
    @is_on_track(apart_from: if result is none { none } else { id })
  }

  budget = @spans.all[id].budget
  is_down = @timeline.is_down(service, @agenda.now)
  match @pool(service).admit(id, budget, is_down) {
    :begins => :ok
    :down => :down
    :rejected => :rejected
    :waits => {
      if budget.cutoff is some(cutoff) { @schedule(cutoff, :cutoff(id)) }
      none
    }
  }
}

// A call's `serve` span opens when it's sent, and so covers its wait for a worker too. Only
// `began_at`, which `start_serving` sets, tells a working call from a waiting one.
fn Simulation.has_begun(self, id: Size) -> Bool { @progress[id].began_at is not none }

// A call that came too late, expired or was turned away ends without having begun, and so has no
// worker to give back.
fn Simulation.has_worker(self, id: Size, service: Size) -> Bool {
  @plan.services[service].capacity is not none and @has_begun(id) and @spans.is_open(id)
}

fn Simulation.pass_on_worker(edit self, service: Size) {
  if @pool(service).release(@agenda.now) is some(next) { @hand_worker(next) }
}

fn Simulation.hand_worker(edit self, id: Size) {
  if not @spans.is_open(id) { panic("a worker went to a call that had left the queue") }
  @schedule(@agenda.now, :got_worker(id))
}

// A call meets the faults that are in force as it begins. Their delays come first.
fn Simulation.start_serving(edit self, id: Size, service: Size) -> Outcome? {
  proved require not @needs_timer(id)
  proved require @is_on_track(apart_from: id)
  claim if succeeds {
    @is_on_track(apart_from: if result is none { none } else { id })
  }

  require @has_time(id)

  @progress[id].began_at = @agenda.now
  delay = @timeline.delay(service, @agenda.now)
  if delay == 0 { return @take_step(id, service) }
  @open(id, :work(delay))
  none
}

fn Simulation.take_step(edit self, id: Size, service: Size) -> Outcome? {
  proved require not @needs_timer(id)
  proved require @is_on_track(apart_from: id)
  claim if succeeds {
    @is_on_track(apart_from: if result is none { none } else { id })
  }

  began_at = @progress[id].began_at else panic("a service took a step before it began")
  if @timeline.is_down(service, began_at) { return :down }
  step = @plan.services[service].steps.get(@progress[id].next_step) else return :ok
  if not @has_time(id) { return @time_out(id) }

  @progress[id].next_step += 1
  match step {
    :work(duration) => @open(id, :work(duration))
    :call(call) => @open_call(id, call)
    :parallel(calls) => @open(id, :parallel(calls))
  }

  none
}

// A service that has run out of time waits its turn among this instant's timeouts. If it answered
// at once, its call could time out ahead of a parallel call that's written above it.
fn Simulation.time_out(edit self, id: Size) -> Outcome? {
  @schedule(@agenda.now, :cutoff(id))
  none
}

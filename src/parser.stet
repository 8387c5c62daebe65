// The grammar, which turns a file into a Plan. README.md describes the language.
import ./breaker { Limits }
import ./checks { Places, ServicePlaces }
import ./millis { Millis }
import ./plan {
  Call, Effect, Fault, Layer, NamedBreaker, Plan, Scaling, Scenario, Service, Step, Traffic,
}
import ./policies { Backup, Policy, Retry }
import ./tokens { Tokens }
import ./workers { Capacity }

const built_in_policies: List<Text> = ["timeout", "retry", "backup", "breaker"]

// A named policy is written out as it's read. Without a limit, each line could double the last.
const max_named_layers = 100
type NamedLayers = List<Layer> where it.size <= max_named_layers

type Parser {
  tokens: Tokens,
  plan: Plan = Plan {},
  places: Places = Places {},
  service_ids: Map<Text, Size> = Map(),
  breaker_ids: Map<Text, Size> = Map(),
  named_policies: Map<Text, NamedLayers> = Map(),
  scenario_names: Set<Text> = Set(),
}

pub fn parse(text: Str) -> Plan {
  source = tokens.clean(text)
  var parser = Parser { tokens: Tokens(source) }
  while not parser.tokens.is_at_end() { parser.declaration() }
  checks.check_plan(parser.plan, parser.places) catch mistake {
    fail parser.tokens.error(mistake.at, mistake.message)
  }

  if parser.plan.scenarios.is_empty() { fail parser.tokens.expected("a `scenario` to run") }

  take parser.plan
}

fn Parser.declaration(edit self) {
  if @tokens.eat("service") { return @service() }
  if @tokens.eat("breaker") { return @breaker() }
  if @tokens.eat("policy") { return @named_policy() }
  if @tokens.eat("scenario") { return @scenario() }
  fail @tokens.expected("`service`, `breaker`, `policy` or `scenario`")
}

// A service may be called above its declaration, so it gets its id when it's first mentioned.
fn Parser.service_id(edit self) -> Size {
  name = @tokens.name("a service's name")
  if @service_ids.get(name.text) is some(known) { return known }

  id = @plan.services.size
  @service_ids[name.text] = id
  @places.services.push(ServicePlaces { first_at: name.at })
  @plan.services.push(Service { name: name.text })
  id
}

fn Parser.service(edit self) {
  at = @tokens.offset()
  id = @service_id()
  var service = Service { name: @plan.services[id].name }
  if replace(edit @places.services[id].declared_at, at) is not none {
    fail @tokens.error(at, "service `{service.name}` is declared twice")
  }

  if @tokens.eat("ignores") {
    @tokens.keyword("deadlines")
    service.heeds_deadline = false
  }

  service.capacity = @capacity()
  @tokens.symbol("\{")
  while not @tokens.eat_symbol("}") { service.steps.push(@step(id)) }
  @plan.services[id] = service
}

fn Parser.capacity(edit self) -> Capacity? {
  at = @tokens.offset()
  if @tokens.eat("queue") { fail @tokens.error(at, "`queue` needs `workers` before it") }
  if @tokens.eat("newest") {
    fail @tokens.error(at, "`newest first` needs `workers` before it")
  }

  if not @tokens.eat("workers") { return none }

  var capacity = Capacity { workers: @tokens.count() }
  if @tokens.eat("queue") { capacity.queue = @tokens.count_or_zero() }
  if @tokens.eat("newest") {
    @tokens.keyword("first")
    capacity.is_newest_first = true
  }

  capacity
}

fn Parser.step(edit self, service: Size) -> Step {
  at = @tokens.offset()
  if @tokens.eat("work") { return :work(@tokens.duration()) }
  if @tokens.eat("call") { return :call(@call(at, service)) }
  if @tokens.eat("parallel") { return :parallel(@parallel_calls(service)) }
  fail @tokens.expected("`work`, `call`, `parallel` or `}`")
}

fn Parser.parallel_calls(edit self, service: Size) -> List<Size> {
  @tokens.symbol("\{")
  first_at = @tokens.offset()
  @tokens.keyword("call")
  var calls: List<Size> = [@call(first_at, service)]
  while not @tokens.eat_symbol("}") {
    at = @tokens.offset()
    if not @tokens.eat("call") { fail @tokens.expected("`call` or `}`") }
    calls.push(@call(at, service))
  }

  calls
}

fn Parser.call(edit self, at: Size, caller: Size) -> Size {
  callee = @service_id()
  @finish_call(at, caller, callee)
}

// `at` is the offset of the word `call` or `request`.
fn Parser.finish_call(edit self, at: Size, caller: Size?, callee: Size) -> Size {
  var layers = List<Layer>()
  while @tokens.eat_symbol("|") { @add_policy(edit layers) }
  @plan.calls.push(Call { caller, callee, line: @tokens.line_at(at), layers })
  @places.calls.push(at)
  @plan.calls.size - 1
}

// Reads one policy, or the name of several, and adds it to `layers`.
fn Parser.add_policy(edit self, edit layers: List<Layer>) {
  at = @tokens.offset()
  if @built_in_policy() is some(policy) {
    return layers.push(Layer { policy, line: @tokens.line_at(at) })
  }

  name = @tokens.name("a policy")
  layers.extend(
    @named_policies.get(name.text)
      else fail @tokens.error(name.at, "there's no policy named `{name.text}` above this point")
  )
}

fn Parser.named_policy(edit self) {
  name = @tokens.name("a policy's name")
  if @named_policies.has(name.text) or built_in_policies.has(name.text) {
    fail @tokens.error(name.at, "there's already a policy named `{name.text}`")
  }

  @tokens.symbol("=")
  var layers = List<Layer>()
  loop {
    @add_policy(edit layers)
    if layers.size > max_named_layers {
      limit = "the limit of {max_named_layers} policies"
      fail @tokens.error(name.at, "policy `{name.text}` stands for more than {limit}")
    }

    if not @tokens.eat_symbol("|") { break }
  }

  @named_policies[name.text] = layers
}

fn Parser.built_in_policy(edit self) -> Policy? {
  if @tokens.eat("timeout") { return :timeout(@tokens.nonzero_duration("a timeout")) }
  if @tokens.eat("retry") { return :retry(@retry()) }
  if @tokens.eat("backup") { return :backup(@backup()) }
  if @tokens.eat("breaker") { return :breaker(@breaker_id()) }
  none
}

fn Parser.retry(edit self) -> Retry {
  limit = @tokens.count()
  if not @tokens.eat("backoff") { return Retry { limit } }

  backoff = @tokens.duration()
  Retry { limit, backoff, doubles: @tokens.eat("doubling") }
}

fn Parser.backup(edit self) -> Backup {
  limit = @tokens.count()
  @tokens.keyword("after")
  Backup { limit, delay: @tokens.duration() }
}

fn Parser.breaker_id(edit self) -> Size {
  name = @tokens.name("a breaker's name")
  @breaker_ids.get(name.text)
    else fail @tokens.error(name.at, "there's no breaker named `{name.text}` above this point")
}

fn Parser.breaker(edit self) {
  name = @tokens.name("a breaker's name")
  if @breaker_ids.has(name.text) {
    fail @tokens.error(name.at, "breaker `{name.text}` is declared twice")
  }

  @tokens.symbol("\{")
  @tokens.keyword("failures")
  failures = @tokens.count()
  @tokens.keyword("cooldown")
  cooldown = @tokens.nonzero_duration("a cooldown")
  @tokens.keyword("trials")
  trials = @tokens.count()
  @tokens.symbol("}")

  @breaker_ids[name.text] = @plan.breakers.size
  limits = Limits { failures, cooldown, trials }
  @plan.breakers.push(NamedBreaker { name: name.text, limits })
}

fn Parser.scenario(edit self) {
  name = @tokens.name("a scenario's name")
  if @scenario_names.has(name.text) {
    fail @tokens.error(name.at, "scenario `{name.text}` is declared twice")
  }

  var scenario = Scenario { name: name.text }, scaled = Set<(Size, Millis)>()
  @tokens.symbol("\{")
  while not @tokens.eat_symbol("}") {
    at = @tokens.offset()
    if @tokens.eat("request") {
      scenario.traffic.push(@traffic(at))
    } else if @tokens.eat("slow") {
      service = @service_id()
      @tokens.keyword("by")
      delay = @tokens.duration()
      scenario.faults.push(@finish_fault(service, :slow(delay)))
    } else if @tokens.eat("down") {
      service = @service_id()
      scenario.faults.push(@finish_fault(service, :down))
    } else if @tokens.eat("scale") {
      scenario.scalings.push(@scaling(edit scaled))
    } else {
      fail @tokens.expected("`request`, `slow`, `down`, `scale` or `}`")
    }
  }

  if scenario.traffic.is_empty() {
    fail @tokens.error(name.at, "scenario `{name.text}` has no `request`")
  }

  @scenario_names.add(name.text)
  @plan.scenarios.push(scenario)
}

fn Parser.traffic(edit self, at: Size) -> Traffic {
  callee = @service_id()
  first_at = if @tokens.eat("at") { @tokens.duration() } else { 0 }
  if not @tokens.eat("times") {
    return Traffic { call: @finish_call(at, none, callee), first_at }
  }

  count = @tokens.count()
  @tokens.keyword("every")
  interval = @tokens.duration()
  Traffic { call: @finish_call(at, none, callee), first_at, count, interval }
}

fn Parser.finish_fault(edit self, service: Size, effect: Effect) -> Fault {
  from = if @tokens.eat("from") { @tokens.duration() } else { 0 }
  at = @tokens.offset()
  if not @tokens.eat("until") { return Fault { service, effect, from } }

  until = @tokens.duration()
  if until <= from { fail @tokens.error(at, "a fault has to end after it begins") }

  Fault { service, effect, from, until }
}

// `scaled` has the service and the time of each scaling so far in this scenario.
fn Parser.scaling(edit self, edit scaled: Set<(Size, Millis)>) -> Scaling {
  name_at = @tokens.offset()
  service = @service_id()
  @tokens.keyword("to")
  workers = @tokens.count()
  at = if @tokens.eat("at") { @tokens.duration() } else { 0 }

  if scaled.has((service, at)) {
    name = @plan.services[service].name
    fail @tokens.error(name_at, "service `{name}` is scaled twice at {millis.show(at)}")
  }

  scaled.add((service, at))
  edit written = @places.services[service]
  written.first_scaled_at = written.first_scaled_at else name_at
  Scaling { service, workers, at }
}

// Runs a file for a test, and describes what happened.
import ../audit { Audit }
import ../parser
import ../plan { Plan, Scenario }
import ../report { Settings }
import ../simulation { Run }
import ../spans { Span, Task }

// A file, and the run of its first scenario.
pub data Played { plan: Plan, run: Run }

pub fn Played.new(take plan: Plan) -> Played {
  run = simulation.run(plan, plan.scenarios[0])
  Played { plan, run }
}

pub fn Played.scenario(self) -> read Scenario { @plan.scenarios[0] }

pub fn Played.spans(self) -> [Span] { @run.spans.all }

pub fn Played.audit(self) -> Audit { Audit(@run) }

pub fn play(text: Str) -> Played { Played(parser.parse(text)) }

// `script` is the inside of a scenario.
pub fn play_script(services: Str, script: Str) -> Played {
  play("{services} scenario test \{ {script} }")
}

// Returns the mistake that a file is refused for, after its line and column, or else "accepted".
pub fn problem(text: Str) -> Text {
  _ = parser.parse(text) catch e { return "{e.line}:{e.column}: {e.message}" }
  "accepted"
}

// Returns the reports on all of a file's scenarios, without the last line break.
pub fn report_on(text: Str, has_tree: Bool = true) -> Text {
  report_on_plan(parser.parse(text), has_tree)
}

pub fn report_on_plan(plan: Plan, has_tree: Bool = true) -> Text {
  settings = Settings { has_tree, max_depth: none, max_calls: simulation.default_max_calls }
  plan.scenarios.map(scenario => report.evaluate(plan, scenario, settings)).join("\n").trim_end()
}

// What each client saw.
pub fn requests(services: Str, script: Str) -> List<Text> {
  played = play_script(services, script)
  played.spans().filter(span => span.task is :request(_)).map(span => played.describe(span))
}

// What each service did, whether or not its caller was still waiting.
pub fn served(services: Str, script: Str) -> List<Text> {
  played = play_script(services, script)
  played.spans().filter(span => span.task is :serve(_)).map(span => played.describe(span))
}

// When each call to a service with workers arrived, and how its wait for one ended.
pub fn waits(services: Str, script: Str) -> List<Text> {
  played = play_script(services, script)
  played.spans().filter(span => span.task is :wait(_)).map(span => played.describe(span))
}

// Each attempt as its caller saw it, in the order that they ended.
pub fn endings(services: Str, script: Str) -> Text {
  played = play_script(services, script)
  attempts = played.spans().filter(span => span.task is :attempt(_))
  attempts.sorted_by(span => span.end().order).map(span => played.describe(span)).join(", ")
}

// Gives the service, the times and the outcome, as in "db 5-15 ok".
fn Played.describe(self, span: Span) -> Text {
  service = match span.task {
    :request(call) | :attempt(call) => @plan.calls[call].callee
    :serve(id) | :wait(id) => id
    :policy(_) | :work(_) | :parallel(_) => panic("that span has no service of its own")
  }

  "{@plan.services[service].name} {span.started_at}-{span.end().at} {span.end().outcome.label}"
}

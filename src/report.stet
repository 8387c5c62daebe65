// Runs a scenario, and puts its report together.
import ./audit { Audit }
import ./plan { Plan, Scenario }
import ./simulation
import ./tree

pub fn evaluate(plan: Plan, scenario: Scenario) -> Text {
  run = simulation.run(plan, scenario)
  audit = Audit(run)
  "== {scenario.name} ==\n\n{tree.draw(plan, audit)}"
}

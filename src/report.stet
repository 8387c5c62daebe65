// Runs a scenario, and puts its report together.
import ./audit { Audit }
import ./plan { Plan, Scenario }
import ./simulation
import ./summary
import ./tree

pub fn evaluate(plan: Plan, scenario: Scenario) -> Text {
  run = simulation.run(plan, scenario)
  audit = Audit(run)
  var sections: List<Text> = ["== {scenario.name} ==\n", tree.draw(plan, audit)]
  sections.append(summary.sections(plan, audit, run.changes))
  sections.join("\n")
}

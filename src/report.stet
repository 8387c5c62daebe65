// Runs a scenario, and puts its report together.
import ./audit { Audit }
import ./plan { Count, Plan, Scenario }
import ./simulation
import ./summary
import ./tree

pub data Settings { has_tree: Bool, max_depth: Count?, max_calls: Count }

pub fn evaluate(plan: Plan, scenario: Scenario, settings: Settings) -> Text {
  run = simulation.run(plan, scenario, settings.max_calls)
  audit = Audit(run)
  var sections: List<Text> = ["== {scenario.name} ==\n"]
  if settings.has_tree { sections.push(tree.draw(plan, audit, settings.max_depth)) }
  sections.append(summary.sections(plan, scenario, audit, run.changes))
  sections.join("\n")
}

// A policy that does nothing changes nothing but deadlines.
import random
import ../parser
import ../plan { Layer, Plan, Site }
import ../policies { Backup, Policy, Retry }
import ../summary
import ../testing/random_plans
import ../testing/runs { Played }
import ../tree

// Longer than any random file's run.
const ages = 1_000_000

// The retry gives up, since it couldn't start within the timeout around it.
const idle_policies: List<List<Policy>> = [
  [:timeout(ages)],
  [:backup(Backup { limit: 1, delay: ages })],
  [:retry(Retry { limit: 1, backoff: 2 * ages }), :timeout(ages)],
]

fn with_idle_policies(take plan: Plan, seed: u32) -> Plan {
  var rng = random.new(seed)
  for edit call in plan.calls {
    for _ in 0..rng.below(3) {
      at = rng.below(call.layers.size + 1)
      for policy in idle_policies[rng.below(idle_policies.size)].reversed() {
        call.layers.insert(at, Layer { policy, line: 0 })
      }
    }
  }

  plan
}

// Removes each retry and backup that sent nothing, however nearly it did.
fn without_idle_policies(take plan: Plan) -> Plan {
  attempts = Played(plan).audit().attempts
  used = Set.of(attempts.flat_map(attempt => attempt.marks.map(mark => mark.site)))
  for call in 0..plan.calls.size {
    edit layers = plan.calls[call].layers
    for layer in reverse 0..layers.size {
      if layers[layer].policy is :retry(_) | :backup(_) and not used.has(Site { call, layer }) {
        layers.remove(layer)
      }
    }
  }

  plan
}

fn report_without_deadlines(plan: Plan) -> Text {
  played = Played(plan)
  var audit = played.audit()
  for edit attempt in audit.attempts { attempt.deadline = none }
  sections = summary.sections(plan, played.scenario(), audit, played.run.changes)
  tree.draw(plan, audit) + sections.join("\n")
}

test "adding or removing idle policies changes nothing in a report but its deadlines" (seed: u32) {
  for text in random_plans.write_all(seed) {
    plan = parser.parse(text)
    expected = report_without_deadlines(plan)
    expect report_without_deadlines(with_idle_policies(plan, seed)) == expected
    expect report_without_deadlines(without_idle_policies(plan)) == expected
  }
}

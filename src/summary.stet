// Writes the tables and the totals that follow the call tree.
import unicode
import ./audit { Audit }
import ./backlog { Backlog }
import ./millis { show }
import ./plan { Count, Plan, Scaling, Scenario, Site }
import ./simulation { BreakerChange }
import ./spans { Outcome }
import ./totals { Totals }

// Each section ends with a line break.
pub fn sections(
  plan: Plan,
  scenario: Scenario,
  audit: Audit,
  changes: [BreakerChange],
) -> List<Text> {
  totals = Totals(plan, audit)
  backlogs = backlog.by_service(plan, audit)
  var parts = List<Text>()
  if not totals.by_policy.is_empty() { parts.push(policy_table(plan, totals)) }
  if not changes.is_empty() { parts.push(breaker_table(plan, changes)) }
  parts.push(service_table(plan, totals))
  if not backlogs.is_empty() { parts.push(queue_table(plan, scenario, backlogs)) }
  parts.push(bottom_line(audit, totals))
  parts
}

// The first three columns of a row in the policy table.
data Label { call: Text, policy: Text, line: Int }

fn Label.new(plan: Plan, site: Site) -> Label {
  layer = plan.layer(site)
  Label {
    call: "{plan.caller_name(site.call)} -> {plan.callee_name(site.call)}",
    policy: match layer.policy {
      :retry(retry) => "retry {retry.limit}"
      :backup(backup) => "backup {backup.limit}"
      :timeout(_) | :breaker(_) => panic("a policy that makes no extra attempts was blamed")
    },
    line: layer.line,
  }
}

// Returns the labels that rows for different calls have in common.
fn shared_labels(plan: Plan, sites: [Site]) -> Set<Label> {
  var first_calls = Map<Label, Size>(), shared = Set<Label>()
  for site in sites {
    label = Label(plan, site)
    if first_calls.get_or_insert(label, site.call) != site.call { shared.add(label) }
  }

  shared
}

// Lists the worst first.
fn policy_table(plan: Plan, totals: Totals) -> Text {
  shared = shared_labels(plan, totals.by_policy.keys())
  var rows: List<List<Text>> = [["CALL", "POLICY", "LINE", "EXTRA ATTEMPTS", "LED TO", "WORK"]]
  for entry in totals.by_policy.entry_list().sorted_by(each => -each.value.load.calls) {
    (site, extras) = (entry.key, entry.value)
    label = Label(plan, site)
    rows.push([
      if shared.has(label) {
        "{label.call} (line {plan.calls[site.call].line})"
      } else {
        label.call
      },
      label.policy,
      "{label.line}",
      extras.attempts.with_commas(),
      (extras.load.calls - extras.attempts).with_commas(),
      show(extras.load.work),
    ])
  }

  unicode.format_table(rows, [:left, :left, :right, :right, :right, :right])
}

fn breaker_table(plan: Plan, changes: [BreakerChange]) -> Text {
  var rows: List<List<Text>> = [["BREAKER", "AT", "CHANGE"]]
  for event in changes {
    breaker = plan.breakers[event.breaker]
    what = match event.change {
      :opened => "opened after {counted(breaker.limits.failures, "failure")}"
      :reopened => "stayed open after a failed trial"
      :closed => "closed after {counted(breaker.limits.trials, "good trial")}"
    }

    rows.push([breaker.name, show(event.at), what])
  }

  unicode.format_table(rows, [:left, :right])
}

fn service_table(plan: Plan, totals: Totals) -> Text {
  var rows: List<List<Text>> = [["SERVICE", "CALLS", "KEPT RUNNING", "WORK", "WASTED", "TOO LATE"]]
  for service, load in totals.by_service {
    rows.push([
      plan.services[service].name,
      load.calls.with_commas(),
      load.kept_running.with_commas(),
      show(load.work),
      show(load.wasted),
      show(load.late),
    ])
  }

  unicode.format_table(rows, [:left, :right, :right, :right, :right, :right])
}

fn queue_table(plan: Plan, scenario: Scenario, backlogs: Map<Size, Backlog>) -> Text {
  scalings = scenario.scalings.group_by(scaling => scaling.service)
  var rows: List<List<Text>> = [
    ["SERVICE", "WORKERS", "PEAK QUEUE", "LONGEST WAIT", "EXPIRED", "REJECTED", "CLEARED AT"],
  ]
  for id, queue in backlogs {
    service = plan.services[id]
    capacity = service.capacity else panic("a service without workers had a queue")
    rows.push([
      service.name,
      worker_range(capacity.workers, scalings.get(id) else []),
      queue.peak.with_commas(),
      show(queue.longest_wait),
      queue.expired.with_commas(),
      queue.rejected.with_commas(),
      queue.cleared_at.map(at => show(at)) else "-",
    ])
  }

  unicode.format_table(rows, [:left, :right, :right, :right, :right, :right, :right])
}

// Shows the lowest and the highest number that a scenario asks of one service.
fn worker_range(declared: Count, scalings: [Scaling]) -> Text {
  first = scalings.first_where(scaling => scaling.at == 0)?.workers else declared
  var lowest = first, highest = first
  for scaling in scalings {
    lowest = min(lowest, scaling.workers)
    highest = max(highest, scaling.workers)
  }

  if lowest == highest { return lowest.with_commas() }
  "{lowest.with_commas()} to {highest.with_commas()}"
}

fn bottom_line(audit: Audit, totals: Totals) -> Text {
  outcomes = Outcome.all.filter_map(outcome => {
    count = audit.requests.count(request => request.ending.outcome == outcome)
    if count == 0 { none } else { "{count.with_commas()} {outcome.label}" }
  })

  all = totals.all
  var text = "{counted(audit.requests.size, "request")} ({outcomes.join(", ")})"
  text += " became {counted(all.calls, "call")}, {totals.extra_calls().with_commas()} of them extra."
  if totals.blocked > 0 {
    text += " Breakers blocked {totals.blocked.with_commas()} more."
  }

  text += "\nOf {show(all.work)} of work, {show(all.wasted)} was wasted.\n"
  if all.kept_running > 0 {
    text += "{counted(all.kept_running, "call")} kept running after a caller gave up,"
    text += " for {show(all.late)} of that work. All was quiet at {show(totals.quiet_at)}.\n"
  }

  text
}

fn counted(count: Int, noun: Str) -> Text {
  if count == 1 { "1 {noun}" } else { "{count.with_commas()} {noun}s" }
}

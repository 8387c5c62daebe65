// Draws the call tree, with a row for each request and each attempt.
import unicode
import ./audit { Attempt, Audit, Mark, Request }
import ./millis
import ./plan { Count, Plan }

// An attempt that has yet to be drawn.
type Branch { attempt: Size, depth: Int, indent: Text, is_last: Bool }

// What's below `max_depth` is folded into a count.
pub fn draw(plan: Plan, audit: Audit, max_depth: Count? = none) -> Text {
  below = descendant_counts(audit)
  var rows: List<List<Text>> = [["CALL", "SENT", "ENDED", "DEADLINE", "OUTCOME", "NOTES"]]
  for index, request in audit.requests {
    rows.push(request_row(index + 1, request))
    var pending = branches(request.children, 1, "")
    while pending.pop() is some(branch) {
      attempt = audit.attempts[branch.attempt]
      (joint, rail) = if branch.is_last { ("└─ ", "   ") } else { ("├─ ", "│  ") }
      rows.push(attempt_row(plan, attempt, branch.indent + joint))
      if max_depth == branch.depth and not attempt.children.is_empty() {
        rows.push(["{branch.indent}{rail}└─ ({below[branch.attempt].with_commas()} more)"])
      } else {
        pending.append(branches(attempt.children, branch.depth + 1, branch.indent + rail))
      }
    }
  }

  unicode.format_table(rows, [:left, :right, :right, :right])
}

// An attempt comes after its caller, so going backward finds its children already counted.
fn descendant_counts(audit: Audit) -> List<Int> {
  var counts = List.filled(audit.attempts.size, 0)
  for id, attempt in reverse audit.attempts {
    counts[id] = attempt.children.sum(child => 1 + counts[child])
  }

  counts
}

// Lists them backward, ready to be popped.
fn branches(attempts: [Size], depth: Int, indent: Str) -> List<Branch> {
  attempts.reversed()
    .map(attempt => Branch { attempt, depth, indent, is_last: attempts.last() == attempt })
}

fn request_row(number: Int, request: Request) -> List<Text> {
  [
    "request {number}",
    millis.show(request.sent_at),
    millis.show(request.ending.at),
    "",
    request.ending.outcome.label,
  ]
}

fn attempt_row(plan: Plan, attempt: Attempt, indent: Str) -> List<Text> {
  outcome = attempt.ending.outcome.label
  var notes = attempt.marks.map(mark => explain(plan, mark))
  if attempt.time_queued() > 0 { notes.push("queued {millis.show(attempt.time_queued())}") }
  if explain_overrun(plan, attempt) is some(note) { notes.push(note) }
  [
    indent + plan.callee_name(attempt.call),
    millis.show(attempt.sent_at),
    millis.show(attempt.ending.at),
    attempt.deadline.map(at => millis.show(at)) else "-",
    if attempt.is_ignored { "{outcome}, ignored" } else { outcome },
    notes.join("; "),
  ]
}

fn explain(plan: Plan, mark: Mark) -> Text {
  layer = plan.layer(mark.site)
  match (mark.role, layer.policy) {
    (:extra(number), :retry(retry)) => "retry {number}/{retry.limit} (line {layer.line})"
    (:extra(number), :backup(backup)) => "backup {number}/{backup.limit} (line {layer.line})"
    (:trial, :breaker(id)) => "trial for breaker {plan.breakers[id].name}"
    (:blocked, :breaker(id)) => "breaker {plan.breakers[id].name} is open"
    else => panic("a policy did what it can't do")
  }
}

fn explain_overrun(plan: Plan, attempt: Attempt) -> Text? {
  abandoned = try attempt.serving?.abandoned
  after = "after {plan.caller_name(abandoned.call)} gave up"
  ran = "ran {millis.show(attempt.overrun())}"
  if attempt.sent_at > abandoned.at { return "sent {after}, {ran}" }
  if attempt.overrun() > 0 { "{ran} {after}" } else { none }
}

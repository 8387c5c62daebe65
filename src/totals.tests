import ./testing/model { Model, Visit }
import ./testing/random_plans
import ./testing/runs { play }

fn load_of(visits: [Visit]) -> Load {
  Load {
    calls: visits.size,
    kept_running: visits.count(visit => visit.kept_running()),
    work: visits.sum(visit => visit.total_work()),
    wasted: visits.sum(visit => if visit.is_useful { 0 } else { visit.total_work() }),
    late: visits.sum(visit => visit.late_work()),
  }
}

fn expected_totals(plan: Plan, sent: [Visit]) -> Totals {
  var totals = Totals { all: load_of(sent) }
  for service, visits in sent.group_by(visit => plan.calls[visit.call].callee) {
    totals.by_service[service] = load_of(visits)
  }

  for blame, visits in sent.group_by(visit => visit.blame) {
    site = blame else continue
    attempts = visits.count(visit => visit.call == site.call)
    totals.by_policy[site] = Extras { attempts, load: load_of(visits) }
  }

  totals
}

// Returns a file's totals, once they've been compared with the model's.
fn checked_totals(text: Str) -> Totals {
  played = play(text)
  prediction = Model(played).predict()
  (visits, sent) = (prediction.visits, prediction.sent())

  totals = Totals(played.plan, played.audit())
  expect totals == Totals {
    ..expected_totals(played.plan, sent),
    blocked: visits.size - sent.size,
    quiet_at: visits.map(visit => max(visit.until, visit.ended.at)).max() else 0,
  }

  expect totals.extra_calls() == sent.count(visit => visit.blame is not none)
  totals
}

test "the totals match the model's" (seed: u32) {
  for text in random_plans.write_all_with_late_retries(seed) {
    all = checked_totals(text).all
    expect all.late <= all.wasted <= all.work
  }
}

test "a call that's sent after a caller gave up kept running, even if it took no time" {
  totals = checked_totals("""
    service web ignores deadlines \{ work 50ms  call db }
    service db \{ work 10ms }
    scenario s \{ request web | timeout 20ms }
    """)
  expect totals.all.kept_running == 2
}

test "a total that would overflow is a failure, though each time fits" {
  played = play(`service a { work 5000000000000000000ms } scenario s { request a  request a }`)
  expect Totals(played.plan, played.audit()) fails millis.Overflow {}
}

import ./testing/model { Model }
import ./testing/random_plans
import ./testing/runs { play }

test "each queue's figures match the model's" (seed: u32) {
  for text in random_plans.write_all(seed) {
    played = play(text)
    plan = played.plan
    model = Model(played)
    sent = model.predict().sent()

    var expected = Map<Size, Backlog>()
    for service, visits in sent.group_by(visit => plan.calls[visit.call].callee) {
      if plan.services[service].capacity is none { continue }
      turns = visits.filter_map(visit => visit.turn)
      waited = visits.filter(visit => visit.time_queued() > 0)
      expected[service] = Backlog {
        peak: model.checked_queue(service, visits).peak,
        longest_wait: waited.map(visit => visit.time_queued()).max() else 0,
        expired: turns.count(turn => turn.outcome is :timed_out),
        rejected: turns.count(turn => turn.outcome is :rejected),
        cleared_at: waited.map(visit => Millis(visit.from + visit.time_queued())).max(),
      }
    }

    expect by_service(plan, played.audit()) == expected
  }
}

// A plain model of a breaker, written from README.md. It keeps no counts, and works everything out
// from the calls that it has let in since it last changed.
import ../breaker { Change, Limits }
import ../simulation { Verdict }
import ./ties { Instant }

// A call that came to the breaker. Its outcome only counts if it's let in.
pub data Passage { asked: Instant, answered: Instant, is_ok: Bool }

// There's a verdict for each passage, which is none if the breaker was closed.
pub data History { verdicts: List<Verdict?>, changes: List<(Instant, Change)> = [] }

pub fn replay(limits: Limits, passages: [Passage]) -> History {
  var events = List<(Instant, Bool, Int)>()
  for id, passage in passages {
    events.push((passage.asked, false, id))
    events.push((passage.answered, true, id))
  }

  var history = History { verdicts: List.filled(passages.size, none) }
  var let_in = List<Int>(), results = List<Bool>()
  for (instant, is_answer, id) in events.sorted() {
    if not is_answer {
      if history.open_since() is some(since) {
        is_trial = instant.at >= since + limits.cooldown and let_in.size < limits.trials
        history.verdicts[id] = if is_trial { :trial } else { :blocked }
      }

      if history.verdicts[id] != :blocked { let_in.push(id) }
    } else if let_in.has(id) {
      results.push(passages[id].is_ok)
      history.changes.push((instant, history.next_change(limits, results) else continue))
      let_in.clear()
      results.clear()
    }
  }

  history
}

fn History.open_since(self) -> Int? {
  (instant, change) = try @changes.last()
  if change is :closed { none } else { instant.at }
}

fn History.next_change(self, limits: Limits, results: [Bool]) -> Change? {
  if @open_since() is none {
    failures = results.last_items(limits.failures).count(is_ok => not is_ok)
    return if failures == limits.failures { :opened } else { none }
  }

  if results.has(false) {
    :reopened
  } else if results.size == limits.trials {
    :closed
  } else {
    none
  }
}

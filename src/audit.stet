// Reads a finished run's spans as an engineer would: as requests, and the calls that they became.
import ./millis { Millis }
import ./plan { Site }
import ./simulation { Run }
import ./spans { Ending, Span }

pub data Audit { requests: List<Request> = [], attempts: List<Attempt> = [] }

// Here and in an Attempt, `children` are positions in the Audit's `attempts`.
pub data Request { sent_at: Millis, ending: Ending, children: List<Size> = [] }

// A call that was sent, or one that a breaker blocked.
pub data Attempt {
  call: Size,
  sent_at: Millis,
  deadline: Millis?,
  ending: Ending,            // how the caller's wait ended
  is_ignored: Bool,          // whether the caller had moved on by then
  serving: Serving? = none,  // none if it was blocked
  marks: List<Mark>,         // from the outermost policy in
  blame: Site?,              // the nearest policy, here or further up, that made this an extra call
  children: List<Size> = [],
}

// The callee's side of an attempt.
pub data Serving {
  ended_at: Millis,
  is_useful: Bool,  // whether its answer went into a request that succeeded
  abandoned: Abandonment?,
  wait: Ending? = none,   // how its wait for a worker ended, if it asked for one
  work: Millis = 0,       // its own steps and delays, without its waits for others
  late_work: Millis = 0,  // the part of that which came after it was abandoned
}

// When a caller further up first stopped waiting. `call` is one that it made.
pub data Abandonment { at: Millis, call: Size }

// What one of a call's own policies had to do with an attempt.
pub data Mark { site: Site, role: Role }
pub type Role = extra(number: Int) | trial | blocked

// The request or the attempt that a span is part of.
type Owner = request(Size) | attempt(Size)

// What a span hands down to its children.
type Context {
  owner: Owner,
  marks: List<Mark> = [],
  blame: Site? = none,
  children: Int = 0,
  is_useful: Bool = true,
  first_to_end: Size? = none,      // of all the spans above
  first_in_service: Size? = none,  // the same, of those in the same service
}

// A parent comes before its children, so one pass will do.
pub fn Audit.new(run: Run) -> Audit {
  var audit = Audit {}, contexts = List<Context>()
  for id, span in run.spans.all {
    var context = match span.parent {
      some(parent) => contexts[parent].next_child(run.spans.all, parent)
      none => Context { owner: audit.add_request(span) }
    }

    // Each span's answer has to be a success, and to be heard, all the way up to the client.
    quitter = ended_before(run.spans.all, context.first_to_end, span)
    if quitter is not none or span.end().outcome is not :ok { context.is_useful = false }
    is_ignored = ended_before(run.spans.all, context.first_in_service, span) is not none

    match span.task {
      :attempt(call) => audit.add_attempt(edit context, call, span, is_ignored)
      :policy(site) => match run.verdicts.get(id) {
        some(:trial) => context.marks.push(Mark { site, role: :trial })
        some(:blocked) => {
          context.marks.push(Mark { site, role: :blocked })
          audit.add_attempt(edit context, site.call, span, is_ignored)
        }
        none => {}
      }
      :serve(_) => {
        context.first_in_service = none
        audit.attempt(context.owner).serving = Serving {
          ended_at: span.end().at,
          is_useful: context.is_useful,
          abandoned: quitter.map(above => abandonment(run.spans.all[above])),
        }
      }
      :wait(_) => audit.attempt(context.owner).add_wait(span)
      :work(_) => audit.attempt(context.owner).add_work(span)
      :request(_) | :parallel(_) => {}
    }

    contexts.push(context)
  }

  audit
}

fn Context.next_child(edit self, spans: [Span], parent: Size) -> Context {
  var child = Context {
    ..self,
    children: 0,
    first_to_end: ended_before(spans, @first_to_end, spans[parent]) else parent,
    first_in_service: ended_before(spans, @first_in_service, spans[parent]) else parent,
  }

  // Only a retry or a backup runs what it wraps more than once.
  if spans[parent].task is :policy(site) and @children > 0 {
    child.marks.push(Mark { site, role: :extra(@children) })
    child.blame = site
  }

  @children += 1
  child
}

// Returns `other` if it ended before `span` did.
fn ended_before(spans: [Span], other: Size?, span: Span) -> Size? {
  if spans[try other].end().order < span.end().order { other } else { none }
}

fn abandonment(quitter: Span) -> Abandonment {
  call = match quitter.task {
    :attempt(timed_out) => timed_out
    :policy(backup) => backup.call
    :parallel(calls) => calls[0]
    :request(_) | :serve(_) | :wait(_) | :work(_) =>
      panic("a span that can't give up ended before its child")
  }

  Abandonment { at: quitter.end().at, call }
}

fn Audit.add_request(edit self, span: Span) -> Owner {
  @requests.push(Request { sent_at: span.started_at, ending: span.end() })
  :request(@requests.size - 1)
}

fn Audit.add_attempt(edit self, edit context: Context, call: Size, span: Span, is_ignored: Bool) {
  id = @attempts.size
  @attempts.push(Attempt {
    call,
    sent_at: span.started_at,
    deadline: span.budget.deadline,
    ending: span.end(),
    is_ignored,
    marks: replace(edit context.marks, []),
    blame: context.blame,
  })

  match replace(edit context.owner, :attempt(id)) {
    :request(request) => @requests[request].children.push(id)
    :attempt(caller) => @attempts[caller].children.push(id)
  }
}

fn Audit.attempt(self, owner: Owner) -> edit Attempt {
  :attempt(id) = owner else panic("a service ran without being called")
  @attempts[id]
}

fn Attempt.add_wait(edit self, wait: Span) {
  edit serving = @serving else panic("a call waited outside a service")
  serving.wait = wait.end()
}

fn Attempt.add_work(edit self, work: Span) {
  edit serving = @serving else panic("work was done outside a service")
  serving.work += work.end().at - work.started_at
  serving.late_work += serving.time_unwanted(work.started_at, work.end().at)
}

// Returns how much of that period came after the service was abandoned.
fn Serving.time_unwanted(self, from: Millis, until: Millis) -> Millis {
  abandoned = @abandoned else return 0
  if until <= abandoned.at { 0 } else { until - max(from, abandoned.at) }
}

// Returns whether the callee was still going when it was abandoned, or began later.
pub fn Serving.kept_running(self) -> Bool { @abandoned is some(by) and by.at < @ended_at }

// Returns how long the callee kept running with nobody to use its answer.
pub fn Attempt.overrun(self) -> Millis {
  serving = @serving else return 0
  serving.time_unwanted(@sent_at, serving.ended_at)
}

// Returns how long it was in the callee's queue.
pub fn Attempt.time_queued(self) -> Millis {
  wait = @serving?.wait else return 0
  wait.at - @sent_at
}

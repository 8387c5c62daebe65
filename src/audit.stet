// Reads a finished run's spans as an engineer would: as requests, and the calls that they became.
import ./millis { Millis }
import ./plan { Site }
import ./simulation { Run }
import ./spans { Ending, Span }

pub data Audit { requests: List<Request> = [], attempts: List<Attempt> = [] }

// Here and in an Attempt, `children` are positions in the Audit's `attempts`.
pub data Request { sent_at: Millis, ending: Ending, children: List<Size> = [] }

// A call that was sent, or one that a breaker blocked.
pub data Attempt {
  call: Size,
  sent_at: Millis,
  deadline: Millis?,
  ending: Ending,     // how the caller's wait ended
  marks: List<Mark>,  // from the outermost policy in
  blame: Site?,       // the nearest policy, here or further up, that made this an extra call
  children: List<Size> = [],
}

// What one of a call's own policies had to do with an attempt.
pub data Mark { site: Site, role: Role }
pub type Role = extra(number: Int) | trial | blocked

// The request or the attempt that a span is part of.
type Owner = request(Size) | attempt(Size)

// What a span hands down to its children.
type Context { owner: Owner, marks: List<Mark> = [], blame: Site? = none, children: Int = 0 }

// A parent comes before its children, so one pass will do.
pub fn Audit.new(run: Run) -> Audit {
  var audit = Audit {}, contexts = List<Context>()
  for id, span in run.spans.all {
    var context = match span.parent {
      some(parent) => contexts[parent].next_child(run.spans.all[parent])
      none => Context { owner: audit.add_request(span) }
    }

    match span.task {
      :attempt(call) => audit.add_attempt(edit context, call, span)
      :policy(site) => match run.verdicts.get(id) {
        some(:trial) => context.marks.push(Mark { site, role: :trial })
        some(:blocked) => {
          context.marks.push(Mark { site, role: :blocked })
          audit.add_attempt(edit context, site.call, span)
        }
        none => {}
      }
      :request(_) | :serve(_) | :work(_) | :parallel(_) => {}
    }

    contexts.push(context)
  }

  audit
}

fn Context.next_child(edit self, parent: Span) -> Context {
  var child = Context { ..self, children: 0 }

  // Only a retry or a backup runs what it wraps more than once.
  if parent.task is :policy(site) and @children > 0 {
    child.marks.push(Mark { site, role: :extra(@children) })
    child.blame = site
  }

  @children += 1
  child
}

fn Audit.add_request(edit self, span: Span) -> Owner {
  @requests.push(Request { sent_at: span.started_at, ending: span.end() })
  :request(@requests.size - 1)
}

fn Audit.add_attempt(edit self, edit context: Context, call: Size, span: Span) {
  id = @attempts.size
  @attempts.push(Attempt {
    call,
    sent_at: span.started_at,
    deadline: span.budget.deadline,
    ending: span.end(),
    marks: replace(edit context.marks, []),
    blame: context.blame,
  })

  match replace(edit context.owner, :attempt(id)) {
    :request(request) => @requests[request].children.push(id)
    :attempt(caller) => @attempts[caller].children.push(id)
  }
}

// Reads a finished run's spans as an engineer would: as requests, and the calls that they became.
import ./millis { Millis }
import ./spans { Ending, Span }

pub data Audit { requests: List<Request> = [], attempts: List<Attempt> = [] }

// Here and in an Attempt, `children` are positions in the Audit's `attempts`.
pub data Request { sent_at: Millis, ending: Ending, children: List<Size> = [] }

pub data Attempt {
  call: Size,
  sent_at: Millis,
  ending: Ending,  // how the caller's wait ended
  children: List<Size> = [],
}

// The request or the attempt that a span is part of.
type Owner = request(Size) | attempt(Size)

pub fn Audit.new(spans: [Span]) -> Audit {
  var audit = Audit {}, owners = List<Owner>()
  for span in spans {
    parent = span.parent else {
      owners.push(audit.add_request(span))
      continue
    }

    owner = owners[parent]
    if span.task is :attempt(call) {
      attempt = Attempt { call, sent_at: span.started_at, ending: span.end() }
      owners.push(audit.add_attempt(owner, attempt))
    } else {
      owners.push(owner)
    }
  }

  audit
}

fn Audit.add_request(edit self, span: Span) -> Owner {
  @requests.push(Request { sent_at: span.started_at, ending: span.end() })
  :request(@requests.size - 1)
}

fn Audit.add_attempt(edit self, owner: Owner, take attempt: Attempt) -> Owner {
  id = @attempts.size
  @attempts.push(attempt)
  match owner {
    :request(request) => @requests[request].children.push(id)
    :attempt(caller) => @attempts[caller].children.push(id)
  }

  :attempt(id)
}

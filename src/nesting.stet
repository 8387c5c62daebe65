// Finds a breaker that would wrap itself. The outer use would take its trial and the inner one
// would be blocked, so it might never close.
import ./call_graph { CallGraph }
import ./plan { Plan }

// Each call of the `route` is made by the service that the one before it calls. The first and the
// last name the breaker, and if they're the same call, it does so twice.
pub data Nesting { breaker: Size, route: List<Size> }

spec fn uses_by(plan: Plan, call: Size, breaker: Size) -> Int {
  found = plan.calls.get(call) else return 0
  found.layers.count(layer => layer.policy == :breaker(breaker))
}

spec fn is_route(plan: Plan, route: [Size]) -> Bool {
  route.size > 0 and (every call in route { call < plan.calls.size }) and every i in 1..route.size {
    plan.calls[route[i]].caller == plan.calls[route[i - 1]].callee
  }
}

spec fn Nesting.is_in(self, plan: Plan) -> Bool {
  is_route(plan, @route)
    and uses_by(plan, @route[0], @breaker) >= (if @route.size == 1 { 2 } else { 1 })
    and uses_by(plan, @route[@route.size - 1], @breaker) >= 1
}

// A breaker, and the calls that name it.
type Uses { breaker: Size, calls: List<Size> = [] }

spec fn Uses.are_in(self, plan: Plan) -> Bool {
  every call in @calls { uses_by(plan, call, @breaker) >= 1 }
}

pub fn find(plan: Plan, graph: CallGraph) -> Nesting? {
  // No file is refused for two uses that it doesn't have.
  claim if result is some(nesting) { nesting.is_in(plan) }

  var all = List.filled_by(plan.breakers.size, breaker => Uses { breaker })
  for id, call in plan.calls {
    invariant every breaker, uses in all {
      uses.breaker == breaker
        and every user in uses.calls { user < id and uses_by(plan, user, breaker) >= 1 }
    }

    for at, layer in call.layers {
      invariant every breaker, uses in all {
        uses.breaker == breaker and every user in uses.calls {
          user <= id
            and uses_by(plan, user, breaker) >= 1
            and (user < id or call.layers[..at].any(inner => inner.policy == :breaker(breaker)))
        }
      }

      :breaker(breaker) = layer.policy else continue
      if all[breaker].calls.last() == id { return Nesting { breaker, route: [id] } }
      all[breaker].calls.push(id)
    }
  }

  // In a large file, a search for each breaker could take minutes. So most are ruled out by their
  // levels, and the rest share their searches, with a bit each.
  heights = service_heights(graph)
  all.retain(uses => uses.spans_levels(plan, heights))
  upward = List.filled_by(plan.calls.size, id => id).sorted_by(id => heights[plan.calls[id].callee])
  edges = upward.filter_map(id => (u32(try plan.calls[id].caller), u32(plan.calls[id].callee)))
  for group in all.chunks(64) {
    invariant every rest in _rest.remaining() {
      every uses in rest { uses.are_in(plan) }
    }

    below = named_below(plan, edges, group)
    for bit, uses in group {
      outer = uses.calls.first_where(id => has_bit(below[plan.calls[id].callee], bit)) else continue
      return follow(plan, upward, uses.breaker, outer, service => has_bit(below[service], bit))
    }
  }

  none
}

// A service's height is the length of the longest chain of calls from it, and so is more than that
// of any service that it calls.
fn service_heights(graph: CallGraph) -> List<Int> {
  var heights = List.filled(graph.callees.size, 0)
  for id in graph.callees_first {
    heights[id] = graph.callees[id].map(callee => heights[callee] + 1).max() else 0
  }

  heights
}

// Returns whether some call goes to a service that's as high as another's caller.
fn Uses.spans_levels(self, plan: Plan, heights: [Int]) -> Bool {
  callers = @calls.filter_map(id => plan.calls[id].caller)
  lowest = callers.map(caller => heights[caller]).min() else return false
  @calls.any(id => heights[plan.calls[id].callee] >= lowest)
}

fn has_bit(bits: u64, bit: Int) -> Bool { ((bits >> bit) & 1) == 1 }

// Returns which of the group's breakers are named by each service's calls, or further down. The
// `edges` are callers and their callees, from the bottom up.
fn named_below(plan: Plan, edges: [(u32, u32)], group: [Uses]) -> List<u64> {
  var below = List.filled(plan.services.size, u64(0))
  for bit, uses in group {
    for id in uses.calls {
      if plan.calls[id].caller is some(caller) { below[caller] |= 1 << bit }
    }
  }

  for (caller, callee) in edges { below[caller] |= below[callee] }

  below
}

// Goes down from `outer` to another call that names the breaker, by the services that lead there.
// In `upward`, each call comes after all that it can lead to.
fn follow(
  plan: Plan,
  upward: [Int],
  breaker: Size,
  outer: Size,
  leads_there: fn(Int) -> Bool,
) -> Nesting {
  proved require uses_by(plan, outer, breaker) >= 1
  claim result.is_in(plan)

  var route: List<Size> = [outer]
  for id in reverse upward {
    invariant is_route(plan, route) and route[0] == outer

    call = plan.calls[id]
    if call.caller != plan.calls[route[route.size - 1]].callee { continue }
    if call.layers.any(layer => layer.policy == :breaker(breaker)) {
      route.push(id)
      return Nesting { breaker, route }
    }

    if leads_there(call.callee) { route.push(id) }
  }

  panic("a breaker's second use couldn't be found again")
}

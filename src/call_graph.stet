// Which services call which.
import graph
import ./plan { Plan }

pub data CallGraph {
  callees: List<List<Int>>,  // by the caller's id
  callees_first: List<u32>,  // every service, after all that it calls
}

// Fails with a `graph.Cycle` if the calls go in a circle.
pub fn CallGraph.new(plan: Plan) -> CallGraph {
  var callees = List.filled(plan.services.size, List<Int>())
  for call in plan.calls {
    if call.caller is some(caller) { callees[caller].push(call.callee) }
  }

  callees_first = graph.Graph.of_lists(callees).reverse_toposort()
  CallGraph { callees, callees_first }
}

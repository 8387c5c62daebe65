// The checks that need the whole file, since a service may be used above its declaration.
import ./call_graph { CallGraph }
import ./nesting
import ./plan { Plan }

// Where the parts of a plan are written, as offsets in its file. Both lists go by id.
pub data Places { services: List<ServicePlaces> = [], calls: List<Size> = [] }

pub data ServicePlaces { first_at: Size, declared_at: Size? = none, first_scaled_at: Size? = none }

pub data Mistake { at: Size, message: Text }

// Fails with the first Mistake, in this order.
pub fn check_plan(plan: Plan, places: Places) {
  check_declarations(plan, places)
  calls = graph_without_circles(plan, places)
  check_scalings(plan, places)
  check_breakers(plan, places, calls)
}

fn check_declarations(plan: Plan, places: Places) {
  for id, written in places.services {
    if written.declared_at is not none { continue }
    message = "there's no service named `{plan.services[id].name}`"
    fail Mistake { at: written.first_at, message }
  }
}

// A service always takes the same steps, so one that led back to itself would never stop.
fn graph_without_circles(plan: Plan, places: Places) -> CallGraph {
  CallGraph(plan) catch cycle {
    names = cycle.nodes.map(id => plan.services[id].name)
    at = places.services[cycle.nodes[0]].declared_at else panic("an undeclared service made a call")
    fail Mistake { at, message: "calls go in a circle: {names.join(" -> ")} -> {names[0]}" }
  }
}

fn check_scalings(plan: Plan, places: Places) {
  for id, service in plan.services {
    if service.capacity is none and places.services[id].first_scaled_at is some(at) {
      message = "service `{service.name}` can't be scaled, since it doesn't declare `workers`"
      fail Mistake { at, message }
    }
  }
}

fn check_breakers(plan: Plan, places: Places, calls: CallGraph) {
  found = nesting.find(plan, calls) else return
  (outer, inner) = (found.route[0], found.route[found.route.size - 1])
  breaker = "breaker `{plan.breakers[found.breaker].name}`"
  problem = if outer == inner {
    "names {breaker} twice; declare a second breaker for one use"
  } else {
    "can lead to the call on line {plan.calls[inner].line}, and both name {breaker};"
      + " declare a second breaker for one of them"
  }

  message = "the call on line {plan.calls[outer].line} {problem}"
  fail Mistake { at: places.calls[inner], message }
}

// What a file describes: who calls whom, and the scenarios to put them through.
import ./breaker { Limits }
import ./millis { Millis }
import ./policies { Policy }
import ./workers { Capacity }

pub type Count = Int where it >= 1

// Services, calls and breakers are referred to by their positions in these lists.
pub data Plan {
  services: List<Service> = [],
  calls: List<Call> = [],
  breakers: List<NamedBreaker> = [],
  scenarios: List<Scenario> = [],
}

pub data Service {
  name: Text,
  heeds_deadline: Bool = true,
  capacity: Capacity? = none,  // none if it handles any number of calls at once
  steps: List<Step> = [],
}

pub type Step = work(Millis) | call(Size) | parallel(ParallelCalls)

// With no call to hear from, the step would never end.
pub type ParallelCalls = List<Size> where it.size > 0

// One place in the file where a service, or a scenario's client, calls a service. Each layer
// wraps the ones before it.
pub data Call { caller: Size?, callee: Size, line: Int, layers: List<Layer> = [] }

pub data Layer { policy: Policy, line: Int }

// Names one layer of one call.
pub data Site { call: Size, layer: Size }

// Every call that names a breaker shares its state.
pub data NamedBreaker { name: Text, limits: Limits }

pub data Scenario {
  name: Text,
  traffic: List<Traffic> = [],
  faults: List<Fault> = [],
  scalings: List<Scaling> = [],  // in the file's order
}

// A series of `count` requests, `interval` apart.
pub data Traffic { call: Size, first_at: Millis = 0, count: Count = 1, interval: Millis = 0 }

pub data Fault { service: Size, effect: Effect, from: Millis = 0, until: Millis? = none }

pub type Effect = slow(Millis) | down

// Tells a service that declares workers to change to that many.
pub data Scaling { service: Size, workers: Count, at: Millis = 0 }

pub fn Plan.layer(self, site: Site) -> Layer { @calls[site.call].layers[site.layer] }

pub fn Plan.caller_name(self, call: Size) -> Str {
  caller = @calls[call].caller else return "the client"
  @services[caller].name
}

pub fn Plan.callee_name(self, call: Size) -> Str { @services[@calls[call].callee].name }

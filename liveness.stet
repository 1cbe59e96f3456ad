// What a lookup answers, and which fibers count as live because of it.

import ./inventory { is_made, list_is_right }
import ./job { Fiber, Job, RibbonFiber, Route }

// A live fiber has the name of its circuit.
pub type Status = dark | live(Text)

pub data LiveFiber { fiber: Fiber, circuit: Text }

LiveFiber is Shown {
  fn text(self) -> Text { "{@fiber} carries circuit {@circuit}" }
}

// Whether the lookup gives this fiber this circuit.
pub spec fn gives_circuit<E>(
  lookup: readonly fn(Fiber) -> Status fails E,
  fiber: Fiber,
  circuit: Str,
) -> Bool {
  lookup(fiber) returns :live(given) and given == circuit
}

// Whether the lookup calls a ribbon fiber dark, and also any tube fiber that's spliced to it.
pub spec fn counts_as_dark<E>(
  job: Job,
  lookup: readonly fn(Fiber) -> Status fails E,
  end: RibbonFiber,
) -> Bool {
  lookup(:in_ribbon(end)) returns :dark and every route: Route {
    if list_is_right(job) and is_made(job, route) and route.from == end {
      lookup(:in_tube(route.to)) returns :dark
    }
  }
}

// Whether the lookup gives a fiber this circuit, or calls it dark and gives the circuit to a tube
// fiber that's spliced to it.
pub spec fn counts_as_live<E>(
  job: Job,
  lookup: readonly fn(Fiber) -> Status fails E,
  live: LiveFiber,
) -> Bool {
  gives_circuit(lookup, live.fiber, live.circuit)
    or (lookup(live.fiber) returns :dark and list_is_right(job) and any route: Route {
      is_made(job, route)
        and live.fiber == :in_ribbon(route.from)
        and gives_circuit(lookup, :in_tube(route.to), live.circuit)
    })
}

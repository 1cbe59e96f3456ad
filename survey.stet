// Which of a job's fibers count as live: the lookup's answers, with each circuit passed on along
// the existing splices. The lookup is asked about each fiber at most once, and the rest of the plan
// is made from the survey, so it's consistent even if the records change meanwhile.

part proofs/survey

import ./asking { lacks_an_answer }
import ./finding { Finding }
import ./inventory { Inventory, list_is_right }
import ./job { Fiber, Job, RibbonFiber, Route, TubeFiber }
import ./liveness { LiveFiber, Status, counts_as_dark, counts_as_live, gives_circuit }

pub data Survey {
  ribbons: List<Finding>,

  // The circuit of each live tube fiber that has a route or an existing splice.
  tube_circuits: Map<TubeFiber, Text>,
}

// Finds the live fibers. Records may only name a circuit at the tube's end of an existing splice,
// so the ribbon fiber at its other end counts as live too.
pub fn Survey.of<E>(
  job: Job,
  inventory: Inventory,
  lookup: readonly fn(Fiber) -> Status fails E,
) -> Survey fails E {
  proved require (inventory.wrong is none) == list_is_right(job)
  claim if succeeds {
    result.covers(job, inventory.broken_out)
  } else {
    lacks_an_answer(job, lookup)
  }

  claim if succeeds {
    every end: RibbonFiber {
      if job.has(:in_ribbon(end)) and result.calls_dark(end) { counts_as_dark(job, lookup, end) }
    }
  }

  claim if succeeds {
    every end: RibbonFiber {
      if job.has(:in_ribbon(end)) and result.at_risk(end) is some(live) {
        counts_as_live(job, lookup, live)
      }
    }
  }

  claim if succeeds {
    every end, circuit in result.tube_circuits { gives_circuit(lookup, :in_tube(end), circuit) }
  }

  claim if succeeds {
    every route in job.routes {
      if job.has(:in_tube(route.to)) and not result.tube_circuits.has(route.to) {
        lookup(:in_tube(route.to)) returns :dark
      }
    }
  }

  made = inventory.made_routes(job)
  tube_ends = Set.of(job.routes.map(route => route.to) + made.map(route => route.to))
  var found = Survey {
    ribbons: asking.about_ribbons(job, inventory.broken_out, lookup),
    tube_circuits: asking.about_tube_fibers(job, tube_ends, lookup),
  }

  spec asked = found

  // What the lookup said of each splice's tube end. This keeps the proof short for `stet add`.
  prove every route in made {
    match asked.tube_circuits.get(route.to) {
      some(circuit) => gives_circuit(lookup, :in_tube(route.to), circuit)
      none => tube_ends.has(route.to) and lookup(:in_tube(route.to)) returns :dark
    }
  }

  found.pass_on_circuits(made)
  proof still_covers(found, asked, made, job, inventory.broken_out)
  found
}

// Passes each live tube fiber's circuit on to the ribbon fiber that's spliced to it.
fn Survey.pass_on_circuits(edit self, made: [Route]) {
  proved require every route in made { 1 <= route.from.ribbon <= @ribbons.size }
  claim @has_passed_on(old self, made)

  for at, route in made {
    // The splices so far have passed theirs on, and a later one can only make more fibers live.
    invariant @has_passed_on(old self, made[..at])

    circuit = @tube_circuits.get(route.to) else continue
    @ribbons[route.from.ribbon - 1].add_live(route.from, circuit)
  }
}

pub fn Survey.find_at_risk(self, end: RibbonFiber) -> LiveFiber? {
  proved require 1 <= end.ribbon <= @ribbons.size
  proved require if @ribbons[end.ribbon - 1] is :loose(fibers) { 1 <= end.position <= fibers.size }
  claim result == @at_risk(end)

  match @ribbons[end.ribbon - 1] {
    :dark => none
    :live(live) => live
    :loose(fibers) => fibers[end.position - 1]
  }
}

pub spec fn Survey.calls_dark(self, end: RibbonFiber) -> Bool {
  @ribbons.get(end.ribbon - 1) is some(found) and found.calls_dark(end.position)
}

// Returns the live fiber that would be cut to splice a ribbon fiber.
pub spec fn Survey.at_risk(self, end: RibbonFiber) -> LiveFiber? {
  (try @ribbons.get(end.ribbon - 1)).at_risk(end.position)
}

// Whether this is a live fiber that would be cut to make a route, at one end or the other.
pub spec fn Survey.would_cut(self, route: Route, live: LiveFiber) -> Bool {
  @at_risk(route.from) == live
    or (live.fiber == :in_tube(route.to)
      and @tube_circuits.get(route.to) is some(circuit)
      and circuit == live.circuit)
}

// Whether each of the job's ribbons has a finding that suits it.
pub spec fn Survey.covers(self, job: Job, broken_out: Set<Int>) -> Bool {
  @ribbons.size == job.ribbons.size
    and every at, found in @ribbons { found.suits(job, broken_out, at + 1) }
}

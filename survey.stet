// Asks the planner's lookup which fibers carry traffic. It asks about each fiber at most once, and
// the rest of the plan is made from these answers, so it's consistent even if the records change
// meanwhile.

import ./inventory { Inventory, list_is_right }
import ./job { Fiber, Job, RibbonFiber, Route, TubeFiber }
import ./liveness { LiveFiber, Status, counts_as_dark, counts_as_live, gives_circuit }

// What was found in one ribbon.
pub type Finding =
  | dark
  | live(LiveFiber)          // Its first live fiber.
  | loose(List<LiveFiber?>)  // It's already broken out, so each position has an answer of its own.

pub data Survey {
  ribbons: List<Finding>,

  // The circuit of each live tube fiber that has a route or an existing splice.
  tube_circuits: Map<TubeFiber, Text>,
}

// Finds the live fibers. Records may only name a circuit at the tube's end of an existing splice,
// so the ribbon fiber at its other end counts as live too.
pub fn Survey.of<E>(
  job: Job,
  inventory: Inventory,
  lookup: readonly fn(Fiber) -> Status fails E,
) -> Survey fails E {
  proved require (inventory.wrong is none) == list_is_right(job)
  claim if succeeds {
    result.covers(job, inventory.broken_out)
  } else {
    any fiber: Fiber { job.has(fiber) and not (lookup(fiber) returns _) }
  }

  claim if succeeds {
    every end: RibbonFiber {
      if job.has(:in_ribbon(end)) and result.calls_dark(end) { counts_as_dark(job, lookup, end) }
    }
  }

  claim if succeeds {
    every end: RibbonFiber {
      if job.has(:in_ribbon(end)) and result.at_risk(end) is some(live) {
        counts_as_live(job, lookup, live)
      }
    }
  }

  claim if succeeds {
    every end, circuit in result.tube_circuits { gives_circuit(lookup, :in_tube(end), circuit) }
  }

  claim if succeeds {
    every route in job.routes {
      if job.has(:in_tube(route.to)) and not result.tube_circuits.has(route.to) {
        lookup(:in_tube(route.to)) returns :dark
      }
    }
  }

  made = inventory.made_routes(job)
  ends = Set.of(job.routes.map(route => route.to) + made.map(route => route.to))
  var found = ask(job, inventory.broken_out, ends, lookup)
  spec asked = found

  // What the lookup said of each splice's tube end. This keeps the proof short for `stet add`.
  prove every route in made {
    match asked.tube_circuits.get(route.to) {
      some(circuit) => gives_circuit(lookup, :in_tube(route.to), circuit)
      none => ends.has(route.to) and lookup(:in_tube(route.to)) returns :dark
    }
  }

  found.pass_on_circuits(made)
  proof still_covers(found, asked, made, job, inventory.broken_out)
  found
}

// Passes each live tube fiber's circuit on to the ribbon fiber that's spliced to it.
fn Survey.pass_on_circuits(edit self, made: [Route]) {
  proved require every route in made { 1 <= route.from.ribbon <= @ribbons.size }
  claim @has_passed_on(old self, made)

  for at, route in made {
    // The splices so far have been followed, and a later one can only make more fibers live.
    invariant @has_passed_on(old self, made[..at])

    circuit = @tube_circuits.get(route.to) else continue
    @ribbons[route.from.ribbon - 1].add_live(route.from, circuit)
  }
}

// A fiber that's already known to be live keeps its own circuit.
fn Finding.add_live(edit self, end: RibbonFiber, circuit: Str) {
  if not @calls_dark(end.position) { return }

  live = LiveFiber { fiber: :in_ribbon(end), circuit }
  match edit self {
    :loose(fibers) => fibers[end.position - 1] = live
    :dark | :live(_) => self = :live(live)
  }
}

// Nothing is known of the fibers after a whole ribbon's first live one.
fn Finding.calls_dark(self, position: Int) -> Bool {
  match self {
    :dark => true
    :live(first) => first.fiber is :in_ribbon(end) and position < end.position
    :loose(fibers) => 1 <= position <= fibers.size and fibers[position - 1] is none
  }
}

// Asks about every ribbon, whether or not it has a route, and about these tube fibers. It never
// asks about a fiber that doesn't exist.
fn ask<E>(
  job: Job,
  broken_out: Set<Int>,
  ends: Set<TubeFiber>,
  lookup: readonly fn(Fiber) -> Status fails E,
) -> Survey fails E {
  claim if succeeds {
    result.covers(job, broken_out)
  } else {
    any fiber: Fiber { job.has(fiber) and not (lookup(fiber) returns _) }
  }

  // What it calls live or dark is what the lookup said.
  claim if succeeds {
    every end: RibbonFiber {
      if job.has(:in_ribbon(end)) and result.at_risk(end) is some(live) {
        gives_circuit(lookup, live.fiber, live.circuit)
      }
    }
  }

  claim if succeeds {
    every end: RibbonFiber {
      if job.has(:in_ribbon(end)) and result.calls_dark(end) {
        lookup(:in_ribbon(end)) returns :dark
      }
    }
  }

  claim if succeeds {
    every end, circuit in result.tube_circuits { gives_circuit(lookup, :in_tube(end), circuit) }
  }

  claim if succeeds {
    every end in ends {
      if job.has(:in_tube(end)) and not result.tube_circuits.has(end) {
        lookup(:in_tube(end)) returns :dark
      }
    }
  }

  var ribbons = List<Finding>(), tube_circuits = Map<TubeFiber, Text>()
  for at, ribbon in job.ribbons {
    // The prover can guess these invariants, but slowly, and each user's `stet add` would wait.
    invariant ribbons.size == at
      and every done, found in ribbons { found.suits(job, broken_out, done + 1) }

    // What the lookup said of each ribbon's first live fiber, and of those before it.
    invariant every found in ribbons {
      if found is :live(live) and live.fiber is :in_ribbon(end) {
        gives_circuit(lookup, live.fiber, live.circuit) and every earlier: RibbonFiber {
          if earlier.ribbon == end.ribbon and 1 <= earlier.position < end.position {
            lookup(:in_ribbon(earlier)) returns :dark
          }
        }
      }
    }

    // What it said of each fiber of the other ribbons.
    invariant every end: RibbonFiber {
      if job.has(:in_ribbon(end)) and end.ribbon <= at {
        match ribbons[end.ribbon - 1] {
          :dark => lookup(:in_ribbon(end)) returns :dark
          :live(_) => true
          :loose(fibers) => match fibers[end.position - 1] {
            some(live) => gives_circuit(lookup, live.fiber, live.circuit)
            none => lookup(:in_ribbon(end)) returns :dark
          }
        }
      }
    }

    size = ribbon.fibers.size
    ribbons.push(
      if broken_out.has(at + 1) {
        :loose(each_live(at + 1, size, lookup))
      } else if first_live(at + 1, size, lookup) is some(live) {
        :live(live)
      } else {
        :dark
      }
    )
  }

  for end in ends {
    // What it said of each tube fiber that's live.
    invariant every asked, circuit in tube_circuits {
      gives_circuit(lookup, :in_tube(asked), circuit)
    }

    invariant every asked in ends {
      if not _rest.has(asked) and job.has(:in_tube(asked)) and not tube_circuits.has(asked) {
        lookup(:in_tube(asked)) returns :dark
      }
    }

    fiber = Fiber.in_tube(end)
    if job.color_of(fiber) is none { continue }
    if lookup(fiber) is :live(circuit) { tube_circuits[end] = circuit }
  }

  Survey { ribbons, tube_circuits }
}

pub fn Survey.find_at_risk(self, end: RibbonFiber) -> LiveFiber? {
  proved require 1 <= end.ribbon <= @ribbons.size
  proved require if @ribbons[end.ribbon - 1] is :loose(fibers) { 1 <= end.position <= fibers.size }
  claim result == @at_risk(end)

  match @ribbons[end.ribbon - 1] {
    :dark => none
    :live(live) => live
    :loose(fibers) => fibers[end.position - 1]
  }
}

fn each_live<E>(
  ribbon: Int,
  size: Size,
  lookup: readonly fn(Fiber) -> Status fails E,
) -> List<LiveFiber?> fails E {
  claim if succeeds { result.size == size and names_its_own(result, ribbon) }
  claim if succeeds {
    every end: RibbonFiber {
      if end.ribbon == ribbon and 1 <= end.position <= size {
        match result[end.position - 1] {
          some(live) => gives_circuit(lookup, live.fiber, live.circuit)
          none => lookup(:in_ribbon(end)) returns :dark
        }
      }
    }
  }

  var fibers = List<LiveFiber?>()
  for position in 1..size + 1 {
    fibers.push(if_live(:in_ribbon(RibbonFiber { ribbon, position }), lookup))
  }

  fibers
}

fn first_live<E>(
  ribbon: Int,
  size: Size,
  lookup: readonly fn(Fiber) -> Status fails E,
) -> LiveFiber? fails E {
  claim if succeeds and result is none {
    every end: RibbonFiber {
      if end.ribbon == ribbon and 1 <= end.position <= size {
        lookup(:in_ribbon(end)) returns :dark
      }
    }
  }

  claim if succeeds and result is some(live) {
    live.fiber is :in_ribbon(end)
      and end.ribbon == ribbon
      and 1 <= end.position <= size
      and gives_circuit(lookup, live.fiber, live.circuit)
      and every earlier: RibbonFiber {
        if earlier.ribbon == ribbon and 1 <= earlier.position < end.position {
          lookup(:in_ribbon(earlier)) returns :dark
        }
      }
  }

  for position in 1..size + 1 {
    if if_live(:in_ribbon(RibbonFiber { ribbon, position }), lookup) is some(live) { return live }
  }

  none
}

fn if_live<E>(fiber: Fiber, lookup: readonly fn(Fiber) -> Status fails E) -> LiveFiber? fails E {
  match lookup(fiber) {
    :dark => none
    :live(circuit) => LiveFiber { fiber, circuit }
  }
}

// Whether this is an earlier survey, with its live tube fibers followed along these routes.
spec fn Survey.has_passed_on(self, asked: Survey, made: [Route]) -> Bool {
  identical(@tube_circuits, asked.tube_circuits)
    and @ribbons.size == asked.ribbons.size
    and (every at, found in @ribbons { found.has_shape_of(asked.ribbons[at]) })
    and (every end: RibbonFiber {
      if @calls_dark(end) {
        asked.calls_dark(end)
          and every route in made { route.from != end or not @tube_circuits.has(route.to) }
      }
    })
    and every end: RibbonFiber {
      if @at_risk(end) is some(live) {
        asked.at_risk(end) == live or any route in made {
          route.from.ribbon == end.ribbon
            and (route.from == end or @ribbons[end.ribbon - 1] is :live(_))
            and live.fiber == :in_ribbon(route.from)
            and asked.calls_dark(route.from)
            and @tube_circuits.get(route.to) is some(circuit)
            and circuit == live.circuit
        }
      }
    }
}

proof fn still_covers(found: Survey, asked: Survey, made: [Route], job: Job, broken_out: Set<Int>) {
  require asked.covers(job, broken_out), found.has_passed_on(asked, made)
  require every route in made { job.has(:in_ribbon(route.from)) }
  claim found.covers(job, broken_out)

  prove every at, finding in found.ribbons { finding.suits(job, broken_out, at + 1) } by {
    match finding {
      :dark => {}
      :live(live) => prove found.at_risk(RibbonFiber { ribbon: at + 1, position: 1 }) == live
      :loose(fibers) => prove every index, fiber in fibers {
        if fiber is some(live) {
          found.at_risk(RibbonFiber { ribbon: at + 1, position: index + 1 }) == live
            and live.fiber == :in_ribbon(RibbonFiber { ribbon: at + 1, position: index + 1 })
        }
      }
    }
  }
}

spec fn Finding.has_shape_of(self, other: Finding) -> Bool {
  match other {
    :loose(before) => self is :loose(fibers) and fibers.size == before.size
    :dark | :live(_) => self is not :loose(_)
  }
}

pub spec fn Survey.calls_dark(self, end: RibbonFiber) -> Bool {
  @ribbons.get(end.ribbon - 1) is some(found) and found.calls_dark(end.position)
}

// Returns the live fiber that would be cut to splice a ribbon fiber. Any splice cuts the whole of a
// ribbon, unless it's already broken out.
pub spec fn Survey.at_risk(self, end: RibbonFiber) -> LiveFiber? {
  match try @ribbons.get(end.ribbon - 1) {
    :dark => none
    :live(live) => live
    :loose(fibers) => if 1 <= end.position <= fibers.size { fibers[end.position - 1] } else { none }
  }
}

// Whether this is a live fiber that would be cut to make a route, at one end or the other.
pub spec fn Survey.would_cut(self, route: Route, live: LiveFiber) -> Bool {
  @at_risk(route.from) == live
    or (live.fiber == :in_tube(route.to)
      and @tube_circuits.get(route.to) is some(circuit)
      and circuit == live.circuit)
}

// Whether there's an entry of the right kind for each ribbon, and every entry names its own fibers.
pub spec fn Survey.covers(self, job: Job, broken_out: Set<Int>) -> Bool {
  @ribbons.size == job.ribbons.size
    and every at, found in @ribbons { found.suits(job, broken_out, at + 1) }
}

spec fn Finding.suits(self, job: Job, broken_out: Set<Int>, ribbon: Int) -> Bool {
  (self is :loose(_)) == broken_out.has(ribbon) and match self {
    :dark => true
    :live(live) => job.has(live.fiber) and live.fiber is :in_ribbon(end) and end.ribbon == ribbon
    :loose(fibers) => fibers.size == job.ribbon_size(ribbon) and names_its_own(fibers, ribbon)
  }
}

pub spec fn names_its_own(fibers: [LiveFiber?], ribbon: Int) -> Bool {
  every at, found in fibers {
    if found is some(live) {
      live.fiber is :in_ribbon(end) and end.ribbon == ribbon and end.position == at + 1
    }
  }
}

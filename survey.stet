// Asks the planner's lookup which fibers carry traffic. It asks about each fiber at most once, and
// the rest of the plan is made from these answers, so it's consistent even if the records change
// meanwhile.

import ./job { Fiber, Job, RibbonFiber, TubeFiber }

// A live fiber has the name of its circuit.
pub type Status = dark | live(Text)

pub data LiveFiber { fiber: Fiber, circuit: Text }

LiveFiber is Shown {
  fn text(self) -> Text { "{@fiber} carries circuit {@circuit}" }
}

// What was found in one ribbon.
pub type Finding =
  | dark
  | live(LiveFiber)          // Its first live fiber.
  | loose(List<LiveFiber?>)  // It's already broken out, so each position has an answer of its own.

pub data Survey {
  ribbons: List<Finding>,
  tube_ends: Map<TubeFiber, LiveFiber>,  // The routes' tube fibers that are live.
}

// Asks about every ribbon, whether or not it has a route, and about the tube fibers that have one.
// It never asks about a fiber that doesn't exist.
pub fn of<E>(job: Job, broken_out: Set<Int>, lookup: readonly fn(Fiber) -> Status fails E) -> Survey
    fails E {
  claim if succeeds {
    result.covers(job, broken_out)
  } else {
    any fiber: Fiber { job.has(fiber) and not (lookup(fiber) returns _) }
  }

  // What it calls live is what the lookup said, and the rest is dark.
  claim if succeeds {
    every found in result.ribbons {
      if found is :live(live) {
        lookup(live.fiber) returns :live(circuit) and circuit == live.circuit
      }
    }
  }

  claim if succeeds {
    every end: RibbonFiber {
      if job.has(:in_ribbon(end)) {
        match result.at_risk(end) {
          some(live) => lookup(live.fiber) returns :live(circuit) and circuit == live.circuit
          none => lookup(:in_ribbon(end)) returns :dark
        }
      }
    }
  }

  claim if succeeds {
    every _, live in result.tube_ends {
      lookup(live.fiber) returns :live(circuit) and circuit == live.circuit
    }
  }

  // A ribbon's live fiber is its first.
  claim if succeeds {
    every found in result.ribbons {
      if found is :live(live) and live.fiber is :in_ribbon(end) {
        every earlier: RibbonFiber {
          if earlier.ribbon == end.ribbon and 1 <= earlier.position < end.position {
            lookup(:in_ribbon(earlier)) returns :dark
          }
        }
      }
    }
  }

  claim if succeeds {
    every route in job.routes {
      if job.has(:in_tube(route.to)) and not result.tube_ends.has(route.to) {
        lookup(:in_tube(route.to)) returns :dark
      }
    }
  }

  var ribbons = List<Finding>(), tube_ends = Map<TubeFiber, LiveFiber>()
  for at, ribbon in job.ribbons {
    // The prover can guess these invariants, but slowly, and each user's `stet add` would wait.
    invariant ribbons.size == at
      and every done, found in ribbons { found.suits(job, broken_out, done + 1) }

    // What the lookup said of each ribbon's first live fiber, and of those before it.
    invariant every found in ribbons {
      if found is :live(live) and live.fiber is :in_ribbon(end) {
        lookup(live.fiber) returns :live(circuit)
          and circuit == live.circuit
          and every earlier: RibbonFiber {
            if earlier.ribbon == end.ribbon and 1 <= earlier.position < end.position {
              lookup(:in_ribbon(earlier)) returns :dark
            }
          }
      }
    }

    // What it said of each fiber of the other ribbons.
    invariant every end: RibbonFiber {
      if job.has(:in_ribbon(end)) and end.ribbon <= at {
        match ribbons[end.ribbon - 1] {
          :dark => lookup(:in_ribbon(end)) returns :dark
          :live(_) => true
          :loose(fibers) => match fibers[end.position - 1] {
            some(live) => lookup(live.fiber) returns :live(circuit) and circuit == live.circuit
            none => lookup(:in_ribbon(end)) returns :dark
          }
        }
      }
    }

    size = ribbon.fibers.size
    ribbons.push(
      if broken_out.has(at + 1) {
        :loose(each_live(at + 1, size, lookup))
      } else if first_live(at + 1, size, lookup) is some(live) {
        :live(live)
      } else {
        :dark
      }
    )
  }

  ends = Set.of(job.routes.map(route => route.to))
  for end in ends {
    // What it said of each tube fiber that's live.
    invariant every asked, live in tube_ends {
      live.fiber == :in_tube(asked)
        and lookup(live.fiber) returns :live(circuit)
        and circuit == live.circuit
    }

    invariant every asked in ends {
      if not _rest.has(asked) and job.has(:in_tube(asked)) and not tube_ends.has(asked) {
        lookup(:in_tube(asked)) returns :dark
      }
    }

    fiber = Fiber.in_tube(end)
    if job.color_of(fiber) is none { continue }
    if if_live(fiber, lookup) is some(live) { tube_ends[end] = live }
  }

  Survey { ribbons, tube_ends }
}

pub fn Survey.find_at_risk(self, end: RibbonFiber) -> LiveFiber? {
  proved require 1 <= end.ribbon <= @ribbons.size
  proved require if @ribbons[end.ribbon - 1] is :loose(fibers) { 1 <= end.position <= fibers.size }
  claim result == @at_risk(end)

  match @ribbons[end.ribbon - 1] {
    :dark => none
    :live(live) => live
    :loose(fibers) => fibers[end.position - 1]
  }
}

fn each_live<E>(
  ribbon: Int,
  size: Size,
  lookup: readonly fn(Fiber) -> Status fails E,
) -> List<LiveFiber?> fails E {
  claim if succeeds { result.size == size and names_its_own(result, ribbon) }
  claim if succeeds {
    every end: RibbonFiber {
      if end.ribbon == ribbon and 1 <= end.position <= size {
        match result[end.position - 1] {
          some(live) => lookup(live.fiber) returns :live(circuit) and circuit == live.circuit
          none => lookup(:in_ribbon(end)) returns :dark
        }
      }
    }
  }

  var fibers = List<LiveFiber?>()
  for position in 1..size + 1 {
    fibers.push(if_live(:in_ribbon(RibbonFiber { ribbon, position }), lookup))
  }

  fibers
}

fn first_live<E>(
  ribbon: Int,
  size: Size,
  lookup: readonly fn(Fiber) -> Status fails E,
) -> LiveFiber? fails E {
  claim if succeeds and result is none {
    every end: RibbonFiber {
      if end.ribbon == ribbon and 1 <= end.position <= size {
        lookup(:in_ribbon(end)) returns :dark
      }
    }
  }

  claim if succeeds and result is some(live) {
    live.fiber is :in_ribbon(end)
      and end.ribbon == ribbon
      and 1 <= end.position <= size
      and lookup(live.fiber) returns :live(circuit)
      and circuit == live.circuit
      and every earlier: RibbonFiber {
        if earlier.ribbon == ribbon and 1 <= earlier.position < end.position {
          lookup(:in_ribbon(earlier)) returns :dark
        }
      }
  }

  for position in 1..size + 1 {
    if if_live(:in_ribbon(RibbonFiber { ribbon, position }), lookup) is some(live) { return live }
  }

  none
}

fn if_live<E>(fiber: Fiber, lookup: readonly fn(Fiber) -> Status fails E) -> LiveFiber? fails E {
  match lookup(fiber) {
    :dark => none
    :live(circuit) => LiveFiber { fiber, circuit }
  }
}

// Returns the live fiber that would be cut to splice a ribbon fiber. Any splice cuts the whole of a
// ribbon, unless it's already broken out.
pub spec fn Survey.at_risk(self, end: RibbonFiber) -> LiveFiber? {
  match try @ribbons.get(end.ribbon - 1) {
    :dark => none
    :live(live) => live
    :loose(fibers) => if 1 <= end.position <= fibers.size { fibers[end.position - 1] } else { none }
  }
}

// Whether there's an entry of the right kind for each ribbon, and every entry names its own fibers.
pub spec fn Survey.covers(self, job: Job, broken_out: Set<Int>) -> Bool {
  @ribbons.size == job.ribbons.size
    and (every at, found in @ribbons { found.suits(job, broken_out, at + 1) })
    and every end, live in @tube_ends { live.fiber == :in_tube(end) }
}

spec fn Finding.suits(self, job: Job, broken_out: Set<Int>, ribbon: Int) -> Bool {
  (self is :loose(_)) == broken_out.has(ribbon) and match self {
    :dark => true
    :live(live) => job.has(live.fiber) and live.fiber is :in_ribbon(end) and end.ribbon == ribbon
    :loose(fibers) => fibers.size == job.ribbon_size(ribbon) and names_its_own(fibers, ribbon)
  }
}

pub spec fn names_its_own(fibers: [LiveFiber?], ribbon: Int) -> Bool {
  every at, found in fibers {
    if found is some(live) {
      live.fiber is :in_ribbon(end) and end.ribbon == ribbon and end.position == at + 1
    }
  }
}

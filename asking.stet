// Puts the questions to the planner's lookup. It never asks about a fiber that doesn't exist.

import ./finding { Finding, names_its_own }
import ./job { Fiber, Job, RibbonFiber, TubeFiber }
import ./liveness { LiveFiber, Status, gives_circuit }

// Returns a finding for every ribbon, whether or not it has a route.
pub fn about_ribbons<E>(
  job: Job,
  broken_out: Set<Int>,
  lookup: readonly fn(Fiber) -> Status fails E,
) -> List<Finding> fails E {
  claim if succeeds {
    result.size == job.ribbons.size
      and every at, finding in result { finding.suits(job, broken_out, at + 1) }
  } else {
    lacks_an_answer(job, lookup)
  }

  claim if succeeds {
    every end: RibbonFiber {
      if job.has(:in_ribbon(end)) { is_as_answered(result[end.ribbon - 1], lookup, end) }
    }
  }

  var findings = List<Finding>()
  for at, ribbon in job.ribbons {
    // The prover can guess these invariants, but slowly, and each user's `stet add` would wait.
    invariant findings.size == at
      and every done, finding in findings { finding.suits(job, broken_out, done + 1) }

    invariant every end: RibbonFiber {
      if job.has(:in_ribbon(end)) and end.ribbon <= at {
        is_as_answered(findings[end.ribbon - 1], lookup, end)
      }
    }

    size = ribbon.fibers.size
    findings.push(
      if broken_out.has(at + 1) {
        :loose(each_live(at + 1, size, lookup))
      } else if first_live(at + 1, size, lookup) is some(live) {
        :live(live)
      } else {
        :dark
      }
    )
  }

  findings
}

// Returns the circuit of each of these tube fibers that's live.
pub fn about_tube_fibers<E>(
  job: Job,
  ends: Set<TubeFiber>,
  lookup: readonly fn(Fiber) -> Status fails E,
) -> Map<TubeFiber, Text> fails E {
  claim if succeeds {
    every end, circuit in result { gives_circuit(lookup, :in_tube(end), circuit) }
  } else {
    lacks_an_answer(job, lookup)
  }

  claim if succeeds {
    every end in ends {
      if job.has(:in_tube(end)) and not result.has(end) { lookup(:in_tube(end)) returns :dark }
    }
  }

  var circuits = Map<TubeFiber, Text>()
  for end in ends {
    // What the lookup said of each fiber so far, live or dark.
    invariant every asked, circuit in circuits { gives_circuit(lookup, :in_tube(asked), circuit) }
    invariant every asked in ends {
      if not _rest.has(asked) and job.has(:in_tube(asked)) and not circuits.has(asked) {
        lookup(:in_tube(asked)) returns :dark
      }
    }

    if job.has_tube_fiber(end) and lookup(:in_tube(end)) is :live(circuit) {
      circuits[end] = circuit
    }
  }

  circuits
}

fn each_live<E>(
  ribbon: Int,
  size: Size,
  lookup: readonly fn(Fiber) -> Status fails E,
) -> List<LiveFiber?> fails E {
  claim if succeeds { result.size == size and names_its_own(result, ribbon) }
  claim if succeeds {
    every end: RibbonFiber {
      if end.ribbon == ribbon and 1 <= end.position <= size {
        match result[end.position - 1] {
          some(live) => gives_circuit(lookup, live.fiber, live.circuit)
          none => lookup(:in_ribbon(end)) returns :dark
        }
      }
    }
  }

  var fibers = List<LiveFiber?>()
  for position in 1..size + 1 {
    fibers.push(if_live(:in_ribbon(RibbonFiber { ribbon, position }), lookup))
  }

  fibers
}

fn first_live<E>(
  ribbon: Int,
  size: Size,
  lookup: readonly fn(Fiber) -> Status fails E,
) -> LiveFiber? fails E {
  claim if succeeds and result is none {
    every end: RibbonFiber {
      if end.ribbon == ribbon and 1 <= end.position <= size {
        lookup(:in_ribbon(end)) returns :dark
      }
    }
  }

  claim if succeeds and result is some(live) {
    live.fiber is :in_ribbon(end)
      and end.ribbon == ribbon
      and 1 <= end.position <= size
      and gives_circuit(lookup, live.fiber, live.circuit)
      and every earlier: RibbonFiber {
        if earlier.ribbon == ribbon and 1 <= earlier.position < end.position {
          lookup(:in_ribbon(earlier)) returns :dark
        }
      }
  }

  for position in 1..size + 1 {
    if if_live(:in_ribbon(RibbonFiber { ribbon, position }), lookup) is some(live) { return live }
  }

  none
}

fn if_live<E>(fiber: Fiber, lookup: readonly fn(Fiber) -> Status fails E) -> LiveFiber? fails E {
  match lookup(fiber) {
    :dark => none
    :live(circuit) => LiveFiber { fiber, circuit }
  }
}

// Whether what a finding says of one fiber, live or dark, is what the lookup said.
pub spec fn is_as_answered<E>(
  finding: Finding,
  lookup: readonly fn(Fiber) -> Status fails E,
  end: RibbonFiber,
) -> Bool {
  (if finding.calls_dark(end.position) { lookup(:in_ribbon(end)) returns :dark })
    and if finding.at_risk(end.position) is some(live) {
      gives_circuit(lookup, live.fiber, live.circuit)
    }
}

// Whether the lookup fails for some fiber that the job has.
pub spec fn lacks_an_answer<E>(job: Job, lookup: readonly fn(Fiber) -> Status fails E) -> Bool {
  any fiber: Fiber { job.has(fiber) and not (lookup(fiber) returns _) }
}

part of survey

// Whether this is an earlier survey, with its tube fibers' circuits passed on along these routes.
spec fn Survey.has_passed_on(self, asked: Survey, made: [Route]) -> Bool {
  identical(@tube_circuits, asked.tube_circuits)
    and @ribbons.size == asked.ribbons.size
    and (every at, found in @ribbons { has_shape_of(found, asked.ribbons[at]) })
    and (every end: RibbonFiber {
      if @calls_dark(end) {
        asked.calls_dark(end)
          and every route in made { route.from != end or not @tube_circuits.has(route.to) }
      }
    })
    and every end: RibbonFiber {
      if @at_risk(end) is some(live) {
        asked.at_risk(end) == live or any route in made {
          route.from.ribbon == end.ribbon
            and (route.from == end or @ribbons[end.ribbon - 1] is :live(_))
            and live.fiber == :in_ribbon(route.from)
            and asked.calls_dark(route.from)
            and @tube_circuits.get(route.to) is some(circuit)
            and circuit == live.circuit
        }
      }
    }
}

// Passing circuits on leaves each ribbon with a finding that suits it.
proof fn still_covers(found: Survey, asked: Survey, made: [Route], job: Job, broken_out: Set<Int>) {
  require asked.covers(job, broken_out), found.has_passed_on(asked, made)
  require every route in made { job.has(:in_ribbon(route.from)) }
  claim found.covers(job, broken_out)

  prove every at, finding in found.ribbons { finding.suits(job, broken_out, at + 1) } by {
    match finding {
      :dark => {}
      :live(live) => prove found.at_risk(RibbonFiber { ribbon: at + 1, position: 1 }) == live
      :loose(fibers) => prove every index, fiber in fibers {
        if fiber is some(live) {
          found.at_risk(RibbonFiber { ribbon: at + 1, position: index + 1 }) == live
            and live.fiber == :in_ribbon(RibbonFiber { ribbon: at + 1, position: index + 1 })
        }
      }
    }
  }
}

spec fn has_shape_of(finding: Finding, other: Finding) -> Bool {
  match other {
    :loose(before) => finding is :loose(fibers) and fibers.size == before.size
    :dark | :live(_) => finding is not :loose(_)
  }
}

// Decides which ribbons are mass-fused whole.

import ./job { Job, RibbonFiber, Route, TubeFiber }

// Returns the numbers of the ribbons whose cleared routes can all be made by one mass fusion.
pub fn whole_ribbons(job: Job, cleared: Set<Route>) -> Set<Int> {
  proved require every route in cleared { job.has(:in_ribbon(route.from)) }
  proved require every one in cleared {
    every other in cleared { one == other or one.from != other.from }
  }

  claim every route in cleared {
    result.has(route.from.ribbon) == lands_whole(job, cleared, route)
  }

  var whole = Set<Int>()
  for route in cleared {
    invariant every other in cleared {
      if whole.has(other.from.ribbon) { lands_whole(job, cleared, other) }
    }

    invariant every other in cleared {
      if not _rest.has(other) and other.from.position == 1 and lands_whole(job, cleared, other) {
        whole.has(other.from.ribbon)
      }
    }

    if route.from.position == 1 and can_fuse_whole(job, cleared, route) {
      // A fiber has only one route, so the ribbon's other routes are the straight ones.
      prove every other in cleared {
        if other.from.ribbon == route.from.ribbon { lands_whole(job, cleared, other) }
      } by {
        prove cleared.has(at_position(route, other.from.position))
      }

      whole.add(route.from.ribbon)
    }
  }

  // A ribbon that lands whole has a route at position 1, which the loop tried.
  prove every route in cleared {
    if lands_whole(job, cleared, route) { whole.has(route.from.ribbon) }
  }

  whole
}

// Whether a route's ribbon can be mass-fused to the route's tube.
fn can_fuse_whole(job: Job, cleared: Set<Route>, route: Route) -> Bool {
  require 1 <= route.from.ribbon <= job.ribbons.size
  claim result == lands_whole(job, cleared, route)

  size = job.ribbons[route.from.ribbon - 1].fibers.size
  tube = job.tube_of(route.to) else return false

  // One fiber by itself is a single fusion.
  if size < 2 or tube.fiber_count != size or not tube.can_be_ribbonized { return false }
  for position in 1..size + 1 {
    straight = Route {
      from: RibbonFiber { ..route.from, position },
      to: TubeFiber { ..route.to, position },
    }

    if not cleared.has(straight) { return false }
  }

  route.to.position == route.from.position
}

// Whether every position of a route's ribbon goes to the same position of the route's tube.
pub spec fn lands_whole(job: Job, routes: Set<Route>, route: Route) -> Bool {
  has_matching_tube(job, route)
    and route.to.position == route.from.position
    and every position in 1..=job.ribbon_size(route.from.ribbon) {
      routes.has(at_position(route, position))
    }
}

pub spec fn has_matching_tube(job: Job, route: Route) -> Bool {
  job.cables.get(route.to.cable) is some(tubes)
    and 1 <= route.to.tube <= tubes.size
    and tubes[route.to.tube - 1].can_be_ribbonized
    and tubes[route.to.tube - 1].fiber_count == job.ribbon_size(route.from.ribbon)
    and job.ribbon_size(route.from.ribbon) >= 2
}

// Returns the route between the same ribbon and tube that joins this position of each.
pub spec fn at_position(route: Route, position: Size) -> Route {
  Route {
    from: RibbonFiber { ribbon: route.from.ribbon, position },
    to: TubeFiber { cable: route.to.cable, tube: route.to.tube, position },
  }
}

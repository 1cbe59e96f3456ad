// A slow and plain reading of a job's list of existing splices, for the model.

import breakout { ExistingSplice, Job, RibbonFiber, Route, Tube, TubeFiber }

pub fn tube_at(job: Job, end: TubeFiber) -> Tube? { job.cables[end.cable].get(end.tube - 1) }

pub fn has_both_fibers(job: Job, route: Route) -> Bool {
  ribbon = job.ribbons.get(route.from.ribbon - 1) else return false
  tube = tube_at(job, route.to) else return false
  route.from.position <= ribbon.fibers.size and route.to.position <= tube.fiber_count
}

pub fn share_a_fiber(one: Route, other: Route) -> Bool {
  one.from == other.from or one.to == other.to
}

// Returns the routes that an entry makes.
pub fn routes_of(job: Job, entry: ExistingSplice) -> List<Route> {
  match entry.kind {
    :single(route) => [route]
    :mass(fusion) => {
      ribbon = job.ribbons.get(fusion.ribbon - 1) else return []
      List.filled_by(ribbon.fibers.size, at => Route {
        from: RibbonFiber { ribbon: fusion.ribbon, position: at + 1 },
        to: TubeFiber { cable: fusion.cable, tube: fusion.tube, position: at + 1 },
      })
    }
    :other => []
  }
}

pub fn is_wrong(job: Job, entry: ExistingSplice, earlier: [ExistingSplice]) -> Bool {
  tray = job.trays.get(entry.place.tray - 1) else return true
  routes = routes_of(job, entry)
  if entry.kind is :mass(_)
      and (routes.size < 2 or tube_at(job, routes[0].to) != Tube { fiber_count: routes.size }) {
    return true
  }

  entry.place.position > tray.capacity
    or routes.any(route => not has_both_fibers(job, route))
    or earlier.any(other => {
      other.place == entry.place
        or routes_of(job, other).any(made => routes.any(route => share_a_fiber(made, route)))
    })
}

// Returns the number of the tray that holds each of a ribbon's existing single fusions.
pub fn homes_of(job: Job, ribbon: Int) -> List<Int> {
  job.existing
    .filter(entry => entry.kind is :single(route) and route.from.ribbon == ribbon)
    .map(entry => entry.place.tray)
}

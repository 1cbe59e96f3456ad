// Short ways for the tests to write jobs.

import ./job {
  ExistingSplice, Job, MassFusion, Place, Ribbon, RibbonFiber, Route, Tray, Tube, TubeFiber,
}

// Returns a job with standard ribbons, and one loose-tube cable that's called East.
pub fn job_of(
  ribbons: [Size],
  tubes: [Size],
  trays: [Size],
  routes: [Route],
  existing: [ExistingSplice] = [],
) -> Job {
  Job {
    ribbons: ribbons.map(size => Ribbon.standard(size)),
    cables: Map.of_pairs([("East", tubes.map(fiber_count => Tube { fiber_count }))]),
    trays: trays.map(capacity => Tray { capacity }),
    routes,
    existing,
  }
}

// Each end is a ribbon's or a tube's number, and a position in it.
pub fn route(from: (Int, Int), to: (Int, Int)) -> Route {
  Route {
    from: RibbonFiber { ribbon: from.0, position: from.1 },
    to: TubeFiber { cable: "East", tube: to.0, position: to.1 },
  }
}

// Returns the routes that take a ribbon's first positions to the same positions of a tube.
pub fn straight(ribbon: Int, tube: Int, count: Size) -> List<Route> {
  List.filled_by(count, at => route((ribbon, at + 1), (tube, at + 1)))
}

// Each of these returns an existing splice. Its place is a tray's number, and a position in it.
pub fn fused(from: (Int, Int), to: (Int, Int), at: (Int, Int)) -> ExistingSplice {
  ExistingSplice { ..something_else(at), kind: :single(route(from, to)) }
}

pub fn mass_fused(ribbon: Int, tube: Int, at: (Int, Int)) -> ExistingSplice {
  ExistingSplice { ..something_else(at), kind: :mass(MassFusion { ribbon, cable: "East", tube }) }
}

pub fn something_else(at: (Int, Int)) -> ExistingSplice {
  ExistingSplice { place: Place { tray: at.0, position: at.1 }, kind: :other }
}

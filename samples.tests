// Short ways for the tests to write jobs.

import ./job { Job, Ribbon, RibbonFiber, Route, Tray, Tube, TubeFiber }
import ./sheet { Sheet }

// Returns a job with standard ribbons, and one loose-tube cable that's called East.
pub fn job_of(ribbons: [Size], tubes: [Size], trays: [Size], routes: [Route]) -> Job {
  Job {
    ribbons: ribbons.map(size => Ribbon.standard(size)),
    cables: Map.of_pairs([("East", tubes.map(fiber_count => Tube { fiber_count }))]),
    trays: trays.map(capacity => Tray { capacity }),
    routes,
  }
}

// Each end is a ribbon's or a tube's number, and a position in it.
pub fn route(from: (Int, Int), to: (Int, Int)) -> Route {
  Route {
    from: RibbonFiber { ribbon: from.0, position: from.1 },
    to: TubeFiber { cable: "East", tube: to.0, position: to.1 },
  }
}

// Returns the routes that take a ribbon's first positions to the same positions of a tube.
pub fn straight(ribbon: Int, tube: Int, count: Size) -> List<Route> {
  List.filled_by(count, at => route((ribbon, at + 1), (tube, at + 1)))
}

// Returns what a sheet says about each route, by number: a splice as in "mass 2.1", for the first
// position of tray 2, or else the reason as it's printed.
pub fn verdicts(sheet: Sheet) -> List<Text> {
  sheet.rows.sorted_by(row => row.number).map(row => match row.outcome {
    :spliced(joint) => "{joint.fusion} {joint.place.tray}.{joint.place.position}"
    :unplannable(reason) => "{reason}"
  })
}

// The splice sheet that a plan returns.

import ./color { Color }
import ./job { Route }
import ./rack { Place }
import ./screening { Reason }

pub data Sheet {
  rows: List<Row>,  // One for each route, by tray and position, with the unplannable ones last.
}

// The number is the route's place in the job's list.
pub data Row { number: Int, route: Route, outcome: Outcome }

pub type Outcome = spliced(Joint) | unplannable(Reason)

// How one route's two fibers are joined. The rows of a mass fusion all have the same place.
pub data Joint { place: Place, fusion: Fusion, ribbon_color: Color, tube_color: Color }

pub type Fusion = mass | single

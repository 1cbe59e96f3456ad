// What a planner describes: the cables, the trays, the wanted routes and the existing splices.
//
// Ribbons, tubes, trays, routes, existing splices and positions are all numbered from 1, as
// splicers count them.

import json { Json }

import ./color { Color }

pub data Job {
  ribbons: List<Ribbon>,
  cables: Map<Text, List<Tube>>,  // Each loose-tube cable's buffer tubes, by the cable's name.
  trays: List<Tray>,
  routes: List<Route>,
  existing: List<ExistingSplice> = [],  // What earlier visits left in the trays.
}

// The color of the fiber at each position.
pub data Ribbon { fibers: List<Color> }

// A tube's fibers have the standard colors.
pub data Tube { fiber_count: Size, can_be_ribbonized: Bool = true }

// The capacity counts splices. A mass fusion is one splice, however many fibers it joins.
pub data Tray { capacity: Size }

// These may name a fiber that doesn't exist, which makes the route unplannable.
pub data RibbonFiber { ribbon: Int, position: Int }
pub data TubeFiber { cable: Text, tube: Int, position: Int }

pub type Fiber = in_ribbon(RibbonFiber) | in_tube(TubeFiber)

pub data Route { from: RibbonFiber, to: TubeFiber }

pub data Place { tray: Int, position: Int }

pub data ExistingSplice { place: Place, kind: SpliceKind }

pub type SpliceKind =
  | single(Route)
  | mass(MassFusion)
  | other  // Something else, such as another cable's splice, which only takes its position.

// A whole ribbon, fused in order to a tube.
pub data MassFusion { ribbon: Int, cable: Text, tube: Int }

// Users save their lists for months, so a change to these types has to keep the old ones readable.
ExistingSplice is Json { is_saved = true }
RibbonFiber is Json
TubeFiber is Json

RibbonFiber is Shown {
  fn text(self) -> Text { "ribbon {@ribbon} fiber {@position}" }
}

TubeFiber is Shown {
  fn text(self) -> Text { "{@cable} tube {@tube} fiber {@position}" }
}

Fiber is Shown {
  fn text(self) -> Text {
    match self {
      :in_ribbon(end) => "{end}"
      :in_tube(end) => "{end}"
    }
  }
}

// Returns a ribbon whose fibers have the standard colors.
pub fn Ribbon.standard(fiber_count: Size) -> Ribbon {
  claim result.fibers.size == fiber_count
  claim every at, color in result.fibers { color.standard_position() == at + 1 }

  Ribbon { fibers: List.filled_by(fiber_count, at => Color.standard(at + 1)) }
}

// Returns the route that a mass fusion makes at one position.
internal fn MassFusion.route_at(self, position: Int) -> Route {
  Route {
    from: RibbonFiber { ribbon: @ribbon, position },
    to: TubeFiber { cable: @cable, tube: @tube, position },
  }
}

internal fn Job.tube_of(self, fiber: TubeFiber) -> Tube? {
  tubes = try @cables.get(fiber.cable)
  if 1 <= fiber.tube <= tubes.size { tubes[fiber.tube - 1] } else { none }
}

internal fn Job.has_ribbon_fiber(self, end: RibbonFiber) -> Bool {
  claim result == @has(:in_ribbon(end))

  1 <= end.ribbon <= @ribbons.size and 1 <= end.position <= @ribbons[end.ribbon - 1].fibers.size
}

internal fn Job.has_tube_fiber(self, end: TubeFiber) -> Bool {
  claim result == @has(:in_tube(end))

  @tube_of(end) is some(tube) and 1 <= end.position <= tube.fiber_count
}

// Returns none if the job has no such fiber.
pub fn Job.color_of(self, fiber: Fiber) -> Color? {
  claim (result is not none) == @has(fiber)

  match fiber {
    :in_ribbon(end) if @has_ribbon_fiber(end) => @ribbons[end.ribbon - 1].fibers[end.position - 1]
    :in_tube(end) if @has_tube_fiber(end) => Color.standard(end.position)
    else => none
  }
}

pub spec fn Job.has(self, fiber: Fiber) -> Bool {
  match fiber {
    :in_ribbon(end) => 1 <= end.position <= @ribbon_size(end.ribbon)
    :in_tube(end) => @cables.get(end.cable) is some(tubes)
      and 1 <= end.tube <= tubes.size
      and 1 <= end.position <= tubes[end.tube - 1].fiber_count
  }
}

// There's only one ribbon cable, which every job has.
pub spec fn Job.has_cable_of(self, fiber: Fiber) -> Bool {
  if fiber is :in_tube(end) { @cables.has(end.cable) } else { true }
}

// A ribbon that doesn't exist has no fibers.
pub spec fn Job.ribbon_size(self, ribbon: Int) -> Int {
  if 1 <= ribbon <= @ribbons.size { @ribbons[ribbon - 1].fibers.size } else { 0 }
}

// Whether the trays have such a position.
pub spec fn Place.is_in(self, trays: [Tray]) -> Bool {
  1 <= @tray <= trays.size and 1 <= @position <= trays[@tray - 1].capacity
}

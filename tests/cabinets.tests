// Small cabinets, for tests to generate.

import breakout {
  ExistingSplice, Fiber, Job, MassFusion, Place, Ribbon, RibbonFiber, Route, Sheet, Status, Tray,
  Tube, TubeFiber,
}

import ./entries { is_wrong }

// The numbers are small, so that routes often meet, and 4 is sometimes out of range.
pub type Small = Int where 1 <= it <= 4
pub type Capacity = Int where 0 <= it <= 5

// A ribbon's or a tube's number, and a position in it.
pub type End = (Small, Small)

// Routes at random would seldom line up, so one wish is for a whole ribbon, in order.
pub type Wish = straight(Small, Small) | one(Small, Small, Small, Small)

// What an earlier visit left at a tray and position. With no wish, it's another cable's splice.
pub data Leftover { tray: Small, position: Small, wish: Wish? }

pub data Cabinet {
  ribbon_sizes: [Small; 3],
  tubes: [(Small, Bool); 3],
  capacities: List<Capacity>,
  wishes: List<Wish>,
  leftovers: List<Leftover> = [],
  live_in_ribbons: List<End> = [],
  live_in_tubes: List<End> = [],
}

// Tubes 1 and 2 are in one cable, and the others are tubes 1 and 2 of another.
fn tube_fiber(tube: Int, position: Int) -> TubeFiber {
  TubeFiber { cable: if tube <= 2 { "East" } else { "West" }, tube: (tube - 1) % 2 + 1, position }
}

pub fn Leftover.entry(self) -> ExistingSplice {
  ExistingSplice {
    place: Place { tray: @tray, position: @position },
    kind: match @wish {
      some(:straight(ribbon, tube)) => {
        end = tube_fiber(tube, 1)
        :mass(MassFusion { ribbon, cable: end.cable, tube: end.tube })
      }
      some(:one(ribbon, position, tube, landing)) =>
        :single(Route { from: RibbonFiber { ribbon, position }, to: tube_fiber(tube, landing) })
      none => :other
    },
  }
}

// Nearly every generated list would have a wrong entry and stop all work, so those are left out.
pub fn Cabinet.job(self) -> Job {
  var routes = List<Route>()
  for wish in @wishes {
    match wish {
      :straight(ribbon, tube) => for position in 1..=(@ribbon_sizes.get(ribbon - 1) else 1) {
        routes.push(Route {
          from: RibbonFiber { ribbon, position },
          to: tube_fiber(tube, position),
        })
      }
      :one(ribbon, position, tube, landing) => {
        routes.push(Route { from: RibbonFiber { ribbon, position }, to: tube_fiber(tube, landing) })
      }
    }
  }

  tubes = @tubes.map(((fiber_count, can_be_ribbonized)) => Tube { fiber_count, can_be_ribbonized })
  var job = Job {
    ribbons: @ribbon_sizes.map(size => Ribbon.standard(size)),
    cables: Map.of_pairs([("East", copy tubes[..2]), ("West", copy tubes[2..])]),
    trays: @capacities.map(capacity => Tray { capacity }),
    routes,
  }

  for leftover in @leftovers {
    if not is_wrong(job, leftover.entry(), job.existing) { job.existing.push(leftover.entry()) }
  }

  job
}

pub fn Cabinet.is_live(self, fiber: Fiber) -> Bool {
  match fiber {
    :in_ribbon(end) =>
      @live_in_ribbons.any(((ribbon, position)) => end == RibbonFiber { ribbon, position })
    :in_tube(end) => @live_in_tubes.any(((tube, position)) => end == tube_fiber(tube, position))
  }
}

// Each live fiber has a circuit of its own, so that a mark can't pass with another's.
pub fn Cabinet.status(self, fiber: Fiber) -> Status {
  if @is_live(fiber) { :live("of {fiber}") } else { :dark }
}

pub fn Cabinet.plan(self) -> Sheet { breakout.plan(@job(), fiber => @status(fiber)) }

// Most of a generated cabinet's leftovers miss its trays or its fibers. Here most of them hit.
pub data Revisit {
  size: Small,
  capacities: [Capacity; 3],
  leftovers: [Leftover; 6],
  wishes: List<Wish>,
  live_in_ribbons: [End; 3],
  live_in_tube: End?,
}

pub fn Revisit.cabinet(self) -> Cabinet {
  // Half of the leftovers' wishes are asked for again, and the ribbons go straight if no others
  // are.
  again = @leftovers[..3].filter_map(leftover => leftover.wish)
  straight: List<Wish> = [:straight(1, 1), :straight(2, 2), :straight(3, 3)]
  Cabinet {
    ribbon_sizes: [4, 4, @size],
    tubes: [(4, true), (4, true), (@size, true)],
    capacities: copy @capacities[..],
    wishes: again + if @wishes.is_empty() { straight } else { @wishes },
    leftovers: copy @leftovers[..],
    live_in_ribbons: copy @live_in_ribbons[..],
    live_in_tubes: if @live_in_tube is some(end) { [end] } else { [] },
  }
}

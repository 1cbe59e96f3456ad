// Small cabinets, for tests to generate.

import breakout { Fiber, Job, Ribbon, RibbonFiber, Route, Sheet, Tray, Tube, TubeFiber }

// The numbers are small, so that routes often meet, and 4 is sometimes out of range.
pub type Small = Int where 1 <= it <= 4
pub type Capacity = Int where 0 <= it <= 5

// Routes at random would seldom line up, so one wish is for a whole ribbon, in order.
pub type Wish = straight(Small, Small) | one(Small, Small, Small, Small)

pub data Cabinet {
  ribbon_sizes: [Small; 3],
  tubes: [(Small, Bool); 3],
  capacities: List<Capacity>,
  wishes: List<Wish>,
  live_in_ribbon: (Small, Small)?,
  live_in_tube: (Small, Small)?,
}

// Tubes 1 and 2 are in one cable, and the others are tubes 1 and 2 of another.
fn tube_fiber(tube: Int, position: Int) -> TubeFiber {
  TubeFiber { cable: if tube <= 2 { "East" } else { "West" }, tube: (tube - 1) % 2 + 1, position }
}

pub fn Cabinet.job(self) -> Job {
  var routes = List<Route>()
  for wish in @wishes {
    match wish {
      :straight(ribbon, tube) => for position in 1..=(@ribbon_sizes.get(ribbon - 1) else 1) {
        routes.push(Route {
          from: RibbonFiber { ribbon, position },
          to: tube_fiber(tube, position),
        })
      }
      :one(ribbon, position, tube, landing) => {
        routes.push(Route { from: RibbonFiber { ribbon, position }, to: tube_fiber(tube, landing) })
      }
    }
  }

  tubes = @tubes.map(((fiber_count, can_be_ribbonized)) => Tube { fiber_count, can_be_ribbonized })
  Job {
    ribbons: @ribbon_sizes.map(size => Ribbon.standard(size)),
    cables: Map.of_pairs([("East", copy tubes[..2]), ("West", copy tubes[2..])]),
    trays: @capacities.map(capacity => Tray { capacity }),
    routes,
  }
}

pub fn Cabinet.is_live(self, fiber: Fiber) -> Bool {
  match fiber {
    :in_ribbon(end) => @live_in_ribbon is some((ribbon, position))
      and end == RibbonFiber { ribbon, position }
    :in_tube(end) => @live_in_tube is some((tube, position)) and end == tube_fiber(tube, position)
  }
}

pub fn Cabinet.plan(self) -> Sheet {
  breakout.plan(@job(), fiber => if @is_live(fiber) { :live("C-1") } else { :dark })
}

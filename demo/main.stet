// Plans a small cabinet, and prints its splice sheet.

import breakout { Fiber, Job, Ribbon, RibbonFiber, Route, Tray, Tube, TubeFiber }

fn route(ribbon: Int, position: Int, cable: Str, tube: Int, tube_position: Int) -> Route {
  Route {
    from: RibbonFiber { ribbon, position },
    to: TubeFiber { cable, tube, position: tube_position },
  }
}

fn main() {
  // Ribbon 1 goes straight through, ribbon 2 feeds two cables, and ribbon 3 is in service.
  var routes = List.filled_by(4, at => route(1, at + 1, "East", 1, at + 1))
  routes.extend([route(2, 1, "East", 2, 3), route(2, 2, "West", 1, 1), route(3, 1, "West", 1, 2)])

  job = Job {
    ribbons: List.filled(3, Ribbon.standard(4)),
    cables: Map.of_pairs([
      ("East", List.filled(2, Tube { fiber_count: 4 })),
      ("West", List.filled(1, Tube { fiber_count: 12 })),
    ]),
    trays: List.filled(2, Tray { capacity: 2 }),
    routes,
  }

  // These records list every circuit. If yours may be incomplete, have the lookup fail for a fiber
  // that they don't know, since a wrong :dark can get a live ribbon cut.
  var circuits = Map<Fiber, Text>()
  circuits[:in_ribbon(RibbonFiber { ribbon: 3, position: 4 })] = "HOSP-114"

  sheet =
    breakout.plan(job, fiber => if circuits.get(fiber) is some(name) { :live(name) } else { :dark })
  Console.print("{sheet}")
}

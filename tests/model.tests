// Compares the package, as its users see it, with a slow and plain reading of the spec.

import breakout { Fiber, Job, Place, RibbonFiber, Route, Tray, Tube, TubeFiber }

import ./cabinets { Cabinet, Capacity, Small, Wish }

fn tube_at(job: Job, end: TubeFiber) -> Tube? { job.cables[end.cable].get(end.tube - 1) }

fn has_both_fibers(job: Job, route: Route) -> Bool {
  ribbon = job.ribbons.get(route.from.ribbon - 1) else return false
  tube = tube_at(job, route.to) else return false
  route.from.position <= ribbon.fibers.size and route.to.position <= tube.fiber_count
}

// Whether a route could be made if the trays were large enough.
fn is_possible(cabinet: Cabinet, job: Job, at: Size) -> Bool {
  route = job.routes[at]
  if not has_both_fibers(job, route) { return false }
  for position in 1..=job.ribbons[route.from.ribbon - 1].fibers.size {
    if cabinet.is_live(:in_ribbon(RibbonFiber { ..route.from, position })) { return false }
  }

  not cabinet.is_live(:in_tube(route.to))
    and not job.routes[..at].has(route)
    and job.routes.all(other => {
      not has_both_fibers(job, other) or (other.from == route.from) == (other.to == route.to)
    })
}

fn is_mass(job: Job, possible: [Route], route: Route) -> Bool {
  size = job.ribbons[route.from.ribbon - 1].fibers.size
  in_order = possible.count(other => {
    other.from.ribbon == route.from.ribbon
      and other.to == TubeFiber { ..route.to, position: other.from.position }
  })

  size > 1 and in_order == size and tube_at(job, route.to) == Tube { fiber_count: size }
}

// Returns the places of some groups of splices that all fit, in order. Each group is a count of
// splices that are best kept in one tray.
fn places_for(groups: [Int], trays: [Tray]) -> List<Place> {
  var places = List<Place>(), room = trays.map(tray => Int(tray.capacity))
  for group in groups {
    var left = group
    while left > 0 {
      enough = min(left, room.max() else 0)
      at = room.find_where(free => free >= enough) else panic("some tray has most room")
      for _ in 0..enough {
        room[at] -= 1
        places.push(Place { tray: at + 1, position: trays[at].capacity - room[at] })
      }

      left -= enough
    }
  }

  places
}

fn agrees_with_the_model(cabinet: Cabinet) {
  job = cabinet.job()
  sheet = cabinet.plan()
  numbers = List.filled_by(job.routes.size, at => at + 1)
  possible = numbers.filter(n => is_possible(cabinet, job, n - 1)).map(n => job.routes[n - 1])

  // Each ribbon's splices, each as its routes.
  var mass = List<List<List<Route>>>(), loose = List<List<List<Route>>>()
  in_order = possible.sorted_by(route => (route.from.ribbon, route.from.position))
  for routes in in_order.chunks_by(route => route.from.ribbon) {
    if is_mass(job, possible, routes[0]) {
      mass.push([routes])
    } else {
      loose.push(routes.map(route => List.filled(1, route)))
    }
  }

  // Each ribbon in turn gets all the positions that it needs, or none.
  var made = List<List<Route>>(), groups = List<Int>()
  for splices in mass + loose {
    if made.size + splices.size > cabinet.capacities.sum() { continue }
    made.extend(splices)
    groups.push(splices.size)
  }

  expect sheet.rows.map(row => row.number).sorted() == numbers
  for row in sheet.rows {
    expect row.route == job.routes[row.number - 1]
    is_wanted = is_possible(cabinet, job, row.number - 1)
    match row.outcome {
      :spliced(joint) => {
        expect is_wanted and made.any(routes => routes.has(row.route))
        expect (joint.fusion is :mass) == is_mass(job, possible, row.route)
      }
      :unplannable(:no_tray_room) =>
        expect is_wanted and not made.any(routes => routes.has(row.route))
      :already_spliced(_) => expect false
      :unplannable(_) => expect not is_wanted
    }
  }

  places = Set.of(sheet.rows.filter_map(row => if row.outcome is :spliced(joint) {
    joint.place
  } else {
    none
  }))

  expect places.size == made.size
  for at, tray in job.trays {
    expect places.count(place => place.tray == at + 1) <= tray.capacity
  }

  // The splices that are made are where the notes say, and the rows follow the order of the work.
  var work = List<(Place, Route)>()
  for at, place in places_for(groups, job.trays) {
    for route in made[at] { work.push((place, route)) }
  }

  for at, (place, route) in work.sorted_by(((place, _)) => (place.tray, place.position)) {
    expect sheet.rows[at].route == route
    expect sheet.rows[at].outcome is :spliced(joint) and joint.place == place
  }

  expect sheet.rows[work.size..].map(row => row.number).is_sorted()

  fused = made.filter(routes => is_mass(job, possible, routes[0]))
  expect sheet.single_fusions_saved() == fused.sum(routes => routes.size)
}

test "any cabinet is planned as the model says" (cabinet: Cabinet) {
  agrees_with_the_model(cabinet)
}

// Generated cabinets have few mass fusions, so this one starts with three, and disturbs them.
test "so is one whose ribbons nearly all line up" (
  size: Small,
  capacities: [Capacity; 2],
  extra: Wish?,
  live_in_ribbon: (Small, Small)?,
  live_in_tube: (Small, Small)?,
) {
  var wishes: List<Wish> = [:straight(1, 3), :straight(2, 1), :straight(3, 2)]
  if extra is some(wish) { wishes.push(wish) }

  agrees_with_the_model(Cabinet {
    ribbon_sizes: [size; 3],
    tubes: [(size, true); 3],
    capacities: copy capacities[..],
    wishes,
    live_in_ribbon,
    live_in_tube,
  })
}

// Generated routes often clash, which leaves the trays little to do. These never do.
test "so is every way to fit three ribbons in three small trays" {
  var wishes = List<Wish>()
  for ribbon in 1..=3 {
    // With all four of its routes, a ribbon is mass-fused.
    for position in 1..=each(1..=4) { wishes.push(:one(ribbon, position, ribbon, position)) }
  }

  agrees_with_the_model(Cabinet {
    ribbon_sizes: [4; 3],
    tubes: [(4, true); 3],
    capacities: [each(0..=3), each(0..=3), each(0..=3)],
    wishes: wishes.reversed(),
    live_in_ribbon: none,
    live_in_tube: none,
  })
}

test "any job at all gets a sheet that can be printed" (job: Job, live: List<Fiber>) {
  sheet = breakout.plan(job, fiber => if live.has(fiber) { :live("C-1") } else { :dark })
  expect sheet.rows.size == job.routes.size
  expect "{sheet}".ends_with("saved: {sheet.single_fusions_saved()}")
}

// Compares the package, as its users see it, with a slow and plain reading of the spec.

import breakout {
  Fiber, Handling, Job, LiveFiber, Place, RibbonFiber, Route, Sheet, Tube, TubeFiber,
}

import ../records { sheet_for }
import ./cabinets { Cabinet, Capacity, End, Leftover, Revisit, Small, Wish }
import ./entries { has_both_fibers, homes_of, is_wrong, routes_of, share_a_fiber, tube_at }

// A ribbon fiber has its own circuit, or else that of the tube fiber that it's spliced to.
fn circuit_on(cabinet: Cabinet, job: Job, end: RibbonFiber) -> Text? {
  if cabinet.status(:in_ribbon(end)) is :live(circuit) { return circuit }
  made = job.existing.flat_map(entry => routes_of(job, entry))
  route = try made.first_where(route => route.from == end)
  if cabinet.status(:in_tube(route.to)) is :live(circuit) { circuit } else { none }
}

// Whether a route could be made if the trays were large enough.
fn is_possible(cabinet: Cabinet, job: Job, at: Size) -> Bool {
  route = job.routes[at]
  if not has_both_fibers(job, route) { return false }
  for position in 1..=job.ribbons[route.from.ribbon - 1].fibers.size {
    is_cut = position == route.from.position or homes_of(job, route.from.ribbon).is_empty()
    if is_cut and circuit_on(cabinet, job, RibbonFiber { ..route.from, position }) is not none {
      return false
    }
  }

  not cabinet.is_live(:in_tube(route.to))
    and not job.existing.any(entry => routes_of(job, entry).any(made => share_a_fiber(made, route)))
    and not job.routes[..at].has(route)
    and job.routes.all(other => {
      not has_both_fibers(job, other) or (other.from == route.from) == (other.to == route.to)
    })
}

fn is_mass(job: Job, possible: [Route], route: Route) -> Bool {
  size = job.ribbons[route.from.ribbon - 1].fibers.size
  in_order = possible.count(other => {
    other.from.ribbon == route.from.ribbon
      and other.to == TubeFiber { ..route.to, position: other.from.position }
  })

  size > 1 and in_order == size and tube_at(job, route.to) == Tube { fiber_count: size }
}

// Returns the places of some groups of splices that all fit, in order. Each group is a ribbon's
// number, and a count of its splices, which are best kept in one tray.
fn places_for(groups: [(Int, Int)], job: Job) -> List<Place> {
  var places = List<Place>()
  var free = List.filled_by(job.trays.size, at => {
    List
      .filled_by(job.trays[at].capacity, slot => Place { tray: at + 1, position: slot + 1 })
      .filter(place => job.existing.all(entry => entry.place != place))
  })

  for (ribbon, count) in groups {
    home = homes_of(job, ribbon)
      .sorted()
      .first_where(tray => free[tray - 1].size >= count)
      .map(tray => tray - 1)
    var left = count
    while left > 0 {
      enough = min(left, free.map(tray => tray.size).max() else 0)
      at = home
        else free.find_where(tray => tray.size >= enough)
        else panic("some tray has most room")
      for _ in 0..enough { places.push(free[at].remove(0)) }
      left -= enough
    }
  }

  places
}

// Returns a ribbon's mark, given the new splices that are made, each as its routes.
fn mark_for(cabinet: Cabinet, job: Job, ribbon: Int, made: [List<Route>]) -> Handling {
  live = List
    .filled_by(job.ribbons[ribbon - 1].fibers.size, at => RibbonFiber { ribbon, position: at + 1 })
    .filter_map(end => LiveFiber {
      fiber: :in_ribbon(end),
      circuit: try circuit_on(cabinet, job, end),
    })

  if not homes_of(job, ribbon).is_empty() { return :already_broken_out(live) }
  if live.first() is some(first) { return :live(first) }
  if job.existing.any(entry => entry.kind is :mass(fusion) and fusion.ribbon == ribbon) {
    return :already_mass_fused
  }

  routes = made.first_where(splice => splice[0].from.ribbon == ribbon) else return :leave_whole
  if routes.size > 1 { :mass_fuse } else { :break_out }
}

// What the model works out for a job.
type ModelPlan {
  possible: List<Route>,       // The routes that could be made if the trays were large enough.
  made: List<List<Route>>,     // The new splices that get room, each as its routes.
  work: List<(Place, Route)>,  // Those routes with their places, in the order of the work.
}

fn model_plan(cabinet: Cabinet, job: Job) -> ModelPlan {
  indexes = List.filled_by(job.routes.size, at => at)
  possible = indexes.filter(at => is_possible(cabinet, job, at)).map(at => job.routes[at])

  // Each ribbon in turn gets all the positions that it needs, or none.
  var made = List<List<Route>>(), groups = List<(Int, Int)>()
  for splices in splices_by_ribbon(job, possible) {
    if job.existing.size + made.size + splices.size > cabinet.capacities.sum() { continue }
    made.extend(splices)
    groups.push((splices[0][0].from.ribbon, splices.size))
  }

  var work = List<(Place, Route)>()
  for at, place in places_for(groups, job) {
    for route in made[at] { work.push((place, route)) }
  }

  ModelPlan { possible, made, work: work.sorted_by(((place, _)) => (place.tray, place.position)) }
}

// Returns each ribbon's splices, each as its routes. The ribbons to be mass-fused come first.
fn splices_by_ribbon(job: Job, possible: [Route]) -> List<List<List<Route>>> {
  var mass = List<List<List<Route>>>(), loose = List<List<List<Route>>>()
  in_order = possible.sorted_by(route => (route.from.ribbon, route.from.position))
  for routes in in_order.chunks_by(route => route.from.ribbon) {
    if is_mass(job, possible, routes[0]) {
      mass.push([routes])
    } else {
      loose.push(routes.map(route => List.filled(1, route)))
    }
  }

  mass + loose
}

fn agrees_with_the_model(cabinet: Cabinet) {
  job = cabinet.job()
  model = model_plan(cabinet, job)
  sheet = cabinet.plan()

  expect_outcomes(cabinet, job, model, sheet)
  expect_room_in_trays(job, model, sheet)
  expect_order_of_work(model, sheet)
  expect_marks_and_savings(cabinet, job, model, sheet)
  expect_nothing_left_to_do(cabinet, job, model, sheet)
}

fn expect_outcomes(cabinet: Cabinet, job: Job, model: ModelPlan, sheet: Sheet) {
  expect sheet.rows.map(row => row.number).sorted() == List.filled_by(job.routes.size, at => at + 1)

  for row in sheet.rows {
    expect row.route == job.routes[row.number - 1]
    is_wanted = is_possible(cabinet, job, row.number - 1)
    has_room = model.made.any(routes => routes.has(row.route))
    maker = job.existing.first_where(entry => routes_of(job, entry).has(row.route))
    expect (row.outcome is :already_spliced(_)) == (maker is not none)
    match row.outcome {
      :spliced(joint) => {
        expect is_wanted and has_room
        expect (joint.fusion is :mass) == is_mass(job, model.possible, row.route)
      }
      :unplannable(:no_tray_room) => expect is_wanted and not has_room
      :already_spliced(place) => expect maker?.place == place
      :unplannable(_) => expect not is_wanted
    }
  }
}

fn expect_room_in_trays(job: Job, model: ModelPlan, sheet: Sheet) {
  places = Set.of(sheet.rows.filter_map(row => if row.outcome is :spliced(joint) {
    joint.place
  } else {
    none
  }))

  expect places.size == model.made.size
  for at, tray in job.trays {
    expect places.count(place => place.tray == at + 1)
        + job.existing.count(entry => entry.place.tray == at + 1)
      <= tray.capacity
  }
}

// The splices that are made are where the notes say, and the rows follow the order of the work.
fn expect_order_of_work(model: ModelPlan, sheet: Sheet) {
  for at, (place, route) in model.work {
    expect sheet.rows[at].route == route
    expect sheet.rows[at].outcome is :spliced(joint) and joint.place == place
  }

  expect sheet.rows[model.work.size..]
    .map(row => (row.outcome is :unplannable(_), row.number))
    .is_sorted()
}

fn expect_marks_and_savings(cabinet: Cabinet, job: Job, model: ModelPlan, sheet: Sheet) {
  for at, mark in sheet.ribbons { expect mark == mark_for(cabinet, job, at + 1, model.made) }

  fused = model.made.filter(routes => is_mass(job, model.possible, routes[0]))
  expect sheet.single_fusions_saved() == fused.sum(routes => routes.size)
}

// The next visit finds this one's work done, and nothing more to do.
fn expect_nothing_left_to_do(cabinet: Cabinet, job: Job, model: ModelPlan, sheet: Sheet) {
  next = Job { ..job, existing: sheet.existing_after() }
  expect next.existing.size == job.existing.size + model.made.size

  again = breakout.plan(next, fiber => cabinet.status(fiber))
  expect again.rows.all(row => row.outcome is not :spliced(_) | :unplannable(:wrong_entry(_)))
  for (place, route) in model.work {
    expect again.rows.all(row => row.route != route or row.outcome == :already_spliced(place))
  }
}

test "any cabinet is planned as the model says" (cabinet: Cabinet) {
  agrees_with_the_model(cabinet)

  // Live ribbons leave little to plan, so it's also tried as a first visit with none, and with one.
  for count in 0..=1 {
    live_in_ribbons = copy cabinet.live_in_ribbons.first_items(count)
    agrees_with_the_model(Cabinet { ..cabinet, leftovers: [], live_in_ribbons })
  }
}

test "so is one that has many existing splices" (revisit: Revisit) {
  agrees_with_the_model(revisit.cabinet())
}

// Generated cabinets have few mass fusions, so this one starts with three, and disturbs them.
test "so is one whose ribbons nearly all line up" (
  size: Small,
  capacities: [Capacity; 2],
  extra: Wish?,
  live_in_ribbon: End?,
  live_in_tube: End?,
) {
  var wishes: List<Wish> = [:straight(1, 3), :straight(2, 1), :straight(3, 2)]
  if extra is some(wish) { wishes.push(wish) }

  agrees_with_the_model(Cabinet {
    ribbon_sizes: [size; 3],
    tubes: [(size, true); 3],
    capacities: copy capacities[..],
    wishes,
    live_in_ribbons: if live_in_ribbon is some(end) { [end] } else { [] },
    live_in_tubes: if live_in_tube is some(end) { [end] } else { [] },
  })
}

// Generated routes often clash, which leaves the trays little to do. These never do.
test "so is every way to fit three ribbons in three small trays" {
  var wishes = List<Wish>()
  for ribbon in 1..=3 {
    // With all four of its routes, a ribbon is mass-fused.
    for position in 1..=each(1..=4) { wishes.push(:one(ribbon, position, ribbon, position)) }
  }

  agrees_with_the_model(Cabinet {
    ribbon_sizes: [4; 3],
    tubes: [(4, true); 3],
    capacities: [each(0..=3), each(0..=3), each(0..=3)],
    wishes: wishes.reversed(),
  })
}

test "so is every way to fit the spares of a ribbon that has splices in two trays" {
  leftovers = [
    Leftover { tray: each(1..=3), position: 2, wish: :one(1, 1, 1, 1) },
    Leftover {
      tray: each(1..=3),
      position: 1,
      wish: each<Wish?>(:one(1, 4, 1, 4), :one(2, 4, 2, 4), none),
    },
  ]

  agrees_with_the_model(Cabinet {
    ribbon_sizes: [4; 3],
    tubes: [(4, true); 3],
    capacities: [each(1..=4), each(2..=4), each(2, 5)],
    wishes: [:straight(1, 1), :one(2, 1, 2, 1), :one(2, 2, 2, 2), :straight(3, 3)],
    live_in_ribbons: [(1, each(1, 2))],
    leftovers: copy leftovers[..],
  })
}

// Few of a generated cabinet's splices have a live tube end.
test "so is every way for the ends of a ribbon's existing splices to be live" {
  crossed: List<Wish> = [:one(1, 3, 1, 1), :one(1, 1, 1, 2), :one(1, 2, 1, 3)]
  spliced = each(crossed, [:straight(1, 1)])
  var in_ribbon = List<End>(), in_tube = List<End>()
  for position in 1..=3 {
    if each(false, true) { in_ribbon.push((1, position)) }
    if each(false, true) { in_tube.push((1, position)) }
  }

  agrees_with_the_model(Cabinet {
    ribbon_sizes: [4; 3],
    tubes: [(4, true); 3],
    capacities: [5],
    wishes: [:straight(1, 2), :one(2, 1, 1, 1)],
    leftovers: List.filled_by(spliced.size, at => Leftover {
      tray: 1,
      position: at + 1,
      wish: spliced[at],
    }),
    live_in_ribbons: in_ribbon,
    live_in_tubes: in_tube,
  })
}

test "a list is wrong just when the model says" (revisit: Revisit, extras: [Leftover; 2]) {
  var job = revisit.cabinet().job()
  job.existing.extend(extras.map(extra => extra.entry()))
  first = List
    .filled_by(job.existing.size, at => is_wrong(job, job.existing[at], job.existing[..at]))
    .find(true)

  for row in breakout.plan(job, _ => :dark).rows {
    named = if row.outcome is :unplannable(:wrong_entry(wrong)) { wrong.number } else { none }
    expect named == first.map(at => at + 1)
  }

  // The printed sheet says so too, whether or not there's a route to refuse.
  if each(false, true) { job.routes.clear() }
  expect "{breakout.plan(job, _ => :dark)}".starts_with(match first {
    some(at) => "NO WORK: entry {at + 1} of the existing splices is wrong: "
    none => "Ribbons\n"
  })
}

test "any job at all gets a sheet that can be printed" (job: Job, live: List<Fiber>) {
  sheet = sheet_for(job, live.map(fiber => LiveFiber { fiber, circuit: "C-1" }))
  expect sheet.rows.size == job.routes.size
  expect "{sheet}".ends_with("saved: {sheet.single_fusions_saved()}")
}

import ./records {
  FakeRecords, NoRecord, Records, live_in_ribbon, live_in_tube, questions, ribbon_fiber, sheet_for,
  sheet_from_records, tube_fiber,
}
import ./samples { fused, job_of, route, something_else, straight }

test "the sheet is in tray order, with the unplannable routes last" {
  routes = [route((9, 1), (2, 4)), route((1, 2), (2, 1)), route((1, 1), (2, 2))]
    + straight(2, 1, 2).reversed()

  rows = plan(job_of([2, 2], [2, 4], [2, 2], routes), _ => :dark).rows
  expect rows.map(row => row.number) == [5, 4, 3, 2, 1]
  expect rows.all(row => row.route == routes[row.number - 1])
}

test "a live ribbon isn't cut, even for a mass fusion that would fit" {
  live = live_in_ribbon(1, each(1..=12), "911 trunk")
  rows = sheet_for(job_of([12], [12], [12], straight(1, 1, 12)), [live]).rows

  expect rows.size == 12
  expect rows.all(row => row.outcome == :unplannable(:live(live)))
}

test "a route with several faults gets the first of them" {
  lacks_from = each(false, true)
  lacks_to = each(false, true)
  wanted = route((1, if lacks_from { 9 } else { 1 }), (1, if lacks_to { 9 } else { 1 }))

  var live = List<LiveFiber>()
  if each(false, true) { live.push(live_in_ribbon(1, 2, "R")) }
  if each(false, true) { live.push(live_in_tube(1, wanted.to.position, "T")) }

  // The other route is the same, shares one end or the other, or has nothing to do with this one.
  apart = route((2, 1), (2, 1))
  other =
    each(wanted, Route { ..wanted, to: apart.to }, Route { ..wanted, from: apart.from }, apart)

  // There are no trays, so there's never room.
  sheet = sheet_for(job_of([2, 2], [2, 2], [], [other, wanted]), live)

  var faults = List<Reason>()
  if lacks_from { faults.push(:no_such_fiber(:in_ribbon(wanted.from))) }
  if lacks_to { faults.push(:no_such_fiber(:in_tube(wanted.to))) }
  for fiber in live { faults.push(:live(fiber)) }
  if other == wanted { faults.push(:repeats(1)) }
  if other != apart { faults.push(:conflicts_with(1)) }
  faults.push(:no_tray_room)

  expect sheet.rows[1] == Row { number: 2, route: wanted, outcome: :unplannable(faults[0]) }
}

test "the sheet says what to do with each ribbon, and how many single fusions that saves" {
  live = live_in_ribbon(5, 7, "C-1")
  routes = straight(1, 1, 12) + straight(2, 2, 11) + straight(3, 3, 4)
  job = job_of([12, 12, 4, 12, 12], [12, 12, 4], [24], routes)

  planned = sheet_for(job, [live])
  expect planned.ribbons == [:mass_fuse, :break_out, :mass_fuse, :leave_whole, :live(live)]
  expect planned.single_fusions_saved() == 16
}

test "a ribbon that the trays have no room for is left whole, and saves nothing" {
  planned = plan(job_of([2, 2], [2, 2], [0], straight(1, 1, 2) + straight(2, 2, 1)), _ => :dark)
  expect planned.ribbons == [:leave_whole, :leave_whole]
  expect planned.single_fusions_saved() == 0
}

test "an empty job has an empty sheet" {
  expect plan(job_of([], [], [], []), _ => :dark).rows.is_empty()
}

test "a cable of 6,912 fibers is planned in full" {
  var routes = List<Route>()
  for ribbon in 1..=288 { routes.append(straight(ribbon, ribbon, 12)) }
  for ribbon in 289..=576 {
    for position in 1..=12 {
      routes.push(route((ribbon, position), (ribbon, 13 - position)))
    }
  }

  twelves: List<Size> = List.filled(576, 12)
  planned = plan(job_of(twelves, twelves, twelves[..312], routes), _ => :dark)
  expect planned.rows.count(row => row.outcome is :spliced(_)) == 6912
  expect planned.single_fusions_saved() == 3456
}

test "so is a return visit to one, with every other fiber in service" {
  var routes = List<Route>(), existing = List<ExistingSplice>()
  for ribbon in 1..=576 {
    routes.append(straight(ribbon, ribbon, 12))
    for position in 1..=12 by 2 {
      existing.push(fused((ribbon, position), (ribbon, position), (577 - ribbon, position)))
    }
  }

  twelves: List<Size> = List.filled(576, 12)
  planned = plan(job_of(twelves, twelves, twelves, routes, existing), fiber => match fiber {
    :in_ribbon(end) if end.position % 2 == 1 => :live("C-1")
    else => :dark
  })

  expect planned.rows.size == 6912
  for row in planned.rows {
    place = Place { tray: 577 - row.route.from.ribbon, position: row.route.from.position }
    if place.position % 2 == 1 {
      expect row.outcome == :already_spliced(place)
    } else {
      expect row.outcome is :spliced(joint) and joint.place == place
    }
  }
}

test "the lookup may consult records through a port" with Records = FakeRecords {} {
  job = job_of([2], [2], [1], straight(1, 1, 2))
  expect sheet_from_records(job).rows.all(row => row.outcome is :spliced(_))
  expect questions().size == 4
}

test "it's asked about an existing splice's fibers too, whether or not the list is right"
    with Records = FakeRecords {} {
  existing = [fused((1, 1), (1, 1), (1, 1)), something_else((1, each(1, 2)))]
  _ = sheet_from_records(job_of([2], [2], [2], straight(1, 1, 1), existing))
  expect questions() == ["ribbon 1 fiber 1", "ribbon 1 fiber 2", "East tube 1 fiber 1"]
}

test "there's no sheet if the records are down" with Records = FakeRecords { is_down: true } {
  job = job_of([2], [2], [1], straight(1, 1, 2))
  expect sheet_from_records(job) fails NoRecord { .. }
}

test "one fiber that the lookup can't tell about fails the plan, with the lookup's own failure" {
  job = job_of([2, 2], [2], [1], straight(1, 1, 2))
  unknown = each(ribbon_fiber(1, 2), ribbon_fiber(2, 2), tube_fiber(1, 2))

  _ = plan(job, fiber => if fiber == unknown { fail NoRecord { fiber } } else { :dark }) catch e {
    expect e.fiber == unknown
    return
  }

  panic("the plan was made without {unknown}")
}

test "a repeated route isn't both spliced and called live, if its circuit is turned up meanwhile" {
  twice = route((1, 1), (1, 1))

  // The tube fiber may be dark or live each time that the lookup is asked.
  rows = plan(job_of([1], [1], [1], [twice, twice]), fiber => {
    if fiber is :in_tube(_) and each(false, true) { :live("911 trunk") } else { :dark }
  }).rows

  expect rows.map(row => row.outcome) is [:spliced(_), :unplannable(:repeats(1))]
    | [:unplannable(:live(_)), :unplannable(:live(_))]
}

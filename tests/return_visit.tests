// Plans for a closure that already has splices.

import breakout { Job }

import ../reading { marks, no_room, verdicts }
import ../records { live_in_ribbon, live_in_tube, sheet_for }
import ../samples { fused, job_of, mass_fused, route, something_else, straight }

test "the routes of an existing mass fusion need no room, save nothing, and follow the new work" {
  existing = [mass_fused(1, 1, (1, 2)), something_else((1, 1))]
  job = job_of([4, 4], [4, 4], [4], straight(1, 1, 4) + straight(2, 2, 4), existing)
  sheet = sheet_for(job)

  expect verdicts(sheet) == List<Text>.filled(4, "already 1.2") + List<Text>.filled(4, "mass 1.3")
  expect marks(sheet) == ["already mass-fused", "mass-fuse whole"]
  expect sheet.rows.map(row => row.number) == [5, 6, 7, 8, 1, 2, 3, 4]
  expect sheet.single_fusions_saved() == 4

  expect sheet.existing_after() == job.existing + [mass_fused(2, 2, (1, 3))]
  next = sheet_for(Job { ..job, existing: sheet.existing_after() })
  expect verdicts(next) == List<Text>.filled(4, "already 1.2") + List<Text>.filled(4, "already 1.3")
  expect next.single_fusions_saved() == 0
}

test "a route that needs a spliced fiber is refused, and still clashes" {
  routes = [route((1, 3), (2, 1)), route((2, 1), (1, 3)), route((2, 2), (2, 1))]
  sheet = sheet_for(job_of([4, 4], [4, 4], [6], routes, [fused((1, 3), (1, 3), (1, 4))]))

  expect verdicts(sheet) == [
    "ribbon 1 fiber 3 is already spliced at tray 1 position 4",
    "East tube 1 fiber 3 is already spliced at tray 1 position 4",
    "route 1 wants one of the same fibers",
  ]

  expect marks(sheet) == ["already broken out", "leave whole"]
}

test "if both ends are spliced the ribbon fiber is named, even if one mass fusion has both" {
  existing = [mass_fused(1, 1, (1, 2)), fused((2, 1), (2, 1), (1, 1))]
  wanted = route((1, 1), each((1, 2), (2, 1)))
  expect verdicts(sheet_for(job_of([2, 2], [2, 2], [4], [wanted], existing)))
    == ["ribbon 1 fiber 1 is already spliced at tray 1 position 2"]
}

test "a route is already spliced even if it's live or listed twice, and others to it are live" {
  routes = [route((1, 1), (1, 1)), route((2, 1), (1, 1)), route((1, 1), (1, 1))]
  job = job_of([2, 2], [2], [1], routes, [fused((1, 1), (1, 1), (1, 1))])

  expect verdicts(sheet_for(job, [live_in_tube(1, 1, "C-1")]))
    == ["already 1.1", "East tube 1 fiber 1 carries circuit C-1", "already 1.1"]
}

test "a mass fusion makes no route past the end of its ribbon" {
  job = job_of([2], [2], [1], straight(1, 1, 3), [mass_fused(1, 1, (1, 1))])
  expect verdicts(sheet_for(job)) == ["already 1.1", "already 1.1", "there's no ribbon 1 fiber 3"]
}

test "the routes that are already spliced are printed by number, before the unplannable ones" {
  existing = [fused((1, 1), (1, 1), (1, 1)), fused((1, 2), (1, 2), (2, 3))]
  routes = [route((1, 9), (1, 4))] + straight(1, 1, 3).reversed()

  expect "{sheet_for(job_of([4], [4], [2, 3], routes, existing))}".lines()[4..].join("\n") == """
    Tray 1
    Position  Fusion  Route  From              Color  To                   Color
    2         single  2      ribbon 1 fiber 3  green  East tube 1 fiber 3  green

    Already spliced
    Route  From              To                   Tray  Position
    3      ribbon 1 fiber 2  East tube 1 fiber 2  2     3
    4      ribbon 1 fiber 1  East tube 1 fiber 1  1     1

    Unplannable
    Route  From              To                   Why
    1      ribbon 1 fiber 9  East tube 1 fiber 4  there's no ribbon 1 fiber 9

    Single-fusion splices saved: 0
    """
}

test "a broken-out ribbon's dark spares are spliced beside its live fibers" {
  existing = [fused((1, 1), (1, 1), (1, 1)), fused((1, 3), (1, 3), (1, 3))]
  job = job_of([4], [4], [6], straight(1, 1, 4), existing)
  sheet = sheet_for(job, [live_in_ribbon(1, 1, "HOSP-114"), live_in_ribbon(1, 3, "BANK-7")])

  expect verdicts(sheet) == ["already 1.1", "single 1.2", "already 1.3", "single 1.4"]
  expect marks(sheet) == [
    "already broken out, DO NOT CUT: ribbon 1 fiber 1 carries circuit HOSP-114; "
      + "ribbon 1 fiber 3 carries circuit BANK-7",
  ]

  expect sheet.single_fusions_saved() == 0
}

test "a live fiber stops only its own route in a broken-out ribbon, and all routes in any other" {
  existing = [fused((1, 1), (1, 1), (1, 1)), mass_fused(3, 3, (1, 2))]
  routes = [
    route((1, 4), (1, 4)),
    route((1, 2), (1, 2)),
    route((2, 1), (2, 1)),
    route((3, 1), (2, 2)),
    route((3, 2), (3, 2)),
  ]

  live = [
    live_in_ribbon(1, 1, "HOSP-114"),
    live_in_ribbon(1, 4, "CCTV-2"),
    live_in_ribbon(2, 4, "BANK-7"),
    live_in_ribbon(3, 2, "RAIL-9"),
  ]
  sheet = sheet_for(job_of([4, 4, 4], [4, 4, 4], [6], routes, existing), live)

  expect verdicts(sheet) == [
    "ribbon 1 fiber 4 carries circuit CCTV-2",
    "single 1.3",
    "ribbon 2 fiber 4 carries circuit BANK-7",
    "ribbon 3 fiber 2 carries circuit RAIL-9",
    "already 1.2",
  ]

  expect marks(sheet)[1..] == [
    "DO NOT CUT: ribbon 2 fiber 4 carries circuit BANK-7",
    "DO NOT CUT: ribbon 3 fiber 2 carries circuit RAIL-9",
  ]
}

test "a broken-out ribbon gets room for all of its new splices or none, and keeps its mark" {
  existing = [fused((1, 1), (1, 1), (1, 4)), something_else((1, 1))]
  routes = straight(1, 1, 4)[1..] + straight(2, 2, 2)
  sheet = sheet_for(job_of([4, 4], [4, 4], [4], routes, existing))

  expect verdicts(sheet) == [no_room, no_room, no_room, "single 1.2", "single 1.3"]
  expect marks(sheet) == ["already broken out", "break out"]
}

test "a broken-out ribbon goes back to a tray of its own, if one has room for all its new splices" {
  existing = [fused((1, 1), (1, 1), (2, 1)), fused((1, 2), (1, 2), (3, 2))]
  two_more = job_of([12], [12], [12, 2, 4], straight(1, 1, 4)[2..], existing)
  four_more = job_of([12], [12], [12, 2, 4], straight(1, 1, 6)[2..], existing)

  expect verdicts(sheet_for(two_more)) == ["single 3.1", "single 3.3"]
  expect verdicts(sheet_for(four_more)) == ["single 1.1", "single 1.2", "single 1.3", "single 1.4"]
}

test "the next visit's list has the old entries as given, and then the new splices in tray order" {
  existing = [fused((1, 1), (1, 1), (2, 2)), something_else((1, 1))]
  routes = straight(1, 1, 3) + [route((2, 2), (1, 4))] + straight(3, 2, 2).reversed()
  job = job_of([4, 2, 2], [4, 2], [3, 3], routes, existing)

  expect sheet_for(job).existing_after()
    == job.existing + [
      mass_fused(3, 2, (1, 2)),
      fused((2, 2), (1, 4), (1, 3)),
      fused((1, 2), (1, 2), (2, 1)),
      fused((1, 3), (1, 3), (2, 3)),
    ]
}

test "a third visit finds the splices of both earlier ones" {
  first = job_of([4, 4, 4], [4, 4, 4], [12], straight(1, 1, 4))
  second = Job { ..first, existing: sheet_for(first).existing_after(), routes: straight(2, 2, 4) }
  third = Job { ..first, existing: sheet_for(second).existing_after(), routes: straight(3, 3, 4) }

  expect verdicts(sheet_for(third)) == List<Text>.filled(4, "mass 1.3")
  expect marks(sheet_for(third)) == ["already mass-fused", "already mass-fused", "mass-fuse whole"]
  expect sheet_for(third).existing_after()
    == [mass_fused(1, 1, (1, 1)), mass_fused(2, 2, (1, 2)), mass_fused(3, 3, (1, 3))]
}

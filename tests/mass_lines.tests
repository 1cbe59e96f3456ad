// A new mass fusion is one line of the printed sheet.

import breakout { Color, Ribbon, RibbonFiber, Route, Sheet, Tray, Tube, TubeFiber, plan }
import random

import ../reading { numbers_in }
import ../records { live_in_ribbon, sheet_for }
import ../samples { job_of, mass_fused, route, straight }
import ./cabinets { Cabinet }

// Returns what's printed after the table of ribbons, which ends at the first blank line.
fn work_of(sheet: Sheet) -> Text { "{sheet}".cut_text("\n\n").1 else panic("no blank line") }

test "a ribbon of two fibers has one line, and still has two rows" {
  sheet =
    sheet_for(job_of([2, 2], [2], [12], straight(1, 1, 2)), [live_in_ribbon(2, 1, "HOSP-114")])

  expect sheet.rows.size == 2
  expect "{sheet}" == """
    Ribbons
    Ribbon  Work
    1       mass-fuse whole
    2       DO NOT CUT: ribbon 2 fiber 1 carries circuit HOSP-114

    Tray 1
    Position  Fusion  Route  From                 Color           To                      Color
    1         mass    1-2    ribbon 1 fibers 1-2  blue to orange  East tube 1 fibers 1-2  blue to orange

    Single-fusion splices saved: 2
    """
}

test "single fusions keep a line each, after the mass fusions" {
  routes = straight(1, 1, 2) + straight(2, 3, 12) + straight(3, 2, 12)
  sheet = plan(job_of([12, 12, 12], [12, 12, 12], [12], routes), _ => :dark)
  expect sheet.rows.size == 26
  expect work_of(sheet) == """
    Tray 1
    Position  Fusion  Route  From                  Color         To                       Color
    1         mass    3-14   ribbon 2 fibers 1-12  blue to aqua  East tube 3 fibers 1-12  blue to aqua
    2         mass    15-26  ribbon 3 fibers 1-12  blue to aqua  East tube 2 fibers 1-12  blue to aqua
    3         single  1      ribbon 1 fiber 1      blue          East tube 1 fiber 1      blue
    4         single  2      ribbon 1 fiber 2      orange        East tube 1 fiber 2      orange

    Single-fusion splices saved: 24
    """
}

test "a color keeps its stripes, and each tray's table is as wide as its own cells" {
  job = job_of([24, 4], [24, 4], [1, 1], straight(1, 1, 24) + straight(2, 2, 4))
  expect work_of(plan(job, _ => :dark)) == """
    Tray 1
    Position  Fusion  Route  From                  Color                    To                       Color
    1         mass    1-24   ribbon 1 fibers 1-24  blue to aqua (1 stripe)  East tube 1 fibers 1-24  blue to aqua (1 stripe)

    Tray 2
    Position  Fusion  Route  From                 Color          To                      Color
    1         mass    25-28  ribbon 2 fibers 1-4  blue to brown  East tube 2 fibers 1-4  blue to brown

    Single-fusion splices saved: 28
    """
}

test "a repeat of one of its routes is reported by itself" {
  job = job_of([4], [4], [12], straight(1, 1, 4) + [route((1, 2), (1, 2))])
  expect work_of(plan(job, _ => :dark)) == """
    Tray 1
    Position  Fusion  Route  From                 Color          To                      Color
    1         mass    1-4    ribbon 1 fibers 1-4  blue to brown  East tube 1 fibers 1-4  blue to brown

    Unplannable
    Route  From              To                   Why
    5      ribbon 1 fiber 2  East tube 1 fiber 2  it repeats route 2

    Single-fusion splices saved: 4
    """
}

test "a mass fusion from an earlier visit has a line for each route" {
  routes = straight(1, 1, 4) + straight(2, 2, 4)
  job = job_of([4, 4], [4, 4], [12], routes, [mass_fused(1, 1, (1, 1))])
  expect work_of(plan(job, _ => :dark)) == """
    Tray 1
    Position  Fusion  Route  From                 Color          To                      Color
    2         mass    5-8    ribbon 2 fibers 1-4  blue to brown  East tube 2 fibers 1-4  blue to brown

    Already spliced
    Route  From              To                   Tray  Position
    1      ribbon 1 fiber 1  East tube 1 fiber 1  1     1
    2      ribbon 1 fiber 2  East tube 1 fiber 2  1     1
    3      ribbon 1 fiber 3  East tube 1 fiber 3  1     1
    4      ribbon 1 fiber 4  East tube 1 fiber 4  1     1

    Single-fusion splices saved: 4
    """
}

test "a cable of 864 fibers takes 166 lines" {
  var routes = List<Route>()
  for ribbon in 1..=72 { routes.append(straight(ribbon, ribbon, 12)) }

  twelves: List<Size> = List.filled(72, 12)
  sheet = plan(job_of(twelves, twelves, twelves[..6], routes), _ => :dark)
  expect sheet.rows.size == 864
  expect "{sheet}".lines().size == 166
  expect "{sheet}".lines().last_items(3).join("\n") == """
    12        mass    853-864  ribbon 72 fibers 1-12  blue to aqua  East tube 72 fibers 1-12  blue to aqua

    Single-fusion splices saved: 864
    """
}

test "a line doesn't take in the routes that are listed among its own" {
  whole = straight(1, 1, 4)
  routes = [whole[0], whole[1], route((2, 1), (2, 2)), whole[0], whole[2], whole[2], whole[3]]
  expect work_of(plan(job_of([4, 4], [4, 4], [12], routes), _ => :dark)) == """
    Tray 1
    Position  Fusion  Route      From                 Color          To                      Color
    1         mass    1-2, 5, 7  ribbon 1 fibers 1-4  blue to brown  East tube 1 fibers 1-4  blue to brown
    2         single  3          ribbon 2 fiber 1     blue           East tube 2 fiber 2     orange

    Unplannable
    Route  From              To                   Why
    4      ribbon 1 fiber 1  East tube 1 fiber 1  it repeats route 1
    6      ribbon 1 fiber 3  East tube 1 fiber 3  it repeats route 5

    Single-fusion splices saved: 4
    """
}

test "routes that are listed from the last fiber down print as they do from the first up" {
  routes = straight(1, 1, 12)
  expect "{plan(job_of([12], [12], [1], routes.reversed()), _ => :dark)}"
    == "{plan(job_of([12], [12], [1], routes), _ => :dark)}"
}

test "each end has its own colors" {
  var job = job_of([3], [3], [1], straight(1, 1, 3))
  job.ribbons[0] = Ribbon {
    fibers: [Color { hue: :red, stripes: 2 }, Color { hue: :rose }, Color { hue: :white }],
  }

  expect work_of(plan(job, _ => :dark)).lines()[1..3] == [
    "Position  Fusion  Route  From                 Color                     To                      Color",
    "1         mass    1-3    ribbon 1 fibers 1-3  red (2 stripes) to white  East tube 1 fibers 1-3  blue to green",
  ]
}

test "a line doesn't take in a fiber whose row a caller has dropped" {
  var sheet = plan(job_of([4], [4], [1], straight(1, 1, 4)), _ => :dark)
  sheet.rows.retain(row => row.number != 3)
  expect work_of(sheet).lines()[1..4] == [
    "Position  Fusion  Route  From                 Color           To                      Color",
    "1         mass    1-2    ribbon 1 fibers 1-2  blue to orange  East tube 1 fibers 1-2  blue to orange",
    "1         mass    4      ribbon 1 fiber 4     brown           East tube 1 fiber 4     brown",
  ]
}

test "nor a row that a caller has given to another splice" {
  var sheet = plan(job_of([2], [2], [2], straight(1, 1, 2)), _ => :dark)
  edit row = sheet.rows[each(0, 1)]
  if edit row.outcome is :spliced(joint) {
    match each(0..7) {
      0 => joint.fusion = :single
      1 => joint.place.position = 2
      2 => row.route.from.ribbon = 2
      3 => row.route.from.position = Int.max_value()
      4 => row.route.to.cable = "West"
      5 => row.route.to.tube = 2
      else => row.route.to.position = Int.max_value()
    }
  }

  expect routes_by_line(sheet) == [[1], [2]]
}

// Returns the route numbers that each printed line names, as a reader would take them.
fn routes_by_line(sheet: Sheet) -> List<List<Int>> {
  var named = List<List<Int>>()
  for section in "{sheet}".split_text("\n\n") {
    lines = section.lines()
    if lines.size < 2 { continue }
    column = lines[1].find_bytes("Route") else continue
    for line in lines[2..] { named.push(numbers_in(line[column..].cut_text("  ").0)) }
  }

  named
}

test "however the routes are listed, each is printed once, and each new splice has one line" (
  cabinet: Cabinet,
  seed: u64,
) {
  // Few generated ribbons get a mass fusion, so ribbon 5 is added, which no generated route names.
  var job = cabinet.job()
  job.ribbons.extend([Ribbon.standard(0), Ribbon.standard(12)])
  job.cables["North"] = [Tube { fiber_count: 12 }]
  job.trays.push(Tray { capacity: 4 })
  for position in 1..=12 {
    job.routes.push(Route {
      from: RibbonFiber { ribbon: 5, position },
      to: TubeFiber { cable: "North", tube: 1, position },
    })
  }

  var rng = random.new(seed)
  rng.shuffle(edit job.routes)

  sheet = plan(job, fiber => cabinet.status(fiber))
  expect sheet.ribbons.last() == :mass_fuse

  lines = routes_by_line(sheet)
  expect lines.flat_map(numbers => numbers).sorted()
    == List.filled_by(job.routes.size, at => at + 1)

  new_splices = sheet.existing_after().size - job.existing.size
  expect lines.size == new_splices + sheet.rows.count(row => row.outcome is not :spliced(_))
}

// A new mass fusion is one line of the printed sheet.

import breakout { RibbonFiber, Route, Sheet, plan }

import ../samples { job_of, mass_fused, route, straight }

// Returns what's printed after the table of ribbons.
fn work_of(sheet: Sheet) -> Text { "{sheet}".lines()[sheet.ribbons.size + 3..].join("\n") }

test "a ribbon of two fibers has one line, and still has two rows" {
  sheet = plan(job_of([2, 2], [2], [12], straight(1, 1, 2)), fiber => match fiber {
    :in_ribbon(RibbonFiber { ribbon: 2, position: 1 }) => :live("HOSP-114")
    else => :dark
  })

  expect sheet.rows.size == 2
  expect "{sheet}" == """
    Ribbons
    Ribbon  Work
    1       mass-fuse whole
    2       DO NOT CUT: ribbon 2 fiber 1 carries circuit HOSP-114

    Tray 1
    Position  Fusion  Route  From                 Color           To                      Color
    1         mass    1-2    ribbon 1 fibers 1-2  blue to orange  East tube 1 fibers 1-2  blue to orange

    Single-fusion splices saved: 2
    """
}

test "single fusions keep a line each, after the mass fusions" {
  routes = straight(1, 1, 2) + straight(2, 3, 12) + straight(3, 2, 12)
  sheet = plan(job_of([12, 12, 12], [12, 12, 12], [12], routes), _ => :dark)
  expect sheet.rows.size == 26
  expect work_of(sheet) == """
    Tray 1
    Position  Fusion  Route  From                  Color         To                       Color
    1         mass    3-14   ribbon 2 fibers 1-12  blue to aqua  East tube 3 fibers 1-12  blue to aqua
    2         mass    15-26  ribbon 3 fibers 1-12  blue to aqua  East tube 2 fibers 1-12  blue to aqua
    3         single  1      ribbon 1 fiber 1      blue          East tube 1 fiber 1      blue
    4         single  2      ribbon 1 fiber 2      orange        East tube 1 fiber 2      orange

    Single-fusion splices saved: 24
    """
}

test "a color keeps its stripes, and each tray's table is as wide as its own cells" {
  job = job_of([24, 4], [24, 4], [1, 1], straight(1, 1, 24) + straight(2, 2, 4))
  expect work_of(plan(job, _ => :dark)) == """
    Tray 1
    Position  Fusion  Route  From                  Color                    To                       Color
    1         mass    1-24   ribbon 1 fibers 1-24  blue to aqua (1 stripe)  East tube 1 fibers 1-24  blue to aqua (1 stripe)

    Tray 2
    Position  Fusion  Route  From                 Color          To                      Color
    1         mass    25-28  ribbon 2 fibers 1-4  blue to brown  East tube 2 fibers 1-4  blue to brown

    Single-fusion splices saved: 28
    """
}

test "a repeat of one of its routes is reported by itself" {
  job = job_of([4], [4], [12], straight(1, 1, 4) + [route((1, 2), (1, 2))])
  expect work_of(plan(job, _ => :dark)) == """
    Tray 1
    Position  Fusion  Route  From                 Color          To                      Color
    1         mass    1-4    ribbon 1 fibers 1-4  blue to brown  East tube 1 fibers 1-4  blue to brown

    Unplannable
    Route  From              To                   Why
    5      ribbon 1 fiber 2  East tube 1 fiber 2  it repeats route 2

    Single-fusion splices saved: 4
    """
}

test "a mass fusion from an earlier visit has a line for each route" {
  routes = straight(1, 1, 4) + straight(2, 2, 4)
  job = job_of([4, 4], [4, 4], [12], routes, [mass_fused(1, 1, (1, 1))])
  expect work_of(plan(job, _ => :dark)) == """
    Tray 1
    Position  Fusion  Route  From                 Color          To                      Color
    2         mass    5-8    ribbon 2 fibers 1-4  blue to brown  East tube 2 fibers 1-4  blue to brown

    Already spliced
    Route  From              To                   Tray  Position
    1      ribbon 1 fiber 1  East tube 1 fiber 1  1     1
    2      ribbon 1 fiber 2  East tube 1 fiber 2  1     1
    3      ribbon 1 fiber 3  East tube 1 fiber 3  1     1
    4      ribbon 1 fiber 4  East tube 1 fiber 4  1     1

    Single-fusion splices saved: 4
    """
}

test "a cable of 864 fibers takes 166 lines" {
  var routes = List<Route>()
  for ribbon in 1..=72 { routes.append(straight(ribbon, ribbon, 12)) }

  twelves: List<Size> = List.filled(72, 12)
  sheet = plan(job_of(twelves, twelves, twelves[..6], routes), _ => :dark)
  expect sheet.rows.size == 864
  expect "{sheet}".lines().size == 166
  expect "{sheet}".lines().last_items(3).join("\n") == """
    12        mass    853-864  ribbon 72 fibers 1-12  blue to aqua  East tube 72 fibers 1-12  blue to aqua

    Single-fusion splices saved: 864
    """
}

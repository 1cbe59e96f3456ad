import ./breakout { plan }
import ./records { live_in_ribbon, sheet_for }
import ./samples { fused, job_of, route, straight }

test "a printed sheet has the ribbons, each tray's work, and then what can't be done" {
  routes = straight(1, 1, 2) + [
    route((2, 1), (2, 13)),
    route((2, 1), (2, 13)),
    route((5, 2), (2, 1)),
    route((3, 1), (2, 2)),
    route((4, 3), (2, 3)),
    route((4, 1), (2, 4)),
    route((4, 2), (2, 4)),
  ]

  job = job_of([2, 2, 2, 2, 2], [2, 24], [1, 1], routes)
  expect "{sheet_for(job, [live_in_ribbon(3, 2, "C-1")])}" == """
    Ribbons
    Ribbon  Work
    1       mass-fuse whole
    2       break out
    3       DO NOT CUT: ribbon 3 fiber 2 carries circuit C-1
    4       leave whole
    5       leave whole

    Tray 1
    Position  Fusion  Route  From                 Color           To                      Color
    1         mass    1-2    ribbon 1 fibers 1-2  blue to orange  East tube 1 fibers 1-2  blue to orange

    Tray 2
    Position  Fusion  Route  From              Color  To                    Color
    1         single  3      ribbon 2 fiber 1  blue   East tube 2 fiber 13  blue (1 stripe)

    Unplannable
    Route  From              To                    Why
    4      ribbon 2 fiber 1  East tube 2 fiber 13  it repeats route 3
    5      ribbon 5 fiber 2  East tube 2 fiber 1   the trays have too little room for its ribbon
    6      ribbon 3 fiber 1  East tube 2 fiber 2   ribbon 3 fiber 2 carries circuit C-1
    7      ribbon 4 fiber 3  East tube 2 fiber 3   there's no ribbon 4 fiber 3
    8      ribbon 4 fiber 1  East tube 2 fiber 4   route 9 wants one of the same fibers
    9      ribbon 4 fiber 2  East tube 2 fiber 4   route 8 wants one of the same fibers

    Single-fusion splices saved: 2
    """
}

test "a tray's heading has its number, even after a tray that's left empty" {
  job = job_of([4], [4], [1, 2], straight(1, 1, 2))
  expect "{plan(job, _ => :dark)}".lines()[4..8] == [
    "Tray 2",
    "Position  Fusion  Route  From              Color   To                   Color",
    "1         single  1      ribbon 1 fiber 1  blue    East tube 1 fiber 1  blue",
    "2         single  2      ribbon 1 fiber 2  orange  East tube 1 fiber 2  orange",
  ]
}

test "a cable's name can't add a line to the sheet, whether or not its route is spliced" {
  name = "East{each("\n", "\r\n", "\r")}Tray 9"
  var job = job_of([2], [1], [1], straight(1, 1, 2))
  plain = "{plan(job, _ => :dark)}"
  job.cables[name] = job.cables["East"]
  for edit wanted in job.routes { wanted.to.cable = name }

  printed = "{plan(job, _ => :dark)}"
  expect printed.lines().size == plain.lines().size
  expect not printed.has('\r')
}

test "a circuit's name can't add a line to the sheet" {
  job = each(job_of([1], [], [], []), job_of([1], [1], [1], [], [fused((1, 1), (1, 1), (1, 1))]))
  printed = "{plan(job, _ => :live("C-1\n1       break out"))}"
  expect not printed.lines().has("1       break out")
}

test "an empty sheet only has its total" {
  expect "{plan(job_of([], [], [], []), _ => :dark)}" == "Single-fusion splices saved: 0"
}

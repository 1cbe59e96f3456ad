// A stray route is one that names a fiber that the job doesn't have. It blocks no other.

import breakout { Fiber, Job, Route, Row, Sheet, Status }

import ../reading { verdicts }
import ../records { live_in_ribbon, sheet_for }
import ../samples { job_of, route, straight }
import ./cabinets { Cabinet }

test "a route from a missing fiber doesn't stop a mass fusion" {
  routes = straight(1, 1, 12) + [route((2, 13), (1, 5))]
  sheet = breakout.plan(job_of([12, 12], [12, 12], [24], routes), _ => :dark)

  expect sheet.ribbons == [:mass_fuse, :leave_whole]
  expect verdicts(sheet)[..12].all(verdict => verdict == "mass 1.1")
  expect verdicts(sheet)[12..] == ["there's no ribbon 2 fiber 13"]
  expect sheet.single_fusions_saved() == 12
}

test "a route to a misspelled cable blocks nothing, and the real routes still clash" {
  var job = job_of([4], [4], [4], straight(1, 1, 1) + straight(1, 1, 2) + [route((1, 2), (1, 3))])
  job.routes[0].to.cable = "Esat"
  sheet = breakout.plan(job, _ => :dark)

  expect sheet.ribbons == [:break_out]
  expect verdicts(sheet) == [
    `there's no cable named "Esat"`,
    "single 1.1",
    "route 4 wants one of the same fibers",
    "route 3 wants one of the same fibers",
  ]
}

test "a route that's refused for a live fiber still clashes" {
  job = job_of([4, 4], [4], [4], straight(1, 1, 4) + [route((2, 1), (1, 2))])
  sheet = sheet_for(job, [live_in_ribbon(2, 3, "HOSP-114")])

  expect sheet.ribbons is [:break_out, :live(_)]
  expect verdicts(sheet) == [
    "single 1.1",
    "route 5 wants one of the same fibers",
    "single 1.2",
    "single 1.3",
    "ribbon 2 fiber 3 carries circuit HOSP-114",
  ]
}

// Returns a sheet with each route number in it replaced by the one at that place in a list.
fn renumbered(sheet: Sheet, numbers: [Int]) -> Sheet {
  rows = sheet.rows.map(row => Row {
    ..row,
    number: numbers[row.number - 1],
    outcome: match row.outcome {
      :unplannable(:conflicts_with(other)) => :unplannable(:conflicts_with(numbers[other - 1]))
      :unplannable(:repeats(other)) => :unplannable(:repeats(numbers[other - 1]))
      else => row.outcome
    },
  })

  Sheet { ..sheet, rows }
}

// Takes out each stray in turn, and expects the rest of the sheet to stay as it was.
fn ignores_each_stray(job: Job, status_of: readonly fn(Fiber) -> Status) {
  sheet = breakout.plan(job, status_of)
  for at, stray in job.routes {
    if job.color_of(:in_ribbon(stray.from)) is not none
        and job.color_of(:in_tube(stray.to)) is not none {
      continue
    }

    var shorter = copy job, numbers = List.filled_by(job.routes.size, index => index + 1)
    _ = shorter.routes.remove(at)
    _ = numbers.remove(at)
    expect renumbered(breakout.plan(shorter, status_of), numbers)
      == Sheet { ..sheet, rows: sheet.rows.filter(row => row.number != at + 1) }
  }
}

test "any cabinet's other routes are planned as if a stray weren't listed" (cabinet: Cabinet) {
  ignores_each_stray(cabinet.job(), fiber => cabinet.status(fiber))
}

test "so are any three routes that meet, wherever the stray is listed" {
  var routes = List<Route>()
  for _ in 0..3 { routes.push(route((1, each(1, 2)), (1, each(1, 2)))) }
  routes.insert(each(0..=3), each(route((1, 1), (1, 3)), route((2, 1), (1, 1))))
  ignores_each_stray(job_of([2], [2], [each(1, 2)], routes), _ => :dark)
}

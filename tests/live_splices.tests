// A ribbon fiber that's spliced to a live tube fiber carries that fiber's circuit.

import ../reading { marks, verdicts }
import ../records {
  FakeRecords, NoRecord, Records, live_in_ribbon, live_in_tube, questions, ribbon_fiber, sheet_for,
  sheet_from_records, tube_fiber,
}
import ../samples { fused, job_of, mass_fused, route, something_else, straight }

test "a broken-out ribbon is marked for a splice whose tube end is live, with routes or without" {
  var job = job_of([4], [4], [12], straight(1, 1, 2), [fused((1, 1), (1, 1), (1, 1))])
  live = [live_in_tube(1, 1, "HOSP-114")]
  mark = "already broken out, DO NOT CUT: ribbon 1 fiber 1 carries circuit HOSP-114"
  expect verdicts(sheet_for(job, live)) == ["already 1.1", "single 1.2"]
  expect marks(sheet_for(job, live)) == [mark]

  job.routes.clear()
  expect marks(sheet_for(job, live)) == [mark]
}

test "there's no sheet if the lookup fails for a spliced tube fiber, even one with no route"
    with Records = FakeRecords { unknown: [tube_fiber(1, 1)] } {
  job = job_of([4], [4], [12], [], [fused((1, 1), (1, 1), (1, 1))])
  expect sheet_from_records(job) fails NoRecord { .. }
}

test "a mass-fused ribbon is marked for its first fiber that's live at either end" {
  routes = [route((1, 4), (2, 1)), route((2, 1), (1, 3))]
  job = job_of([4, 4], [4, 4], [12], routes, [mass_fused(1, 1, (1, 1))])
  sheet = sheet_for(job, [live_in_tube(1, 2, "RAIL-9"), live_in_ribbon(1, 3, "BANK-7")])

  expect marks(sheet) == ["DO NOT CUT: ribbon 1 fiber 2 carries circuit RAIL-9", "leave whole"]
  expect verdicts(sheet) == [
    "ribbon 1 fiber 2 carries circuit RAIL-9",
    "East tube 1 fiber 3 is already spliced at tray 1 position 1",
  ]
}

test "a ribbon fiber keeps its own circuit if both ends are live" {
  existing = [fused((1, 1), (1, 4), (1, 1)), fused((1, 2), (1, 3), (1, 2))]
  job = job_of([4], [4, 4], [12], [route((1, 1), (2, 1)), route((1, 4), (2, 4))], existing)
  sheet = sheet_for(job, [
    live_in_tube(1, 4, "CCTV-2"),
    live_in_tube(1, 3, "OLD-1"),
    live_in_ribbon(1, 2, "SCHOOL-5"),
  ])

  expect verdicts(sheet) == ["ribbon 1 fiber 1 carries circuit CCTV-2", "single 1.3"]
  expect marks(sheet) == [
    "already broken out, DO NOT CUT: ribbon 1 fiber 1 carries circuit CCTV-2; "
      + "ribbon 1 fiber 2 carries circuit SCHOOL-5",
  ]
}

test "a wrong list makes no ribbon fiber live" {
  job = job_of([4], [4], [12], [], [fused((1, 1), (1, 1), (1, 1)), something_else((2, 1))])
  expect sheet_for(job, [live_in_tube(1, 1, "HOSP-114")]).ribbons == [:leave_whole]
}

test "a live tube end doesn't excuse the lookup from answering for the rest of the ribbon"
    with Records = FakeRecords {
      live: [live_in_tube(1, 1, "RAIL-9")],
      unknown: [ribbon_fiber(1, 4)],
    } {
  job = job_of([4], [4], [12], [], [mass_fused(1, 1, (1, 1))])
  expect sheet_from_records(job) fails NoRecord { .. }
}

test "a live fiber in the ribbon itself does, though the mark names the earlier one"
    with Records = FakeRecords {
      live: [live_in_tube(1, 1, "RAIL-9"), live_in_ribbon(1, 2, "BANK-7")],
      unknown: [ribbon_fiber(1, 4)],
    } {
  job = job_of([4], [4], [12], [], [mass_fused(1, 1, (1, 1))])
  expect marks(sheet_from_records(job)) == ["DO NOT CUT: ribbon 1 fiber 1 carries circuit RAIL-9"]
  expect questions().filter(fiber => fiber.starts_with("ribbon "))
    == ["ribbon 1 fiber 1", "ribbon 1 fiber 2"]
}

test "a broken-out ribbon's mark has every live fiber, or just its own first if the list is wrong" {
  var job = job_of([4], [4], [12], [], [fused((1, 1), (1, 1), (1, 1))])
  live = [
    live_in_tube(1, 1, "HOSP-114"),
    live_in_ribbon(1, 2, "BANK-7"),
    live_in_ribbon(1, 4, "CCTV-2"),
  ]
  expect marks(sheet_for(job, live)) == [
    "already broken out, DO NOT CUT: ribbon 1 fiber 1 carries circuit HOSP-114; "
      + "ribbon 1 fiber 2 carries circuit BANK-7; ribbon 1 fiber 4 carries circuit CCTV-2",
  ]

  job.existing.push(something_else((2, 1)))
  sheet = sheet_for(job, live)
  expect "{sheet}".lines()[0]
    == "NO WORK: entry 2 of the existing splices is wrong: there's no tray 2"
  expect marks(sheet) == ["DO NOT CUT: ribbon 1 fiber 2 carries circuit BANK-7"]
}

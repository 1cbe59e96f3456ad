import ./records {
  FakeRecords, NoRecord, Records, live_in_ribbon, live_in_tube, questions, status_in,
}
import ./samples { fused, job_of, mass_fused, route, something_else }

fn survey_of<E>(job: Job, lookup: readonly fn(Fiber) -> Status fails E) -> Survey fails E {
  Survey.of(job, Inventory.of(job), lookup)
}

test "it finds each ribbon's first live fiber, and each route's live tube fiber" {
  job = job_of([4, 4], [4], [], [route((1, 1), (1, 1)), route((1, 2), (1, 3))])
  first = live_in_ribbon(2, 3, "C-1")
  live = [first, live_in_ribbon(2, 4, "C-2"), live_in_tube(1, 3, "C-3")]

  found = survey_of(job, fiber => status_in(live, fiber))
  expect found.ribbons == [:dark, :live(first)]
  expect found.tube_circuits == Map.of_pairs([(job.routes[1].to, "C-3")])
}

test "it never asks about a fiber that doesn't exist" {
  job = job_of([2], [2], [], [route((1, 3), (1, 3)), route((2, 1), (2, 1))])
  found = survey_of(job, fiber => if job.color_of(fiber) is none {
    fail NoRecord { fiber }
  } else {
    :dark
  })

  expect found.tube_circuits.is_empty()
}

test "it asks about each ribbon up to its first live fiber, and each route's tube fiber once"
    with Records = FakeRecords { live: [live_in_ribbon(1, 2, "C-1")] } {
  job = job_of(
    [4, 2],
    [4],
    [],
    [route((1, 4), (1, 3)), route((9, 9), (1, 1)), route((2, 1), (1, 3))],
  )
  _ = survey_of(job, fiber => Records.status(fiber))

  expect questions() == [
    "ribbon 1 fiber 1",
    "ribbon 1 fiber 2",
    "ribbon 2 fiber 1",
    "ribbon 2 fiber 2",
    "East tube 1 fiber 3",
    "East tube 1 fiber 1",
  ]
}

test "it asks about all the fibers of a ribbon that's already broken out"
    with Records = FakeRecords { live: [live_in_ribbon(1, 2, "C-1")] } {
  job = job_of([3], [1], [1], [], [fused((1, 1), (1, 1), (1, 1))])
  _ = survey_of(job, fiber => Records.status(fiber))
  expect questions()
    == ["ribbon 1 fiber 1", "ribbon 1 fiber 2", "ribbon 1 fiber 3", "East tube 1 fiber 1"]
}

test "it asks once about each tube fiber that's spliced, unless the list is wrong"
    with Records = FakeRecords { live: [live_in_ribbon(1, 2, "C-1")] } {
  existing = [mass_fused(1, 1, (1, 1)), fused((2, 1), (2, 2), (1, 2))]
  var job = job_of([3, 2], [3, 2], [2], [route((2, 2), (1, 2))], existing)
  var wanted: List<Text> = ["East tube 1 fiber 2"]
  if each(false, true) {
    job.existing.push(something_else((2, 1)))
  } else {
    wanted.extend(["East tube 1 fiber 1", "East tube 1 fiber 3", "East tube 2 fiber 2"])
  }

  _ = survey_of(job, fiber => Records.status(fiber))
  expect questions().filter(fiber => not fiber.starts_with("ribbon ")) == wanted
}

test "a lookup that fails isn't taken to mean dark" {
  expect survey_of(job_of([2], [], [], []), fiber => fail NoRecord { fiber }) fails NoRecord { .. }
}

import ./samples { job_of, route, straight }

test "the sheet is in tray order, with the unplannable routes last" {
  routes = [route((9, 1), (2, 4)), route((1, 2), (2, 1)), route((1, 1), (2, 2))]
    + straight(2, 1, 2).reversed()

  rows = plan(job_of([2, 2], [2, 4], [2, 2], routes), _ => :dark).rows
  expect rows.map(row => row.number) == [5, 4, 3, 2, 1]
  expect rows.all(row => row.route == routes[row.number - 1])
}

test "a live ribbon isn't cut, even for a mass fusion that would fit" {
  lit = Fiber.in_ribbon(RibbonFiber { ribbon: 1, position: each(1..=12) })
  job = job_of([12], [12], [12], straight(1, 1, 12))

  rows = plan(job, fiber => if fiber == lit { :live("911 trunk") } else { :dark }).rows
  expect rows.size == 12
  expect rows.all(row => {
    row.outcome == :unplannable(:live(LiveFiber { fiber: lit, circuit: "911 trunk" }))
  })
}

test "an empty job has an empty sheet" {
  expect plan(job_of([], [], [], []), _ => :dark).rows.is_empty()
}

data RecordsDown {}

port Records {
  status(fiber: Fiber) readonly -> Status fails RecordsDown
}

type FakeRecords { is_down: Bool }

FakeRecords is Records {
  fn status(self, _fiber: Fiber) -> Status fails RecordsDown {
    if @is_down { fail RecordsDown {} }
    :dark
  }
}

test "the lookup may consult records through a port" with Records = FakeRecords { is_down: false } {
  job = job_of([2], [2], [1], straight(1, 1, 2))
  expect plan(job, fiber => Records.status(fiber)).rows.all(row => row.outcome is :spliced(_))
  expect Records.status.calls.size == 4
}

test "there's no sheet if the records are down" with Records = FakeRecords { is_down: true } {
  job = job_of([2], [2], [1], straight(1, 1, 2))
  expect plan(job, fiber => Records.status(fiber)) fails RecordsDown {}
}

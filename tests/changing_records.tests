// Plans against records that somebody else is changing, so that the lookup may give any answer each
// time that it's asked. The proofs can't cover that, since they take the lookup to be one table.

import breakout { Fiber, Job, Status }

import ./cabinets { Cabinet, Revisit }
import ./entries { homes_of }

// Nothing provides this port, so its answers are generated. Unlike the one in records.tests it
// can't fail, so every generated run gets a sheet.
port ChangingRecords {
  status(fiber: Fiber) readonly -> Status
}

test "nothing is cut that the lookup ever called live" (cabinet: Cabinet) {
  cuts_nothing_live(cabinet.job())
}

test "nor in a cabinet that has many existing splices" (revisit: Revisit) {
  cuts_nothing_live(revisit.cabinet().job())
}

fn cuts_nothing_live(job: Job) {
  sheet = breakout.plan(job, fiber => ChangingRecords.status(fiber))
  spliced = sheet.rows.filter(row => row.outcome is :spliced(_)).map(row => row.route)

  for call in ChangingRecords.status.calls {
    if call.result is :dark { continue }
    expect match call.args.fiber {
      :in_ribbon(end) if not homes_of(job, end.ribbon).is_empty() =>
        spliced.all(route => route.from != end)
      :in_ribbon(end) => spliced.all(route => route.from.ribbon != end.ribbon)
      :in_tube(end) => spliced.all(route => route.to != end)
    }
  }
}

// This is what lets the proofs speak for such a sheet too.
test "the sheet is the one that a table of the lookup's answers would get" (cabinet: Cabinet) {
  is_as_from_a_table(cabinet.job())
}

test "so is that of a cabinet that has many existing splices" (revisit: Revisit) {
  is_as_from_a_table(revisit.cabinet().job())
}

fn is_as_from_a_table(job: Job) {
  sheet = breakout.plan(job, fiber => ChangingRecords.status(fiber))

  answers = Map.of(ChangingRecords.status.calls, call => (call.args.fiber, call.result))
  expect answers.size == ChangingRecords.status.calls.size
  expect sheet == breakout.plan(job, fiber => answers[fiber] else panic("each call returned"))
}

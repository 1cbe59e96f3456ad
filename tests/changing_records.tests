// Plans against records that somebody else is changing, so that the lookup may give any answer each
// time that it's asked. The proofs can't cover that, since they take the lookup to be one table.

import breakout { Fiber, Status }

import ./cabinets { Cabinet }

// Nothing provides this port, so its answers are generated.
port Records {
  status(fiber: Fiber) readonly -> Status
}

test "nothing is cut that the lookup ever called live" (cabinet: Cabinet) {
  sheet = breakout.plan(cabinet.job(), fiber => Records.status(fiber))
  spliced = sheet.rows.filter(row => row.outcome is :spliced(_)).map(row => row.route)

  for call in Records.status.calls {
    if call.result is :dark { continue }
    expect match call.args.fiber {
      :in_ribbon(end) => spliced.all(route => route.from.ribbon != end.ribbon)
      :in_tube(end) => spliced.all(route => route.to != end)
    }
  }
}

// This is what lets the proofs speak for such a sheet too.
test "the sheet is the one that a table of the lookup's answers would get" (cabinet: Cabinet) {
  job = cabinet.job()
  sheet = breakout.plan(job, fiber => Records.status(fiber))

  answers = Map.of(Records.status.calls, call => (call.args.fiber, call.result))
  expect sheet == breakout.plan(job, fiber => answers[fiber] else panic("each call returned"))
}

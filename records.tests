// How the tests say which fibers are live, and see what the lookup is asked.

import ./breakout { Fiber, Job, LiveFiber, RibbonFiber, Sheet, Status, TubeFiber }

pub fn ribbon_fiber(ribbon: Int, position: Int) -> Fiber {
  :in_ribbon(RibbonFiber { ribbon, position })
}

// The tube is in East, which is the one cable of a sample job.
pub fn tube_fiber(tube: Int, position: Int) -> Fiber {
  :in_tube(TubeFiber { cable: "East", tube, position })
}

pub fn live_in_ribbon(ribbon: Int, position: Int, circuit: Str) -> LiveFiber {
  LiveFiber { fiber: ribbon_fiber(ribbon, position), circuit }
}

pub fn live_in_tube(tube: Int, position: Int, circuit: Str) -> LiveFiber {
  LiveFiber { fiber: tube_fiber(tube, position), circuit }
}

// Answers for a lookup. Any fiber that isn't listed is dark.
pub fn status_in(live: [LiveFiber], fiber: Fiber) -> Status {
  listed = live.first_where(entry => entry.fiber == fiber) else return :dark
  :live(listed.circuit)
}

// Plans a job in which just these fibers are live.
pub fn sheet_for(job: Job, live: [LiveFiber] = []) -> Sheet {
  breakout.plan(job, fiber => status_in(live, fiber))
}

pub data NoRecord { fiber: Fiber }

// A lookup that goes through this port leaves a list of what it was asked.
pub port Records {
  status(fiber: Fiber) readonly -> Status fails NoRecord
}

// It fails for the unknown fibers, or for every fiber if it's down.
pub data FakeRecords {
  live: List<LiveFiber> = [],
  unknown: List<Fiber> = [],
  is_down: Bool = false,
}

pub FakeRecords is Records {
  fn status(self, fiber: Fiber) -> Status fails NoRecord {
    if @is_down or @unknown.has(fiber) { fail NoRecord { fiber } }
    status_in(@live, fiber)
  }
}

pub fn sheet_from_records(job: Job) -> Sheet { breakout.plan(job, fiber => Records.status(fiber)) }

// Returns the fibers that the records have been asked about, in order, as they're printed.
pub fn questions() -> List<Text> { Records.status.calls.map(call => "{call.args.fiber}") }

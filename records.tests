// How the tests say which fibers are live.

import ./breakout { Fiber, Job, LiveFiber, RibbonFiber, Sheet, Status, TubeFiber }

pub fn live_in_ribbon(ribbon: Int, position: Int, circuit: Str) -> LiveFiber {
  LiveFiber { fiber: :in_ribbon(RibbonFiber { ribbon, position }), circuit }
}

// The tube is in East, which is the one cable of a sample job.
pub fn live_in_tube(tube: Int, position: Int, circuit: Str) -> LiveFiber {
  LiveFiber { fiber: :in_tube(TubeFiber { cable: "East", tube, position }), circuit }
}

// Answers for a lookup. Any fiber that isn't listed is dark.
pub fn status_in(live: [LiveFiber], fiber: Fiber) -> Status {
  listed = live.first_where(entry => entry.fiber == fiber) else return :dark
  :live(listed.circuit)
}

// Plans a job in which just these fibers are live.
pub fn sheet_for(job: Job, live: [LiveFiber] = []) -> Sheet {
  breakout.plan(job, fiber => status_in(live, fiber))
}

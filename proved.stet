// A function that takes a lookup is only proved for the lookups that the package passes it. This
// file passes one that stands for any records at all, and that fails where they have no answer.

import ./breakout { Fiber, Job, Sheet, Status }

pub data NoRecord {}

pub fn plan_from(job: Job, records: Map<Fiber, Status>) -> Sheet {
  // The `must` lines in breakout.stet can't cover the code that calls a lookup until it has one.
  claim never panics
  claim terminates

  // The plan's claims are about the sheets that it returns, so they'd all hold if it always failed.
  // This one also shows that the lookup isn't asked about a fiber that the job doesn't have.
  claim if every fiber: Fiber {
    if job.has(fiber) { records.has(fiber) }
  } {
    succeeds
  }

  breakout.plan(job, fiber => records.get(fiber) else fail NoRecord {})
}

// A function that takes a lookup is only proved for the lookups that the package passes it. This
// file passes one that stands for any records at all, and that fails where they have no answer.

import ./job { Fiber, Job }
import ./planner
import ./survey { Status, Survey }

pub data NoRecord {}

pub fn survey_from(job: Job, records: Map<Fiber, Status>) -> Survey {
  survey.of(job, fiber => records.get(fiber) else fail NoRecord {})
}

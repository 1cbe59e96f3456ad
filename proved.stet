// The claims that can't stand on `plan` itself, since they need a particular lookup or several
// calls:
// - that `plan` gives a sheet, and never panics or hangs, whatever the records say
// - that a second visit to the same job finds no work to do
// - that a list of existing splices reads back from its JSON
//
// Users don't import this file. It's only here to be proved.

part proofs/proved

import json

import ./breakout {
  ExistingSplice, Fiber, Job, Joint, Place, RibbonFiber, Route, Row, Sheet, Status,
}
import ./fusion { at_position }
import ./inventory {
  are_apart, has_end, is_broken_out, is_possible, is_right, is_spliced, list_is_right, makes, takes,
}
import ./rules { takes_a_position, was_cleared }
import ./screening { is_stray, share_a_fiber }
import ./sheet { new_splice }

pub data NoRecord {}

// A function that takes a lookup is only proved for the lookups that the package passes it. So this
// one, which nothing calls, has the plan's claims proved for an unknown lookup, as `stet add` does.
pub fn plan_with(job: Job, status_of: readonly fn(Fiber) -> Status fails NoRecord) -> Sheet
    fails NoRecord {
  breakout.plan(job, status_of)
}

// This lookup stands for any records at all, and fails where they have no answer.
pub fn plan_from(job: Job, records: Map<Fiber, Status>) -> Sheet {
  // The `must` lines in breakout.stet can't cover the code that calls a lookup until it has one.
  claim never panics
  claim terminates

  // The plan's claims are about the sheets that it returns, so they'd all hold if it always failed.
  // This one also shows that the lookup isn't asked about a fiber that the job doesn't have.
  claim if every fiber: Fiber {
    if job.has(fiber) { records.has(fiber) }
  } {
    succeeds
  }

  breakout.plan(job, fiber => records.get(fiber) else fail NoRecord {})
}

// Plans a job, and returns the sheet for planning it again once that work is done.
pub fn plan_again(job: Job, records: Map<Fiber, Status>) -> Sheet {
  claim never panics
  claim terminates

  // No work is ordered twice, and none that was refused is ordered after all.
  claim if succeeds {
    every row in result.rows { row.outcome is not :spliced(_) }
  }

  claim if succeeds {
    every handling in result.ribbons { handling is not :mass_fuse | :break_out }
  }

  // A wrong list would order no work either, but the next visit's is only wrong if this one's was.
  claim if succeeds and list_is_right(job) {
    every row in result.rows { row.outcome is not :unplannable(:wrong_entry(_)) }
  }

  sheet = visit(job, records)
  next = Job { ..job, existing: sheet.existing_after() }
  again = visit(next, records)
  proof if list_is_right(job) {
    list_stays_right(next, job, sheet.rows)
    nothing_more_fits(next, job, records, sheet.rows, again.rows)
  } else {
    prove next.existing == job.existing
  }

  again
}

// Any list of existing splices, right or wrong, reads back as it was saved.
pub proof fn list_reads_back(list: List<ExistingSplice>) {
  claim json.try_decode<List<ExistingSplice>>(json.encode(list)) == list
}

// This is `plan_from`, with what `plan_again` has to know of a sheet.
fn visit(job: Job, records: Map<Fiber, Status>) -> Sheet {
  claim if succeeds { result.existing_before == job.existing }
  claim if succeeds { is_sound(job, result.rows) }
  claim if succeeds { rules.gives_room_to_all_or_none(result.rows) }
  claim if succeeds { rules.refuses_room_only_when_short(job, result.rows) }
  claim if succeeds { rules.sums_up_the_rows(result.ribbons, result.rows) }
  claim if succeeds and list_is_right(job) { rules.positions_left_free(job, result.rows) >= 0 }
  claim if succeeds and list_is_right(job) { clears_the_open_routes(job, records, result.rows) }
  claim if succeeds {
    every row in result.rows {
      (row.outcome is :unplannable(:wrong_entry(_))) != list_is_right(job)
    }
  }

  sheet = plan_from(job, records)
  proof if list_is_right(job) { refused_routes_are_closed(job, records, sheet.rows) }
  sheet
}

// Plans the splice from a ribbon cable to loose-tube cables: which ribbons to mass-fuse whole,
// which to break out into single fibers, and where each splice goes in the trays.

pub module

must be proved
must not panic
must terminate

import ./color
import ./inventory { Inventory, is_broken_out, is_made, is_mass_fused, is_spliced, list_is_right }
import ./job
import ./liveness { counts_as_dark, counts_as_live }
import ./planner
import ./rules
import ./screening
import ./sheet
import ./survey { Survey }

// What a planner describes.
pub type Job = job.Job
pub type Ribbon = job.Ribbon
pub type Tube = job.Tube
pub type Tray = job.Tray
pub type Route = job.Route
pub type RibbonFiber = job.RibbonFiber
pub type TubeFiber = job.TubeFiber
pub type ExistingSplice = job.ExistingSplice
pub type SpliceKind = job.SpliceKind
pub type MassFusion = job.MassFusion
pub type Place = job.Place
pub type Color = color.Color
pub type Hue = color.Hue

// What the lookup is asked, and what it answers.
pub type Fiber = job.Fiber
pub type Status = liveness.Status

// What a plan says.
pub type Sheet = sheet.Sheet
pub type Handling = sheet.Handling
pub type Row = sheet.Row
pub type Outcome = sheet.Outcome
pub type Joint = sheet.Joint
pub type Fusion = sheet.Fusion
pub type Reason = screening.Reason
pub type LiveFiber = liveness.LiveFiber
pub type WrongEntry = inventory.WrongEntry
pub type Fault = inventory.Fault

// Returns the splice sheet for a job. A route that can't be made is on it too, with the reason.
//
// `status_of` says whether a fiber carries traffic. It's only asked about fibers that the job has.
// If it can't tell, have it fail, and the plan fails in the same way. A ribbon fiber also counts as
// live if an existing splice joins it to a live tube fiber.
pub fn plan<E>(job: Job, status_of: readonly fn(Fiber) -> Status fails E) -> Sheet fails E {
  // Both ends of a new splice are dark, and so is all of its ribbon, unless that's already loose.
  claim if succeeds {
    every row in result.rows {
      if row.outcome is :spliced(_) {
        status_of(:in_tube(row.route.to)) returns :dark and every end: RibbonFiber {
          if end.ribbon == row.route.from.ribbon
              and job.has(:in_ribbon(end))
              and (end == row.route.from or not is_broken_out(job.existing, end.ribbon)) {
            counts_as_dark(job, status_of, end)
          }
        }
      }
    }
  }

  // A ribbon is marked as live unless all of its fibers are dark, so it's never marked to be cut.
  // The mark of one that's already broken out leaves out none of its live fibers.
  claim if succeeds {
    result.ribbons.size == job.ribbons.size and every end: RibbonFiber {
      if job.has(:in_ribbon(end)) and result.ribbons[end.ribbon - 1] is not :live(_) {
        counts_as_dark(job, status_of, end)
          or (result.ribbons[end.ribbon - 1] is :already_broken_out(fibers)
            and any live in fibers { live.fiber == :in_ribbon(end) })
      }
    }
  }

  // Traffic that's found at either end of an existing splice runs through the ribbon, so it's
  // marked DO NOT CUT.
  claim if succeeds and list_is_right(job) {
    every route: Route {
      if is_made(job, route) and result.ribbons[route.from.ribbon - 1] is not :live(_) {
        (status_of(:in_ribbon(route.from)) returns :dark
            and status_of(:in_tube(route.to)) returns :dark)
          or (result.ribbons[route.from.ribbon - 1] is :already_broken_out(fibers)
            and any live in fibers { live.fiber == :in_ribbon(route.from) })
      }
    }
  }

  // It's only marked as live for a fiber of its own: the first that's live, with its circuit.
  claim if succeeds {
    every at, handling in result.ribbons {
      if handling is :live(live) {
        job.has(live.fiber)
          and live.fiber is :in_ribbon(end)
          and end.ribbon == at + 1
          and counts_as_live(job, status_of, live)
          and every earlier: RibbonFiber {
            if earlier.ribbon == end.ribbon and 1 <= earlier.position < end.position {
              counts_as_dark(job, status_of, earlier)
            }
          }
      }
    }
  }

  // Likewise, each fiber in the mark of a broken-out ribbon is its own, and live on that circuit.
  claim if succeeds {
    every at, handling in result.ribbons {
      if handling is :already_broken_out(fibers) {
        every live in fibers {
          job.has(live.fiber)
            and live.fiber is :in_ribbon(end)
            and end.ribbon == at + 1
            and counts_as_live(job, status_of, live)
        }
      }
    }
  }

  // A ribbon's mark says what earlier visits did to it, if the list of their splices is right.
  claim if succeeds {
    every at, handling in result.ribbons {
      (handling is :already_broken_out(_))
          == (list_is_right(job) and is_broken_out(job.existing, at + 1))
        and (handling is :live(_) | :already_broken_out(_)
          or (handling is :already_mass_fused)
            == (list_is_right(job) and is_mass_fused(job.existing, at + 1)))
    }
  }

  // A fiber that's given as a reason really is live, on that circuit.
  claim if succeeds {
    every row in result.rows {
      if row.outcome is :unplannable(:live(live)) { counts_as_live(job, status_of, live) }
    }
  }

  // A route gets the first of its faults, so one that would cut a live fiber is never reported as a
  // mere clash, or as short of room.
  claim if succeeds {
    every row in result.rows {
      if not list_is_right(job) {
        row.outcome is :unplannable(:wrong_entry(_))
      } else if is_made(job, row.route) {
        row.outcome is :already_spliced(_)
      } else if not job.has(:in_ribbon(row.route.from)) {
        row.outcome is :unplannable(:no_such_fiber(:in_ribbon(_)))
      } else if not job.cables.has(row.route.to.cable) {
        row.outcome is :unplannable(:no_such_cable(_))
      } else if not job.has(:in_tube(row.route.to)) {
        row.outcome is :unplannable(:no_such_fiber(:in_tube(_)))
      } else if result.ribbons[row.route.from.ribbon - 1] is :live(live) {
        row.outcome == :unplannable(:live(live))
      } else if not counts_as_dark(job, status_of, row.route.from) {
        row.outcome is :unplannable(:live(live)) and live.fiber == :in_ribbon(row.route.from)
      } else if not (status_of(:in_tube(row.route.to)) returns :dark) {
        row.outcome is :unplannable(:live(_))
      } else if is_spliced(job, :in_ribbon(row.route.from)) {
        row.outcome is :unplannable(:spliced_fiber(:in_ribbon(_), _))
      } else if is_spliced(job, :in_tube(row.route.to)) {
        row.outcome is :unplannable(:spliced_fiber(:in_tube(_), _))
      } else {
        true
      }
    }
  }

  // A cut can't be undone, so it waits until there's room for all of the ribbon's work.
  claim if succeeds {
    every row in result.rows {
      if row.outcome is :unplannable(:no_tray_room) {
        result.ribbons.get(row.route.from.ribbon - 1) is some(:leave_whole | :already_broken_out(_))
      }
    }
  }

  // The promises that follow have their full wording in rules.stet, under these names.
  claim if succeeds and list_is_right(job) {
    rules.finds_the_routes_that_are_made(job, result.rows)
  }

  claim if succeeds and list_is_right(job) { rules.positions_left_free(job, result.rows) >= 0 }
  claim if succeeds { rules.spares_existing_splices(job, result.rows) }
  claim if succeeds { rules.lists_each_route_once(job, result.rows) }
  claim if succeeds { rules.fits_the_trays(job, result.rows) }
  claim if succeeds { rules.mass_fuses_only_whole_ribbons(job, result.rows) }
  claim if succeeds { rules.breaks_out_only_when_needed(job, result.rows) }
  claim if succeeds { rules.splices_no_fiber_twice(result.rows) }
  claim if succeeds { rules.refuses_every_clash(job, result.rows) }
  claim if succeeds { rules.has_true_colors(job, result.rows) }
  claim if succeeds { rules.has_true_reasons(job, result.rows) }
  claim if succeeds { rules.refuses_room_only_when_short(job, result.rows) }
  claim if succeeds { rules.gives_room_to_all_or_none(result.rows) }
  claim if succeeds { rules.is_in_tray_order(result.rows) }
  claim if succeeds { rules.sums_up_the_rows(result.ribbons, result.rows) }

  // One single fusion is saved for each fiber of each ribbon that's marked to be mass-fused.
  claim if succeeds {
    result.single_fusions_saved()
      == rules.fibers_to_mass_fuse(job, result.ribbons, job.ribbons.size)
  }

  // A wrong list is reported even if there's no route to refuse, and its routes get the same entry.
  claim if succeeds { (result.wrong_entry is none) == list_is_right(job) }
  claim if succeeds and result.wrong_entry is some(wrong) {
    wrong.applies_to(job)
      and every row in result.rows { row.outcome == :unplannable(:wrong_entry(wrong)) }
  }

  // The next visit's list starts with every existing splice of the job that was planned.
  claim if succeeds { result.existing_before == job.existing }
  claim if succeeds { job.existing.is_prefix_of(result.existing_after()) }

  inventory = Inventory.of(job)
  survey = Survey.of(job, inventory, status_of)
  rows = match inventory.wrong {
    some(wrong) => planner.refuse_all(job, wrong)
    none => planner.plan_rows(job, inventory, survey)
  }

  proof if inventory.wrong is none { rules.ribbons_keep_their_kind(job, rows) }
  ribbons = planner.plan_ribbons(inventory, survey, rows)
  proof rules.mass_rows_add_up(job, ribbons, rows)

  // Each route has its first fault by the survey, and the survey agrees with the ribbons' marks and
  // with the lookup, at both ends of a route.
  proof {
    if inventory.wrong is none { planner.faults_come_in_order(job, inventory, survey, rows) }
    prove every end: RibbonFiber {
      if job.has(:in_ribbon(end)) {
        if ribbons[end.ribbon - 1] is :live(live) {
          survey.at_risk(end) == live
        } else if survey.at_risk(end) is some(live) {
          live.fiber == :in_ribbon(end) and not counts_as_dark(job, status_of, end)
        } else {
          counts_as_dark(job, status_of, end)
        }
      }
    }

    prove every row in rows {
      if job.has(:in_tube(row.route.to)) {
        survey.tube_circuits.has(row.route.to) != (status_of(:in_tube(row.route.to)) returns :dark)
      }
    }
  }

  Sheet { ribbons, rows, existing_before: job.existing, wrong_entry: inventory.wrong }
}

// Makes the parts of a sheet from a job and its survey.

part proofs/planner, proofs/planner_rules

import ./fusion
import ./inventory { Inventory, WrongEntry, is_made, is_spliced, list_is_right }
import ./job { Job, Place, Route }
import ./rack { Splice }
import ./rules { was_cleared }
import ./screening { Reason, first_obstacle }
import ./sheet { Handling, Joint, Outcome, Row }
import ./survey { Survey }

// Returns a row for each route, in the order of the work.
pub fn plan_rows(job: Job, inventory: Inventory, survey: Survey) -> List<Row> {
  proved require list_is_right(job) and inventory.describes(job, job.existing.size)
  proved require survey.covers(job, inventory.broken_out)
  claim keeps_the_rules(job, inventory, survey, result)
  claim rules.is_in_tray_order(result)

  var rows = draft_rows(job, inventory, survey)
  spec draft = rows

  sort_for_the_sheet(edit rows)
  proof rules_ignore_order(job, inventory, survey, rows, draft)
  rows
}

// Returns a row for each route of a job whose list of existing splices is wrong.
pub fn refuse_all(job: Job, wrong: WrongEntry) -> List<Row> {
  claim rules.lists_each_route_once(job, result)
  claim every row in result { row.outcome == :unplannable(:wrong_entry(wrong)) }

  List.filled_by(job.routes.size, at => {
    Row { number: at + 1, route: job.routes[at], outcome: :unplannable(:wrong_entry(wrong)) }
  })
}

// Returns what the rows call for doing with each ribbon.
pub fn plan_ribbons(inventory: Inventory, survey: Survey, rows: [Row]) -> List<Handling> {
  proved require follows_the_survey(survey, rows)
  proved require every row in rows {
    if row.outcome is :spliced(joint) {
      not inventory.mass_fused.has(row.route.from.ribbon)
        and (joint.fusion is :single or survey.ribbons[row.route.from.ribbon - 1] is not :loose(_))
    }
  }

  claim result.size == survey.ribbons.size
  claim rules.sums_up_the_rows(result, rows)
  claim every at, handling in result {
    match survey.ribbons[at] {
      :loose(fibers) =>
        handling is :already_broken_out(live) and live == fibers.filter_map(found => found)
      :live(live) => handling == :live(live)
      :dark => if inventory.mass_fused.has(at + 1) {
        handling is :already_mass_fused
      } else {
        handling is :mass_fuse | :break_out | :leave_whole
      }
    }
  }

  var ribbons = List.filled_by(survey.ribbons.size, at => match survey.ribbons[at] {
    :loose(fibers) => Handling.already_broken_out(fibers.filter_map(found => found))
    :live(live) => :live(live)
    :dark => if inventory.mass_fused.has(at + 1) { :already_mass_fused } else { :leave_whole }
  })

  for row in rows {
    :spliced(joint) = row.outcome else continue
    at = row.route.from.ribbon - 1
    if ribbons[at] is :already_broken_out(_) { continue }
    ribbons[at] = match joint.fusion {
      :mass => :mass_fuse
      :single => :break_out
    }
  }

  ribbons
}

fn sort_for_the_sheet(edit rows: List<Row>) {
  claim is_permutation(rows, old rows) and rules.is_in_tray_order(rows)

  rows.sort_by(sheet_order)
}

fn sheet_order(row: Row) -> (Int, Int, Int, Int) {
  match row.outcome {
    :spliced(joint) => (0, joint.place.tray, joint.place.position, row.route.from.position)
    :already_spliced(_) => (1, row.number, 0, 0)
    :unplannable(_) => (2, row.number, 0, 0)
  }
}

// Returns a row for each route, in the order of the job's routes.
fn draft_rows(job: Job, inventory: Inventory, survey: Survey) -> List<Row> {
  proved require list_is_right(job) and inventory.describes(job, job.existing.size)
  proved require survey.covers(job, inventory.broken_out)
  claim keeps_the_rules(job, inventory, survey, result)

  refusals = screening.screen(job, inventory, survey)
  cleared = cleared_routes(job.routes, refusals)
  whole = fusion.whole_ribbons(job, cleared)
  splices = Set.of(cleared.map(route => splice_of(route, whole)))
  places = rack.place_all(job.trays, job.existing, splices)

  rows = List.filled_by(job.routes.size, at => {
    route = job.routes[at]
    outcome = match refusals[at] {
      some(reason) => match inventory.place_of_route(job, route) {
        some(place) => Outcome.already_spliced(place)
        none => :unplannable(reason)
      }
      none => outcome_of(job, route, splice_of(route, whole), places)
    }

    Row { number: at + 1, route, outcome }
  })

  // Left to the one claim above, this would make the proof too long for `stet add`.
  prove rules.lists_each_route_once(job, rows)

  proof {
    draft = Draft { rows, cleared, whole, splices, places }
    mass_rows_are_whole(job, draft)
    shortages_show(job, draft)
    rows_take_no_more(job, draft)
    ribbons_fit_as_one(job, draft)
  }

  rows
}

fn cleared_routes(routes: [Route], refusals: [Reason?]) -> Set<Route> {
  require refusals.size == routes.size
  claim every at, route in routes {
    if refusals[at] is none { result.has(route) }
  }

  claim every route in result {
    any at, other in routes { other == route and refusals[at] is none }
  }

  var cleared = Set<Route>()
  for at, route in routes {
    if refusals[at] is none { cleared.add(route) }
  }

  cleared
}

fn splice_of(route: Route, whole_ribbons: Set<Int>) -> Splice {
  if whole_ribbons.has(route.from.ribbon) { :mass(route.from.ribbon) } else { :single(route.from) }
}

fn outcome_of(job: Job, route: Route, splice: Splice, places: Map<Splice, Place>) -> Outcome {
  proved require job.has(:in_ribbon(route.from)) and job.has(:in_tube(route.to))

  place = places.get(splice) else return :unplannable(:no_tray_room)
  :spliced(Joint {
    place,
    fusion: if splice is :mass(_) { :mass } else { :single },
    ribbon_color: job.color_of(:in_ribbon(route.from)) else panic("a cleared route has its fibers"),
    tube_color: job.color_of(:in_tube(route.to)) else panic("a cleared route has its fibers"),
  })
}

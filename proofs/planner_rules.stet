part of planner

// What the planner tells `plan` about its rows. It can't see the lookup, so it speaks of the
// survey, and `plan` turns that into its promises about live fibers.

// All the rules that hold whatever order the rows are in.
pub spec fn keeps_the_rules(job: Job, inventory: Inventory, survey: Survey, rows: [Row]) -> Bool {
  follows_the_survey(survey, rows)
    and reports_obstacles_first(job, inventory, survey, rows)
    and rules.finds_the_routes_that_are_made(job, rows)
    and rules.spares_existing_splices(job, rows)
    and rules.lists_each_route_once(job, rows)
    and rules.fits_the_trays(job, rows)
    and rules.positions_left_free(job, rows) >= 0
    and rules.mass_fuses_only_whole_ribbons(job, rows)
    and rules.breaks_out_only_when_needed(job, rows)
    and rules.splices_no_fiber_twice(rows)
    and rules.refuses_every_clash(job, rows)
    and rules.has_true_colors(job, rows)
    and rules.has_true_reasons(job, rows)
    and rules.refuses_room_only_when_short(job, rows)
    and rules.gives_room_to_all_or_none(rows)
}

// Nothing that the survey found live is spliced, and nothing else is called live.
pub spec fn follows_the_survey(survey: Survey, rows: [Row]) -> Bool {
  every row in rows {
    match row.outcome {
      :spliced(_) => survey.ribbons.get(row.route.from.ribbon - 1) is some(:dark | :loose(_))
        and survey.at_risk(row.route.from) is none
        and not survey.tube_circuits.has(row.route.to)
      :unplannable(:live(live)) => survey.would_cut(row.route, live)
      :already_spliced(_) | :unplannable(_) => true
    }
  }
}

// A missing, live or spliced fiber is reported ahead of a clash, or a lack of room.
pub spec fn reports_obstacles_first(
  job: Job,
  inventory: Inventory,
  survey: Survey,
  rows: [Row],
) -> Bool {
  every row in rows {
    if first_obstacle(job, inventory, survey, row.number - 1) is some(obstacle) {
      row.outcome is :already_spliced(_)
        or (row.outcome is :unplannable(reason) and reason == obstacle)
    }
  }
}

// The order of a route's faults, as `plan` claims it, but with the survey in place of the lookup.
pub spec fn has_its_first_fault(job: Job, survey: Survey, row: Row) -> Bool {
  Route { from, to } = row.route
  if is_made(job, row.route) {
    row.outcome is :already_spliced(_)
  } else if not job.has(:in_ribbon(from)) {
    row.outcome is :unplannable(:no_such_fiber(:in_ribbon(_)))
  } else if not job.cables.has(to.cable) {
    row.outcome is :unplannable(:no_such_cable(_))
  } else if not job.has(:in_tube(to)) {
    row.outcome is :unplannable(:no_such_fiber(:in_tube(_)))
  } else if survey.at_risk(from) is some(live) {
    row.outcome == :unplannable(:live(live))
  } else if survey.tube_circuits.has(to) {
    row.outcome is :unplannable(:live(_))
  } else if is_spliced(job, :in_ribbon(from)) {
    row.outcome is :unplannable(:spliced_fiber(:in_ribbon(_), _))
  } else if is_spliced(job, :in_tube(to)) {
    row.outcome is :unplannable(:spliced_fiber(:in_tube(_), _))
  } else {
    true
  }
}

// The inventory's index finds the same spliced fibers as the job's own list does.
pub proof fn faults_come_in_order(job: Job, inventory: Inventory, survey: Survey, rows: [Row]) {
  require inventory.describes(job, job.existing.size), rules.lists_each_route_once(job, rows)
  require reports_obstacles_first(job, inventory, survey, rows)
  require rules.finds_the_routes_that_are_made(job, rows)
  claim every row in rows { has_its_first_fault(job, survey, row) }
}

part of planner

// The rows of `draft_rows`, with what it worked out on the way to them.
type Draft {
  rows: List<Row>,
  cleared: Set<Route>,         // The routes that passed screening.
  whole: Set<Int>,             // The numbers of the ribbons that line up for a mass fusion.
  splices: Set<Splice>,        // What the cleared routes need.
  places: Map<Splice, Place>,  // Where the rack put those that fit.
}

// Whether the whole ribbons are those that line up, and the rows show what each cleared route got.
spec fn Draft.shows_its_routes(self, job: Job) -> Bool {
  (every route in @cleared {
    @whole.has(route.from.ribbon) == fusion.lands_whole(job, @cleared, route)
  })
    and (every route in @cleared {
      any row in @rows { row.route == route and was_cleared(row) }
    })
    and every row in @rows {
      if was_cleared(row) { @shows_its_place(row) }
    }
}

// Whether a cleared route's row shows the place that its splice was given, or that it got none.
spec fn Draft.shows_its_place(self, row: Row) -> Bool {
  @cleared.has(row.route)
    and if row.outcome is :spliced(joint) {
      @places.get(splice_of(row.route, @whole)) == joint.place
        and (joint.fusion is :mass) == @whole.has(row.route.from.ribbon)
    } else {
      not @places.has(splice_of(row.route, @whole))
    }
}

// Whether the splices are just those that the cleared routes need, and only they have places. This
// is kept apart from `shows_its_routes`, since it slows the proofs that don't use it.
spec fn Draft.has_its_splices(self) -> Bool {
  (every route in @cleared { @splices.has(splice_of(route, @whole)) })
    and (every splice in @splices {
      any route in @cleared { splice_of(route, @whole) == splice }
    })
    and every splice, _ in @places { @splices.has(splice) }
}

proof fn mass_rows_are_whole(job: Job, draft: Draft) {
  require draft.shows_its_routes(job)
  claim rules.mass_fuses_only_whole_ribbons(job, draft.rows)
  claim rules.breaks_out_only_when_needed(job, draft.rows)
}

// A ribbon's splices are all in one batch, so they get room together.
proof fn ribbons_fit_as_one(job: Job, draft: Draft) {
  require draft.shows_its_routes(job), draft.has_its_splices()
  require every one in draft.splices {
    every other in draft.splices {
      if rack.batch_of(one) == rack.batch_of(other) {
        draft.places.has(one) == draft.places.has(other)
      }
    }
  }

  claim rules.gives_room_to_all_or_none(draft.rows)
}

// A ribbon that the rack had too little room for is short of room by the rows' own count too.
proof fn shortages_show(job: Job, draft: Draft) {
  require draft.shows_its_routes(job), draft.has_its_splices()
  require every splice in draft.splices {
    draft.places.has(splice)
      or rack.capacity_of(job.trays) - job.existing.size - draft.places.size
        < rack.batch_size(draft.splices, rack.batch_of(splice))
  }

  claim rules.refuses_room_only_when_short(job, draft.rows)

  rows_take_the_places(job, draft)
  prove every row in draft.rows {
    if row.outcome is :unplannable(:no_tray_room) {
      rules.positions_left_free(job, draft.rows)
        < rules.positions_needed(job, draft.rows, row.route)
    }
  } by {
    batch_is_needed(job, draft, row.route)
  }
}

// A position that's given out has a row that takes it.
proof fn rows_take_the_places(job: Job, draft: Draft) {
  require draft.shows_its_routes(job), draft.has_its_splices()
  claim draft.places.size <= draft.rows.count(rules.takes_a_position)

  Draft { rows, cleared, whole, places, .. } = draft
  prove every route in cleared {
    if places.has(splice_of(route, whole)) {
      any row in rows {
        rules.takes_a_position(row) and splice_of(row.route, whole) == splice_of(route, whole)
      }
    }
  } by {
    prove if whole.has(route.from.ribbon) { cleared.has(fusion.at_position(route, 1)) }
  }

  each_has_a_row(places.keys(), rows, whole, rules.takes_a_position)
}

// Each row that takes a position has one of its own among those that were given out.
proof fn rows_take_no_more(job: Job, draft: Draft) {
  require draft.shows_its_routes(job)
  require draft.rows.all_distinct(row => row.number), rules.splices_no_fiber_twice(draft.rows)
  claim draft.rows.count(rules.takes_a_position) <= draft.places.size

  takers = draft.rows.filter(rules.takes_a_position)
  pigeonhole(takers, row => splice_of(row.route, draft.whole), draft.places.keys())
}

// If each of some different splices has a row that passes a test, at least that many rows pass it.
proof fn each_has_a_row(splices: [Splice], rows: [Row], whole: Set<Int>, passes: fn(Row) -> Bool) {
  require splices.all_distinct(splice => splice)
  require every splice in splices {
    any row in rows { passes(row) and splice_of(row.route, whole) == splice }
  }

  claim splices.size <= rows.count(passes)

  pigeonhole(splices, splice => splice, rows.filter(passes).map(row => splice_of(row.route, whole)))
}

// The rack asks no more room for a ribbon than its rows say that it needs.
proof fn batch_is_needed(job: Job, draft: Draft, route: Route) {
  require draft.shows_its_routes(job), draft.has_its_splices(), draft.cleared.has(route)
  claim rack.batch_size(draft.splices, rack.batch_of(splice_of(route, draft.whole)))
    <= rules.positions_needed(job, draft.rows, route)

  Draft { rows, whole, splices, .. } = draft
  key = rack.batch_of(splice_of(route, whole))
  batch = splices.keys().filter(splice => rack.batch_of(splice) == key)
  prove rules.lines_up(job, rows, route) == whole.has(route.from.ribbon)
  if whole.has(route.from.ribbon) {
    // A mass fusion is the only splice in its batch.
    pigeonhole(batch, splice => splice, [Splice.mass(route.from.ribbon)])
  } else {
    each_has_a_row(
      batch,
      rows,
      whole,
      row => was_cleared(row) and row.route.from.ribbon == route.from.ribbon,
    )
  }
}

proof fn rules_ignore_order(
  job: Job,
  inventory: Inventory,
  survey: Survey,
  rows: [Row],
  draft: [Row],
) {
  require is_permutation(rows, draft), keeps_the_rules(job, inventory, survey, draft)
  claim keeps_the_rules(job, inventory, survey, rows)

  permutation_has_same_items(rows, draft)
  fusions_ignore_order(job, rows, draft)
  room_ignores_order(job, rows, draft)
  prove rules.lists_each_route_once(job, rows)
}

// The order of the rows has no bearing on which ribbons should be mass-fused.
proof fn fusions_ignore_order(job: Job, rows: [Row], draft: [Row]) {
  require every row in rows { draft.has(row) }
  require every row in draft { rows.has(row) }
  require rules.mass_fuses_only_whole_ribbons(job, draft)
  require rules.breaks_out_only_when_needed(job, draft)
  claim rules.mass_fuses_only_whole_ribbons(job, rows)
  claim rules.breaks_out_only_when_needed(job, rows)
}

// The order of the rows has no bearing on how much room is free or needed.
proof fn room_ignores_order(job: Job, rows: [Row], draft: [Row]) {
  require is_permutation(rows, draft), rules.refuses_room_only_when_short(job, draft)
  claim rules.refuses_room_only_when_short(job, rows)

  prove every row in rows {
    rules.positions_needed(job, rows, row.route) == rules.positions_needed(job, draft, row.route)
  }
}

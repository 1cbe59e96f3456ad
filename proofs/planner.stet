part of planner

// Whether each cleared route's row shows the place that its splice was given.
spec fn shows_the_places(
  rows: [Row],
  cleared: Set<Route>,
  whole: Set<Int>,
  places: Map<Splice, Place>,
) -> Bool {
  every row in rows {
    if was_cleared(row) {
      cleared.has(row.route)
        and if row.outcome is :spliced(joint) {
          places.get(splice_of(row.route, whole)) == joint.place
            and (joint.fusion is :mass) == whole.has(row.route.from.ribbon)
        } else {
          not places.has(splice_of(row.route, whole))
        }
    }
  }
}

proof fn mass_rows_are_whole(
  job: Job,
  rows: [Row],
  cleared: Set<Route>,
  whole: Set<Int>,
  places: Map<Splice, Place>,
) {
  require shows_the_places(rows, cleared, whole, places)
  require every route in cleared {
    any row in rows { row.route == route and was_cleared(row) }
  }

  require every route in cleared {
    whole.has(route.from.ribbon) == fusion.lands_whole(job, cleared, route)
  }

  claim rules.mass_fuses_only_whole_ribbons(job, rows)
  claim rules.breaks_out_only_when_needed(job, rows)
}

// A ribbon's splices are all in one batch, so they get room together.
proof fn ribbons_fit_as_one(
  rows: [Row],
  cleared: Set<Route>,
  whole: Set<Int>,
  places: Map<Splice, Place>,
  splices: Set<Splice>,
) {
  require shows_the_places(rows, cleared, whole, places)
  require every route in cleared { splices.has(splice_of(route, whole)) }
  require every one in splices {
    every other in splices {
      if rack.batch_of(one) == rack.batch_of(other) { places.has(one) == places.has(other) }
    }
  }

  claim rules.gives_room_to_all_or_none(rows)
}

// A ribbon that the rack had too little room for is short of room by the rows' own count too.
proof fn shortages_show(
  job: Job,
  rows: [Row],
  cleared: Set<Route>,
  whole: Set<Int>,
  places: Map<Splice, Place>,
  splices: Set<Splice>,
) {
  require shows_the_places(rows, cleared, whole, places)
  require every route in cleared {
    any row in rows { row.route == route and was_cleared(row) }
  }

  require every route in cleared {
    whole.has(route.from.ribbon) == fusion.lands_whole(job, cleared, route)
  }

  require every route in cleared { splices.has(splice_of(route, whole)) }
  require every splice in splices {
    any route in cleared { splice_of(route, whole) == splice }
  }

  require every splice, _ in places { splices.has(splice) }
  require every splice in splices {
    places.has(splice)
      or rack.capacity_of(job.trays) - job.existing.size - places.size
        < rack.batch_size(splices, rack.batch_of(splice))
  }

  claim rules.refuses_room_only_when_short(job, rows)

  rows_take_the_places(job, rows, cleared, whole, places)
  prove every row in rows {
    if row.outcome is :unplannable(:no_tray_room) {
      rules.positions_left_free(job, rows) < rules.positions_needed(job, rows, row.route)
    }
  } by {
    batch_is_needed(job, rows, cleared, whole, places, splices, row.route)
  }
}

// A position that's given out has a row that takes it.
proof fn rows_take_the_places(
  job: Job,
  rows: [Row],
  cleared: Set<Route>,
  whole: Set<Int>,
  places: Map<Splice, Place>,
) {
  require shows_the_places(rows, cleared, whole, places)
  require every route in cleared {
    any row in rows { row.route == route and was_cleared(row) }
  }

  require every route in cleared {
    whole.has(route.from.ribbon) == fusion.lands_whole(job, cleared, route)
  }

  require every splice, _ in places {
    any route in cleared { splice_of(route, whole) == splice }
  }

  claim places.size <= rows.count(rules.takes_a_position)

  prove every route in cleared {
    if places.has(splice_of(route, whole)) {
      any row in rows {
        rules.takes_a_position(row) and splice_of(row.route, whole) == splice_of(route, whole)
      }
    }
  } by {
    prove if whole.has(route.from.ribbon) { cleared.has(fusion.at_position(route, 1)) }
  }

  each_has_a_row(places.keys(), rows, whole, rules.takes_a_position)
}

// Each row that takes a position has one of its own among those that were given out.
proof fn rows_take_no_more(
  rows: [Row],
  cleared: Set<Route>,
  whole: Set<Int>,
  places: Map<Splice, Place>,
) {
  require shows_the_places(rows, cleared, whole, places)
  require rows.all_distinct(row => row.number), rules.splices_no_fiber_twice(rows)
  claim rows.count(rules.takes_a_position) <= places.size

  takers = rows.filter(rules.takes_a_position)
  pigeonhole(takers, row => splice_of(row.route, whole), places.keys())
}

// If each of some different splices has a row that passes a test, at least that many rows pass it.
proof fn each_has_a_row(splices: [Splice], rows: [Row], whole: Set<Int>, passes: fn(Row) -> Bool) {
  require splices.all_distinct(splice => splice)
  require every splice in splices {
    any row in rows { passes(row) and splice_of(row.route, whole) == splice }
  }

  claim splices.size <= rows.count(passes)

  pigeonhole(splices, splice => splice, rows.filter(passes).map(row => splice_of(row.route, whole)))
}

// The rack asks no more room for a ribbon than its rows say that it needs.
proof fn batch_is_needed(
  job: Job,
  rows: [Row],
  cleared: Set<Route>,
  whole: Set<Int>,
  places: Map<Splice, Place>,
  splices: Set<Splice>,
  route: Route,
) {
  require shows_the_places(rows, cleared, whole, places)
  require every other in cleared {
    any row in rows { row.route == other and was_cleared(row) }
  }

  require every splice in splices {
    any other in cleared { splice_of(other, whole) == splice }
  }

  require whole.has(route.from.ribbon) == fusion.lands_whole(job, cleared, route)
  claim rack.batch_size(splices, rack.batch_of(splice_of(route, whole)))
    <= rules.positions_needed(job, rows, route)

  key = rack.batch_of(splice_of(route, whole))
  batch = splices.keys().filter(splice => rack.batch_of(splice) == key)
  prove rules.lines_up(job, rows, route) == whole.has(route.from.ribbon)
  if whole.has(route.from.ribbon) {
    pigeonhole(batch, splice => splice, [Splice.mass(route.from.ribbon)])
  } else {
    each_has_a_row(
      batch,
      rows,
      whole,
      row => was_cleared(row) and row.route.from.ribbon == route.from.ribbon,
    )
  }
}

proof fn rules_ignore_order(
  job: Job,
  inventory: Inventory,
  survey: Survey,
  rows: [Row],
  draft: [Row],
) {
  require is_permutation(rows, draft), keeps_the_rules(job, inventory, survey, draft)
  claim keeps_the_rules(job, inventory, survey, rows)

  permutation_has_same_items(rows, draft)
  fusions_ignore_order(job, rows, draft)
  room_ignores_order(job, rows, draft)
  prove rules.lists_each_route_once(job, rows)
  prove rules.fits_the_trays(job, rows)
  prove rules.splices_no_fiber_twice(rows)
}

// The order of the rows has no bearing on which ribbons should be mass-fused.
proof fn fusions_ignore_order(job: Job, rows: [Row], draft: [Row]) {
  require every row in rows { draft.has(row) }
  require every row in draft { rows.has(row) }
  require rules.mass_fuses_only_whole_ribbons(job, draft)
  require rules.breaks_out_only_when_needed(job, draft)
  claim rules.mass_fuses_only_whole_ribbons(job, rows)
  claim rules.breaks_out_only_when_needed(job, rows)
}

// The order of the rows has no bearing on how much room is free or needed.
proof fn room_ignores_order(job: Job, rows: [Row], draft: [Row]) {
  require is_permutation(rows, draft), rules.refuses_room_only_when_short(job, draft)
  claim rules.refuses_room_only_when_short(job, rows)

  prove every row in rows {
    rules.positions_needed(job, rows, row.route) == rules.positions_needed(job, draft, row.route)
  }
}

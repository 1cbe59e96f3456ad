part of proved

// Why the next visit has nothing to do: the routes that its screening clears are just the ones that
// lacked room on this visit, and the trays have no more room for them than this one left.

spec fn is_dark(records: Map<Fiber, Status>, fiber: Fiber) -> Bool {
  records.get(fiber) is some(:dark)
}

spec fn ribbon_is_dark(job: Job, records: Map<Fiber, Status>, ribbon: Int) -> Bool {
  every end: RibbonFiber {
    if end.ribbon == ribbon and job.has(:in_ribbon(end)) { is_dark(records, :in_ribbon(end)) }
  }
}

// Whether only a lack of room could stop the route with this number.
spec fn is_open(job: Job, records: Map<Fiber, Status>, number: Int, route: Route) -> Bool {
  not is_stray(job, route)
    and is_dark(records, :in_ribbon(route.from))
    and is_dark(records, :in_tube(route.to))
    and (is_broken_out(job.existing, route.from.ribbon)
      or ribbon_is_dark(job, records, route.from.ribbon))
    and not is_spliced(job, :in_ribbon(route.from))
    and not is_spliced(job, :in_tube(route.to))
    and every at, other in job.routes {
      if share_a_fiber(route, other) and not is_stray(job, other) {
        other == route and number <= at + 1
      }
    }
}

spec fn clears_the_open_routes(job: Job, records: Map<Fiber, Status>, rows: [Row]) -> Bool {
  every row in rows {
    was_cleared(row) == is_open(job, records, row.number, row.route)
  }
}

proof fn refused_routes_are_closed(job: Job, records: Map<Fiber, Status>, rows: [Row]) {
  require list_is_right(job), rules.lists_each_route_once(job, rows)
  require rules.has_true_reasons(job, rows), rules.finds_the_routes_that_are_made(job, rows)
  require every row in rows {
    if row.outcome is :unplannable(:live(live)) {
      not is_dark(records, live.fiber) or is_spliced(job, live.fiber)
    }
  }

  claim every row in rows {
    was_cleared(row) or not is_open(job, records, row.number, row.route)
  }
}

// The rules that a sheet's new work follows.
spec fn is_sound(job: Job, rows: [Row]) -> Bool {
  rules.lists_each_route_once(job, rows)
    and rules.fits_the_trays(job, rows)
    and rules.spares_existing_splices(job, rows)
    and rules.splices_no_fiber_twice(rows)
    and rules.mass_fuses_only_whole_ribbons(job, rows)
    and rules.has_true_colors(job, rows)
}

// Whether the next job is this one, with the rows' work added to its existing splices.
spec fn comes_after(next: Job, job: Job, rows: [Row]) -> Bool {
  identical(next.ribbons, job.ribbons)
    and identical(next.cables, job.cables)
    and identical(next.trays, job.trays)
    and identical(next.routes, job.routes)
    and next.existing == job.existing + rows.filter_map(new_splice)
}

proof fn one_entry_a_position(rows: [Row]) {
  claim rows.filter_map(new_splice).size == rows.count(takes_a_position)
}

proof fn places_stay_distinct(rows: [Row]) {
  require every a, one in rows {
    every b, other in rows {
      if a != b and new_splice(one) is some(x) and new_splice(other) is some(y) {
        x.place != y.place
      }
    }
  }

  claim rows.filter_map(new_splice).all_distinct(splice => splice.place)

  if rows.size > 0 { places_stay_distinct(rows[..rows.size - 1]) }
}

proof fn entries_have_their_own_places(job: Job, rows: [Row]) {
  require is_sound(job, rows)
  claim rows.filter_map(new_splice).all_distinct(splice => splice.place)

  places_stay_distinct(rows)
}

spec fn is_taken_at(rows: [Row], fiber: Fiber, place: Place) -> Bool {
  any row in rows {
    has_end(row.route, fiber) and row.outcome is :spliced(joint) and joint.place == place
  }
}

// Each fiber of a row's entry belongs to a row that's spliced at the same place.
proof fn entry_takes_its_rows(
  job: Job,
  rows: [Row],
  row: Row,
  splice: ExistingSplice,
  fiber: Fiber,
) {
  require rules.mass_fuses_only_whole_ribbons(job, rows), rows.has(row)
  require new_splice(row) == splice, takes(job, splice, fiber)
  claim is_taken_at(rows, fiber, splice.place)

  position = match fiber {
    :in_ribbon(end) => end.position
    :in_tube(end) => end.position
  }

  if splice.kind is :mass(_) { prove has_end(at_position(row.route, position), fiber) }
}

// Each row that's spliced has an entry that makes its route.
proof fn row_has_an_entry(job: Job, rows: [Row], row: Row) {
  require rules.mass_fuses_only_whole_ribbons(job, rows), rules.has_true_colors(job, rows)
  require rows.has(row), row.outcome is :spliced(_)
  claim any splice in rows.filter_map(new_splice) { makes(job, splice, row.route) }

  if row.outcome is :spliced(Joint { fusion: :mass, .. }) {
    prove any first in rows {
      first.route == at_position(row.route, 1)
        and new_splice(first) is some(splice)
        and makes(job, splice, row.route)
    }
  } else {
    // A single fusion's row has an entry of its own.
    prove new_splice(row) is some(splice) and makes(job, splice, row.route)
  }
}

proof fn same_fibers(next: Job, job: Job) {
  require identical(next.ribbons, job.ribbons), identical(next.cables, job.cables)
  claim every fiber: Fiber { next.has(fiber) == job.has(fiber) }
  claim every splice: ExistingSplice {
    every fiber: Fiber { takes(next, splice, fiber) == takes(job, splice, fiber) }
  }
}

spec fn is_newly_spliced(rows: [Row], fiber: Fiber) -> Bool {
  any row in rows { row.outcome is :spliced(_) and has_end(row.route, fiber) }
}

proof fn spliced_next_time(next: Job, job: Job, rows: [Row], fiber: Fiber) {
  require comes_after(next, job, rows)
  require rules.mass_fuses_only_whole_ribbons(job, rows), rules.has_true_colors(job, rows)
  claim is_spliced(next, fiber) == (is_spliced(job, fiber) or is_newly_spliced(rows, fiber))

  prove every row in rows {
    if row.outcome is :spliced(_) and has_end(row.route, fiber) { is_spliced(next, fiber) }
  } by {
    row_has_an_entry(job, rows, row)
  }

  prove every row in rows {
    if new_splice(row) is some(splice) and takes(job, splice, fiber) {
      is_newly_spliced(rows, fiber)
    }
  } by {
    if new_splice(row) is some(entry) { entry_takes_its_rows(job, rows, row, entry, fiber) }
  }
}

proof fn broken_out_next_time(next: Job, job: Job, rows: [Row], ribbon: Int) {
  require comes_after(next, job, rows)
  claim if is_broken_out(job.existing, ribbon) { is_broken_out(next.existing, ribbon) }
  claim if is_broken_out(next.existing, ribbon) {
    is_broken_out(job.existing, ribbon) or any row in rows {
      row.outcome is :spliced(_) and row.route.from.ribbon == ribbon
    }
  }
}

proof fn open_next_time(next: Job, job: Job, records: Map<Fiber, Status>, rows: [Row], row: Row) {
  require comes_after(next, job, rows), is_sound(job, rows), rows.has(row)
  require clears_the_open_routes(job, records, rows)
  claim is_open(next, records, row.number, row.route)
    == (row.outcome is :unplannable(:no_tray_room))

  from = Fiber.in_ribbon(row.route.from)
  to = Fiber.in_tube(row.route.to)
  ribbon = row.route.from.ribbon
  same_fibers(next, job)
  spliced_next_time(next, job, rows, from)
  spliced_next_time(next, job, rows, to)
  broken_out_next_time(next, job, rows, ribbon)

  prove if row.outcome is :unplannable(:no_tray_room) {
    every other in rows {
      if other.outcome is :spliced(_) { not share_a_fiber(row.route, other.route) }
    }
  }
}

// Whether the routes that are cleared on the next visit are the ones that lacked room on this one.
spec fn retries_the_rest(again: [Row], rows: [Row]) -> Bool {
  (every later in again {
    if was_cleared(later) {
      any row in rows {
        row.route == later.route and row.outcome is :unplannable(:no_tray_room)
      }
    }
  })
    and every row in rows {
      if row.outcome is :unplannable(:no_tray_room) {
        any later in again {
          later.number == row.number and later.route == row.route and was_cleared(later)
        }
      }
    }
}

proof fn the_rest_are_retried(
  next: Job,
  job: Job,
  records: Map<Fiber, Status>,
  rows: [Row],
  again: [Row],
) {
  require comes_after(next, job, rows),
    is_sound(job, rows),
    rules.lists_each_route_once(next, again)
  require clears_the_open_routes(job, records, rows), clears_the_open_routes(next, records, again)
  claim retries_the_rest(again, rows)

  prove every row in rows {
    is_open(next, records, row.number, row.route) == (row.outcome is :unplannable(:no_tray_room))
  } by {
    open_next_time(next, job, records, rows, row)
  }

  prove every later in again {
    any row in rows { row.number == later.number and row.route == later.route }
  }
}

// To splice a ribbon on the next visit would take all the positions that it needed on this one.
proof fn needs_as_much(next: Job, job: Job, rows: [Row], again: [Row], later: Row) {
  require identical(next.ribbons, job.ribbons), identical(next.cables, job.cables)
  require retries_the_rest(again, rows), rows.all_distinct(row => row.number)
  require rules.gives_room_to_all_or_none(rows), rules.gives_room_to_all_or_none(again)
  require rules.mass_fuses_only_whole_ribbons(next, again)
  require again.has(later), later.outcome is :spliced(_)
  claim any row in rows {
    row.outcome is :unplannable(:no_tray_room)
      and rules.positions_needed(job, rows, row.route) <= again.count(takes_a_position)
  }

  ribbon = later.route.from.ribbon
  if again.first_where(
    row => row.route.from.ribbon == ribbon and row.outcome is :spliced(Joint { fusion: :mass, .. })
  ) is some(mass) {
    prove rules.lines_up(job, rows, mass.route)
    prove any row in again {
      row.route == at_position(mass.route, 1) and takes_a_position(row)
    }
  } else {
    rules.counts_no_more(
      rows,
      row => was_cleared(row) and row.route.from.ribbon == ribbon,
      again,
      takes_a_position,
    )
  }
}

proof fn nothing_more_fits(
  next: Job,
  job: Job,
  records: Map<Fiber, Status>,
  rows: [Row],
  again: [Row],
) {
  require comes_after(next, job, rows), is_sound(job, rows), is_sound(next, again)
  require clears_the_open_routes(job, records, rows), clears_the_open_routes(next, records, again)
  require rules.gives_room_to_all_or_none(rows), rules.gives_room_to_all_or_none(again)
  require rules.refuses_room_only_when_short(job, rows), rules.positions_left_free(next, again) >= 0
  claim every later in again { later.outcome is not :spliced(_) }

  the_rest_are_retried(next, job, records, rows, again)
  one_entry_a_position(rows)

  // The next visit only has the positions that this one left, and they were too few for any ribbon.
  prove again.count(takes_a_position) <= rules.positions_left_free(job, rows)
  if again.first_where(row => row.outcome is :spliced(_)) is some(later) {
    needs_as_much(next, job, rows, again, later)
  }
}

// The entry for a row is right by itself, and is apart from the old entries.
proof fn entry_is_new(job: Job, rows: [Row], splice: ExistingSplice) {
  require is_sound(job, rows), rows.filter_map(new_splice).has(splice)
  claim is_possible(job, splice)
  claim every old_splice in job.existing { are_apart(job, old_splice, splice) }
  claim every fiber: Fiber {
    if takes(job, splice, fiber) { is_taken_at(rows, fiber, splice.place) }
  }

  if rows.first_where(row => new_splice(row) == splice) is some(row) {
    prove every fiber: Fiber {
      if takes(job, splice, fiber) { is_taken_at(rows, fiber, splice.place) }
    } by {
      entry_takes_its_rows(job, rows, row, splice, fiber)
    }
  }
}

proof fn entries_are_apart(job: Job, rows: [Row], a: Int, b: Int) {
  require is_sound(job, rows), 0 <= a < b < rows.filter_map(new_splice).size
  claim are_apart(job, rows.filter_map(new_splice)[a], rows.filter_map(new_splice)[b])

  entries = rows.filter_map(new_splice)
  entries_have_their_own_places(job, rows)
  entry_is_new(job, rows, entries[a])
  entry_is_new(job, rows, entries[b])
}

proof fn list_stays_right(next: Job, job: Job, rows: [Row]) {
  require comes_after(next, job, rows), is_sound(job, rows), list_is_right(job)
  claim list_is_right(next)

  count = job.existing.size
  prove every at in 0..next.existing.size { is_right(next, at) } by {
    if at >= count {
      entry_is_new(job, rows, rows.filter_map(new_splice)[at - count])
      prove every earlier in 0..at {
        are_apart(job, next.existing[earlier], next.existing[at])
      } by {
        if earlier >= count { entries_are_apart(job, rows, earlier - count, at - count) }
      }
    }
  }
}

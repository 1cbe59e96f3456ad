part of planner

// Whether each cleared route's row shows the place that its splice was given.
spec fn follows(
  rows: [Row],
  cleared: Set<Route>,
  whole: Set<Int>,
  places: Map<Splice, Place>,
) -> Bool {
  every row in rows {
    if was_cleared(row) {
      cleared.has(row.route)
        and if row.outcome is :spliced(joint) {
          places.get(splice_of(row.route, whole)) == joint.place
            and (joint.fusion is :mass) == whole.has(row.route.from.ribbon)
        } else {
          not places.has(splice_of(row.route, whole))
        }
    }
  }
}

proof fn mass_rows_are_whole(
  job: Job,
  rows: [Row],
  cleared: Set<Route>,
  whole: Set<Int>,
  places: Map<Splice, Place>,
) {
  require follows(rows, cleared, whole, places)
  require every route in cleared {
    any row in rows { row.route == route and was_cleared(row) }
  }

  require every route in cleared {
    whole.has(route.from.ribbon) == fusion.lands_whole(job, cleared, route)
  }

  claim rules.mass_fuses_only_whole_ribbons(job, rows)
  claim rules.breaks_out_only_when_needed(job, rows)
}

part of rules

// Whether a row is mass-fused, and its ribbon fiber is no later than this one.
spec fn is_fused_by(row: Row, ribbon: Int, position: Int) -> Bool {
  row.outcome is :spliced(Joint { fusion: :mass, .. })
    and (row.route.from.ribbon < ribbon
      or (row.route.from.ribbon == ribbon and row.route.from.position <= position))
}

spec fn fused_by(rows: [Row], ribbon: Int, position: Int) -> Int {
  rows.count(row => is_fused_by(row, ribbon, position))
}

// Whether the mass-fused rows are the fibers of the ribbons that are marked so, once each.
spec fn fuses_as_marked(job: Job, ribbons: [Handling], rows: [Row]) -> Bool {
  ribbons.size == job.ribbons.size
    and (every row in rows {
      if row.outcome is :spliced(Joint { fusion: :mass, .. }) {
        job.has(:in_ribbon(row.route.from)) and ribbons[row.route.from.ribbon - 1] is :mass_fuse
      }
    })
    and (every at, handling in ribbons {
      every position in 1..=job.ribbon_size(at + 1) {
        if handling is :mass_fuse {
          any row in rows {
            splices(row, at + 1, :mass) and row.route.from.position == position
          }
        }
      }
    })
    and every a, one in rows {
      every b, other in rows {
        if a != b and one.outcome is :spliced(_) and other.outcome is :spliced(_) {
          one.route.from != other.route.from
        }
      }
    }
}

// Each fiber of a ribbon that's mass-fused adds one to the count.
proof fn counts_fibers(job: Job, ribbons: [Handling], rows: [Row], ribbon: Int, position: Int) {
  require fuses_as_marked(job, ribbons, rows)
  require 1 <= ribbon <= ribbons.size and ribbons[ribbon - 1] is :mass_fuse
  require 0 <= position <= job.ribbon_size(ribbon)
  claim fused_by(rows, ribbon, position) == fused_by(rows, ribbon, 0) + position
  decreases position

  if position == 0 { return }
  counts_fibers(job, ribbons, rows, ribbon, position - 1)

  // Just one row has this fiber, so it's the only one on which the two counts differ.
  if rows.find_where(row => splices(row, ribbon, :mass) and row.route.from.position == position)
      is some(at) {
    count_differs_at(
      rows,
      at,
      row => is_fused_by(row, ribbon, position),
      row => is_fused_by(row, ribbon, position - 1),
    )
  }
}

// Each ribbon that's mass-fused adds its size to the count, and any other adds nothing.
proof fn counts_ribbons(job: Job, ribbons: [Handling], rows: [Row], count: Int) {
  require fuses_as_marked(job, ribbons, rows)
  require 0 <= count <= ribbons.size
  claim fused_by(rows, count + 1, 0) == fibers_to_mass_fuse(job, ribbons, count)
  decreases count

  if count == 0 { return }

  counts_ribbons(job, ribbons, rows, count - 1)
  last = if ribbons[count - 1] is :mass_fuse { job.ribbon_size(count) } else { 0 }
  if last > 0 { counts_fibers(job, ribbons, rows, count, last) }
}

// A mass fusion takes every fiber of its ribbon, which leaves none for a single fusion.
proof fn fusions_never_mix(job: Job, rows: [Row], one: Row, other: Row) {
  require lists_each_route_once(job, rows), splices_no_fiber_twice(rows)
  require mass_fuses_only_whole_ribbons(job, rows)
  require rows.has(one), rows.has(other), job.has(:in_ribbon(other.route.from))
  require splices(one, other.route.from.ribbon, :mass)
  claim not splices(other, other.route.from.ribbon, :single)

  prove any row in rows {
    row.route == at_position(one.route, other.route.from.position)
      and splices(row, other.route.from.ribbon, :mass)
  }
}

// There are as many mass-fused rows as there are fibers in the ribbons that are marked so.
pub proof fn mass_rows_add_up(job: Job, ribbons: [Handling], rows: [Row]) {
  require ribbons.size == job.ribbons.size
  require lists_each_route_once(job, rows), splices_no_fiber_twice(rows), has_true_colors(job, rows)
  require mass_fuses_only_whole_ribbons(job, rows), sums_up_the_rows(ribbons, rows)
  claim rows.count(row => row.outcome is :spliced(Joint { fusion: :mass, .. }))
    == fibers_to_mass_fuse(job, ribbons, ribbons.size)

  prove every one in rows {
    every other in rows {
      if splices(one, other.route.from.ribbon, :mass) and other.outcome is :spliced(joint) {
        joint.fusion is :mass
      }
    }
  } by {
    fusions_never_mix(job, rows, one, other)
  }

  counts_ribbons(job, ribbons, rows, ribbons.size)
}

// A mass-fused ribbon gets no new splice, and one that's broken out only gets single fusions.
pub spec fn respects_earlier_work(job: Job, rows: [Row]) -> Bool {
  every row in rows {
    if row.outcome is :spliced(joint) {
      not is_mass_fused(job.existing, row.route.from.ribbon)
        and (joint.fusion is :single or not is_broken_out(job.existing, row.route.from.ribbon))
    }
  }
}

// A mass fusion takes every fiber of its ribbon, so no other splice, old or new, can have one.
pub proof fn ribbons_keep_their_kind(job: Job, rows: [Row]) {
  require list_is_right(job), spares_existing_splices(job, rows)
  require mass_fuses_only_whole_ribbons(job, rows), has_true_colors(job, rows)
  claim respects_earlier_work(job, rows)

  prove every row in rows {
    every splice in job.existing {
      if row.outcome is :spliced(joint)
          and joint.fusion is :mass
          and splice.kind is :single(route) {
        route.from.ribbon != row.route.from.ribbon
      }
    }
  } by {
    if splice.kind is :single(old_route) and old_route.from.ribbon == row.route.from.ribbon {
      prove 1 <= old_route.from.position <= job.ribbon_size(row.route.from.ribbon)
    }
  }
}

// If each row that passes one test has a namesake that passes another, there are at least as many.
pub proof fn counts_no_more(
  rows: [Row],
  keeps: fn(Row) -> Bool,
  others: [Row],
  passes: fn(Row) -> Bool,
) {
  require rows.all_distinct(row => row.number)
  require every row in rows {
    if keeps(row) {
      any other in others { passes(other) and other.number == row.number }
    }
  }

  claim rows.count(keeps) <= others.count(passes)

  pigeonhole(rows.filter(keeps), row => row.number, others.filter(passes).map(row => row.number))
}

// The promises that `plan` makes about a sheet, and the terms that they're written in. They're only
// used by claims. The steps that just the proofs need are in proofs/.

part proofs/rules

import ./fusion { at_position, has_matching_tube }
import ./inventory { is_broken_out, is_made, is_mass_fused, list_is_right, makes, takes }
import ./job { Job, Route }
import ./rack { capacity_of }
import ./screening { is_stray, share_a_fiber }
import ./sheet { Fusion, Handling, Joint, Row }

// A route is called already spliced just when an existing splice makes it, and has that one's
// place.
pub spec fn finds_the_routes_that_are_made(job: Job, rows: [Row]) -> Bool {
  every row in rows {
    if row.outcome is :already_spliced(place) {
      any splice in job.existing { splice.place == place and makes(job, splice, row.route) }
    } else {
      not is_made(job, row.route)
    }
  }
}

// A new splice takes no position and no fiber that an existing one has.
pub spec fn spares_existing_splices(job: Job, rows: [Row]) -> Bool {
  every row in rows {
    every splice in job.existing {
      if row.outcome is :spliced(joint) {
        joint.place != splice.place
          and not takes(job, splice, :in_ribbon(row.route.from))
          and not takes(job, splice, :in_tube(row.route.to))
      }
    }
  }
}

pub spec fn lists_each_route_once(job: Job, rows: [Row]) -> Bool {
  rows.size == job.routes.size
    and rows.all_distinct(row => row.number)
    and (every row in rows {
      1 <= row.number <= job.routes.size and row.route == job.routes[row.number - 1]
    })
    and every number in 1..=job.routes.size {
      any row in rows { row.number == number }
    }
}

// Every splice is at a position that its tray has, and only one mass fusion's rows share one.
pub spec fn fits_the_trays(job: Job, rows: [Row]) -> Bool {
  (every row in rows {
    if row.outcome is :spliced(joint) { joint.place.is_in(job.trays) }
  })
    and every one in rows {
      every other in rows {
        if one.number != other.number
            and one.outcome is :spliced(a)
            and other.outcome is :spliced(b)
            and a.place == b.place {
          a.fusion is :mass and one.route.from.ribbon == other.route.from.ribbon
        }
      }
    }
}

// If one fiber of a ribbon is mass-fused then all are, in one place and in order, to one tube.
pub spec fn mass_fuses_only_whole_ribbons(job: Job, rows: [Row]) -> Bool {
  every row in rows {
    if row.outcome is :spliced(joint) and joint.fusion is :mass {
      has_matching_tube(job, row.route)
        and row.route.from.position == row.route.to.position
        and every position in 1..=job.ribbon_size(row.route.from.ribbon) {
          any other in rows {
            other.route == at_position(row.route, position)
              and other.outcome is :spliced(same)
              and same.fusion is :mass
              and same.place == joint.place
          }
        }
    }
  }
}

// A ribbon is only broken out if it doesn't line up, or one of the routes that a mass fusion would
// make is missing, refused or already spliced. A lack of room is no excuse, since a mass fusion
// takes the least.
pub spec fn breaks_out_only_when_needed(job: Job, rows: [Row]) -> Bool {
  every row in rows {
    if row.outcome is :spliced(joint)
        and joint.fusion is :single
        and has_matching_tube(job, row.route) {
      row.route.from.position != row.route.to.position
        or any position in 1..=job.ribbon_size(row.route.from.ribbon) {
          every other in rows {
            other.route != at_position(row.route, position) or not was_cleared(other)
          }
        }
    }
  }
}

pub spec fn splices_no_fiber_twice(rows: [Row]) -> Bool {
  every one in rows {
    every other in rows {
      if one.number != other.number
          and one.outcome is :spliced(_)
          and other.outcome is :spliced(_) {
        not share_a_fiber(one.route, other.route)
      }
    }
  }
}

// Where routes whose fibers all exist disagree about one, none is spliced, or refused just for lack
// of room. Nor is a route that repeats an earlier one.
pub spec fn refuses_every_clash(job: Job, rows: [Row]) -> Bool {
  every row in rows {
    if row.outcome is :spliced(_) | :unplannable(:no_tray_room) {
      every at, other in job.routes {
        if share_a_fiber(row.route, other) and not is_stray(job, other) {
          other == row.route and row.number <= at + 1
        }
      }
    }
  }
}

pub spec fn has_true_colors(job: Job, rows: [Row]) -> Bool {
  every row in rows {
    if row.outcome is :spliced(joint) {
      job.has(:in_ribbon(row.route.from))
        and job.has(:in_tube(row.route.to))
        and joint.ribbon_color
          == job.ribbons[row.route.from.ribbon - 1].fibers[row.route.from.position - 1]
        and joint.tube_color.standard_position() == row.route.to.position
    }
  }
}

// A lack of room has the next rule to itself.
pub spec fn has_true_reasons(job: Job, rows: [Row]) -> Bool {
  every row in rows {
    match row.outcome {
      :spliced(_) | :already_spliced(_) | :unplannable(:no_tray_room) => true
      :unplannable(reason) => reason.applies_to(job, row.number - 1)
    }
  }
}

pub spec fn refuses_room_only_when_short(job: Job, rows: [Row]) -> Bool {
  every row in rows {
    if row.outcome is :unplannable(:no_tray_room) {
      positions_left_free(job, rows) < positions_needed(job, rows, row.route)
    }
  }
}

// No route is spliced while another from its ribbon lacks room.
pub spec fn gives_room_to_all_or_none(rows: [Row]) -> Bool {
  every one in rows {
    every other in rows {
      if one.outcome is :spliced(_) and other.outcome is :unplannable(:no_tray_room) {
        one.route.from.ribbon != other.route.from.ribbon
      }
    }
  }
}

// The rows of a mass fusion share a position, which is counted at its first fiber.
pub spec fn positions_left_free(job: Job, rows: [Row]) -> Int {
  capacity_of(job.trays) - job.existing.size - rows.count(takes_a_position)
}

pub spec fn takes_a_position(row: Row) -> Bool {
  row.outcome is :spliced(joint) and (joint.fusion is :single or row.route.from.position == 1)
}

// A route's ribbon needs one position if it lines up for a mass fusion, and otherwise one for each
// of its routes that isn't refused for a reason of its own.
pub spec fn positions_needed(job: Job, rows: [Row], route: Route) -> Int {
  if lines_up(job, rows, route) { return 1 }
  rows.count(row => was_cleared(row) and row.route.from.ribbon == route.from.ribbon)
}

pub spec fn lines_up(job: Job, rows: [Row], route: Route) -> Bool {
  has_matching_tube(job, route)
    and route.from.position == route.to.position
    and every position in 1..=job.ribbon_size(route.from.ribbon) {
      any row in rows {
        row.route == at_position(route, position) and was_cleared(row)
      }
    }
}

// Whether a row's route passed screening, whether or not the trays then had room for it.
pub spec fn was_cleared(row: Row) -> Bool {
  row.outcome is :spliced(_) | :unplannable(:no_tray_room)
}

// The splices come first, by tray and then by position.
pub spec fn is_in_tray_order(rows: [Row]) -> Bool {
  every at in 1..rows.size {
    if rows[at].outcome is :spliced(next) {
      rows[at - 1].outcome is :spliced(previous)
        and (previous.place.tray < next.place.tray
          or (previous.place.tray == next.place.tray
            and previous.place.position <= next.place.position))
    }
  }
}

// A ribbon is only cut if a row splices it, and then in the way that the row says.
pub spec fn sums_up_the_rows(ribbons: [Handling], rows: [Row]) -> Bool {
  every at, handling in ribbons {
    match handling {
      :mass_fuse => any row in rows { splices(row, at + 1, :mass) }
      :break_out => any row in rows { splices(row, at + 1, :single) }
      :already_broken_out(_) => every row in rows { not splices(row, at + 1, :mass) }
      :leave_whole | :already_mass_fused | :live(_) => every row in rows {
        row.outcome is not :spliced(_) or row.route.from.ribbon != at + 1
      }
    }
  }
}

// Counts the fibers of those ribbons, among the first few, that are marked to be mass-fused.
pub spec fn fibers_to_mass_fuse(job: Job, ribbons: [Handling], count: Int) -> Int {
  if count <= 0 { return 0 }
  fibers_to_mass_fuse(job, ribbons, count - 1)
    + if ribbons.get(count - 1) is some(:mass_fuse) { job.ribbon_size(count) } else { 0 }
}

spec fn splices(row: Row, ribbon: Int, fusion: Fusion) -> Bool {
  row.route.from.ribbon == ribbon and row.outcome is :spliced(joint) and joint.fusion == fusion
}

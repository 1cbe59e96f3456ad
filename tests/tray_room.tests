// A ribbon gets room for all of its splices, or for none.

import breakout { Sheet }

import ../reading { no_room, verdicts }
import ../records { live_in_tube, sheet_for }
import ../samples { fused, job_of, route, straight }

test "one free position doesn't get a ribbon of 12 broken out" {
  reversed = List.filled_by(12, at => route((2, at + 1), (2, 12 - at)))
  sheet = breakout.plan(job_of([12, 12], [12, 12], [2], straight(1, 1, 12) + reversed), _ => :dark)

  expect sheet.ribbons == [:mass_fuse, :leave_whole]
  expect verdicts(sheet) == List<Text>.filled(12, "mass 1.1") + List<Text>.filled(12, no_room)
}

test "a ribbon that doesn't fit is passed over, and one that does may take several trays" {
  routes = straight(1, 1, 6) + straight(2, 2, 4) + straight(3, 3, 2)
  sheet = breakout.plan(job_of([12, 12, 12], [12, 12, 12], [2, 3], routes), _ => :dark)

  expect sheet.ribbons == [:leave_whole, :break_out, :leave_whole]
  expect verdicts(sheet)[..6].all(verdict => verdict == no_room)
  expect verdicts(sheet)[6..]
    == ["single 2.1", "single 2.2", "single 2.3", "single 1.1", no_room, no_room]
}

// Plans a ribbon of 4 straight to a tube whose second fiber is live.
fn around_a_live_fiber(capacity: Size) -> Sheet {
  sheet_for(job_of([4], [4], [capacity], straight(1, 1, 4)), [live_in_tube(1, 2, "BANK-7")])
}

test "a ribbon needs no room for a route that's refused" {
  sheet = around_a_live_fiber(3)
  expect sheet.ribbons == [:break_out]
  expect verdicts(sheet)
    == ["single 1.1", "East tube 1 fiber 2 carries circuit BANK-7", "single 1.2", "single 1.3"]
}

test "a refused route keeps its own reason when its ribbon lacks room" {
  sheet = around_a_live_fiber(2)
  expect sheet.ribbons == [:leave_whole]
  expect verdicts(sheet)
    == [no_room, "East tube 1 fiber 2 carries circuit BANK-7", no_room, no_room]
}

test "a mass fusion that lacks room gets the same reason" {
  job = job_of([2, 2], [2, 2], [1], straight(1, 1, 2) + straight(2, 2, 2))
  sheet = breakout.plan(job, _ => :dark)

  expect sheet.ribbons == [:mass_fuse, :leave_whole]
  expect verdicts(sheet) == ["mass 1.1", "mass 1.1", no_room, no_room]
  expect sheet.single_fusions_saved() == 2
}

test "a mass fusion may take the room that a broken-out ribbon had in its own tray" {
  routes = [route((1, 2), (1, 2))] + straight(2, 2, 4)
  sheet = sheet_for(job_of([4, 4], [4, 4], [2, 2], routes, [fused((1, 1), (1, 1), (1, 1))]))

  expect verdicts(sheet) == ["single 2.1", "mass 1.2", "mass 1.2", "mass 1.2", "mass 1.2"]
  expect sheet.single_fusions_saved() == 4
}

test "two ribbons that fill one tube need single fusions, so a tray of 12 only takes the first" {
  to_second_half = List.filled_by(12, at => route((1, at + 1), (1, at + 13)))
  sheet = sheet_for(job_of([12, 12], [24], [12], to_second_half + straight(2, 1, 12)))

  expect sheet.ribbons == [:break_out, :leave_whole]
  expect verdicts(sheet)
    == List.filled_by(12, at => "single 1.{at + 1}") + List<Text>.filled(12, no_room)
  expect sheet.single_fusions_saved() == 0

  colors = sheet.rows.filter_map(row => if row.outcome is :spliced(joint) {
    "{joint.ribbon_color} to {joint.tube_color}"
  } else {
    none
  })

  expect colors[0] == "blue to blue (1 stripe)" and colors[11] == "aqua to aqua (1 stripe)"
}

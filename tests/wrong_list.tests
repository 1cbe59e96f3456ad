// A wrong entry in the list of existing splices stops all work.

import breakout { ExistingSplice, Job, WrongEntry }

import ../reading { marks, verdicts }
import ../records { live_in_ribbon, sheet_for }
import ../samples { fused, job_of, mass_fused, route, something_else, straight }

const mismatch = "a mass fusion needs a tube of its ribbon's size that can be ribbonized"

test "every route is unplannable for the wrong entry, and no ribbon is touched" {
  (entry, fault) = each(
    (something_else((1, 1)), "it shares its position with entry 1"),
    (something_else((1, 5)), "there's no tray 1 position 5"),
    (something_else((2, 1)), "there's no tray 2"),
    (fused((1, 2), (1, 1), (1, 2)), "it shares East tube 1 fiber 1 with entry 1"),
    (fused((1, 5), (1, 2), (1, 2)), "there's no ribbon 1 fiber 5"),
    (mass_fused(2, 1, (1, 2)), "it shares East tube 1 fiber 1 with entry 1"),
    (mass_fused(2, 2, (1, 2)), mismatch),
  )

  job = job_of([4, 4], [4, 6], [4], straight(2, 2, 4), [fused((1, 1), (1, 1), (1, 1)), entry])
  sheet = sheet_for(job, [live_in_ribbon(1, 1, "HOSP-114")])

  expect verdicts(sheet)
    == List<Text>.filled(4, "entry 2 of the existing splices is wrong: {fault}")
  expect marks(sheet) == ["DO NOT CUT: ribbon 1 fiber 1 carries circuit HOSP-114", "leave whole"]
  expect sheet.existing_after() == job.existing
}

// Returns what's said of a stray route, in a job whose third tube can't be ribbonized.
fn verdict_with(existing: [ExistingSplice]) -> Text {
  var job = job_of([4, 1, 4], [4, 1, 4, 1 << 56], [4], [route((9, 1), (1, 1))], existing)
  job.cables["East"][2].can_be_ribbonized = false
  verdicts(breakout.plan(job, _ => :dark))[0]
}

test "an entry may be wrong by itself" {
  (entry, fault) = each(
    (something_else((0, 1)), "there's no tray 0"),
    (something_else((Int.min_value(), 1)), "there's no tray {Int.min_value()}"),
    (something_else((1, 0)), "there's no tray 1 position 0"),
    (fused((1, 0), (1, 0), (1, 1)), "there's no ribbon 1 fiber 0"),
    (fused((1, 1), (1, 5), (1, 1)), "there's no East tube 1 fiber 5"),
    (mass_fused(4, 1, (1, 1)), "there's no ribbon 4 fiber 1"),
    (mass_fused(1, 5, (1, 1)), "there's no East tube 5 fiber 1"),
    (mass_fused(2, 2, (1, 1)), "a mass fusion needs a ribbon of two or more fibers"),
    (mass_fused(1, each(2, 3, 4), (1, 1)), mismatch),
  )

  expect verdict_with([entry]) == "entry 1 of the existing splices is wrong: {fault}"
}

test "a mass fusion takes every fiber at both of its ends" {
  whole = mass_fused(1, 1, (1, 1))
  (single, fiber) = each(
    (fused((1, 4), (3, 1), (1, 2)), "ribbon 1 fiber 4"),
    (fused((3, 1), (1, 4), (1, 2)), "East tube 1 fiber 4"),
  )

  expect verdict_with(if each(true, false) { [whole, single] } else { [single, whole] })
    == "entry 2 of the existing splices is wrong: it shares {fiber} with entry 1"
}

test "only the first wrong entry is named" {
  twice = fused((1, 1), (1, 1), (1, 2))
  expect verdict_with([something_else((1, 1)), twice, twice, something_else((9, 9))])
    == "entry 3 of the existing splices is wrong: it shares its position with entry 2"
}

test "a right list stops nothing" {
  existing = [mass_fused(1, 1, (1, 4)), fused((2, 1), (3, 4), (1, 1)), something_else((1, 2))]
  expect verdict_with(existing) == "there's no ribbon 9 fiber 1"
}

test "the sheet begins by saying that the list is wrong, with routes or without" {
  existing = [fused((1, 1), (1, 1), (1, 1)), mass_fused(2, 2, (1, 2)), something_else((2, 1))]
  var job = job_of([4, 4], [4, 4], [12], [], existing)
  expect breakout.plan(job, _ => :dark).rows.is_empty()
  expect breakout.plan(job, _ => :dark).wrong_entry
    == WrongEntry { number: 3, fault: :no_such_tray(2) }
  expect "{breakout.plan(job, _ => :dark)}" == """
    NO WORK: entry 3 of the existing splices is wrong: there's no tray 2

    Ribbons
    Ribbon  Work
    1       leave whole
    2       leave whole

    Single-fusion splices saved: 0
    """

  job.routes.push(route((1, 2), (1, 2)))
  expect "{breakout.plan(job, _ => :dark)}" == """
    NO WORK: entry 3 of the existing splices is wrong: there's no tray 2

    Ribbons
    Ribbon  Work
    1       leave whole
    2       leave whole

    Unplannable
    Route  From              To                   Why
    1      ribbon 1 fiber 2  East tube 1 fiber 2  entry 3 of the existing splices is wrong: there's no tray 2

    Single-fusion splices saved: 0
    """

  job.existing.truncate(2)
  expect "{breakout.plan(job, _ => :dark)}".starts_with("Ribbons\n")
}

test "that takes one line, in a route's words, whatever a cable is called" (letters: Text) {
  name = letters + each("", "\nTray 9", "\r", "\u{200E}", "\u{202E}", "\u{2028}")
  var existing = [fused((1, 1), (1, 1), (1, 1)), fused((1, 2), (1, 1), (1, 2))]
  for edit entry in existing {
    if edit entry.kind is :single(made) { made.to.cable = name }
  }

  // The fault is a missing cable, a missing tube or a shared tube fiber, each of which has the
  // name.
  var job = job_of([2], [2], [2], straight(1, 1, 1), existing)
  if each(false, true) { job.cables[name] = each(job.cables["East"], []) }

  lines = "{breakout.plan(job, _ => :dark)}".lines().map(line => "{line}")
  why = lines[lines.size - 3].strip_prefix("1      ribbon 1 fiber 1  East tube 1 fiber 1  ")
  expect lines[..3] == ["NO WORK: {try why}", "", "Ribbons"]

  job.routes.clear()
  expect "{breakout.plan(job, _ => :dark)}".starts_with("{lines[0]}\n\nRibbons\n")
}

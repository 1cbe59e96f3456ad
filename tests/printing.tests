// Reads printed sheets back, cell by cell, and compares them with their data. The wording is
// written out again here, so that a slip in the package's own can't hide.

import breakout {
  Color, Fault, Fiber, Handling, Job, Joint, LiveFiber, Reason, Ribbon, RibbonFiber, Route, Row,
  Sheet, Tray, Tube, TubeFiber,
}

import ./cabinets { Cabinet, Revisit }

// Returns each line's cells, which have two spaces or more between them.
fn read_back(sheet: Sheet) -> List<List<Text>> {
  "{sheet}".lines().filter(line => not line.is_empty()).map(line => {
    line.split_text("  ").filter(cell => not cell.is_blank()).map(cell => "{cell.trim()}")
  })
}

fn fiber_words(fiber: Fiber) -> Text {
  match fiber {
    :in_ribbon(end) => "ribbon {end.ribbon} fiber {end.position}"
    :in_tube(end) => "{end.cable} tube {end.tube} fiber {end.position}"
  }
}

fn color_words(color: Color) -> Text {
  match color.stripes {
    0 => color.hue.name
    1 => "{color.hue.name} (1 stripe)"
    else => "{color.hue.name} ({color.stripes} stripes)"
  }
}

fn live_words(live: LiveFiber) -> Text {
  "{fiber_words(live.fiber)} carries circuit {live.circuit}"
}

fn handling_words(handling: Handling) -> Text {
  match handling {
    :mass_fuse => "mass-fuse whole"
    :break_out => "break out"
    :leave_whole => "leave whole"
    :live(live) => "DO NOT CUT: {live_words(live)}"
    :already_mass_fused => "already mass-fused"
    :already_broken_out(fibers) => {
      var words: Text = "already broken out"
      for at, live in fibers {
        words.add(if at == 0 { ", DO NOT CUT: " } else { "; " })
        words.add(live_words(live))
      }

      words
    }
  }
}

fn fault_words(fault: Fault) -> Text {
  match fault {
    :no_such_tray(tray) => "there's no tray {tray}"
    :no_such_position(place) => "there's no tray {place.tray} position {place.position}"
    :no_such_cable(name) => "there's no cable named \"{name}\""
    :no_such_fiber(fiber) => "there's no {fiber_words(fiber)}"
    :ribbon_of_one => "a mass fusion needs a ribbon of two or more fibers"
    :tube_doesnt_match => "a mass fusion needs a tube of its ribbon's size that can be ribbonized"
    :shares_position(number) => "it shares its position with entry {number}"
    :shares_fiber(number, fiber) => "it shares {fiber_words(fiber)} with entry {number}"
  }
}

fn reason_words(reason: Reason) -> Text {
  match reason {
    :wrong_entry(wrong) =>
      "entry {wrong.number} of the existing splices is wrong: {fault_words(wrong.fault)}"
    :no_such_cable(name) => "there's no cable named \"{name}\""
    :no_such_fiber(fiber) => "there's no {fiber_words(fiber)}"
    :live(live) => live_words(live)
    :spliced_fiber(fiber, place) =>
      "{fiber_words(fiber)} is already spliced at tray {place.tray} position {place.position}"
    :conflicts_with(number) => "route {number} wants one of the same fibers"
    :repeats(number) => "it repeats route {number}"
    :no_tray_room => "the trays have too little room for its ribbon"
  }
}

fn row_cells(row: Row) -> List<Text> {
  from = fiber_words(:in_ribbon(row.route.from))
  to = fiber_words(:in_tube(row.route.to))
  match row.outcome {
    :spliced(joint) => [
      "{joint.place.position}",
      joint.fusion.name,
      "{row.number}",
      from,
      color_words(joint.ribbon_color),
      to,
      color_words(joint.tube_color),
    ]
    :already_spliced(place) => ["{row.number}", from, to, "{place.tray}", "{place.position}"]
    :unplannable(reason) => ["{row.number}", from, to, reason_words(reason)]
  }
}

fn joint_of(row: Row) -> Joint {
  :spliced(joint) = row.outcome else panic("route {row.number} isn't spliced")
  joint
}

// A range starts at a number that doesn't follow another, and ends at one that none follows.
fn route_words(numbers: [Int]) -> Text {
  starts = numbers.filter(number => not numbers.has(number - 1)).sorted()
  ends = numbers.filter(number => not numbers.has(number + 1)).sorted()
  List
    .filled_by(starts.size, at => {
      if starts[at] == ends[at] { "{starts[at]}" } else { "{starts[at]}-{ends[at]}" }
    })
    .join(", ")
}

fn mass_cells(rows: [Row]) -> List<Text> {
  first = rows.first_where(row => row.route.from.position == 1) else panic("no first fiber")
  last = rows.first_where(row => row.route.from.position == rows.size) else panic("no last fiber")
  [
    "{joint_of(first).place.position}",
    "mass",
    route_words(rows.map(row => row.number)),
    "ribbon {first.route.from.ribbon} fibers 1-{rows.size}",
    "{color_words(joint_of(first).ribbon_color)} to {color_words(joint_of(last).ribbon_color)}",
    "{first.route.to.cable} tube {first.route.to.tube} fibers 1-{rows.size}",
    "{color_words(joint_of(first).tube_color)} to {color_words(joint_of(last).tube_color)}",
  ]
}

fn prints_what_it_holds(sheet: Sheet, tray_count: Size) {
  var lines: List<List<Text>> = [["Ribbons"], ["Ribbon", "Work"]]
  if sheet.wrong_entry is some(wrong) {
    lines.insert(0, ["NO WORK: {reason_words(:wrong_entry(wrong))}"])
  }

  for at, handling in sheet.ribbons { lines.push(["{at + 1}", handling_words(handling)]) }

  for tray in 1..=tray_count {
    rows = sheet.rows.filter(row => row.outcome is :spliced(joint) and joint.place.tray == tray)
    if rows.is_empty() { continue }
    lines.push(["Tray {tray}"])
    lines.push(["Position", "Fusion", "Route", "From", "Color", "To", "Color"])
    for splice in rows.chunks_by(row => joint_of(row).place) {
      match joint_of(splice[0]).fusion {
        :mass => lines.push(mass_cells(splice))
        :single => lines.append(splice.map(row_cells))
      }
    }
  }

  made = sheet.rows.filter(row => row.outcome is :already_spliced(_))
  if not made.is_empty() {
    lines.push(["Already spliced"])
    lines.push(["Route", "From", "To", "Tray", "Position"])
    lines.append(made.map(row_cells))
  }

  refused = sheet.rows.filter(row => row.outcome is :unplannable(_))
  if not refused.is_empty() {
    lines.push(["Unplannable"])
    lines.push(["Route", "From", "To", "Why"])
    lines.append(refused.map(row_cells))
  }

  lines.push(["Single-fusion splices saved: {sheet.single_fusions_saved()}"])

  printed = read_back(sheet)
  expect printed.size == lines.size
  for at, line in lines { expect printed[at] == line }
}

test "any cabinet's printed sheet says what its data says" (cabinet: Cabinet) {
  prints_what_it_holds(cabinet.plan(), cabinet.capacities.size)
}

test "so does the sheet of one that has many existing splices, right or wrong" (revisit: Revisit) {
  prints_what_it_holds(revisit.cabinet().plan(), revisit.capacities.size)

  unchecked = Job {
    ..revisit.cabinet().job(),
    existing: revisit.leftovers.map(left => left.entry()),
  }

  prints_what_it_holds(breakout.plan(unchecked, _ => :dark), revisit.capacities.size)
}

// Generated cabinets are too small for long tables, long names, striped colors or large numbers.
test "so does a large one's, with empty trays between the full ones" {
  cable = "Main Street to the Zürich exchange, by the north duct, laid in 2019 (spare)"
  circuit = "Metro ring west, protection path for the county's emergency dispatch, span"
  var job = Job {
    ribbons: List.filled(120, Ribbon.standard(36)),
    cables: Map.of_pairs([(cable, List.filled(120, Tube { fiber_count: 36 }))]),
    trays: List.filled_by(24, at => Tray { capacity: if at % 2 == 0 { 0 } else { 108 } }),
    routes: [],
  }

  // The odd ribbons go straight through, and the even ones are reversed.
  for ribbon in 1..=120 {
    for position in 1..=36 {
      landing = if ribbon % 2 == 1 { position } else { 37 - position }
      job.routes.push(Route {
        from: RibbonFiber { ribbon, position },
        to: TubeFiber { cable: cable, tube: 121 - ribbon, position: landing },
      })
    }
  }

  sheet = breakout.plan(job, fiber => match fiber {
    :in_ribbon(end) if end.ribbon > 100 and end.position == 25 => :live("{circuit} {end.ribbon}")
    else => :dark
  })

  // The 50 mass fusions leave 1,246 positions, which is room to break out 34 ribbons.
  expect sheet.rows.count(row => row.outcome is :spliced(_)) == 50 * 36 + 34 * 36
  prints_what_it_holds(sheet, job.trays.size)
}

// A sheet as plain text, to print and take to the cabinet.
//
// Cable and circuit names only appear as a table writes them, with control characters replaced. So
// a name with a line break in it can't pass for a line of the sheet.

part of sheet

Sheet is Shown {
  fn text(self) -> Text {
    claim if @wrong_entry is not none { result.starts_with("NO WORK: ") }

    wrong = @wrong_entry else return @body()
    "NO WORK: {as_in_a_table("{wrong}")}\n\n{@body()}"
  }
}

// A table replaces or leaves out the characters that could break a line or reorder it. The "NO
// WORK" line may have a cable's name in it, so it goes through a table of one cell. That keeps it
// to one line, with the same words as the reason that its routes get.
fn as_in_a_table(words: Str) -> Text { unicode.format_table([[words]], []).trim_end() }

fn Sheet.body(self) -> Text {
  var sections = List<Text>()
  if not @ribbons.is_empty() { sections.push(section("Ribbons", ribbon_table(@ribbons))) }

  for rows in @rows.chunks_by(heading_of) {
    sections.push(match heading_of(rows[0]) {
      :tray(tray) => section("Tray {tray}", work_table(rows))
      :already_spliced => section("Already spliced", already_spliced_table(rows))
      :unplannable => section("Unplannable", unplannable_table(rows))
    })
  }

  sections.push("Single-fusion splices saved: {@single_fusions_saved()}")
  sections.join("\n\n")
}

type Heading = tray(Int) | already_spliced | unplannable

fn heading_of(row: Row) -> Heading {
  match row.outcome {
    :spliced(joint) => :tray(joint.place.tray)
    :already_spliced(_) => :already_spliced
    :unplannable(_) => :unplannable
  }
}

fn section(title: Str, cells: [List<Text>]) -> Text {
  "{title}\n{unicode.format_table(cells, []).trim_end()}"
}

fn ribbon_table(ribbons: [Handling]) -> List<List<Text>> {
  var cells: List<List<Text>> = [["Ribbon", "Work"]]
  for at, handling in ribbons {
    work: Text = match handling {
      :mass_fuse => "mass-fuse whole"
      :break_out => "break out"
      :leave_whole => "leave whole"
      :live(live) => "DO NOT CUT: {live}"
      :already_mass_fused => "already mass-fused"
      :already_broken_out([]) => "already broken out"
      :already_broken_out(fibers) =>
        "already broken out, DO NOT CUT: {fibers.map(live => "{live}").join("; ")}"
    }

    cells.push(["{at + 1}", work])
  }

  cells
}

fn work_table(rows: [Row]) -> List<List<Text>> {
  proved require every row in rows { row.outcome is :spliced(_) }

  var cells: List<List<Text>> = [["Position", "Fusion", "Route", "From", "Color", "To", "Color"]]
  var start = 0
  for at, row in rows {
    if rows.get(at + 1) is some(next) and shares_a_line(row, next) { continue }
    cells.push(if start == at { fiber_line(row) } else { mass_line(rows[start..at + 1]) })
    start = at + 1
  }

  cells
}

// Whether the next row is the next fiber of the same mass fusion. The place would settle that for
// a sheet that's as it was planned, but a caller may have dropped or reordered its rows.
fn shares_a_line(row: Row, next: Row) -> Bool {
  Route { from, to } = row.route
  row.outcome is :spliced(Joint { fusion: :mass, place, .. })
    and next.outcome is :spliced(Joint { fusion: :mass, place: next_place, .. })
    and next_place == place
    and next.route.from.ribbon == from.ribbon
    and next.route.from.position == from.position.checked_add(1)
    and next.route.to.cable == to.cable
    and next.route.to.tube == to.tube
    and next.route.to.position == to.position.checked_add(1)
}

fn fiber_line(row: Row) -> List<Text> {
  proved require row.outcome is :spliced(_)

  joint = joint_of(row)
  [
    "{joint.place.position}",
    "{joint.fusion}",
    "{row.number}",
    "{row.route.from}",
    "{joint.ribbon_color}",
    "{row.route.to}",
    "{joint.tube_color}",
  ]
}

// Other routes may be listed among a mass fusion's own, so its numbers can need several ranges.
fn mass_line(rows: [Row]) -> List<Text> {
  proved require not rows.is_empty()
  proved require every row in rows { row.outcome is :spliced(_) }

  first = rows[0]
  last = rows[rows.size - 1]
  first_joint = joint_of(first)
  last_joint = joint_of(last)
  Route { from, to } = first.route
  [
    "{first_joint.place.position}",
    "{first_joint.fusion}",
    spans.list(rows.map(row => row.number)),
    "ribbon {from.ribbon} fibers {from.position}-{last.route.from.position}",
    "{first_joint.ribbon_color} to {last_joint.ribbon_color}",
    "{to.cable} tube {to.tube} fibers {to.position}-{last.route.to.position}",
    "{first_joint.tube_color} to {last_joint.tube_color}",
  ]
}

fn joint_of(row: Row) -> Joint {
  proved require row.outcome is :spliced(_)

  :spliced(joint) = row.outcome else panic("a row that has a tray is spliced")
  joint
}

fn already_spliced_table(rows: [Row]) -> List<List<Text>> {
  proved require every row in rows { row.outcome is :already_spliced(_) }

  var cells: List<List<Text>> = [["Route", "From", "To", "Tray", "Position"]]
  for row in rows {
    :already_spliced(place) = row.outcome else panic("these rows are all already spliced")
    cells.push([
      "{row.number}",
      "{row.route.from}",
      "{row.route.to}",
      "{place.tray}",
      "{place.position}",
    ])
  }

  cells
}

fn unplannable_table(rows: [Row]) -> List<List<Text>> {
  proved require every row in rows { row.outcome is :unplannable(_) }

  var cells: List<List<Text>> = [["Route", "From", "To", "Why"]]
  for row in rows {
    :unplannable(reason) = row.outcome else panic("these rows are all unplannable")
    cells.push(["{row.number}", "{row.route.from}", "{row.route.to}", "{reason}"])
  }

  cells
}

// Reads a sheet as a splicer would, for the tests to compare with what they expect.

import ./sheet { Sheet }

pub const no_room = "the trays have too little room for its ribbon"

// Returns what a sheet says about each route, by number: a splice as in "mass 2.1", for the first
// position of tray 2, or "already 2.1" if it exists, or else the reason as it's printed.
pub fn verdicts(sheet: Sheet) -> List<Text> {
  sheet.rows.sorted_by(row => row.number).map(row => match row.outcome {
    :spliced(joint) => "{joint.fusion} {joint.place.tray}.{joint.place.position}"
    :already_spliced(place) => "already {place.tray}.{place.position}"
    :unplannable(reason) => "{reason}"
  })
}

// Returns what the printed sheet says to do with each ribbon, from the Work column of its table.
pub fn marks(sheet: Sheet) -> List<Text> {
  printed = "{sheet}"
  after_headings = printed.cut_text("Ribbons\nRibbon  Work\n").1 else panic("no table of ribbons")

  // A blank line ends the table.
  after_headings.cut_text("\n\n").0.lines().map(line => "{line["Ribbon  ".size..]}")
}

// Returns each number that a list such as "1-2, 5" names.
pub fn numbers_in(ranges: Str) -> List<Int> {
  var numbers = List<Int>()
  if ranges.is_empty() { return numbers }

  for range in ranges.split_text(", ") {
    ends = range.split('-').map(end => end.to_int() else panic("{range} isn't a range"))
    for number in ends[0]..=ends[ends.size - 1] { numbers.push(number) }
  }

  numbers
}

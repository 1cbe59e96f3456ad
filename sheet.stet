// The splice sheet that a plan returns.

part sheet_text

import unicode

import ./color { Color }
import ./inventory { WrongEntry }
import ./job { ExistingSplice, MassFusion, Place, Route }
import ./liveness { LiveFiber }
import ./screening { Reason }
import ./spans

pub data Sheet {
  ribbons: List<Handling>,  // One for each of the job's ribbons, in the same order.

  // One for each route: the new work by tray and position, then the routes that are already
  // spliced, and then the unplannable ones.
  rows: List<Row>,

  existing_before: List<ExistingSplice>,  // The job's existing splices, as they were given.
  wrong_entry: WrongEntry?,               // The first of those that's wrong, which stops all work.
}

// What the splicer does with a ribbon.
pub type Handling =
  | mass_fuse
  | break_out
  | leave_whole                          // It's dark, but none of its fibers is to be spliced.
  | live(LiveFiber)                      // It mustn't be cut. This is its first live fiber.
  | already_mass_fused                   // It's dark, and an existing splice takes all of it.
  | already_broken_out(List<LiveFiber>)  // These are all of its live fibers, which mustn't be cut.

// The number is the route's place in the job's list.
pub data Row { number: Int, route: Route, outcome: Outcome }

pub type Outcome = spliced(Joint) | already_spliced(Place) | unplannable(Reason)

// How one route's two fibers are joined. The rows of a mass fusion all have the same place.
pub data Joint { place: Place, fusion: Fusion, ribbon_color: Color, tube_color: Color }

pub type Fusion = mass | single

// Counts the single fusions that the mass fusions replace, so 12 for a ribbon of 12.
pub fn Sheet.single_fusions_saved(self) -> Size {
  @rows.count(row => row.outcome is :spliced(Joint { fusion: :mass, .. }))
}

// Returns the existing splices for the next visit's job, once this sheet's work is done: the
// planned job's own as they were given, and then each new one in tray order.
pub fn Sheet.existing_after(self) -> List<ExistingSplice> {
  @existing_before + @rows.filter_map(new_splice)
}

// A mass fusion is listed once, at the row of its first fiber.
pub fn new_splice(row: Row) -> ExistingSplice? {
  :spliced(joint) = row.outcome else return none
  Route { from, to } = row.route
  match joint.fusion {
    :single => ExistingSplice { place: joint.place, kind: :single(row.route) }
    :mass if from.position == 1 => ExistingSplice {
      place: joint.place,
      kind: :mass(MassFusion { ribbon: from.ribbon, cable: to.cable, tube: to.tube }),
    }
    :mass => none
  }
}

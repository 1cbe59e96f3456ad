// Checks a job's list of existing splices, and indexes the fibers and ribbons that they take.

import ./job { ExistingSplice, Fiber, Job, Place, Route, Tube }

// The number is the entry's place in the job's list of existing splices.
pub data WrongEntry { number: Int, fault: Fault }

pub type Fault =
  | no_such_tray(Int)
  | no_such_position(Place)
  | no_such_fiber(Fiber)
  | ribbon_of_one             // It's a mass fusion, but its ribbon has only one fiber.
  | tube_doesnt_match         // It's a mass fusion, but its tube couldn't take that ribbon whole.
  | shares_position(Int)      // The earlier entry with this number has the same place.
  | shares_fiber(Int, Fiber)  // The earlier entry with this number takes this fiber too.

WrongEntry is Shown {
  fn text(self) -> Text { "entry {@number} of the existing splices is wrong: {@fault}" }
}

Fault is Shown {
  fn text(self) -> Text {
    match self {
      :no_such_tray(tray) => "there's no tray {tray}"
      :no_such_position(place) => "there's no tray {place.tray} position {place.position}"
      :no_such_fiber(fiber) => "there's no {fiber}"
      :ribbon_of_one => "a mass fusion needs a ribbon of two or more fibers"
      :tube_doesnt_match => "a mass fusion needs a tube of its ribbon's size that can be ribbonized"
      :shares_position(number) => "it shares its position with entry {number}"
      :shares_fiber(number, fiber) => "it shares {fiber} with entry {number}"
    }
  }
}

// If one entry is wrong then none can be trusted, so the rest of the inventory is empty.
pub data Inventory {
  wrong: WrongEntry? = none,
  holders: Map<Fiber, Size> = Map(),  // For each spliced fiber, the index of its entry.
  broken_out: Set<Int> = Set(),       // The numbers of the ribbons that have a single fusion.
  mass_fused: Set<Int> = Set(),
}

pub fn of(job: Job) -> Inventory {
  var inventory = Inventory {}, occupants = Map<Place, Size>()
  for at, splice in job.existing {
    if own_fault(job, splice) is some(fault) { return stopped_at(at, fault) }
    if occupants.get(splice.place) is some(earlier) {
      return stopped_at(at, :shares_position(earlier + 1))
    }

    fibers = fibers_of(job, splice)
    for fiber in fibers {
      if inventory.holders.get(fiber) is some(earlier) {
        return stopped_at(at, :shares_fiber(earlier + 1, fiber))
      }
    }

    occupants[splice.place] = at
    for fiber in fibers { inventory.holders[fiber] = at }
    match splice.kind {
      :single(route) => inventory.broken_out.add(route.from.ribbon)
      :mass(fusion) => inventory.mass_fused.add(fusion.ribbon)
      :other => {}
    }
  }

  inventory
}

// Returns the place of the existing splice that takes a fiber.
pub fn Inventory.place_of_fiber(self, job: Job, fiber: Fiber) -> Place? {
  job.existing[try @holders.get(fiber)].place
}

// Returns the place of the existing splice that makes a route.
pub fn Inventory.place_of_route(self, job: Job, route: Route) -> Place? {
  splice = job.existing[try @holders.get(:in_ribbon(route.from))]
  made = match splice.kind {
    :single(single) => single
    :mass(fusion) => fusion.route_at(route.from.position)
    :other => return none
  }

  if made == route { splice.place } else { none }
}

fn stopped_at(at: Size, fault: Fault) -> Inventory {
  Inventory { wrong: WrongEntry { number: at + 1, fault } }
}

// Returns what would be wrong with an entry even if it were the only one.
fn own_fault(job: Job, splice: ExistingSplice) -> Fault? {
  place = splice.place
  if not (1 <= place.tray <= job.trays.size) { return :no_such_tray(place.tray) }
  if not (1 <= place.position <= job.trays[place.tray - 1].capacity) {
    return :no_such_position(place)
  }

  route = match splice.kind {
    :single(route) => route
    :mass(fusion) => fusion.route_at(1)
    :other => return none
  }

  from = Fiber.in_ribbon(route.from)
  to = Fiber.in_tube(route.to)
  if job.color_of(from) is none { return :no_such_fiber(from) }
  if job.color_of(to) is none { return :no_such_fiber(to) }
  if splice.kind is not :mass(_) { return none }

  size = job.ribbons[route.from.ribbon - 1].fibers.size
  if size < 2 { return :ribbon_of_one }
  if job.tube_of(route.to) != Tube { fiber_count: size } { return :tube_doesnt_match }
  none
}

// Returns the fibers that an entry takes, if it has no fault of its own.
fn fibers_of(job: Job, splice: ExistingSplice) -> List<Fiber> {
  match splice.kind {
    :single(route) => [:in_ribbon(route.from), :in_tube(route.to)]
    :mass(fusion) => {
      size = job.ribbons[fusion.ribbon - 1].fibers.size
      List.filled_by(size, at => Fiber.in_ribbon(fusion.route_at(at + 1).from))
        + List.filled_by(size, at => Fiber.in_tube(fusion.route_at(at + 1).to))
    }
    :other => []
  }
}

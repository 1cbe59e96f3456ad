// Checks a job's list of existing splices, and indexes the fibers and ribbons that they take.

import ./fusion { has_matching_tube }
import ./job { ExistingSplice, Fiber, Job, Place, Route, Tube }
import ./missing

// The number is the entry's place in the job's list of existing splices.
pub data WrongEntry { number: Int, fault: Fault }

pub type Fault =
  | no_such_tray(Int)
  | no_such_position(Place)
  | no_such_cable(Text)
  | no_such_fiber(Fiber)
  | ribbon_of_one             // It's a mass fusion, but its ribbon has only one fiber.
  | tube_doesnt_match         // It's a mass fusion, but its tube couldn't take that ribbon whole.
  | shares_position(Int)      // The earlier entry with this number has the same place.
  | shares_fiber(Int, Fiber)  // The earlier entry with this number takes this fiber too.

WrongEntry is Shown {
  fn text(self) -> Text { "entry {@number} of the existing splices is wrong: {@fault}" }
}

Fault is Shown {
  fn text(self) -> Text {
    match self {
      :no_such_tray(tray) => "there's no tray {tray}"
      :no_such_position(place) => "there's no tray {place.tray} position {place.position}"
      :no_such_cable(name) => missing.cable_words(name)
      :no_such_fiber(fiber) => missing.fiber_words(fiber)
      :ribbon_of_one => "a mass fusion needs a ribbon of two or more fibers"
      :tube_doesnt_match => "a mass fusion needs a tube of its ribbon's size that can be ribbonized"
      :shares_position(number) => "it shares its position with entry {number}"
      :shares_fiber(number, fiber) => "it shares {fiber} with entry {number}"
    }
  }
}

// If one entry is wrong then none can be trusted, so the rest of the inventory is empty.
pub data Inventory {
  wrong: WrongEntry? = none,
  holders: Map<Fiber, Size> = Map(),  // For each spliced fiber, the index of its entry.
  broken_out: Set<Int> = Set(),       // The numbers of the ribbons that have a single fusion.
  mass_fused: Set<Int> = Set(),
}

pub fn Inventory.of(job: Job) -> Inventory {
  claim (result.wrong is none) == list_is_right(job)
  claim match result.wrong {
    some(wrong) =>
      wrong.applies_to(job) and result.broken_out.size == 0 and result.mass_fused.size == 0
    none => result.describes(job, job.existing.size)
  }

  var inventory = Inventory {}, occupants = Map<Place, Size>()
  for at, splice in job.existing {
    // The entries so far are right, and both indexes have just those.
    invariant inventory.wrong is none and inventory.describes(job, at)
    invariant every earlier in 0..at {
      is_right(job, earlier) and occupants.has(job.existing[earlier].place)
    }

    invariant every place, earlier in occupants {
      earlier < at and job.existing[earlier].place == place
    }

    if own_fault(job, splice) is some(fault) { return stopped_at(at, fault) }

    occupant = occupants.get_or_insert(splice.place, at)
    if occupant != at { return stopped_at(at, :shares_position(occupant + 1)) }

    if inventory.add(job, at, routes_of(job, splice)) is some((earlier, fiber)) {
      return stopped_at(at, :shares_fiber(earlier + 1, fiber))
    }
  }

  inventory
}

// Adds the entry at an index, which makes these routes. If an earlier entry takes one of their
// ends, it stops partway, and returns that entry's index and the fiber.
fn Inventory.add(edit self, job: Job, at: Size, routes: [Route]) -> (Size, Fiber)? {
  proved require at < job.existing.size and @describes(job, at)
  proved require every fiber: Fiber {
    is_an_end(routes, fiber) == takes(job, job.existing[at], fiber)
  }

  claim if result is some((earlier, fiber)) {
    earlier < at
      and takes(job, job.existing[earlier], fiber)
      and takes(job, job.existing[at], fiber)
  }

  claim if result is none { @wrong == old @wrong and @describes(job, at + 1) }

  spec before = @holders
  for done, route in routes {
    invariant every fiber: Fiber {
      if is_an_end(routes[..done], fiber) {
        @holders.get(fiber) == at and not before.has(fiber)
      } else {
        @holders.get(fiber) == before.get(fiber)
      }
    }

    from_holder = @holders.get_or_insert(:in_ribbon(route.from), at)
    if from_holder != at { return (from_holder, :in_ribbon(route.from)) }

    to_holder = @holders.get_or_insert(:in_tube(route.to), at)
    if to_holder != at { return (to_holder, :in_tube(route.to)) }
  }

  match job.existing[at].kind {
    :single(route) => @broken_out.add(route.from.ribbon)
    :mass(fusion) => @mass_fused.add(fusion.ribbon)
    :other => {}
  }

  none
}

// Returns the place of the existing splice that takes a fiber.
pub fn Inventory.place_of_fiber(self, job: Job, fiber: Fiber) -> Place? {
  proved require every _, at in @holders { at < job.existing.size }

  job.existing[try @holders.get(fiber)].place
}

// Returns the place of the existing splice that makes a route.
pub fn Inventory.place_of_route(self, job: Job, route: Route) -> Place? {
  proved require @describes(job, job.existing.size) and list_is_right(job)
  claim (result is not none) == is_made(job, route)
  claim if result is some(place) {
    @holders.has(:in_ribbon(route.from))
      and any splice in job.existing { splice.place == place and makes(job, splice, route) }
  }

  splice = job.existing[try @holders.get(:in_ribbon(route.from))]
  made = match splice.kind {
    :single(single) => single
    :mass(fusion) => fusion.route_at(route.from.position)
    :other => return none
  }

  if made == route { splice.place } else { none }
}

// Returns the routes that the existing splices make, or none of them if the list is wrong.
pub fn Inventory.made_routes(self, job: Job) -> List<Route> {
  proved require (@wrong is none) == list_is_right(job)
  claim every route: Route {
    result.has(route) == (list_is_right(job) and is_made(job, route))
  }

  claim every route in result {
    job.has(:in_ribbon(route.from)) and job.has(:in_tube(route.to))
  }

  if @wrong is not none { return [] }
  job.existing.flat_map(splice => routes_of(job, splice))
}

// Returns the routes that an entry makes, if it has no fault of its own. Their ends are the fibers
// that it takes.
fn routes_of(job: Job, splice: ExistingSplice) -> List<Route> {
  proved require is_possible(job, splice)
  claim every route: Route { result.has(route) == makes(job, splice, route) }
  claim every fiber: Fiber { is_an_end(result, fiber) == takes(job, splice, fiber) }

  match splice.kind {
    :single(route) => [route]
    :mass(fusion) => {
      size = job.ribbons[fusion.ribbon - 1].fibers.size
      routes = List.filled_by(size, at => fusion.route_at(at + 1))

      // Each fiber is an end of the route at its own position.
      prove every fiber: Fiber {
        if takes(job, splice, fiber) {
          match fiber {
            :in_ribbon(end) => routes[end.position - 1].from == end
            :in_tube(end) => routes[end.position - 1].to == end
          }
        }
      }

      routes
    }
    :other => []
  }
}

fn stopped_at(at: Size, fault: Fault) -> Inventory {
  Inventory { wrong: WrongEntry { number: at + 1, fault } }
}

// Returns what would be wrong with an entry even if it were the only one.
fn own_fault(job: Job, splice: ExistingSplice) -> Fault? {
  claim (result is none) == is_possible(job, splice)
  claim if result is some(fault) { fault.is_true_of(job, splice, []) }

  place = splice.place
  if not (1 <= place.tray <= job.trays.size) { return :no_such_tray(place.tray) }
  if not (1 <= place.position <= job.trays[place.tray - 1].capacity) {
    return :no_such_position(place)
  }

  route = match splice.kind {
    :single(route) => route
    :mass(fusion) => fusion.route_at(1)
    :other => return none
  }

  match missing.in_route(job, route) {
    some(:cable(name)) => return :no_such_cable(name)
    some(:fiber(fiber)) => return :no_such_fiber(fiber)
    none => {}
  }

  if splice.kind is not :mass(_) { return none }

  size = job.ribbons[route.from.ribbon - 1].fibers.size
  if size < 2 { return :ribbon_of_one }
  if job.tube_of(route.to) != Tube { fiber_count: size } { return :tube_doesnt_match }
  none
}

pub spec fn has_end(route: Route, fiber: Fiber) -> Bool {
  fiber == :in_ribbon(route.from) or fiber == :in_tube(route.to)
}

spec fn is_an_end(routes: [Route], fiber: Fiber) -> Bool {
  any route in routes { has_end(route, fiber) }
}

pub spec fn takes(job: Job, splice: ExistingSplice, fiber: Fiber) -> Bool {
  match splice.kind {
    :single(route) => fiber == :in_ribbon(route.from) or fiber == :in_tube(route.to)
    :mass(fusion) => job.has(fiber) and match fiber {
      :in_ribbon(end) => end.ribbon == fusion.ribbon
      :in_tube(end) => end.cable == fusion.cable and end.tube == fusion.tube
    }
    :other => false
  }
}

// Whether a splice joins a route's two fibers to each other.
pub spec fn makes(job: Job, splice: ExistingSplice, route: Route) -> Bool {
  takes(job, splice, :in_ribbon(route.from))
    and takes(job, splice, :in_tube(route.to))
    and (splice.kind is :single(_) or route.from.position == route.to.position)
}

pub spec fn is_spliced(job: Job, fiber: Fiber) -> Bool {
  any splice in job.existing { takes(job, splice, fiber) }
}

pub spec fn is_made(job: Job, route: Route) -> Bool {
  any splice in job.existing { makes(job, splice, route) }
}

pub spec fn is_broken_out(existing: [ExistingSplice], ribbon: Int) -> Bool {
  any splice in existing {
    splice.kind is :single(route) and route.from.ribbon == ribbon
  }
}

pub spec fn is_mass_fused(existing: [ExistingSplice], ribbon: Int) -> Bool {
  any splice in existing { splice.kind is :mass(fusion) and fusion.ribbon == ribbon }
}

// Whether an entry would be right if it were the only one.
pub spec fn is_possible(job: Job, splice: ExistingSplice) -> Bool {
  splice.place.is_in(job.trays) and match splice.kind {
    :single(route) => job.has(:in_ribbon(route.from)) and job.has(:in_tube(route.to))
    :mass(fusion) => has_matching_tube(job, fusion.route_at(1))
    :other => true
  }
}

pub spec fn are_apart(job: Job, one: ExistingSplice, other: ExistingSplice) -> Bool {
  one.place != other.place
    and every fiber: Fiber { not (takes(job, one, fiber) and takes(job, other, fiber)) }
}

pub spec fn is_right(job: Job, at: Int) -> Bool {
  0 <= at < job.existing.size
    and is_possible(job, job.existing[at])
    and every earlier in 0..at { are_apart(job, job.existing[earlier], job.existing[at]) }
}

pub spec fn list_is_right(job: Job) -> Bool {
  every at in 0..job.existing.size { is_right(job, at) }
}

// Whether this is a job's first wrong entry, with a fault that it does have.
pub spec fn WrongEntry.applies_to(self, job: Job) -> Bool {
  1 <= @number <= job.existing.size
    and (every earlier in 0..@number - 1 { is_right(job, earlier) })
    and not is_right(job, @number - 1)
    and @fault.is_true_of(job, job.existing[@number - 1], job.existing[..@number - 1])
}

spec fn Fault.is_true_of(
  self,
  job: Job,
  splice: ExistingSplice,
  earlier: [ExistingSplice],
) -> Bool {
  match self {
    :no_such_tray(tray) => tray == splice.place.tray and not (1 <= tray <= job.trays.size)
    :no_such_position(place) => place == splice.place and not place.is_in(job.trays)
    :no_such_cable(name) => not job.cables.has(name) and match splice.kind {
      :single(route) => name == route.to.cable
      :mass(fusion) => name == fusion.cable
      :other => false
    }
    :no_such_fiber(fiber) => not job.has(fiber) and job.has_cable_of(fiber) and match splice.kind {
      :single(_) => takes(job, splice, fiber)
      :mass(fusion) =>
        fiber == :in_ribbon(fusion.route_at(1).from) or fiber == :in_tube(fusion.route_at(1).to)
      :other => false
    }
    :ribbon_of_one => splice.kind is :mass(fusion) and job.ribbon_size(fusion.ribbon) == 1
    :tube_doesnt_match => splice.kind is :mass(fusion)
      and job.ribbon_size(fusion.ribbon) >= 2
      and not has_matching_tube(job, fusion.route_at(1))
    :shares_position(number) =>
      1 <= number <= earlier.size and earlier[number - 1].place == splice.place
    :shares_fiber(number, fiber) => 1 <= number <= earlier.size
      and takes(job, earlier[number - 1], fiber)
      and takes(job, splice, fiber)
  }
}

// Whether this is the inventory of a job's first few entries.
pub spec fn Inventory.describes(self, job: Job, count: Int) -> Bool {
  0 <= count <= job.existing.size
    and (every fiber, at in @holders { at < count and takes(job, job.existing[at], fiber) })
    and (every at in 0..count {
      every fiber: Fiber {
        if takes(job, job.existing[at], fiber) {
          @holders.get(fiber) is some(holder) and holder == at
        }
      }
    })
    and (every ribbon: Int {
      @broken_out.has(ribbon) == is_broken_out(job.existing[..count], ribbon)
    })
    and every ribbon: Int {
      @mass_fused.has(ribbon) == is_mass_fused(job.existing[..count], ribbon)
    }
}

// Decides which routes can't be planned, whatever room there is in the trays.

import ./inventory { Inventory, WrongEntry, is_broken_out, takes }
import ./job { Fiber, Job, Place, Route }
import ./liveness { LiveFiber }
import ./missing
import ./survey { Survey }

// Why a route is unplannable.
pub type Reason =
  | wrong_entry(WrongEntry)  // The list of existing splices is wrong, so no route is planned.
  | no_such_cable(Text)      // Its tube fiber is missing, since the job has no cable of this name.
  | no_such_fiber(Fiber)
  | live(LiveFiber)              // Making the route would cut this fiber.
  | spliced_fiber(Fiber, Place)  // An existing splice takes one of its fibers somewhere else.
  | conflicts_with(Int)          // So does the route with this number.
  | repeats(Int)                 // The earlier route with this number is the same.
  | no_tray_room                 // Its ribbon's splices don't all fit. It's found after screening.

Reason is Shown {
  fn text(self) -> Text {
    match self {
      :wrong_entry(wrong) => "{wrong}"
      :no_such_cable(name) => missing.cable_words(name)
      :no_such_fiber(fiber) => missing.fiber_words(fiber)
      :live(live) => "{live}"
      :spliced_fiber(fiber, place) =>
        "{fiber} is already spliced at tray {place.tray} position {place.position}"
      :conflicts_with(number) => "route {number} wants one of the same fibers"
      :repeats(number) => "it repeats route {number}"
      :no_tray_room => "the trays have too little room for its ribbon"
    }
  }
}

// Returns the reason for each route that's refused, and none for each that's cleared. A route
// that's already spliced is never cleared, since its fibers are taken.
pub fn screen(job: Job, inventory: Inventory, survey: Survey) -> List<Reason?> {
  proved require inventory.describes(job, job.existing.size)
  proved require survey.covers(job, inventory.broken_out)
  claim result.size == job.routes.size

  claim every at, route in job.routes {
    match result[at] {
      none => job.has(:in_ribbon(route.from))
        and job.has(:in_tube(route.to))
        and survey.at_risk(route.from) is none
        and not survey.tube_circuits.has(route.to)
        and not inventory.holders.has(:in_ribbon(route.from))
        and not inventory.holders.has(:in_tube(route.to))
      some(reason) => reason.applies_to(job, at)
    }
  }

  claim every at, route in job.routes {
    if result[at] is some(:live(live)) { survey.would_cut(route, live) }
  }

  claim every at, refusal in result {
    if first_obstacle(job, inventory, survey, at) is some(obstacle) { refusal == obstacle }
  }

  // No two routes that are cleared have a fiber in common.
  claim every a, one in job.routes {
    every b, other in job.routes {
      if a != b and result[a] is none and result[b] is none { not share_a_fiber(one, other) }
    }
  }

  // A route is only cleared if any other that names one of its fibers is a stray, or a later
  // repeat.
  claim every a, one in job.routes {
    every b, other in job.routes {
      if result[a] is none and share_a_fiber(one, other) and not is_stray(job, other) {
        other == one and a <= b
      }
    }
  }

  var refusals = List.filled_by(job.routes.size, at => find_obstacle(job, inventory, survey, at))
  strays = refusals.map(refusal => refusal is some(:no_such_cable(_) | :no_such_fiber(_)))
  ribbon_ends = job.routes.map(route => Fiber.in_ribbon(route.from))
  ribbon_clashes = find_clashes(job.routes, ribbon_ends, strays)
  tube_ends = job.routes.map(route => Fiber.in_tube(route.to))
  tube_clashes = find_clashes(job.routes, tube_ends, strays)
  for at in 0..refusals.size {
    if refusals[at] is none { refusals[at] = ribbon_clashes[at] else tube_clashes[at] }
  }

  refusals
}

// Returns what would stop a route even if it were the only one.
fn find_obstacle(job: Job, inventory: Inventory, survey: Survey, at: Size) -> Reason? {
  proved require inventory.describes(job, job.existing.size)
  proved require survey.covers(job, inventory.broken_out) and at < job.routes.size
  claim result == first_obstacle(job, inventory, survey, at)

  route = job.routes[at]
  match missing.in_route(job, route) {
    some(:cable(name)) => return :no_such_cable(name)
    some(:fiber(fiber)) => return :no_such_fiber(fiber)
    none => {}
  }

  from = Fiber.in_ribbon(route.from)
  to = Fiber.in_tube(route.to)
  if survey.find_at_risk(route.from) is some(live) { return :live(live) }
  if survey.tube_circuits.get(route.to) is some(circuit) {
    return :live(LiveFiber { fiber: to, circuit })
  }

  if inventory.place_of_fiber(job, from) is some(place) { return :spliced_fiber(from, place) }
  if inventory.place_of_fiber(job, to) is some(place) { return :spliced_fiber(to, place) }
  none
}

// Finds the routes that want the same fiber at one end, where fibers[at] is that end of routes[at].
// If they differ, they're all refused, since to guess which was meant could splice the wrong one.
// A stray can't have been meant as it stands, so it's passed over.
fn find_clashes(routes: [Route], fibers: [Fiber], strays: [Bool]) -> List<Reason?> {
  require fibers.size == routes.size and strays.size == routes.size
  claim result.size == routes.size

  claim every at, clash in result {
    match clash {
      none => strays[at]
        or every earlier in 0..at { strays[earlier] or fibers[earlier] != fibers[at] }
      some(:conflicts_with(number)) => 1 <= number <= routes.size
        and not strays[number - 1]
        and fibers[number - 1] == fibers[at]
        and routes[number - 1] != routes[at]
      some(:repeats(number)) => 1 <= number <= at and routes[number - 1] == routes[at]
      else => false
    }
  }

  claim every at, clash in result {
    every other in 0..routes.size {
      if clash is none and not strays[at] and not strays[other] and fibers[other] == fibers[at] {
        routes[other] == routes[at]
      }
    }
  }

  var clashes = List<Reason?>(), first_users = Map<Fiber, Size>()
  for at, fiber in fibers {
    invariant clashes.size == at
    invariant every key, first in first_users {
      first < at and not strays[first] and fibers[first] == key
    }

    invariant every earlier in 0..at { strays[earlier] or first_users.has(fibers[earlier]) }
    invariant every earlier, clash in clashes {
      if clash is none and not strays[earlier] {
        first_users.get(fibers[earlier]) is some(first) and first == earlier
      }
    }

    invariant every earlier, clash in clashes {
      every other in 0..at {
        if clash is none
            and not strays[earlier]
            and not strays[other]
            and fibers[other] == fibers[earlier] {
          routes[other] == routes[earlier]
        }
      }
    }

    if strays[at] {
      clashes.push(none)
    } else if first_users.get(fiber) is some(first) {
      if routes[first] == routes[at] {
        clashes.push(:repeats(first + 1))
      } else {
        clashes.push(:conflicts_with(first + 1))
        clashes[first] = :conflicts_with(at + 1)
      }
    } else {
      first_users[fiber] = at
      clashes.push(none)
    }
  }

  clashes
}

// Whether this is a true reason to refuse the route at an index, if the live fiber really is live.
pub spec fn Reason.applies_to(self, job: Job, at: Int) -> Bool {
  route = job.routes.get(at) else return false
  match self {
    :no_such_cable(name) => name == route.to.cable and not job.cables.has(name)
    :no_such_fiber(fiber) => not job.has(fiber)
      and job.has_cable_of(fiber)
      and (fiber == :in_ribbon(route.from) or fiber == :in_tube(route.to))
    :live(live) => job.has(live.fiber) and match live.fiber {
      :in_ribbon(end) => end == route.from
        or (end.ribbon == route.from.ribbon and not is_broken_out(job.existing, end.ribbon))
      :in_tube(end) => end == route.to
    }
    :spliced_fiber(fiber, place) => (fiber == :in_ribbon(route.from) or fiber == :in_tube(route.to))
      and any splice in job.existing { splice.place == place and takes(job, splice, fiber) }
    :conflicts_with(number) => 1 <= number <= job.routes.size
      and not is_stray(job, job.routes[number - 1])
      and job.routes[number - 1] != route
      and share_a_fiber(job.routes[number - 1], route)
    :repeats(number) => 1 <= number <= at and job.routes[number - 1] == route
    :wrong_entry(wrong) => wrong.applies_to(job)
    :no_tray_room => false
  }
}

// Returns the first missing, live or spliced fiber that stops the route at an index.
pub spec fn first_obstacle(job: Job, inventory: Inventory, survey: Survey, at: Int) -> Reason? {
  route = try job.routes.get(at)
  if not job.has(:in_ribbon(route.from)) {
    :no_such_fiber(:in_ribbon(route.from))
  } else if not job.cables.has(route.to.cable) {
    :no_such_cable(route.to.cable)
  } else if not job.has(:in_tube(route.to)) {
    :no_such_fiber(:in_tube(route.to))
  } else if survey.at_risk(route.from) is some(live) {
    :live(live)
  } else if survey.tube_circuits.get(route.to) is some(circuit) {
    :live(LiveFiber { fiber: :in_tube(route.to), circuit })
  } else if inventory.holders.get(:in_ribbon(route.from)) is some(holder) {
    :spliced_fiber(:in_ribbon(route.from), (try job.existing.get(holder)).place)
  } else if inventory.holders.get(:in_tube(route.to)) is some(holder) {
    :spliced_fiber(:in_tube(route.to), (try job.existing.get(holder)).place)
  } else {
    none
  }
}

// Whether a route names a fiber that the job doesn't have, at either end.
pub spec fn is_stray(job: Job, route: Route) -> Bool {
  not job.has(:in_ribbon(route.from)) or not job.has(:in_tube(route.to))
}

pub spec fn share_a_fiber(one: Route, other: Route) -> Bool {
  one.from == other.from or one.to == other.to
}

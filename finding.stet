// What's known about the live fibers of one ribbon.

import ./job { Job, RibbonFiber }
import ./liveness { LiveFiber }

pub type Finding =
  | dark
  | live(LiveFiber)          // Its first live fiber.
  | loose(List<LiveFiber?>)  // It's already broken out, so each position has an answer of its own.

// A fiber that's already known to be live keeps its own circuit.
pub fn Finding.add_live(edit self, end: RibbonFiber, circuit: Str) {
  if not @calls_dark(end.position) { return }

  live = LiveFiber { fiber: :in_ribbon(end), circuit }
  match edit self {
    :loose(fibers) => fibers[end.position - 1] = live
    :dark | :live(_) => self = :live(live)
  }
}

// Nothing is known of the fibers after a whole ribbon's first live one.
pub fn Finding.calls_dark(self, position: Int) -> Bool {
  match self {
    :dark => true
    :live(first) => first.fiber is :in_ribbon(end) and position < end.position
    :loose(fibers) => 1 <= position <= fibers.size and fibers[position - 1] is none
  }
}

// Returns the live fiber that would be cut to splice the one at a position. Any splice cuts the
// whole of a ribbon, unless it's already broken out.
pub spec fn Finding.at_risk(self, position: Int) -> LiveFiber? {
  match self {
    :dark => none
    :live(live) => live
    :loose(fibers) => if 1 <= position <= fibers.size { fibers[position - 1] } else { none }
  }
}

// Whether this is the right kind of finding for a ribbon, and only names that ribbon's own fibers.
pub spec fn Finding.suits(self, job: Job, broken_out: Set<Int>, ribbon: Int) -> Bool {
  (self is :loose(_)) == broken_out.has(ribbon) and match self {
    :dark => true
    :live(live) => job.has(live.fiber) and live.fiber is :in_ribbon(end) and end.ribbon == ribbon
    :loose(fibers) => fibers.size == job.ribbon_size(ribbon) and names_its_own(fibers, ribbon)
  }
}

pub spec fn names_its_own(fibers: [LiveFiber?], ribbon: Int) -> Bool {
  every at, found in fibers {
    if found is some(live) {
      live.fiber is :in_ribbon(end) and end.ribbon == ribbon and end.position == at + 1
    }
  }
}

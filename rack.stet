// Gives each splice a position in a tray.

import ./job { RibbonFiber, Tray }

// What takes up one position: a whole ribbon, by its number, or one fiber.
pub type Splice = mass(Int) | single(RibbonFiber)

pub data Place { tray: Int, position: Int }

// Each list in `contents` is a tray's splices, by position, and `places` is its inverse.
type Rack { trays: List<Tray>, contents: List<List<Splice>>, places: Map<Splice, Place> }
  claim @contents.size == @trays.size
    and every at, tray in @trays { @contents[at].size <= tray.capacity }

  claim every splice, place in @places {
    1 <= place.tray <= @contents.size
      and 1 <= place.position <= @contents[place.tray - 1].size
      and @contents[place.tray - 1][place.position - 1] == splice
  }

  claim every at, held in @contents {
    every slot, splice in held {
      @places.get(splice) is some(place) and place.tray == at + 1 and place.position == slot + 1
    }
  }

// Returns a place for each splice, or for as many as there's room for.
pub fn place_all(trays: [Tray], splices: Set<Splice>) -> Map<Splice, Place> {
  claim every splice, place in result { splices.has(splice) and place.is_in(trays) }

  claim every one, place in result {
    every other, other_place in result { one == other or place != other_place }
  }

  // A splice is only left out if every position is taken.
  claim (every splice in splices { result.has(splice) }) or fills(result, trays)

  queue = splices.keys().sorted_by(work_order)
  var rack = Rack { trays, contents: List.filled(trays.size, []), places: Map() }, tray = 0
  for at, splice in queue {
    invariant rack.trays == trays
    invariant every placed, _ in rack.places { splices.has(placed) }
    invariant every placed in queue[..at] { rack.places.has(placed) }
    invariant every later in queue[at..] { not rack.places.has(later) }
    invariant at == 0 or 0 <= tray < trays.size

    if at == 0 or not belong_together(queue[at - 1], splice) or rack.room(tray) == 0 {
      rest = queue[at..]
      wanted = rest.find_where(other => not belong_together(splice, other)) else rest.size
      tray = rack.choose_tray(wanted) else return rack.places
    }

    rack.put(splice, tray)
  }

  rack.places
}

// Mass fusions go first, so that when room is short it goes to the splices that carry most routes.
fn work_order(splice: Splice) -> (Int, Int, Int) {
  match splice {
    :mass(ribbon) => (0, ribbon, 0)
    :single(fiber) => (1, fiber.ribbon, fiber.position)
  }
}

// A ribbon's loose fibers are best kept in one tray, so that none has to cross to another.
fn belong_together(one: Splice, other: Splice) -> Bool {
  match (one, other) {
    (:single(a), :single(b)) => a.ribbon == b.ribbon
    else => one == other
  }
}

// Returns the index of the first tray that has room for all the wanted splices, or else of the
// first that has most room. Returns none if every tray is full.
fn Rack.choose_tray(self, wanted: Size) -> Size? {
  claim if result is some(tray) {
    tray < @trays.size and @contents[tray].size < @trays[tray].capacity
  } else {
    fills(@places, @trays)
  }

  var roomiest: Size? = none, most_room = 0
  for tray in 0..@trays.size {
    invariant if roomiest is some(best) {
      best < tray and @contents[best].size < @trays[best].capacity
    } else {
      most_room == 0 and every at in 0..tray { @contents[at].size == @trays[at].capacity }
    }

    room = @room(tray)
    if room > most_room {
      if room >= wanted { return tray }
      roomiest = tray
      most_room = room
    }
  }

  prove every place: Place {
    if roomiest is none and place.is_in(@trays) {
      any _, taken in @places { taken == place }
    }
  } by {
    prove @places.get(@contents[place.tray - 1][place.position - 1]) == place
  }

  roomiest
}

fn Rack.room(self, tray: Size) -> Int {
  proved require tray < @trays.size

  @trays[tray].capacity - @contents[tray].size
}

fn Rack.put(edit self, splice: Splice, tray: Size) {
  proved require tray < @trays.size and @contents[tray].size < @trays[tray].capacity
  proved require not @places.has(splice)
  claim @trays == old @trays
  claim every other: Splice {
    @places.has(other) == (other == splice or (old @places).has(other))
  }

  @contents[tray].push(splice)
  @places[splice] = Place { tray: tray + 1, position: @contents[tray].size }
}

// Whether the trays have such a position.
pub spec fn Place.is_in(self, trays: [Tray]) -> Bool {
  1 <= @tray <= trays.size and 1 <= @position <= trays[@tray - 1].capacity
}

pub spec fn fills(places: Map<Splice, Place>, trays: [Tray]) -> Bool {
  every place: Place {
    if place.is_in(trays) {
      any _, taken in places { taken == place }
    }
  }
}

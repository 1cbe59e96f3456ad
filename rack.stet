// Gives each splice a position in a tray.

part proofs/rack

import ./job { ExistingSplice, Place, RibbonFiber, Tray }
import ./slots { Slots }

// What takes up one position: a whole ribbon, by its number, or one fiber.
pub type Splice = mass(Int) | single(RibbonFiber)

// Names the splices that get room together: a ribbon's one mass fusion, or all of its single
// fusions. The number is the ribbon's.
pub type Batch = mass_fusion_of(Int) | single_fusions_of(Int)

// `places` has the new splices. `free` counts the empty positions of all the trays, which may be
// more than an Int holds. `rooms` counts each tray's, since a list of numbers is quicker to scan.
type Rack { trays: List<Slots>, rooms: List<Size>, places: Map<Splice, Place>, free: i128 }
  claim @rooms.size == @trays.size and every at, tray in @trays { @rooms[at] == tray.room() }
  claim @free == @rooms.sum() and @free >= 0
  claim every _, place in @places { is_used(@trays, place) }
  claim every one, place in @places {
    every other, other_place in @places { one == other or place != other_place }
  }

// Returns a place for each splice of the ribbons that fit. A ribbon gets room for all or for none.
pub fn place_all(
  trays: [Tray],
  existing: [ExistingSplice],
  splices: Set<Splice>,
) -> Map<Splice, Place> {
  proved require every splice in existing { splice.place.is_in(trays) }
  proved require existing.all_distinct(splice => splice.place)
  claim every splice, place in result { splices.has(splice) and place.is_in(trays) }
  claim every _, place in result {
    every splice in existing { splice.place != place }
  }

  claim existing.size + result.size <= capacity_of(trays)

  claim every one, place in result {
    every other, other_place in result { one == other or place != other_place }
  }

  claim every one in splices {
    every other in splices {
      if batch_of(one) == batch_of(other) { result.has(one) == result.has(other) }
    }
  }

  // A splice is only left out if its batch is larger than the room that's left at the end.
  claim every splice in splices {
    result.has(splice)
      or capacity_of(trays) - existing.size - result.size < batch_size(splices, batch_of(splice))
  }

  var rack = Rack.new(trays, existing)
  homes = home_trays(trays, existing)
  batches = batches_in_order(splices)
  for key, batch in batches {
    invariant rack.stands_in(trays, existing)
    invariant every placed, _ in rack.places {
      splices.has(placed) and not _rest.has(batch_of(placed))
    }

    invariant every placed, _ in rack.places {
      every other in splices {
        if batch_of(other) == batch_of(placed) { rack.places.has(other) }
      }
    }

    invariant every splice in splices {
      _rest.has(batch_of(splice))
        or rack.places.has(splice)
        or rack.free < batch_size(splices, batch_of(splice))
    }

    if batch.size <= rack.free { rack.put_all(batch, homes.get(key) else []) }
  }

  rack.places
}

// Returns the indexes of the trays that already hold a ribbon's single fusions, by their batch.
fn home_trays(trays: [Tray], existing: [ExistingSplice]) -> Map<Batch, List<Int>> {
  proved require every splice in existing { splice.place.is_in(trays) }
  claim every _, indexes in result {
    every tray in indexes { 0 <= tray < trays.size }
  }

  var homes = Map<Batch, List<Int>>()
  for splice in existing {
    if splice.kind is :single(route) {
      homes.get_or_insert(batch_of(:single(route.from)), []).push(splice.place.tray - 1)
    }
  }

  homes
}

fn batches_in_order(splices: Set<Splice>) -> Map<Batch, List<Splice>> {
  claim every splice in splices {
    result.get(batch_of(splice)) is some(batch) and batch.has(splice)
  }

  claim every key, batch in result {
    every splice in batch { splices.has(splice) and batch_of(splice) == key }
  }

  claim every key, batch in result {
    batch.size == batch_size(splices, key) and batch.all_distinct(splice => splice)
  }

  queue = splices.keys().sorted_by(work_order)
  batches = queue.group_by(batch_of)
  prove every key, batch in batches {
    batch.size == batch_size(splices, key) and batch.all_distinct(splice => splice)
  } by {
    prove batch == queue.filter(splice => batch_of(splice) == key)
    filter_stays_distinct(queue, splice => batch_of(splice) == key)
  }

  prove every key, batch in batches {
    every splice in batch { queue.has(splice) and batch_of(splice) == key }
  }

  batches
}

// Mass fusions go first, so that when room is short it goes to the splices that carry most routes.
fn work_order(splice: Splice) -> (Int, Int, Int) {
  match splice {
    :mass(ribbon) => (0, ribbon, 0)
    :single(fiber) => (1, fiber.ribbon, fiber.position)
  }
}

pub fn batch_of(splice: Splice) -> Batch {
  match splice {
    :mass(ribbon) => :mass_fusion_of(ribbon)
    :single(fiber) => :single_fusions_of(fiber.ribbon)
  }
}

fn Rack.new(trays: [Tray], existing: [ExistingSplice]) -> Rack {
  proved require every splice in existing { splice.place.is_in(trays) }
  proved require existing.all_distinct(splice => splice.place)
  claim result.stands_in(trays, existing) and result.places.size == 0

  var slots = trays.map(tray => Slots.new(tray.capacity))
  for at, splice in existing {
    invariant slots.sum(tray => tray.room()) == capacity_of(trays) - at
    invariant every earlier in 0..at { is_used(slots, existing[earlier].place) }
    invariant every later in at..existing.size { not is_used(slots, existing[later].place) }

    slots[splice.place.tray - 1].fill(splice.place.position)
  }

  rooms = slots.map(tray => tray.room())
  Rack { trays: slots, rooms, places: Map(), free: rooms.sum(room => i128(room)) }
}

// A ribbon's loose fibers are best kept in one tray, so that none has to cross to another. If
// it's already broken out, that's best of all one of its homes, where some of them already lie.
fn Rack.put_all(edit self, batch: [Splice], homes: [Int]) {
  proved require batch.size <= @free and batch.all_distinct(splice => splice)
  proved require every splice in batch { not @places.has(splice) }
  proved require every home in homes { 0 <= home < @trays.size }
  claim @adds_to(old self) and @free == old @free - batch.size
  claim every other: Splice {
    @places.has(other) == (batch.has(other) or (old @places).has(other))
  }

  var current = homes.filter(home => @rooms[home] >= batch.size).min()
  for at, splice in batch {
    tray = match current {
      some(same) if @rooms[same] > 0 => same
      else => @choose_tray(batch.size - at) else panic("there's room for the whole batch")
    }

    @put(splice, tray)
    current = tray
  }
}

// Returns the index of the first tray that has room for all the wanted splices, or else of the
// first that has most room. Returns none if every tray is full.
fn Rack.choose_tray(self, wanted: Size) -> Size? {
  claim if result is some(tray) { tray < @trays.size and @rooms[tray] > 0 } else { @free == 0 }

  var roomiest: Size? = none, most_room = 0
  for tray in 0..@trays.size {
    invariant if roomiest is some(best) {
      best < tray and @rooms[best] > 0
    } else {
      most_room == 0 and every at in 0..tray { @rooms[at] == 0 }
    }

    room = @rooms[tray]
    if room > most_room {
      if room >= wanted { return tray }
      roomiest = tray
      most_room = room
    }
  }

  roomiest
}

fn Rack.put(edit self, splice: Splice, tray: Size) {
  proved require tray < @trays.size and @rooms[tray] > 0
  proved require not @places.has(splice)
  claim @adds_to(old self) and @free == old @free - 1
  claim every other: Splice {
    @places.has(other) == (other == splice or (old @places).has(other))
  }

  @places[splice] = Place { tray: tray + 1, position: @trays[tray].fill_lowest() }
  @rooms[tray] -= 1
  @free -= 1
}

spec fn is_used(trays: [Slots], place: Place) -> Bool {
  1 <= place.tray <= trays.size and trays[place.tray - 1].used.has(place.position)
}

// Whether this rack has those trays, with those splices in them besides its new ones.
spec fn Rack.stands_in(self, trays: [Tray], existing: [ExistingSplice]) -> Bool {
  @trays.size == trays.size
    and (every at, tray in trays { @trays[at].capacity == tray.capacity })
    and @free == capacity_of(trays) - existing.size - @places.size
    and (every splice in existing { is_used(@trays, splice.place) })
    and every _, place in @places {
      every splice in existing { splice.place != place }
    }
}

// Whether this rack is an earlier one, with more splices in positions that were free.
spec fn Rack.adds_to(self, earlier: Rack) -> Bool {
  @trays.size == earlier.trays.size
    and (every at, tray in @trays { tray.capacity == earlier.trays[at].capacity })
    and @free + @places.size == earlier.free + earlier.places.size
    and (every place: Place {
      if is_used(earlier.trays, place) { is_used(@trays, place) }
    })
    and every splice, place in @places {
      earlier.places.get(splice) == place or not is_used(earlier.trays, place)
    }
}

pub spec fn capacity_of(trays: [Tray]) -> Int { trays.sum(tray => tray.capacity) }

pub spec fn batch_size(splices: Set<Splice>, batch: Batch) -> Int {
  splices.keys().count(splice => batch_of(splice) == batch)
}

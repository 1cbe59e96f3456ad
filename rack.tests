import ./samples { fused, something_else }

fn singles(ribbon: Int, count: Size) -> List<Splice> {
  List.filled_by(count, at => Splice.single(RibbonFiber { ribbon, position: at + 1 }))
}

// Returns each splice's place as "tray.position", or "-" if it has none.
fn layout(capacities: [Size], splices: [Splice], existing: [ExistingSplice] = []) -> Text {
  places = place_all(capacities.map(capacity => Tray { capacity }), existing, Set.of(splices))
  splices
    .map(splice => places.get(splice).map(place => "{place.tray}.{place.position}") else "-")
    .join(" ")
}

test "mass fusions come first, and then fibers in order" {
  expect layout([9], singles(1, 2).reversed() + [Splice.mass(3), Splice.mass(2)])
    == "1.4 1.3 1.2 1.1"
}

test "a ribbon's fibers move to the next tray together, and a later ribbon may fill the gap" {
  expect layout([4, 4], singles(1, 2) + singles(2, 3) + singles(3, 2))
    == "1.1 1.2 2.1 2.2 2.3 1.3 1.4"
}

test "a ribbon that fits no tray starts in the one with most room" {
  expect layout([1, 3, 2], singles(1, 5)) == "2.1 2.2 2.3 3.1 3.2"
}

test "of the trays that tie for most room, the first is taken" {
  expect layout([1, 2, 2, 2], singles(1, 5)) == "2.1 2.2 3.1 3.2 1.1"
  expect layout([3, 2], [Splice.mass(2)] + singles(1, 3)) == "1.1 1.2 1.3 2.1"
}

test "a ribbon's splices are all left out unless the trays together have room for them" {
  expect layout([1, 0, 2], singles(1, 3) + [Splice.mass(2)]) == "- - - 1.1"
  expect layout([2, 0, 2], singles(1, 3) + [Splice.mass(2)]) == "3.1 3.2 1.2 1.1"
  expect layout([], singles(1, 1)) == "-"
}

test "a later ribbon that needs less gets the room" {
  expect layout([2], singles(1, 3) + singles(2, 2) + singles(3, 1)) == "- - - 1.1 1.2 -"
}

test "the trays may have more positions between them than an Int can count" {
  expect layout(List.filled(300, 1 << 56), singles(1, 2)) == "1.1 1.2"
}

test "new splices take a tray's lowest free positions, gaps included" {
  existing = [something_else((1, 5)), something_else((1, 1)), something_else((1, 3))]
  expect layout([7], [Splice.mass(2)] + singles(1, 3), existing) == "1.2 1.4 1.6 1.7"
}

test "a tray's room is its free positions" {
  existing = [something_else((1, 2)), something_else((1, 3))]
  expect layout([3, 2], singles(1, 2), existing) == "2.1 2.2"
  expect layout([3, 2], singles(1, 3), existing) == "2.1 2.2 1.1"
  expect layout([3, 2], singles(1, 4), existing) == "- - - -"
}

test "an existing splice may be at the far end of a vast tray" {
  expect layout([1 << 56], singles(1, 2), [something_else((1, 1 << 56))]) == "1.1 1.2"
}

test "a broken-out ribbon goes in the first of its own trays that has room, however they're listed" {
  existing = [fused((1, 8), (1, 8), (3, 1)), fused((1, 9), (1, 9), (2, 1))]
  expect layout([4, 3, 4], singles(1, 2), each(existing, existing.reversed())) == "2.2 2.3"
}

test "another ribbon's splices neither draw a ribbon to their tray, nor keep it out" {
  existing = [fused((2, 9), (1, 9), (2, 1))]
  expect layout([2, 3], singles(1, 1) + singles(2, 1), existing) == "1.1 2.2"
  expect layout([1, 3], singles(1, 2) + singles(2, 1), existing) == "2.2 2.3 1.1"
}

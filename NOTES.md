# Notes

## Open questions about the spec
None.

## Rules that must always hold
1. A ribbon with any live fiber is never cut or broken out, and no live tube fiber is cut. A route that needs it is reported as unplannable.
2. Every route that I ask for is on the sheet exactly once.
3. No tray holds more splices than its capacity, and no two splices share a position.
4. A ribbon is mass-fused only when all of its positions land in order on one tube of its size.
5. No fiber is spliced twice.
6. The colors on the sheet are those of the fibers that I routed.
7. A route is only called unplannable for a reason that's true.
8. A ribbon is only marked DO NOT CUT for a live fiber of its own, with the right circuit.
9. The printed sheet says what the rows say, and leaves none out.
10. No job makes `plan` panic or run forever.
11. Nothing is cut that the lookup called live, even if the records change during the call.
12. A route that names a missing fiber never changes what the sheet says about another route.
13. No ribbon is cut while one of its routes is unplannable for lack of room.
14. A route is only refused for lack of room if the positions that the sheet leaves free are fewer than its ribbon needs.

## Other rules
- A mass fusion takes one position in a tray. So a tray that's rated in fibers ("144 mass-fused") has to be declared by its positions (12).
- A mass fusion saves all the single fusions that it replaces, so 12 for a ribbon of 12.
- A matching tube has exactly the ribbon's fiber count, and can be ribbonized. So two ribbons of 12 that fill a tube of 24 are broken out.
- A live tube fiber is never cut, so its route is unplannable. The tube's dark fibers can still be spliced.
- A route that names a missing fiber, at either end, is reported for that fiber. It clashes with no route, and is never named as the other route of a clash. The others are planned as if it weren't listed, and keep their numbers.
- If two different routes whose fibers all exist name one fiber, both are refused, even if one of them is refused for a live fiber. A route that's only repeated is planned once.
- A route with several faults gets the first of: a missing ribbon fiber, a missing tube fiber, a live ribbon, a live tube fiber, a clash with another route or a repeat of one, and no tray room.
- A route that clashes with several others may name any one of them. One that both clashes and repeats may be reported as either.
- A ribbon of one fiber gets a single fusion.
- A ribbon needs one position if it's to be mass-fused. Otherwise it needs one for each of its routes that isn't refused for a missing fiber, a live fiber, a clash or a repeat. It's broken out for those routes even if its others are refused.
- Mass fusions get their positions first, by ribbon number, and then the other ribbons, by ribbon number. A ribbon's single fusions get theirs in order of fiber.
- If all the trays together have fewer free positions than a ribbon needs, it's left whole and takes none. Each route that it needed room for is unplannable, as "the trays have too little room for its ribbon", and its refused routes keep their own reasons. Later ribbons are still tried.
- A mass fusion goes in the first tray that has room. A tray's positions are used from 1 up, with no gaps.
- A broken-out ribbon goes in the first tray that has room for all of its splices. If none has, it fills the tray with most room, or the first of those that tie, and what's left is placed in the same way.
- A mass fusion's rows are in order of fiber, and the unplannable rows are in order of route number.
- A tube's colors repeat after 12 fibers, with one more stripe each time around.
- The lookup is asked about each ribbon's fibers up to its first live one, even if the ribbon has no route, and about each route's tube fiber, even if the route's ribbon fiber is missing. No fiber is asked about twice.

# Notes

## Open questions about the spec
- **Does a mass fusion count as one splice in a tray?** It does here, since it's one sleeve in one position. A tray that's rated in fibers ("144 mass-fused") has to be declared by its positions (12).
- **How many single-fusion splices does a mass fusion save?** Here it's all those that it replaces, so 12 for a ribbon of 12. The one mass splice isn't subtracted, as it isn't a single fusion.
- **What is a "matching ribbonized tube"?** Here it's a tube with exactly the ribbon's fiber count, which the splicer ribbonizes unless the planner says that it can't be. So two ribbons of 12 that fill a tube of 24 are broken out.
- **May a live fiber in a loose tube be cut?** The spec only protects ribbons. Cutting one would drop a circuit too, so here its route is unplannable. The tube's dark fibers can still be spliced.
- **Should a route that can't be made anyway block one that can?** It does here, since either might be the mistake. So a stray route from a ribbon that doesn't exist, to one fiber of a tube, turns that tube's mass fusion of 12 into a breakout with 11 single fusions. The alternative is to look for clashes only among routes whose fibers exist and are dark.
- **May a ribbon be broken out for only some of its routes?** It is here, when the others are refused or the trays run out, so one free position can get a ribbon broken out for one route of its 12. A breakout can't be undone. The alternative is to leave that ribbon whole, and report all of its routes.

## Rules that must always hold
1. A ribbon with any live fiber is never cut or broken out, and no live tube fiber is cut. A route that needs it is reported as unplannable.
2. Every route that I ask for is on the sheet exactly once.
3. No tray holds more splices than its capacity, and no two splices share a position.
4. A ribbon is mass-fused only when all of its positions land in order on one tube of its size.
5. No fiber is spliced twice.
6. The colors on the sheet are those of the fibers that I routed.
7. A route is only called unplannable for a reason that's true.
8. A ribbon is only marked DO NOT CUT for a live fiber of its own, with the right circuit.
9. The printed sheet says what the rows say, and leaves none out.
10. No job makes `plan` panic or run forever.
11. Nothing is cut that the lookup called live, even if the records change during the call.

## Other rules
- If two different routes name one fiber, both are refused, even if one of them couldn't be made anyway. A route that's only repeated is planned once.
- A route with several faults gets the first of: a missing ribbon fiber, a missing tube fiber, a live ribbon, a live tube fiber, a clash with another route or a repeat of one, and no tray room.
- A route that clashes with several others may name any one of them. One that both clashes and repeats may be reported as either.
- A ribbon of one fiber gets a single fusion.
- Mass fusions get their positions first, by ribbon number, and then single fusions, by ribbon and position. When the trays run out the rest are unplannable, so a ribbon may be broken out for only some of its routes.
- A mass fusion goes in the first tray that has room. A tray's positions are used from 1 up, with no gaps.
- A broken-out ribbon goes in the first tray that has room for all of its splices. If none has, it fills the tray with most room, or the first of those that tie, and what's left is placed in the same way.
- A mass fusion's rows are in order of fiber, and the unplannable rows are in order of route number.
- A tube's colors repeat after 12 fibers, with one more stripe each time around.
- The lookup is asked about each ribbon's fibers up to its first live one, even if the ribbon has no route, and about each route's tube fiber. No fiber is asked about twice.

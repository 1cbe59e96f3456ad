# Notes

## Rules that must always hold
1. Nothing that the lookup called live is cut, in a ribbon or in a tube, even if the records change during the call. A ribbon with a live fiber is never cut or broken out, and only gets new splices if it's already broken out. A route that needs such a cut is reported as unplannable.
2. A ribbon is only marked DO NOT CUT for a fiber of its own that counts as live, with the right circuit. If the list of existing splices is right, it's marked so whenever either end of one of its existing splices is live.
3. Counting the existing splices with the new ones, no tray holds more than its capacity, no two share a position, and no fiber is spliced twice.
4. A ribbon is mass-fused only when all of its positions land in order on one tube of its size.
5. No ribbon is cut while one of its routes is unplannable for lack of room.
6. Every route that's asked for is on the sheet exactly once, and a new splice has the colors of that route's fibers.
7. The printed sheet says what the rows say, and leaves none out. A range counts as each route in it, and a new mass fusion's one line covers just its own routes and fibers.
8. A route is only called unplannable for a reason that's true. For a lack of room, that means that the sheet leaves fewer positions free than its ribbon needs.
9. A route that names a missing fiber never changes what the sheet says about another route.
10. A sheet for a wrong list of existing splices always says so.
11. The next visit's list has every existing splice of the job that was planned, and reads back the same once it's saved. Planning the same job again, with that list and the same answers from the lookup, orders no work.
12. No job makes `plan` panic or run forever.
13. Adding the package to a project as README.md says passes, with no claim reported as unproved, even on a machine that has never proved it.

## Other rules
### The lookup
- It's asked about each ribbon's fibers up to the first that it calls live, or all of them if the ribbon is already broken out, even if the ribbon has no route. It's asked about each route's tube fiber, even if the route's ribbon fiber is missing, the route is already spliced or the list is wrong. If the list is right, it's also asked about every tube fiber that an existing splice takes.

### Clashes and faults
- A route whose fibers all exist clashes with others even if it's refused for a live or spliced fiber.
- A route that clashes with several others may name any one of them. One that's only repeated is planned once, and one that both clashes and repeats may be reported as either.
- An entry with several faults gets the first of: a missing tray, a missing position, a missing ribbon fiber, a missing cable or tube fiber, a mass fusion of one fiber, a tube that doesn't match, a shared position, and a shared fiber. A mass fusion whose ribbon or tube is missing is reported for fiber 1 of it, unless the whole cable is missing.

### Trays
- Mass fusions get their positions by ribbon number, and a ribbon's single fusions get theirs in order of fiber.
- A ribbon that's already broken out goes in the lowest-numbered tray that holds one of its existing splices and has room for all of its new ones.
- Otherwise a ribbon goes in the first tray that has room for all of its splices, whether that's one mass fusion or several single ones. If none has, it fills the tray with most room, or the first of those that tie, and what's left is placed in the same way. A tray's room is its free positions, including gaps between existing splices.

### The sheet
- A mass fusion's rows, and the live fibers in a mark, are in order of fiber. The routes that are already spliced are in order of number, and so are the unplannable ones.
- A spliced fiber is reported as in "ribbon 1 fiber 3 is already spliced at tray 1 position 4", and a lack of room as "the trays have too little room for its ribbon".
- A mass fusion's line gives its route numbers from the lowest up, whichever fibers they take. So four routes that are listed from fiber 4 down to fiber 1 print as "1-4". It has two colors for each end, even if they're the same.
- If a program drops or reorders a mass fusion's rows and then prints the sheet, rows only share a line while each has the next fiber at both ends.
- A tube's colors repeat after 12 fibers, with one more stripe each time around.
- A missing cable's name is quoted in the same way for a route and for an existing splice. Each code has four or more upper-case hex digits, and a quotation mark in the name isn't escaped.
- The "NO WORK" line writes a cable's name as the tables do, so a line break in one can't split it.

# Notes

## Rules that must always hold
1. Nothing that the lookup called live is cut, in a ribbon or in a tube, even if the records change during the call. A ribbon with a live fiber is never cut or broken out, and only gets new splices if it's already broken out. A route that needs such a cut is reported as unplannable.
2. A ribbon is only marked DO NOT CUT for a fiber of its own that counts as live, with the right circuit. If the list of existing splices is right, it's marked so whenever either end of one of its existing splices is live.
3. Counting the existing splices with the new ones, no tray holds more than its capacity, no two share a position, and no fiber is spliced twice.
4. A ribbon is mass-fused only when all of its positions land in order on one tube of its size.
5. No ribbon is cut while one of its routes is unplannable for lack of room.
6. Every route that's asked for is on the sheet exactly once, and a new splice has the colors of that route's fibers.
7. The printed sheet says what the rows say, and leaves none out. A range counts as each route in it, and a new mass fusion's one line covers just its own routes and fibers.
8. A route is only called unplannable for a reason that's true. For a lack of room, that means that the sheet leaves fewer positions free than its ribbon needs.
9. A route that names a missing fiber never changes what the sheet says about another route.
10. A sheet for a wrong list of existing splices always says so.
11. The next visit's list has every existing splice of the job that was planned, and reads back the same once it's saved. Planning the same job again, with that list and the same answers from the lookup, orders no work.
12. No job makes `plan` panic or run forever.
13. Adding the package to a project as README.md says passes, with no claim reported as unproved, even on a machine that has never proved it.

## Other rules
- A missing cable's name is quoted as it is, apart from the characters that are shown by their codes, in four or more upper-case hex digits. So a quotation mark in it isn't escaped. An existing splice's fault has the same words, and no other name on the sheet is shown that way.
- A mass fusion saves all the single fusions that it replaces, so 12 for a ribbon of 12.
- A matching tube has exactly the ribbon's fiber count, and can be ribbonized. So two ribbons of 12 that fill a tube of 24 are broken out.
- A live tube fiber is never cut, so its route is unplannable. The tube's dark fibers can still be spliced.
- A route that names a missing fiber, at either end, is reported for that fiber. It clashes with no route, and is never named as the other route of a clash. The others are planned as if it weren't listed, and keep their numbers.
- If two different routes whose fibers all exist name one fiber, both are refused, even if one of them is refused for a live fiber. A route that's only repeated is planned once.
- An entry in the list of existing splices is wrong if it names a tray, position or fiber that the job lacks, shares a position or fiber with an earlier entry, or is a mass fusion without a matching tube and a ribbon of two or more fibers. Every route is then unplannable, even one that names a missing fiber, with the first wrong entry's number and what's wrong with it. None of the list is believed, so every ribbon is "leave whole", or DO NOT CUT for its first live fiber. The "NO WORK" line writes a cable's name as the tables do, so a line break in one can't split it.
- An entry with several faults gets the first of: a missing tray, a missing position, a missing ribbon fiber, a missing tube fiber, a mass fusion of one fiber, a tube that doesn't match, a shared position, and a shared fiber. A mass fusion whose ribbon or tube is missing is reported for fiber 1 of it, unless the whole cable is missing.
- A route that an existing splice makes is already spliced, even if it's live, listed twice or in a clash. It needs no room, and saves nothing.
- Any other route that needs a spliced fiber is unplannable, as "ribbon 1 fiber 3 is already spliced at tray 1 position 4". If both ends are spliced, the ribbon fiber is named. It still clashes with other routes.
- A ribbon with an existing single fusion is marked "already broken out", whether or not it gets new splices, followed by DO NOT CUT and each of its live fibers, in order, if it has any. Its dark spares can be spliced, and a route from a live fiber is refused for that fiber's own circuit.
- A ribbon with an existing mass fusion is marked "already mass-fused", or DO NOT CUT for its first live fiber if it has one.
- A route with several faults gets the first of: a wrong list of existing splices, a missing ribbon fiber, a missing tube fiber, a live ribbon or loose fiber, a live tube fiber, a spliced ribbon fiber, a spliced tube fiber, a clash with another route or a repeat of one, and no tray room.
- A route that clashes with several others may name any one of them. One that both clashes and repeats may be reported as either.
- A ribbon of one fiber gets a single fusion.
- A ribbon needs one position if it's to be mass-fused. Otherwise it needs one for each of its routes that isn't already spliced, or refused for a missing, live or spliced fiber, a clash or a repeat. It's broken out for those routes even if its others are refused.
- Mass fusions get their positions first, by ribbon number, and then the other ribbons, by ribbon number. A ribbon's single fusions get theirs in order of fiber.
- If all the trays together have fewer free positions than a ribbon needs, it takes none, and is left whole unless it's already broken out. Each route that it needed room for is unplannable, as "the trays have too little room for its ribbon", and its refused routes keep their own reasons. Later ribbons are still tried.
- A mass fusion goes in the first tray that has room. A tray's room is its free positions, and new splices take the lowest of them, including gaps between existing splices.
- A ribbon that's already broken out goes in the lowest-numbered tray that holds one of its existing splices and has room for all of its new ones.
- Otherwise a broken-out ribbon goes in the first tray that has room for all of its splices. If none has, it fills the tray with most room, or the first of those that tie, and what's left is placed in the same way.
- The rows are the new work, then the routes that are already spliced, and then the unplannable ones. A mass fusion's rows are in order of fiber, and the last two groups are in order of route number.
- A mass fusion's line gives its route numbers from the lowest up, whichever fibers they take. So four routes that are listed from fiber 4 down to fiber 1 print as "1-4".
- A mass fusion's line has the colors of each end's first and last fibers, even if they're the same, or the ribbon's colors aren't the standard ones.
- If a program drops or reorders a mass fusion's rows and then prints the sheet, rows only share a line while each has the next fiber at both ends.
- The next visit's list is the old entries as given, even if they're wrong, and then each new splice in tray order, with one entry for a mass fusion.
- A tube's colors repeat after 12 fibers, with one more stripe each time around.
- The lookup is asked about each ribbon's fibers up to the first that it calls live, or all of them if it's already broken out, even if the ribbon has no route. It's asked about each route's tube fiber, even if the route's ribbon fiber is missing, the route is already spliced or the list is wrong. If the list is right, it's also asked about every tube fiber that an existing splice takes. No fiber is asked about twice.

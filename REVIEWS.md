# Reviews

## 2027-01-07, at e6126fd
No bug found.

### What I tried
All of it ran through a separate project that added the package with `stet add`.
- 20,000 random cabinets of four visits each, with each visit's list passed on to the next. All 80,000 printed sheets matched a model that I wrote from README.md and NOTES.md. They had ribbons of 0 to 36 fibers, custom colors, shuffled, repeated and clashing routes, numbers at the ends of Int's range, short trays, wrong lists, and fibers that went live between visits.
- Cable names that are empty, wide, or have a line break, a tab or a direction override, and an empty circuit name. None broke a table.
- Cables of 6,912 and 69,120 fibers: all mass fusions, all single fusions, shuffled, every route the same, every route to one fiber, a cable for each ribbon, one vast ribbon, one vast tray, and return visits. At 6,912 fibers, each took under 40 ms to plan and print. The slowest was 69,120 trays of one position, at 3 s.
- A lookup that changes a variable doesn't compile. slow/use_from_a_project.sh passes. A `panic` that I put in a copy of the printing code was caught by the prover.

### For the owner to decide
These follow README.md or NOTES.md, so they aren't bugs, but each could hurt a user.
1. **One mistyped route gets a ribbon broken out.** Route a ribbon of 12 straight to a tube of 12, but spell the cable "Eats" in route 12. The sheet reports route 12, and orders the ribbon broken out into 11 single fusions. Once that's done, it can't be mass-fused. Should a ribbon that has a route to a missing fiber be left whole until the route is mended?
2. **A live tube fiber isn't mentioned unless it stops a route.** Ribbon 1 fiber 1 is already spliced to East tube 1 fiber 1, and the lookup calls just the tube's end live. Ask for that route and the spare beside it. The ribbon is marked "already broken out", with no DO NOT CUT, and the circuit is nowhere on the sheet, though the lookup named it. Likewise, a new splice is ordered in a tube whose other fiber is live, with no warning. No live fiber is ordered cut in either case. Should the sheet warn of these?
3. **Trays count a mass fusion as one splice.** A tray that's rated "144 mass-fused" holds 12 sleeves, but declared as 144 it was given 13 ribbons of 12. NOTES.md says to declare it as 12, and README.md only says that a mass fusion is one splice. Is that warning enough?
4. **A ribbon that lands in order on a larger tube is broken out.** Two ribbons of 12 into a tube of 24 need 24 single fusions. With a tray of 12, the first is broken out and the second gets no room, where two mass fusions would fit. Should part of a tube count as a match?
5. **A wrong list can go unreported, and shortens a warning.** With no routes, an entry for a missing tray isn't on the sheet at all, and a broken-out ribbon reads "leave whole". With or without routes, a broken-out ribbon with two live fibers is marked for only the first. No work is ordered. Should the sheet report a wrong list on a line of its own?
6. **A mass fusion can take the room that a broken-out ribbon needed in its own tray.** There are two trays of 2, and ribbon 1 has a splice in tray 1. Ask for its spare, and a mass fusion of ribbon 2. The mass fusion fills tray 1, so the spare crosses to tray 2, though the other way round fits. Should spares choose their tray first?

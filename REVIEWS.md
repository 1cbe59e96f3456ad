# Reviews
The owner has answered questions 1 to 13. The package was changed for 5, 8, 9 and 12, and for the first half of 2. The rest are settled as it answers them.

## 2027-01-07, at e6126fd
No bug found.

### What I tried
All of it ran through a separate project that added the package with `stet add`.
- 20,000 random cabinets of four visits each, with each visit's list passed on to the next. All 80,000 printed sheets matched a model that I wrote from README.md and NOTES.md. They had ribbons of 0 to 36 fibers, custom colors, shuffled, repeated and clashing routes, numbers at the ends of Int's range, short trays, wrong lists, and fibers that went live between visits.
- Cable names that are empty, wide, or have a line break, a tab or a direction override, and an empty circuit name. None broke a table.
- Cables of 6,912 and 69,120 fibers: all mass fusions, all single fusions, shuffled, every route the same, every route to one fiber, a cable for each ribbon, one vast ribbon, one vast tray, and return visits. At 6,912 fibers, each took under 40 ms to plan and print. The slowest was 69,120 trays of one position, at 3 s.
- A lookup that changes a variable doesn't compile. slow/use_from_a_project.sh passes. A `panic` that I put in a copy of the printing code was caught by the prover.

### For the owner to decide
These follow README.md or NOTES.md, so they aren't bugs, but each could hurt a user.
1. **One mistyped route gets a ribbon broken out.** Route a ribbon of 12 straight to a tube of 12, but spell the cable "Eats" in route 12. The sheet reports route 12, and orders the ribbon broken out into 11 single fusions. Once that's done, it can't be mass-fused. Should a ribbon that has a route to a missing fiber be left whole until the route is mended?
2. **A live tube fiber isn't mentioned unless it stops a route.** Ribbon 1 fiber 1 is already spliced to East tube 1 fiber 1, and the lookup calls just the tube's end live. Ask for that route and the spare beside it. The ribbon is marked "already broken out", with no DO NOT CUT, and the circuit is nowhere on the sheet, though the lookup named it. Likewise, a new splice is ordered in a tube whose other fiber is live, with no warning. No live fiber is ordered cut in either case. Should the sheet warn of these?
3. **Trays count a mass fusion as one splice.** A tray that's rated "144 mass-fused" holds 12 sleeves, but declared as 144 it was given 13 ribbons of 12. NOTES.md says to declare it as 12, and README.md only says that a mass fusion is one splice. Is that warning enough?
4. **A ribbon that lands in order on a larger tube is broken out.** Two ribbons of 12 into a tube of 24 need 24 single fusions. With a tray of 12, the first is broken out and the second gets no room, where two mass fusions would fit. Should part of a tube count as a match?
5. **A wrong list can go unreported, and shortens a warning.** With no routes, an entry for a missing tray isn't on the sheet at all, and a broken-out ribbon reads "leave whole". With or without routes, a broken-out ribbon with two live fibers is marked for only the first. No work is ordered. Should the sheet report a wrong list on a line of its own?
6. **A mass fusion can take the room that a broken-out ribbon needed in its own tray.** There are two trays of 2, and ribbon 1 has a splice in tray 1. Ask for its spare, and a mass fusion of ribbon 2. The mass fusion fills tray 1, so the spare crosses to tray 2, though the other way round fits. Should spares choose their tray first?

## 2027-01-07, at 78d8bbf
No bug found. This review looked where the one above didn't: at real lookups, at what happens between visits, and at the last ticket's promises.

### What I tried
- **The code before and after the ticket** (a227307 and 78d8bbf), on 20,000 random cabinets of three visits each. All 60,000 sheets had the same data and the same next list. The 50,130 with no new mass fusion printed the same text. The rest differed only in their trays' tables, and kept their single fusions' cells.
- **The speed of both,** on nine jobs of 6,912 fibers, two of them with 60,000 existing splices. Planning takes the same time, and printing is as fast or faster. The one exception was a single tray of 6,901 splices with one shuffled mass fusion, which prints in 4.3 ms and took 3.8.
- **Lookups, from a project that added the package.** One that reads a file works, and if the file is missing then `plan` fails with that error. Those that save a file, remove one, change a shared value, or write through a `readonly` port's provider don't compile.
- Eight plans at once in tasks, which gave the same sheet. Cables named "Tray 2" and "East tube 1". A next list that was made twice over, which was refused as wrong.
- `stet release` passes, and the demo runs.

### For the owner to decide
None of these breaks a rule, but each could hurt a user. The numbers go on from the list above.

7. **The lookup can't query a database or a web API.** One that only calls `db.one<Text>("select circuit from live where fiber = {name}")` doesn't compile: "that function is only allowed to read". Nor does an HTTP GET with `web.Client.get_json`, directly or behind a port of your own. The spec asked for a `readonly fn`, and a user can load the records into a Map first. But README.md says that the lookup "may read your records, even through a port", with no exception. Should those reads be allowed, or should README.md say to load the records first?
8. **The next visit's list can't be saved as it is.** `data Saved is Json { existing: List<ExistingSplice> }` doesn't compile, and nor does `is Bytes`. The error says to add a line to `TubeFiber`, which is the package's type. A return visit may be months later, so each user has to copy the list to types of their own and back, where a slip could lose a splice. Should the package's data be savable?
9. **`existing_after` loses splices without warning if it's given an earlier job.** Mass-fuse ribbon 1 on the first visit, and ribbon 2 on the second. For ribbon 3, copy README.md's line but leave `job` as the first visit's, as in `second_sheet.existing_after(job)`. The list then lacks ribbon 1's splice, and the third sheet orders ribbon 3 into tray 1 position 1, where that splice is. It's the caller's slip, but an easy one. Should the sheet remember its own job's list?
10. **A job can't say that a ribbon is loose once its splices are gone.** Ribbon 1 was broken out, and its one splice went to the wrong fiber. While that entry is listed, the right route is refused. Remove the entry to redo it, and route the ribbon straight: the sheet says "mass-fuse whole", for a ribbon that's in single fibers. Should a `Ribbon` be able to say that it's broken out?
11. **A route that can never be made gets another ribbon broken out.** Route ribbon 1 straight to tube 1, both of 4 fibers, and add a route from live ribbon 2 to that tube's fiber 4. Both routes to that fiber are refused, as NOTES.md says, and ribbon 1 is broken out into three single fusions. One live fiber in the tube does the same. So if question 1 gets a yes, should it cover these too?
12. **An invisible character makes a true reason look false.** Paste a route's cable name as "East" followed by U+200E. The sheet says "there's no East tube 1 fiber 4", below three splices to that tube, and nothing on it shows what's wrong. Should it say that it's the cable's name that's unknown?
13. **Routes that are listed by color make the sheet too wide for a page.** List 72 straight ribbons of 12 with every blue fiber first, then every orange, and so on. Each Route cell has 12 numbers, and the widest line is 152 columns, where it was 82 before the ticket. This bears on the open question in NOTES.md.

# breakout
This Stet package plans how to splice a ribbon cable to loose-tube cables, where they meet in a fiber-optic cabinet. You describe the cables, the splice trays and the fibers that you want joined, and you tell it which fibers are in use. It returns a splice sheet, which tells the splicer what to do with each ribbon and where each splice goes. It never orders a cut through a fiber that's in use.

## The words that it uses
- A **ribbon** is a flat strip of fibers, often 12, that are bonded side by side. The ribbon cable is a stack of them.
- A **tube** holds separate, loose fibers. Each loose-tube cable has a name and several tubes.
- A **route** is a request to join one ribbon fiber to one tube fiber.
- A **single fusion** is a splice that joins one fiber to one other.
- A **mass fusion** joins a whole ribbon to a whole tube in one splice, which is much quicker. The splicer first **ribbonizes** the tube, by gluing its fibers side by side.
- **Breaking out** a ribbon means splitting it into separate fibers, so that each can have a single fusion. That's needed when its fibers don't all go, in order, to one tube of its own size.
- A **tray** holds the finished splices, one at each **position**.
- A fiber is **live** if it carries traffic, which belongs to a named **circuit**. Otherwise it's **dark**.

Mass-fusing a ribbon or breaking it out cuts all of its fibers. So the package only orders that if every fiber of the ribbon is dark, and the trays have room for all of its splices.

## Planning a job
Add the package to your project with `stet add PATH/TO/THIS/FOLDER splicing/breakout`. That repeats some of its proofs on your machine, which can take a minute or two. It reports a few calls of `panic`, guards and a loop, and says that the package's claims may rule those out. They do.

Then call `breakout.plan` with a `Job` and a **lookup**, which is a function of yours that says whether a fiber is live. This program has two ribbons of two fibers each. It routes the first to a tube of the cable East, and its lookup says that the second has a live fiber. Save it as src/main.stet, and run it with `stet run src/main.stet`.

```stet
import splicing/breakout { Job, Ribbon, RibbonFiber, Route, Tray, Tube, TubeFiber }

fn main() {
  job = Job {
    ribbons: [Ribbon.standard(2), Ribbon.standard(2)],
    cables: Map.of_pairs([("East", List.filled(1, Tube { fiber_count: 2 }))]),
    trays: [Tray { capacity: 12 }],
    routes: List.filled_by(2, at => Route {
      from: RibbonFiber { ribbon: 1, position: at + 1 },
      to: TubeFiber { cable: "East", tube: 1, position: at + 1 },
    }),
  }

  sheet = breakout.plan(job, fiber => match fiber {
    :in_ribbon(RibbonFiber { ribbon: 2, position: 1 }) => :live("HOSP-114")
    else => :dark
  })

  Console.print("{sheet}")
}
```
It prints this sheet:

```text
Ribbons
Ribbon  Work
1       mass-fuse whole
2       DO NOT CUT: ribbon 2 fiber 1 carries circuit HOSP-114

Tray 1
Position  Fusion  Route  From                 Color           To                      Color
1         mass    1-2    ribbon 1 fibers 1-2  blue to orange  East tube 1 fibers 1-2  blue to orange

Single-fusion splices saved: 2
```
The last line counts the single fusions that the mass fusion replaces. demo/main.stet is a longer example, in which one ribbon is broken out and one route can't be made.

### The job
Ribbons, tubes, trays, routes, existing splices and positions are numbered from 1, in the order that you list them.

| Type | What you give |
|-|-|
| `Ribbon` | Give the color of each fiber. `Ribbon.standard(12)` has the standard colors of TIA-598. |
| `Tube` | Give its `fiber_count`, and add `can_be_ribbonized: false` if it can't take a mass fusion. Its fibers have the standard colors. |
| `Tray` | Give its `capacity` in splices. A mass fusion is one splice. |
| `Route` | Give a ribbon fiber, and the tube fiber to join it to. |
| `ExistingSplice` | List one for each splice that's already in the trays, as [A return visit](#a-return-visit) shows. If the trays are empty, leave out the job's `existing`. |

A ribbon can only be mass-fused if it has two or more fibers, and they're all routed in order to one **matching** tube. That's a tube that has exactly as many fibers, and can be ribbonized. So two ribbons of 12 that fill a tube of 24 both have to be broken out.

### The lookup
The lookup is given a fiber, and answers `:dark` or `:live(circuit)`. It may read your records, from a Map or a file for example, but the compiler won't let it change them. If it can't tell, have it fail, since a wrong `:dark` can get a live fiber cut. `plan` then fails in the same way, and makes no sheet.

### The sheet
You can print the sheet, as the example does. It marks each ribbon with what to do, lists each tray's work, and then lists the routes that are **unplannable**, which means that they can't be made.

Each new splice has one line. So a mass fusion's line has the range of its routes and fibers, and the colors of each end's first and last fibers. If you listed other routes among its own, it has several ranges of routes, as in "1-2, 5, 7".

You can also read the sheet as data. `ribbons` says what to do with each ribbon, and `single_fusions_saved()` counts the fibers that are to be mass-fused. `rows` has a row for each route, even in a mass fusion, in the order that they're printed. First come the new splices, which are `:spliced`, with the tray, position, kind of fusion and both colors. Next are the routes that are `:already_spliced`, with the tray and position. The rest are `:unplannable`, for one of these reasons:

| Reason | Meaning |
|-|-|
| `:wrong_entry(wrong)` | Existing splice `wrong.number` is the first that's wrong, as `wrong.fault` says. Every route gets this reason. |
| `:no_such_fiber(fiber)` | The job has no such ribbon, tube or position. The other routes are planned as if this one weren't listed, and keep their numbers. |
| `:no_such_cable(name)` | The job has no cable of that name. It's printed as in `there's no cable named "East<U+200E>"`, with each character outside ASCII's space to tilde shown by its code. In every other rule it's a missing tube fiber. |
| `:live(live)` | A fiber in the route's ribbon, or its tube fiber, carries `live.circuit`. In a ribbon that's already broken out, only the route's own fiber counts. The tube's other fibers never do. |
| `:spliced_fiber(fiber, place)` | The existing splice at that place takes one of its fibers somewhere else. |
| `:conflicts_with(number)` | That route takes one of the same fibers somewhere else. |
| `:repeats(number)` | That earlier route is the same. |
| `:no_tray_room` | The trays together have too little room for all of its ribbon's new splices, so it gets none and isn't cut. Some positions may still be free. |

A ribbon needs one position if it's to be mass-fused, and otherwise one for each of its routes that isn't already spliced, or refused for another reason. Mass fusions get room first, and then the other ribbons, by number. One that doesn't fit takes none, so a later one may get the room.

## A return visit
If the trays already hold splices, list them as the job's `existing`. If the last visit's work was done as its sheet said, that sheet's `existing_after()` gives you the list. It has the earlier entries, and then one for each new splice, in tray order.

In this program, a first visit breaks out a ribbon and splices its first fiber. By the second visit that fiber is live, and its spare is wanted too.

```stet
import splicing/breakout { Job, Ribbon, RibbonFiber, Route, Tray, Tube, TubeFiber }

fn straight(position: Int) -> Route {
  Route {
    from: RibbonFiber { ribbon: 1, position },
    to: TubeFiber { cable: "East", tube: 1, position },
  }
}

fn main() {
  first = Job {
    ribbons: [Ribbon.standard(2)],
    cables: Map.of_pairs([("East", List.filled(1, Tube { fiber_count: 2 }))]),
    trays: [Tray { capacity: 12 }],
    routes: [straight(1)],
  }

  existing = breakout.plan(first, _ => :dark).existing_after()
  second = Job { ..first, existing, routes: [straight(1), straight(2)] }

  sheet = breakout.plan(second, fiber => match fiber {
    :in_ribbon(RibbonFiber { ribbon: 1, position: 1 }) => :live("HOSP-114")
    else => :dark
  })

  Console.print("{sheet}")
}
```
It prints this sheet:

```text
Ribbons
Ribbon  Work
1       already broken out, DO NOT CUT: ribbon 1 fiber 1 carries circuit HOSP-114

Tray 1
Position  Fusion  Route  From              Color   To                   Color
2         single  2      ribbon 1 fiber 2  orange  East tube 1 fiber 2  orange

Already spliced
Route  From              To                   Tray  Position
1      ribbon 1 fiber 1  East tube 1 fiber 1  1     1

Single-fusion splices saved: 0
```
New splices take a tray's lowest free positions. A ribbon with an existing single fusion is `:already_broken_out`, so its dark spares can be spliced beside its live fibers, in a tray that has its other splices if one has room. One with an existing mass fusion is `:already_mass_fused`, or `:live` if it has a live fiber. Under "Already spliced", each route has a line of its own, even in a mass fusion.

Your records may only name a circuit at the tube's end of a splice. So if the list is right, a ribbon fiber that it joins to a live tube fiber counts as live on that circuit, and the lookup is asked about those tube fibers even if they have no route. If it calls both ends live, the ribbon fiber keeps its own circuit. A tube fiber only counts as live if the lookup says so of that very fiber.

### Saving the list
To keep the list until the next visit, save it as JSON. Any list reads back the same, even a wrong one, and a file that's cut short fails to load.

```stet
import io
import json

import splicing/breakout { ExistingSplice, Sheet }

fn save_list(sheet: Sheet) { io.save("closure.json", json.encode(sheet.existing_after())) }

fn load_list() -> List<ExistingSplice> {
  json.decode<List<ExistingSplice>>(io.read("closure.json"))
}
```
`stet needs src/main.stet --fix` lets your program use that file. Before a release, `stet accept` records the list's format, so that no upgrade can leave your old files unreadable.

### Writing the list yourself
An entry has its `place` in the trays, and its `kind`. That's `:single(route)` for a single fusion, `:mass(fusion)` for a whole ribbon and its tube, or `:other` for something else that takes up a position. This entry is a mass fusion:

```stet
ExistingSplice {
  place: Place { tray: 1, position: 2 },
  kind: :mass(MassFusion { ribbon: 1, cable: "East", tube: 1 }),
}
```

An entry is wrong if it names a tray, position, cable or fiber that the job lacks, shares a position or fiber with an earlier entry, or is a mass fusion without a matching tube and a ribbon of two or more fibers. One wrong entry stops all work. The sheet's `wrong_entry` then has its number and fault, even if the job has no routes, and the printed sheet begins with a line such as "NO WORK: entry 3 of the existing splices is wrong: there's no tray 2".

## Limits
- **A lookup can't call a web service or query a database,** even behind a port of your own. Load such records first, into a Map for example, and have the lookup read that.
- **A ribbon is broken out for its good routes even if its others are refused.** One mistyped route can turn a mass fusion into single fusions, and the cut can't be undone. So mend the unplannable routes and plan again before you cut.
- **A tray that's rated in fibers has to be declared by its positions.** One that's sold as "144 mass-fused" holds 12 fusions of 12 fibers each, so its capacity is 12.
- **A ribbon counts as whole again if you take its last splice off the list of existing splices.** The list is all that tells the package that a ribbon is broken out, so the sheet may then order a mass fusion of fibers that are already loose.
- **Cable names have to match exactly.** A route is refused if its name for a cable differs from the job's by a space, a capital or an invisible character. The reason shows hidden characters in the route's name, but doesn't list the job's names. So if it says `there's no cable named "East"` and that looks right, the job's own name may be the one with the hidden character.

## What's proved
Stet's prover has checked these for every job. They hold for every sheet that `plan` returns, as data. Its printed text is only tested, except where this says otherwise.

The proofs take your records not to change during the call. They can't know whether those records and your list of existing splices are true to the cabinet, or still will be on the day of the work.

### Live fibers
- Both ends of every new splice are dark.
- A ribbon with a live fiber is never marked to be fused or broken out. It gets no new splice, unless it's already broken out.
- A ribbon is marked DO NOT CUT just when it has a live fiber. The mark names its first live fiber, or all of them if it's marked as already broken out, with the right circuits.
- If the list of existing splices is right, a ribbon is marked DO NOT CUT whenever either end of one of its existing splices is live. A ribbon fiber that's named has its own circuit if the lookup gives it one, and otherwise its tube fiber's.

### New splices
- Every route is on the sheet exactly once, and no fiber is spliced twice.
- If different routes want the same fiber, none of them gets a new splice. A route that names a missing fiber doesn't count, and gets no other route refused for a clash.
- Every new splice has a position of its own, within its tray's capacity. It never takes a position or a fiber that an existing splice has.
- The new splices come first on the sheet, in order of tray and position.
- Each has the color that you gave its ribbon fiber, and the color for its position in the tube.

### Ribbons
- A ribbon is only mass-fused if it has two or more fibers, and they all land in order on one matching tube.
- Such a ribbon never gets single fusions, however short the trays are, unless one of its routes is already spliced, or refused for a live fiber, a spliced fiber or a clash.
- If any of a ribbon's routes lacks room, the ribbon gets no new splice, and is marked to be left whole or as already broken out.
- Unless it's already broken out, a ribbon's mark agrees with its rows: it's to be mass-fused, broken out or left uncut just as they say.
- The count of single fusions saved is the number of fibers in the ribbons that are marked to be mass-fused.

### Unplannable routes
- The reason is true: the fiber or its cable is missing, the circuit is live, the fiber is spliced at that place, the other route does clash or is the same, or the sheet leaves fewer positions free than the ribbon needs.
- A route from a broken-out ribbon is never refused because another of that ribbon's fibers is live.
- A route with several faults gets the first of: a wrong list of existing splices, a missing ribbon fiber, a missing cable or tube fiber, a live fiber in its ribbon, a live tube fiber, a spliced ribbon fiber, a spliced tube fiber, a clash or a repeat, and no tray room.

### Return visits
- The sheet has a `wrong_entry` just when the list of existing splices is wrong, and its printed text then begins with "NO WORK: ". It's the first wrong entry, with a fault that it has, and every route is refused for it. No ribbon is then marked as already broken out or already mass-fused, so a DO NOT CUT mark names just one live fiber.
- If the list is right, a route is called already spliced just when an existing splice makes it, and it has that splice's place.
- If the list is right, a ribbon is marked as already broken out just when it has an existing single fusion. It's marked as already mass-fused just when it has an existing mass fusion and no live fiber.
- The next visit's list starts with every existing splice of the job that was planned, as you gave them.
- Any list of existing splices reads back the same from its JSON.
- Planning the same job again, with the next visit's list and the same records, orders no work. That list is only wrong if the first one was.

### Finishing
If the lookup can answer for every fiber that the job has, you get a sheet. Planning, printing and making the next visit's list always finish, and never panic, for any job. That leaves out running out of memory, and whatever your lookup does.

## What's only tested
These have been tried on many jobs, but aren't proved for all of them.

- The printed sheet says what its data says. Sheets of generated cabinets, and one of 4,320 routes, are read back cell by cell. With the routes listed in a random order, each is printed once, and each new splice has one line. Turning a line's route numbers into ranges is proved to add none and lose none, but gathering its rows and writing them out is only tested.
- Each splice gets the tray and position that it should, a broken-out ribbon returns to its own tray, and the right ribbons get the room when it's short. The rows within a mass fusion and after the new work are in order, as are the live fibers in a mark. These are compared with a plain model, on generated cabinets with and without existing splices, on 4,096 ways to fit three ribbons in three trays, and on 1,296 ways to fit a ribbon's spares.
- The next visit's list goes on with each new splice, in order, at the sheet's place.
- An entry that has several faults gets the first of them, in the order that NOTES.md gives.
- A route that names a missing fiber changes nothing else on the sheet, such as another route's position. Generated cabinets are planned with and without each such route, and the sheets are compared.
- A saved list that's cut short fails to load.
- A missing cable's name is printed with no character hidden.
- The standard colors have the right names and order.
- Nothing is cut that the lookup called live, even if your records change during the call. No fiber is asked about twice, so the sheet is the one that a table of the answers would get.
- The lookup is asked about just the fibers that NOTES.md lists, and `plan` fails with the lookup's own failure.
- The package can be added to a new project, and the programs on this page run there as shown.

Tests also plan a cable of 6,912 fibers, and a return visit to one. No rule rests on a check at run time.

## For maintainers
You don't need this section to use the package. NOTES.md has the rules that a change has to keep.

### Where things are
`plan`, in breakout.stet, lists every promise as a claim. rules.stet and liveness.stet define most of their terms, proved.stet has the claims that need a particular lookup or several calls, and proofs/ has the steps that only the prover needs. A plan is made in this order:

1. inventory.stet checks the list of existing splices.
2. survey.stet finds the live fibers. It puts its questions to the lookup through asking.stet.
3. planner.stet makes the rows and the marks. It has screening.stet refuse routes, fusion.stet choose the mass fusions and rack.stet give out the positions.
4. sheet.stet holds the result, and sheet_text.stet prints it.

The tests share four files of helpers. samples.tests writes jobs, records.tests says which fibers are live, reading.tests reads sheets, and tests/cabinets.tests describes the cabinets that are generated. The model in tests/model.tests and tests/entries.tests, the wording in tests/printing.tests and the spec functions repeat the code on purpose. Don't merge them with it, or one slip would change both.

### Checking a change
Run `stet prove --thorough`, and then `stet test --thorough --scripts`.

The whole of `stet add` can take over a minute, which is too long to run with every change, so test/add.sh runs in its place. On an empty cache, it adds a copy of the package that lacks the lines `must not panic` and `must terminate`. It then runs this page's two programs, and saves and loads a list as above. `stet prove` proves the same claims for an unknown lookup, and the script checks that none needed a saved search.

**That misses the add's own search for the proofs,** which could fail where `stet prove` succeeds, and its own check of those two lines. So after a change to code or proofs, run these by hand from the package's folder:

- slow/add.sh runs the whole add.
- slow/use_from_a_project.sh checks that a project which has added the package can be proved, prints both sheets above, and can replace an older copy.

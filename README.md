# breakout
A Stet package that plans the splice from a ribbon cable to loose-tube cables. It decides which ribbons to mass-fuse whole and which to break out into single fibers, and returns a splice sheet in tray order. A ribbon that carries live fiber is never cut, and nor is one whose splices don't all fit in the trays.

Add it to your project with `stet add PATH/TO/THIS/FOLDER splicing/breakout`, and then:

```stet
import splicing/breakout { Job, Ribbon, RibbonFiber, Route, Tray, Tube, TubeFiber }

fn main() {
  job = Job {
    ribbons: [Ribbon.standard(2), Ribbon.standard(2)],
    cables: Map.of_pairs([("East", List.filled(1, Tube { fiber_count: 2 }))]),
    trays: [Tray { capacity: 12 }],
    routes: List.filled_by(2, at => Route {
      from: RibbonFiber { ribbon: 1, position: at + 1 },
      to: TubeFiber { cable: "East", tube: 1, position: at + 1 },
    }),
  }

  sheet = breakout.plan(job, fiber => match fiber {
    :in_ribbon(RibbonFiber { ribbon: 2, position: 1 }) => :live("HOSP-114")
    else => :dark
  })

  Console.print("{sheet}")
}
```
```text
Ribbons
Ribbon  Work
1       mass-fuse whole
2       DO NOT CUT: ribbon 2 fiber 1 carries circuit HOSP-114

Tray 1
Position  Fusion  Route  From              Color   To                   Color
1         mass    1      ribbon 1 fiber 1  blue    East tube 1 fiber 1  blue
1         mass    2      ribbon 1 fiber 2  orange  East tube 1 fiber 2  orange

Single-fusion splices saved: 2
```
demo/main.stet is a longer example, with a breakout and an unplannable route.

## The job and the lookup
Ribbons, tubes, trays, routes and positions are numbered from 1, in the order that you list them.

| Type | What you give |
|-|-|
| `Ribbon` | The color of each fiber. `Ribbon.standard(12)` has the TIA-598 colors. |
| `Tube` | Its `fiber_count`, and `can_be_ribbonized: false` if it can't take a mass fusion. Its colors are TIA-598's. |
| `Tray` | Its `capacity` in splices. A mass fusion is one splice. |
| `Route` | A ribbon fiber, and the tube fiber to join it to. |

The lookup answers `:dark` or `:live(circuit)`. It may read your records, even through a port, but the compiler won't let it change them. If it can't tell, have it fail: `plan` then fails in the same way, and makes no sheet.

## The sheet
Print it as above, or read it as data. `ribbons` says what to do with each ribbon, and `single_fusions_saved()` counts the fibers that are mass-fused. `rows` has each route's outcome, which is either `:spliced`, with the tray, position, kind of fusion and both colors, or `:unplannable`, for one of these reasons:

| Reason | Meaning |
|-|-|
| `:no_such_fiber(fiber)` | The job has no such ribbon, cable, tube or position. The other routes are planned as if this one weren't listed. |
| `:live(live)` | A fiber in the route's ribbon, or its tube fiber, carries `live.circuit`. |
| `:conflicts_with(number)` | That route takes one of the same fibers somewhere else. |
| `:repeats(number)` | That earlier route is the same. |
| `:no_tray_room` | The trays together have too little room for all of its ribbon's splices, so the ribbon is left whole. Some positions may still be free. |

A ribbon needs one position if it's to be mass-fused, and otherwise one for each of its routes that isn't refused for another reason. Mass fusions get room first, and then the other ribbons, by number. One that doesn't fit takes none, so a later one may get the room.

## What's proved
These hold for every sheet that `plan` returns. They're about the sheet as data, and stop short of its printed text. The proofs take the lookup to be any table of records that doesn't change during the call, and can't know whether those records are right, or still will be on the day of the work.
- A ribbon is only spliced, or marked to be fused or broken out, if the lookup says that all of its fibers are dark. No live tube fiber is spliced.
- A ribbon is marked DO NOT CUT just when it has a live fiber. The mark names its own first live fiber, and that fiber's circuit.
- Every route is on the sheet exactly once, and no fiber is spliced twice. Where routes whose fibers all exist disagree about one, none of them is spliced.
- Every splice has a position of its own, within its tray's capacity. The rows are in order of tray and position.
- A ribbon is only mass-fused if all of its positions land in order on one matching tube. Such a ribbon is never broken out, however short the trays are, unless one of its routes is refused for a live fiber or a clash.
- A ribbon is marked to be fused, broken out or left uncut just as its rows say.
- Each splice has the color that you gave its ribbon fiber, and the color for its position in the tube.
- An unplannable route's reason is true: the fiber is missing, the circuit is live, the other route does clash or is the same, or the sheet leaves fewer positions free than the ribbon needs.
- A route that names a missing fiber is never the other route of a clash, so it gets no route refused for one.
- A ribbon is marked to be left whole, and none of its fibers is spliced, if any of its routes lacks room.
- A route with several faults gets the first of: a missing fiber, a live ribbon, a live tube fiber, a clash or a repeat, and no tray room.
- The count of single fusions saved is the number of fibers in the ribbons that are marked to be mass-fused.

If the lookup can answer for every fiber that the job has, you get a sheet. Planning and printing always finish, and never panic, for any job. That leaves out running out of memory, and whatever your lookup does.

## What's only tested
- That the printed sheet says what its data says. Sheets of generated cabinets, and one of 4,320 routes, are read back cell by cell.
- Which tray and position a splice gets, which ribbons get the room when it's short, and the order of the rows within a mass fusion and among the unplannable. These are compared with a plain model, on generated cabinets and on 4,096 ways to fit three ribbons in three trays.
- That a route which names a missing fiber changes nothing else on the sheet, such as another route's position. Generated cabinets are planned with and without each such route, and the sheets are compared.
- The names and order of the standard colors.
- That nothing is cut that the lookup called live, even if your records change during the call. No fiber is asked about twice, so the sheet is the one that a table of the answers would get.
- Just which fibers the lookup is asked about, and that `plan` fails with the lookup's own failure.

A test also plans a cable of 6,912 fibers. No rule rests on a check at run time.

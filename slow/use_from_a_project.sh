#!/bin/sh
# Follows README.md from a user's project, and replaces an older copy of the package in another.
# Run it from the package's folder. It takes a few minutes, and needs the history in git.
. test/helpers/projects.sh

echo "The first example prints its sheet, and the project and its packages are proved."
new_project example
rm src/* test/*
readme_block stet 1 > src/main.stet
expect_add_passes "$package"
expect_sheet 1
stet prove
stet prove deps

echo "A return visit prints its sheet."
cat > src/main.stet <<'END'
import splicing/breakout {
  ExistingSplice, Job, Place, Ribbon, RibbonFiber, Route, Tray, Tube, TubeFiber,
}

fn straight(position: Int) -> Route {
  Route {
    from: RibbonFiber { ribbon: 1, position },
    to: TubeFiber { cable: "East", tube: 1, position },
  }
}

fn main() {
  job = Job {
    ribbons: [Ribbon.standard(2)],
    cables: Map.of_pairs([("East", List.filled(1, Tube { fiber_count: 2 }))]),
    trays: [Tray { capacity: 12 }],
    routes: [straight(1), straight(2)],
    existing: [ExistingSplice { place: Place { tray: 1, position: 1 }, kind: :single(straight(1)) }],
  }

  sheet = breakout.plan(job, fiber => match fiber {
    :in_ribbon(RibbonFiber { ribbon: 1, position: 1 }) => :live("HOSP-114")
    else => :dark
  })

  Console.print("{sheet}")
}
END
expect_sheet 2

echo "The package replaces a copy from before return visits."
mkdir "$scratch/older"
git -C "$package" archive a3c5290 | tar -x -C "$scratch/older"
rm -r "$STET_CACHE"
new_project upgraded
expect_add_passes "$scratch/older"
expect_add_passes "$package"

echo "All passed."

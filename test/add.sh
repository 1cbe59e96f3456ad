#!/bin/sh
# Adding the package to a new project passes, and that project can follow README.md.
#
# This is slow/add.sh without the add's own search for the proofs, which takes it over a minute.
# `stet prove` finds those proofs instead, for an unknown lookup as the add does (proved.stet).
. test/helpers/projects.sh

echo "No proof depends on proofs/found, which the add doesn't copy."
if [ -d proofs/found ] && [ -n "$(ls proofs/found)" ]; then
  ls proofs/found
  echo "expected no saved searches: give these functions steps that make their proofs short"
  exit 1
fi

echo "The add passes, without the two lines that have it search for the proofs."
mkdir "$scratch/copy"
tar -c --exclude ./.git --exclude ./tmp --exclude ./out . | tar -x -C "$scratch/copy"
grep -vxE 'must not panic|must terminate' breakout.stet > "$scratch/copy/breakout.stet"
new_project new
rm src/* test/*
readme_block stet 1 > src/main.stet
expect_add_passes "$scratch/copy"

echo "The first example prints its sheet."
expect_sheet 1

echo "So does the return visit."
readme_block stet 2 > src/main.stet
expect_sheet 2

echo "A list is saved and loaded as README.md shows, even if it's wrong or empty."
readme_block stet 3 > src/main.stet
cat >> src/main.stet <<'END'

fn entry(tray: Int, position: Int, kind: breakout.SpliceKind) -> ExistingSplice {
  ExistingSplice { place: breakout.Place { tray, position }, kind }
}

fn single(ribbon: Int, position: Int, cable: Str) -> breakout.SpliceKind {
  :single(breakout.Route {
    from: breakout.RibbonFiber { ribbon, position },
    to: breakout.TubeFiber { cable, tube: 1, position: 1 },
  })
}

fn reads_back(existing: List<ExistingSplice>) -> Bool {
  job = breakout.Job { ribbons: [], cables: Map(), trays: [], routes: [], existing }
  save_list(breakout.plan(job, _ => :dark))
  load_list() == existing
}

fn main() {
  list: List<ExistingSplice> = [
    entry(1, 1, single(1, 1, "East")),
    entry(1, 2, :mass(breakout.MassFusion { ribbon: 2, cable: "East", tube: 2 })),
    entry(1, 3, :other),
    entry(0, -1, single(9, 0, "\"\nÖ")),
  ]

  Console.print("{reads_back(list)} {reads_back([])}")
}
END
stet needs src/main.stet --fix
stet run src/main.stet > "$scratch/answers"
echo "true true" | diff - "$scratch/answers"

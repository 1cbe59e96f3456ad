#!/bin/sh
# Follows README.md from a user's project, and replaces an older copy of the package in another.
# Run it from the package's folder. It takes a few minutes, and needs the history in git.
. test/helpers/projects.sh

echo "The first example prints its sheet, and the project and its packages are proved."
new_project example
rm src/* test/*
readme_block stet 1 > src/main.stet
expect_add_passes "$package"
expect_sheet 1
stet prove
stet prove deps

echo "A return visit prints its sheet."
readme_block stet 2 > src/main.stet
expect_sheet 2

echo "The package replaces a copy from before return visits."
mkdir "$scratch/older"
git -C "$package" archive a3c5290 | tar -x -C "$scratch/older"
rm -r "$STET_CACHE"
new_project upgraded
expect_add_passes "$scratch/older"
expect_add_passes "$package"

echo "All passed."

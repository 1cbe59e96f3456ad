#!/bin/sh
# Adding the package to a new project passes, on a machine that has never proved it.
# Run it from the package's folder after any change to code or proofs. It takes over a minute,
# so only its quicker form, test/add.sh, runs with every change.
#
# `stet add` searches for the proofs again, and without proofs/found, so it can miss one that
# `stet prove` finds here. If it does, give that claim steps that make its proof short.
. test/helpers/projects.sh

new_project new
expect_add_passes "$package"

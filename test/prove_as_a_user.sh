#!/bin/sh
# Checks the proofs as README.md tells a user to, in a new project that adds the package.
#
# Proving the package here doesn't show that a user can. `stet add` leaves out proofs/, and a user
# has none of this machine's cache, so each proof has to be found again by an ordinary search.
set -eu

package=$PWD  # A package's scripts start in its folder.
work=$(mktemp -d)
trap 'rm -rf "$work"' EXIT

cd "$work"
stet new app tool
cd app
stet add "$package" hobby/runqueues
stet prove deps --fresh

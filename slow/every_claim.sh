#!/bin/sh
# Releases a program that has to prove the package's claims again, which takes a minute or two. Run
# it from the package's folder after changing a claim or a proof.
set -eu
. test/helpers.sh

expect_release every_claim '2 tiles, 10 hexes, pinned: false
[Tile { piece: 0, owner: 0 }] hops by [(0, 0), (1, 0), (2, 0)]' < tests/programs/every_claim.stet

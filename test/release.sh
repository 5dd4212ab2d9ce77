#!/bin/sh
# Releases programs that add the package. What the package proves by itself doesn't show that.
set -eu
. test/programs/release.sh

awk '/^```/ { fences++; next } fences == 1' README.md | release readme '7 moves
[(0, 0), (0, 1), (1, 1)]
4336146173825333598
lifting the tile would split the cluster'

release one_tile 12035550249420947055 < test/programs/one_tile.stet
release every_call "$(cat test/programs/every_call.txt)" < test/programs/every_call.stet

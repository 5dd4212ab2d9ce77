#!/bin/sh
# Measures the peak memory of programs that list many moves. It runs in the package's folder.
set -eu
stet build tests/programs/block.stet -o tmp/block

mb=1000000

# measure_block GAIT WIDTH HEIGHT MOVES
# Checks how many moves a block of tiles has, and leaves the program's peak memory in peak_bytes.
measure_block() {
  gait=$1 width=$2 height=$3 expected_moves=$4
  tmp/block "$gait" "$width" "$height" > tmp/block.out
  read -r moves peak_bytes < tmp/block.out
  echo "$gait on $width by $height: $moves moves, in $peak_bytes bytes"
  [ "$moves" -eq "$expected_moves" ]
}

measure_block hop 5000 2 39994
[ "$peak_bytes" -lt $((30 * mb)) ]

measure_block hop 10000 2 79994
[ "$peak_bytes" -lt $((60 * mb)) ]

measure_block hop 300 300 537602
[ "$peak_bytes" -lt $((100 * mb)) ]

# Most of this block's memory is its window, so a route is compared with a single step.
measure_block step 1000 1000 7992
stepping_bytes=$peak_bytes
measure_block ladybug 1000 1000 59924
[ "$peak_bytes" -lt $((stepping_bytes + 30 * mb)) ]

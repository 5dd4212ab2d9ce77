#!/bin/sh
# Measures the peak memory of programs that list many moves. It runs in the package's folder.
set -eu
stet build tests/programs/block.stet -o tmp/block

mb=1000000

# expect_block GAIT WIDTH HEIGHT MOVES MOST_BYTES
expect_block() {
  set -- "$@" $(tmp/block "$1" "$2" "$3")
  echo "$1 on $2 by $3: $6 moves, in $7 bytes"
  [ "$6" -eq "$4" ] && [ "$7" -lt "$5" ]
}

expect_block hop 5000 2 39994 $((30 * mb))
expect_block hop 10000 2 79994 $((60 * mb))
expect_block hop 300 300 537602 $((100 * mb))

set -- $(tmp/block step 1000 1000)
[ "$1" -eq 7992 ]
expect_block ladybug 1000 1000 59924 $(($2 + 30 * mb))

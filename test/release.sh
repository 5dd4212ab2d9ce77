#!/bin/sh
# Releases programs that add the package. What the package proves by itself doesn't show that.
set -eu
. test/helpers.sh

readme_block stet 1 | expect_release readme "$(readme_block text 1)"
expect_release one_tile 12035550249420947055 < tests/programs/one_tile.stet
expect_release every_call "$(cat tests/programs/every_call.txt)" < tests/programs/every_call.stet
expect_release saved_game '{"tiles":[[{"q":1,"r":-2},{"piece":0,"owner":0}]]}' \
  < tests/programs/saved_game.stet

# A program with no claims shouldn't depend on the prover at all, whichever calls it makes. It would
# if a function with a `proved require` were `pub`, even in a private module.
(cd "$work/every_call" && stet prove --json) | grep -q '"all_claims":\[\]' || {
  echo "a program with no claims of its own has to prove the package's"
  exit 1
}

# slow/every_claim.sh does this for every call.
expect_release one_claim 12035550249420947055 < tests/programs/one_claim.stet

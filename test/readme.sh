#!/bin/sh
# Runs each of README.md's examples as a new user would, and compares all that it prints with the
# block that follows it.
set -eu
. test/helpers.sh

start_program examples
example_count=$(grep -c '^```stet$' "$package/README.md")
for number in $(seq "$example_count"); do
  readme_block stet "$number" > src/main.stet
  stet run > printed
  readme_block text "$number" | diff - printed
done

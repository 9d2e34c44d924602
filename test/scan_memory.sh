#!/usr/bin/env bash
# A scan's peak memory stays within what the README says, whatever the table is like.
set -euo pipefail
export LC_ALL=C

work=$(mktemp -d)
trap 'rm -rf "$work"' EXIT
stet build test_programs/scan_table.stet -o "$work/scan"
stet build test_programs/count_pools.stet -o "$work/count"
status=0

# Takes the most bytes that a scan may use, and then its arguments.
expect_within() {
  local limit=$1
  shift
  command time -f %M -o "$work/peak" "$work/scan" "$@" > "$work/printed"
  local peak=$(($(< "$work/peak") * 1024))
  echo "$*: $peak bytes, of $limit"
  if ((peak > limit)); then
    echo "That's too much."
    status=1
  fi
}

# These are the README's figures, with 2 MB for the program itself.
expect_as_documented() {
  local counts items pools numbers samples=$3
  counts=$("$work/count" "$@")
  read -r items pools numbers <<< "$counts"
  expect_within $((2000000 + 250 * items + 200 * pools + 60 * numbers + 150 * samples)) "$@"
}

expect_within 25000000 nested 250 99
grep -q '^31125 pairs are as' "$work/printed"
expect_within 300000000 nested 1000 9
grep -q '^499500 pairs are as' "$work/printed"

# Pools may be few or many, and their numbers small or huge, and close together or far apart.
for shape in nested graded two_blocks random 2 40 400 1000000 1000000000000; do
  expect_as_documented $shape 250 1
  expect_as_documented $shape 200 12
  expect_as_documented $shape 60 400
  expect_as_documented $shape 4 70000
done

exit $status

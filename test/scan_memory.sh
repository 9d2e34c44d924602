#!/usr/bin/env bash
# A scan's peak memory stays within what the README says.
set -euo pipefail
export LC_ALL=C

work=$(mktemp -d)
trap 'rm -rf "$work"' EXIT
stet build bench/memory.stet -o "$work/memory"
status=0

# Takes the most bytes that a scan may use, and then its arguments.
expect_within() {
  local limit=$1
  shift
  command time -f %M -o "$work/peak" "$work/memory" "$@" > "$work/printed"
  local peak=$(($(< "$work/peak") * 1024))
  echo "$*: $peak bytes, of $limit"
  if ((peak > limit)); then
    echo "That's too much."
    status=1
  fi
}

expect_within 25000000 nested 250 99
grep -q '^31125 pairs are as' "$work/printed"
expect_within 300000000 nested 1000 9
grep -q '^499500 pairs are as' "$work/printed"

exit $status

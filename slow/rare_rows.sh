#!/usr/bin/env bash
# More samples bring out a pair that rare rows hide from a default scan. This takes about a minute,
# so the gate doesn't run it. Run it from the project's top.
set -euo pipefail

work=$(mktemp -d)
trap 'rm -rf "$work"' EXIT
stet build slow/rare_rows.stet -o "$work/rare_rows"

"$work/rare_rows" | diff - <(echo "(0, 1) 0.000010000")
echo "That pair is the one finding."

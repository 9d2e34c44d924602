#!/usr/bin/env bash
# A default scan of 200 by 100 finds the one pair that avoids each other, and takes at most six
# times as long as a ranking by C-score. It compares CPU time, which other tests disturb less.
set -euo pipefail
export LC_ALL=C

work=$(mktemp -d)
trap 'rm -rf "$work"' EXIT
stet build bench/main.stet -o "$work/bench"

TIMEFORMAT=%U
ranking=$({ time "$work/bench" rank > /dev/null; } 2>&1)
scan=$({ time "$work/bench" > "$work/printed"; } 2>&1)
cat "$work/printed"
echo "The ranking took $ranking s, and the scan $scan s."

grep -q '^19,900 items among 9,999 samples' "$work/printed"
awk 'NR == 2 { found = $1 $2 == "(0,1)" && $3 <= 0.001 } END { exit !found }' "$work/printed"
awk -v ranking="$ranking" -v scan="$scan" 'BEGIN { exit !(scan <= 6 * ranking) }'

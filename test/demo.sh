#!/bin/sh
# Runs the demo through a pipe, and then replays it under the rotation that was proposed.
set -eu
demo=$(dirname "$0")/../demo

report() {
  python3 "$demo/film.py" 320 180 7500 |
    "$PROGRAM" report - --fps 25 --contracts "$demo/contracts.csv" "$@"
}

report --rotation "$demo/rotation.csv" --out next.csv > report.txt
diff "$demo/report.txt" report.txt

# Nobody is short any more. The shortfall is the third column from the end.
report --rotation next.csv > replay.txt
shortfalls=$(grep -A4 '^Screen time' replay.txt | tail -3 | awk '{ printf "%s ", $(NF - 2) }')
[ "$shortfalls" = "0.000 0.000 0.000 " ] || { cat replay.txt; exit 1; }

#!/bin/sh
# Checks that an uncontended brief section costs at most 1.5 times what an ordinary lock's does.
# The benchmark times the two in turn and takes medians, so other work on the machine slows both.
set -e
folder=$(mktemp -d)
trap 'rm -r "$folder"' EXIT
stet build bench/main.stet -o "$folder/bench"

"$folder/bench" > "$folder/output"
cat "$folder/output"
awk '
  /^uncontended, ordinary:/ { ordinary = $3 }
  /^uncontended, brief:/ { brief = $3 }
  END { exit !(brief > 0 && brief <= 1.5 * ordinary) }
' "$folder/output"

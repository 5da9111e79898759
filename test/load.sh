#!/bin/sh
# Runs the whole load on 256 real threads. It checks its own answers, and takes about ten seconds.
# The time limit is for a lost wake, or for threads that pile up on one of the underlying locks.
set -e
folder=$(mktemp -d)
trap 'rm -r "$folder"' EXIT
stet build bench/load.stet -o "$folder/load"

timeout 100 "$folder/load" 256 > "$folder/output"
cat "$folder/output"
test "$(grep -Ec '^(sections|rebuilds|rising|random)( +[0-9]+ ms){3}$' "$folder/output")" = 4

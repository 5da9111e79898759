#!/bin/sh
# Runs the demo at its default size, and on the smallest and on bad arguments.
set -e
folder=$(mktemp -d)
trap 'rm -r "$folder"' EXIT
stet build demo/main.stet -o "$folder/demo"

"$folder/demo" 4000000 4 > "$folder/output"
cat "$folder/output"
grep -Eq '^ordinary lock( +[0-9]+ ms){3}$' "$folder/output"
grep -Eq '^helper lock( +[0-9]+ ms){3}$' "$folder/output"
grep -Eq '^keys rebuilt in regions, by thread:( +[1-9][0-9,]*){4}$' "$folder/output"

# The table in which waiters help comes first, and only the other says that they couldn't.
test "$(grep -Eo '^[a-z]+ leaves|no rebuild to help with' "$folder/output" | tr '\n' ,)" \
  = 'tiny leaves,large leaves,no rebuild to help with,'

"$folder/demo" 1 1 | grep -x 'keys rebuilt in regions, by thread: 0'

for arguments in '0' 'many' '10 0' '10 257' '10 2 3'; do
  status=0
  "$folder/demo" $arguments 2> "$folder/error" || status=$?
  test "$status" = 2
  grep -q '^usage:' "$folder/error"
done

#!/bin/sh
# Checks that an uncontended brief section costs at most 1.5 times what an ordinary lock's does,
# and a shared hold at most twice what a hold does.
# Other work on the machine can double either of a run's medians and leave the other alone. It only
# adds time, so this compares the least of each, over five runs or as many as 25.
set -e
folder=$(mktemp -d)
trap 'rm -r "$folder"' EXIT
stet build bench/main.stet -o "$folder/bench"

least() {
  awk -v row="^uncontended, $1:" '$0 ~ row { print $3 }' "$folder/output" | sort -n | head -n 1
}

for run in $(seq 25); do
  "$folder/bench" >> "$folder/output"
  ordinary=$(least ordinary) brief=$(least brief) hold=$(least hold) shared=$(least shared)
  echo "after run $run: ordinary $ordinary ns, brief $brief ns, hold $hold ns, shared $shared ns"
  is_fast="$brief > 0 && $brief <= 1.5 * $ordinary && $shared > 0 && $shared <= 2 * $hold"
  if [ "$run" -ge 5 ] && awk "BEGIN { exit !($is_fast) }"; then
    exit 0
  fi
done

exit 1

#!/bin/sh
# Compares the stalls under a helper lock with those under an ordinary one, by medians of five runs.
# Run it from the project's top, on four cores that have nothing else to do. It takes three minutes.
set -e
folder=$(mktemp -d)
trap 'rm -r "$folder"' EXIT
stet build demo/main.stet -o "$folder/demo"
stet build bench/stalls.stet -o "$folder/stalls"
status=0

five_runs() {
  for _ in 1 2 3 4 5; do "$@"; done > "$folder/runs"
}

# Prints the median of figure $3, in the row that begins with $2, of the table that begins with $1.
median() {
  awk -v table="^$1" -v row="^$2" -v figure="$3" '
    /longest stall/ { is_wanted = $0 ~ table }
    is_wanted && $0 ~ row { print $(1 + 2 * figure) }
  ' "$folder/runs" | sort -n | sed -n 3p
}

# Prints the medians of table $2 under the title $1, and notes whether they meet the condition $4.
# $3 is the helper lock's row.
compare() {
  ordinary_longest=$(median "$2" ordinary 1) longest=$(median "$2" "$3" 1)
  ordinary_stalls=$(median "$2" ordinary 2) stalls=$(median "$2" "$3" 2)
  ordinary_whole=$(median "$2" ordinary 3) whole=$(median "$2" "$3" 3)
  if [ -n "$whole" ] && [ $(($4)) = 1 ]; then verdict=ok; else verdict=FAILED status=1; fi
  echo "$verdict: $1: longest $ordinary_longest -> $longest ms," \
    "per thread $ordinary_stalls -> $stalls ms, whole run $ordinary_whole -> $whole ms"
}

fewer='longest < ordinary_longest && stalls < ordinary_stalls'
little_more='10 * (stalls - ordinary_stalls) <= whole'

for threads in 3 4; do
  five_runs "$folder/demo" 4000000 $threads
  compare "tiny leaves, $threads threads" tiny 'helper lock' "$fewer"
  compare "large leaves, $threads threads" large 'helper lock' "$little_more"
done

for nanoseconds in 300 1000 3000; do
  five_runs "$folder/stalls" 4 $nanoseconds 2000
  compare "brief sections of $nanoseconds ns" $nanoseconds 'helper brief' "$little_more"
  compare "holds of $nanoseconds ns" $nanoseconds 'helper hold' "$little_more"
done

# A few of these add up to a stall, so they show how many holds a waiter sits through.
for nanoseconds in 50000 100000 200000; do
  five_runs "$folder/stalls" 4 $nanoseconds 500
  compare "holds of $nanoseconds ns" $nanoseconds 'helper hold' "$little_more"
done

exit $status

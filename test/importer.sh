#!/bin/sh
# Adds the package to another program, as README.md says to, and builds the examples and some
# misuses there.
set -e
package=$PWD
folder=$(mktemp -d)
trap 'rm -r "$folder"' EXIT
cd "$folder"
mkdir src
head -n 1 "$package/package.stet" > package.stet

# This exits with an error to ask for the word that the next line adds.
stet add "$package" local/helperlock 2>&1 | grep 'NOT TRUSTED'
sed '/^package local\/helperlock/s/$/ trusted/' package.stet > trusting && mv trusting package.stet

# Builds the basic example, or the one that $2 names, with the sed command $1 applied to it.
build() {
  sed -e 's|^import helperlock|import local/helperlock|' -e "$1" \
    "$package/examples/${2:-basic}.stet" > src/main.stet
  stet build src/main.stet -o program
}

# The command after $1 has to fail, and print $1.
refused() {
  message=$1
  shift
  if "$@" > output 2>&1; then echo "not refused: $*"; exit 1; fi
  grep -F "$message" output || { cat output; exit 1; }
}

build ''
test "$(./program)" = 'raised the prices'

# The package's claims ask nothing of a program, even one whose task takes a lock of its own.
build 's/_worker: \(.*\) { @cents/worker: \1 { worker.hold(prices_lock, (_, _) => {}) catch _ {}; @cents/'
grep -q 'worker.hold(prices_lock, (_, _)' src/main.stet
stet prove

build '' report
test "$(./program | grep -c '^the total is 10000000$')" = 3
stet prove

build '' lookup
test "$(./program | tr '\n' ,)" = 'busy,250 cents,'

# Nor do they ask anything of a task that has a wait limit.
build 's/_worker: \(.*\) { @cents/worker: \1 { worker.hold_within(prices_lock, 1s, (_, _) => {}) catch _ {}; @cents/'
grep -q 'worker.hold_within(prices_lock, 1s' src/main.stet
stet prove

# Only a shared hold needs a value that could be copied.
unique='s/^data Prices/unique type Prices/'
build "$unique"
test "$(./program)" = 'raised the prices'
build "$unique; s/worker.hold(prices_lock,/worker.hold_within(prices_lock, 1m,/"
test "$(./program)" = 'raised the prices'
refused 'needs a type that can be copied' build "$unique" report

# An index that was never guarded mustn't become a second name for another lock.
build 's/\.at(0)/.at(1)/'
refused 'no value was given to `guard`' ./program

build 's/Console.print(.*/_ = holder.brief(prices_lock, 1)/'
refused "can't take lock 0 of rank 1 while lock 0 of rank 1 is held" ./program

# A thread can't get around the order with a second Worker.
refused 'cores-place' build 's/Console.print(.*/_ = Worker<Raise>.on_threads(1, _ => 0)/'

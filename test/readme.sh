#!/bin/sh
# Checks that the first example in README.md is examples/basic.stet, and runs as shown.
set -e

# Prints the first block of code that's marked as $1.
block() {
  sed -n "/^\`\`\`$1\$/,/^\`\`\`\$/p" README.md | sed '1d; /^```$/,$d'
}

test "$(block stet)" = "$(sed -n '/^import/,$p' examples/basic.stet)"
output=$(block sh | sh -e)
echo "$output"
test -n "$output"
test "$output" = "$(block text)"

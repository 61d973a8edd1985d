#!/bin/sh
# Runs the built program, $PROGRAM, on the examples.
set -eu

project=$(cd "$(dirname "$0")/.." && pwd)
examples=$project/examples
scratch=$(mktemp -d)
trap 'rm -rf "$scratch"' EXIT
cd "$scratch"

# Prints README.md's block in that language.
readme_block() {
  sed -n '/^```'"$1"'$/,/^```$/{/^```/!p;}' "$project/README.md"
}

# README.md's first case runs as it's shown.
readme_block json | diff "$examples/small.json" -
arguments=$(readme_block sh | sed -n 's|^tmp/judgment ||p')
(cd "$project" && "$PROGRAM" $arguments) > out
readme_block text | diff - out

"$PROGRAM" "$examples/rivera.json" --as-of 2027-01-07 > out
diff "$examples/rivera.txt" out

"$PROGRAM" "$examples/entered.json" --as-of 2024-01-01 --workings > out
diff "$examples/entered.txt" out

code=0
"$PROGRAM" - --as-of 2025-01-01 < "$examples/rivera.json" > out 2> err || code=$?
test "$code" = 1
test ! -s out
echo 'judgment: payment 2 is dated after 2025-01-01' | diff - err

#!/bin/sh
# Runs the built program, $PROGRAM, on the examples.
set -eu

examples=$(cd "$(dirname "$0")/../examples" && pwd)
scratch=$(mktemp -d)
trap 'rm -rf "$scratch"' EXIT
cd "$scratch"

"$PROGRAM" "$examples/rivera.json" --as-of 2027-01-07 > out
diff "$examples/rivera.txt" out

"$PROGRAM" "$examples/entered.json" --as-of 2024-01-01 --workings > out
diff "$examples/entered.txt" out

code=0
"$PROGRAM" - --as-of 2025-01-01 < "$examples/rivera.json" > out 2> err || code=$?
test "$code" = 1
test ! -s out
echo 'judgment: payment 2 is dated after 2025-01-01' | diff - err

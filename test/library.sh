#!/bin/sh
# Adds the library to a new project, as its users do, and runs README.md's example there.
set -eu

project=$(cd "$(dirname "$0")/.." && pwd)
scratch=$(mktemp -d)
trap 'rm -rf "$scratch"' EXIT
cd "$scratch"

stet new caller tool empty
cd caller
stet add "$project" city/judgment
sed -n '/^```stet$/,/^```$/{/^```/!p;}' "$project/README.md" > src/main.stet
cp -R "$project/examples" .
stet needs --fix
stet run > out
diff - out <<END
still owed 531813.68, must return 117926.38
Acme Paving owes City 153569.11
Bolt Electric owes City 77686.43
END

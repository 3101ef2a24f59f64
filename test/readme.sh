#!/bin/sh
# Runs README.md's example, and compares what it prints with what the README says. Only its import is
# changed, since inside the package there's no scope in front of the name.
set -eu

block() { sed -n "/^\`\`\`$1\$/,/^\`\`\`\$/p" README.md | sed '1d;$d'; }

mkdir -p tmp
folder=$(mktemp -d tmp/readme.XXXXXX)
trap 'rm -r "$folder"' EXIT

block stet | sed 's|^import books/midpage|import midpage|' > "$folder/main.stet"
stet run "$folder/main.stet" > "$folder/printed"
block text | diff - "$folder/printed"

#!/bin/sh
# Runs README.md's example from a new project, and compares what it prints with what's shown.
set -e

package=$(pwd)
project=$(mktemp -d)
trap 'rm -rf "$project"' EXIT

block() { sed -n "/^\`\`\`$1\$/,/^\`\`\`\$/p" "$package/README.md" | sed '1d;$d'; }

cd "$project"
cp "$package/package.stet" .
stet add "$package" local/refcode
block stet > main.stet
block text > shown.txt
stet run main.stet > printed.txt
diff shown.txt printed.txt

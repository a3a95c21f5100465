#!/bin/sh
# Runs README.md's first example, which gives no job id, in a project of its own.
set -e
package=$PWD
project=$(mktemp -d)
trap 'rm -rf "$project"' EXIT
cd "$project"

head -1 "$package/package.stet" > package.stet
awk '/^```/ { if (inside) exit; inside = 1; next } inside' "$package/README.md" > main.stet
stet add "$package" local/neighbors
stet run main.stet > printed
for id in 0 1 2 3 4 5; do echo "100: worker $id at step 100"; done | diff - printed

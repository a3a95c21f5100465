#!/bin/sh
# Runs each of README.md's examples as it's shown, in a project of its own.
set -e
package=$PWD
project=$(mktemp -d)
trap 'rm -rf "$project"' EXIT
cd "$project"
head -1 "$package/package.stet" > package.stet

write_example() {
  awk -v wanted="$1" '/^```/ { fences++; next } fences == 2 * wanted - 1' \
    "$package/README.md" > main.stet
}

[ "$(grep -c '^```stet' "$package/README.md")" = 2 ]

write_example 1
stet add "$package" local/neighbors
stet run main.stet > printed
for id in 0 1 2; do echo "100: state of worker $id"; done | diff - printed

# This one gives no job id.
write_example 2
stet run main.stet > printed
for id in 0 1 2 3 4 5; do echo "100: worker $id at step 100"; done | diff - printed

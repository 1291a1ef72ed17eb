#!/bin/sh
# Checks that README.md's first example runs as it's shown, in a new program that adds the package.
set -e
package=$PWD
folder=$(mktemp -d)
trap 'rm -rf "$folder"' EXIT
cd "$folder"
stet new . tool empty > /dev/null
stet add "$package" news/meter
sed -n '/^```stet$/,/^```$/p; /^```$/q' "$package/README.md" | sed '1d; $d' > src/main.stet

# The example's secret is random, so about one run in 10,000 has two articles that collide.
stet run src/main.stet > printed.txt
printf '2 left\n1 left\n1 left\n0 left\nsubscribe\n' | diff - printed.txt

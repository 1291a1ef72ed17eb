#!/bin/sh
# Checks that README.md's program for a restart is the one that demo/restart.tests tries, and that
# it can be released and run as a user's own.
set -e
package=$PWD
folder=$(mktemp -d)
trap 'rm -rf "$folder"' EXIT
cd "$folder"
stet new . tool empty > /dev/null
stet add "$package" news/meter
sed -n '/^import io$/,/^```$/p' "$package/README.md" | sed '$d' > src/main.stet
sed 's|^import meter |import news/meter |' "$package/demo/restart.stet" | diff - src/main.stet
stet needs src/main.stet --fix
stet release
out/main soup
out/main soup 2> logged.txt
grep -q 'kept 1 records' logged.txt

#!/bin/sh
# Runs a newspaper's three months through an optimized build, at full size and in a table that's far
# too small. The expected lines are from the meter before it was tuned.
set -e
mkdir -p tmp
stet build bench/newspaper.stet -o tmp/newspaper
tmp/newspaper 10000000 5000000 > tmp/newspaper.txt
tmp/newspaper 20000 100000 >> tmp/newspaper.txt
diff - tmp/newspaper.txt <<END
2027-01: 12649164 allowed, 7486698 blocked, b3632df4cd455e89
2027-02: 12662344 allowed, 7509833 blocked, 98c9d2346cd58c2f
2027-03: 12659890 allowed, 7492392 blocked, 10b7145bf538650b
2027-01: 263724 allowed, 140736 blocked, 6a94768c663070ba
2027-02: 263310 allowed, 137737 blocked, 5e36d7bde92d3691
2027-03: 264304 allowed, 138116 blocked, f1ae8339d00a4963
END

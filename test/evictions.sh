#!/bin/sh
# Runs a year of traffic through an optimized build with four million slots, and checks that the
# table fills evenly: almost nobody is evicted when it's half full, and few at three quarters.
set -e
mkdir -p tmp
stet build bench/main.stet -o tmp/evictions
tmp/evictions 4000000 > tmp/evictions.txt
cat tmp/evictions.txt
grep -q '^50% full: 0\.000' tmp/evictions.txt
grep -q '^75% full: 0\.[0-4]' tmp/evictions.txt
grep -q '^200% full: 50\.0' tmp/evictions.txt

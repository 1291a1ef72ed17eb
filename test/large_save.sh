#!/bin/sh
# Saves ten million slots to a file with an optimized build, and restores them in another run.
# It does so for both kinds of save. Each line ends with a digest of every reader's credits.
set -e
mkdir -p tmp
stet build bench/restart.stet -o tmp/large_save
trap 'rm -f tmp/large_save.save' EXIT
for readers in 10 5000000; do
  tmp/large_save save tmp/large_save.save 10000000 $readers
  tmp/large_save restore tmp/large_save.save 10000000 $readers
done > tmp/large_save.txt
tmp/large_save restore tmp/large_save.save 20000000 5000000 >> tmp/large_save.txt
for job in restore-with-secret save-without-secret restore-with-secret; do
  tmp/large_save $job tmp/large_save.save 10000000 5000000
done >> tmp/large_save.txt
diff - tmp/large_save.txt <<END
saved 246 bytes, 0000629092d56940
kept 10 and left out 0, 0000629092d56940
saved 104999402 bytes, 0f94677246a25a41
kept 5000000 and left out 0, 0f94677246a25a41
kept 5000000 and left out 0, 0f94677246a25a41
kept 5000000 and left out 0, 0f94677246a25a41
saved 104999402 bytes, 0f94677246a25a41
kept 5000000 and left out 0, 0f94677246a25a41
END

#!/bin/sh
# Saves ten million slots to a file with an optimized build, and restores them in another run.
# It does so for both kinds of save. Each line ends with a digest of every reader's credits.
set -e
mkdir -p tmp
stet build bench/restart.stet -o tmp/restart
trap 'rm -f tmp/restart.save' EXIT
for readers in 10 5000000; do
  tmp/restart save tmp/restart.save 10000000 $readers
  tmp/restart restore tmp/restart.save 10000000 $readers
done > tmp/restart.txt
tmp/restart restore tmp/restart.save 20000000 5000000 >> tmp/restart.txt
for job in restore-with-secret save-without-secret restore-with-secret; do
  tmp/restart $job tmp/restart.save 10000000 5000000
done >> tmp/restart.txt
diff - tmp/restart.txt <<END
saved 246 bytes, 0000629092d56940
kept 10 and left out 0, 0000629092d56940
saved 104999402 bytes, 0f94677246a25a41
kept 5000000 and left out 0, 0f94677246a25a41
kept 5000000 and left out 0, 0f94677246a25a41
kept 5000000 and left out 0, 0f94677246a25a41
saved 104999402 bytes, 0f94677246a25a41
kept 5000000 and left out 0, 0f94677246a25a41
END

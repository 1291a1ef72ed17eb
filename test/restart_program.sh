#!/bin/sh
# Checks that README.md's program for a restart is the one that demo/restart.tests tries, and that
# it can be released and run as a user's own.
set -e
package=$PWD
folder=$(mktemp -d)
trap 'rm -rf "$folder"' EXIT
cd "$folder"
stet new . tool empty > /dev/null
stet add "$package" news/meter
sed -n '/^import io$/,/^```$/p' "$package/README.md" | sed '$d' > src/main.stet
sed 's|^import meter |import news/meter |' "$package/demo/restart.stet" | diff - src/main.stet
stet needs src/main.stet --fix
stet release
out/main soup
out/main soup 2> logged.txt
grep -q 'kept 1 records' logged.txt

# The rest tries it with README.md's changes for leaving out the secret.
cp out/main unchanged
cp src/main.stet unchanged.txt
change() { grep -x "$1" "$package/README.md"; }
begin_save=$(change 'var save = .*')
begin_restore=$(change 'var restore = .*')
begin_empty=$(change 'Meter<3>.new(.*')
for secret in 7 8; do
  sed -e "s/var save = .*/$begin_save/" -e "s/var restore = .*/$begin_restore/" \
    -e "s/Meter<3>.new(.*/$begin_empty/" unchanged.txt > src/main.stet
  printf '\nconst secret: u64 = %s\n' $secret >> src/main.stet
  stet build src/main.stet -o with_$secret
done

# Takes the answers, and then a command.
expect_answers() {
  answers=$1
  shift
  "$@" > printed.txt
  printf "$answers" | diff - printed.txt
}

# Takes the reason, and then a command.
expect_stop() {
  reason=$1
  shift
  cp private/meter.save before.save
  status=0
  "$@" > printed.txt 2> logged.txt || status=$?
  echo "error: $reason" | diff - logged.txt
  test $status = 1
  test ! -s printed.txt
  cmp before.save private/meter.save
}

# Neither a wrong secret nor a missing one costs the counts.
rm -r private
expect_answers '2 left\n1 left\n0 left\nsubscribe\n' ./with_7 a b c d
expect_stop 'the save was made with another secret' ./with_8 d
expect_stop 'the secret is needed, since the save leaves it out' ./unchanged d
expect_answers 'subscribe\n0 left\n' ./with_7 d a

# Nor does changing over with a secret that isn't the meter's.
rm -r private
expect_answers '2 left\n1 left\n0 left\n' ./unchanged a b c
expect_stop 'the save was made with another secret' ./with_8 d
expect_answers 'subscribe\n' ./unchanged d

# A run that can't take the lock stops, and costs no counts either.
rm -r private
expect_answers '2 left\n1 left\n0 left\n' ./unchanged a b c
rm private/meter.lock
ln -s meter.lock private/meter.lock
expect_stop '"private/meter.lock": the path or the operation is invalid' ./unchanged d
rm private/meter.lock
expect_answers 'subscribe\n' ./unchanged d

# Eight runs at once share one allowance.
rm -r private
expect_answers '2 left\n' ./unchanged a
runs=
for article in b c d e f g h i; do
  ./unchanged $article > $article.answer &
  runs="$runs $!"
done
for run in $runs; do wait $run; done
expect_answers '0 left\n1 left\nsubscribe\nsubscribe\nsubscribe\nsubscribe\nsubscribe\nsubscribe\n' \
  sort ./*.answer

# A run that's killed keeps nobody waiting. This one is stuck midway, since it fills its pipe.
mkfifo pipe
./unchanged $(seq 20000) > pipe &
stuck=$!
exec 3< pipe
read -r first_answer <&3
kill -KILL $stuck
expect_answers 'subscribe\n' timeout 60 ./unchanged z

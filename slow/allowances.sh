#!/bin/sh
# Proves every claim at the allowances that are its arguments, as well as at those in proved.stet.
# With none, it takes 17 to 65, and those around each larger power of two, which takes some minutes.
# Run it from the project's top. It works in a copy, so that proofs/ doesn't change.
set -e
if [ $# = 0 ]; then
  set -- $(seq 17 65)
  for bits in $(seq 7 14); do
    set -- "$@" $(((1 << bits) - 1)) $((1 << bits)) $(((1 << bits) + 1))
  done
fi

folder=$(mktemp -d)
trap 'rm -rf "$folder"' EXIT
cp -R ./*.stet proofs "$folder"
cd "$folder"
for allowance; do
  cat >> proved.stet <<END

pub fn hold_at_$allowance(trial: Trial) -> Bool {
  claim result

  hold_at<$allowance>(trial)
}
END
done

stet prove --thorough proved.stet

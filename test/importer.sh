#!/bin/sh
# Adds this package to a new program, as its users do, and releases that at allowances which
# proved.stet leaves out, and at both ends of the range. A release has to prove the package's guards
# at its own allowances, so it can fail where this project's proofs pass.
set -e
package=$PWD
folder=$(mktemp -d)
trap 'rm -rf "$folder"' EXIT
cd "$folder"
stet new . tool empty > /dev/null
stet add "$package" news/meter

# Takes the program's first line, and then its allowances.
write_program() {
  first_line=$1
  shift
  cat > src/main.stet <<END
$first_line
import news/meter { Article, Meter, Reader, Restore }
import time { YearMonth }

fn restarted<allowance>(free: Meter<allowance>, month: YearMonth, secret: u64?) -> Meter<allowance> {
  require 1 <= allowance <= meter.max_allowance

  var save = if secret is none { free.begin_save(month) } else { free.begin_save_without_secret(month) }
  var restore = Restore<allowance>.new(slots: 16, secret)
  while free.next_piece(edit save) is some(piece) { restore.feed(piece) }
  restore.finish().meter
}

// Opens new articles until the reader is blocked, which fills their slot's count to the top. They
// then have to stay blocked, and keep their rereads, across a restart from each kind of save.
fn spend<allowance>(secret: u64) {
  require 1 <= allowance <= meter.max_allowance

  var free = Meter<allowance>.new(slots: 8, secret), left = allowance
  ann = Reader(1)
  december = YearMonth { year: 2026, month: 12 }
  free.prefetch(ann)
  for id in 0..100_000 {
    decision = free.open(ann, Article(u64(id)), december)
    if not decision.is_allowed {
      var new = restarted(restarted(free, december, none), december, secret)
      if new.open(ann, Article(u64(id)), december).is_allowed { Console.print("forgotten") }
      can_reread = free.open(ann, Article(0), december).is_allowed
        and new.open(ann, Article(0), december).is_allowed
      next = free.remaining(ann, YearMonth { year: 2027, month: 1 })
      Console.print("{allowance}: early {id < allowance}, left {left}, reread {can_reread}, next {next}")
      return
    }

    if decision.remaining > left or decision.remaining + 1 < left { Console.print("miscounted") }
    left = decision.remaining
  }
}

fn main() {
$(for allowance; do echo "  spend<$allowance>(2027)"; done)
}
END
}

expect_release() {
  write_program "$@"
  shift
  stet release
  out/main > printed.txt
  for allowance; do
    echo "$allowance: early false, left 0, reread true, next $allowance"
  done | diff - printed.txt
}

expect_release "" 1 20 33 256 32767
expect_release "must not panic" 1 17 64 1000 32767

// Saves and restores crowded meters, and judges the result by the rules in NOTES.md.
import meter { Article, Meter, Reader, Restore }
import random { Rng }
import time { YearMonth }
import ./plain { choices_in }
import ./helpers { allowed, ann, fixed_secret, january, open_some, restored, saved }

// Every save here is for January, so these are from before it, next month, and further ahead.
const months =
  List.filled_by(5, n => YearMonth { year: 2026 + (11 + n) / 12, month: 1 + (11 + n) % 12 })

data Key { reader: Reader, month: YearMonth }

fn all_keys(readers: Size) -> List<Key> {
  months.flat_map(month => List.filled_by(readers, id => Key { reader: Reader(u64(id)), month }))
}

fn count_of<allowance>(free: Meter<allowance>, key: Key) -> Int {
  allowance - free.remaining(key.reader, key.month)
}

// Readers open their articles in order, so a record of n articles has those from 101 to 100 + n.
fn serve(edit free: Meter<5>, edit rng: Rng, readers: Size, requests: Size) {
  for _ in 0..requests {
    month = if rng.chance(0.3) { months[rng.below(months.size)] } else { january }
    open_some(edit free, Reader(u64(rng.below(readers))), 1 + rng.below(5), month)
  }
}

fn expect_free_rereads<allowance>(edit free: Meter<allowance>, key: Key, count: Int) {
  for id in 101..101 + count {
    expect free.open(key.reader, Article(u64(id)), key.month) == allowed(allowance - count)
  }
}

type FewSlots = Int where 1 <= it <= 48

test "with the same slots, later requests get the old meter's answers" (
  seed: u64,
  slots: FewSlots,
) {
  var rng = random.new(seed), free = Meter<5>.new(slots, rng.next())
  serve(edit free, edit rng, 2 * slots, rng.below(4 * slots))
  var new = restored<5>(saved(free), slots.round_up(8), chunk_size: 1 + rng.below(40))
  expect new.left_out == 0
  expect new.kept
    == all_keys(2 * slots).count(key => key.month >= january and count_of(free, key) > 0)
  for _ in 0..200 {
    reader = Reader(u64(rng.below(3 * slots)))
    article = Article(u64(101 + rng.below(8)))
    month = months[1 + rng.below(4)]
    expect new.meter.open(reader, article, month) == free.open(reader, article, month)
  }
}

// Less gives way first: records from after next month, oldest first, and then by their articles.
fn worth(month: YearMonth, count: Int) -> (Int, Int, Int) {
  ahead = january.months_until(month)
  if ahead > 1 { (0, ahead, count) } else { (1, 0, count) }
}

// The slots in use, and what each record is worth. This reads them from a save, by the format's
// description, since nothing else says where a record is.
fn layout<allowance>(free: Meter<allowance>, slots: Size) -> Map<Int, (Int, Int, Int)> {
  save = saved(free)
  var taken = Map<Int, (Int, Int, Int)>(), at = 30
  while save.load_le16(at) > 0 {
    count = Int(save.load_le16(at))
    number = Int(save.load_le32(at + 10)) - 1
    place = choices_in(slots, fixed_secret, save.load_le64(at + 2))[save[at + 14]]
    taken[place] = worth(YearMonth { year: number / 12, month: 1 + number % 12 }, count)
    at += 15 + 2 * count
  }

  taken
}

fn expect_fair_restore<allowance>(free: Meter<5>, readers: Size, slots: Size) {
  var new = restored<allowance>(saved(free), slots), kept = 0, left_out = 0
  taken = layout(new.meter, slots)
  for key in all_keys(readers) {
    had = if key.month >= january { count_of(free, key) } else { 0 }
    if count_of(new.meter, key) > 0 {
      kept += 1
      expect count_of(new.meter, key) == had
      expect_free_rereads(edit new.meter, key, had)
    } else if had > 0 {
      left_out += 1
      if had > allowance { continue }
      for place in choices_in(slots, fixed_secret, u64(key.reader)) {
        expect taken.get(place) is some(other) and other >= worth(key.month, had)
      }
    }
  }

  expect new.kept == kept and new.left_out == left_out
}

test "a record is left out only if it's too long, or both its buckets are full of no lighter ones" (
  seed: u64,
  before: FewSlots,
  after: FewSlots,
) {
  var rng = random.new(seed), free = Meter<5>.new(before, fixed_secret)
  serve(edit free, edit rng, 2 * before, rng.below(4 * before))
  expect_fair_restore<2>(free, 2 * before, after)
  expect_fair_restore<5>(free, 2 * before, after)
  expect_fair_restore<8>(free, 2 * before, after)
}

// At this allowance a piece is a single bucket, so requests come between any two.
const wide = 8200

test "with requests between pieces, a record that lasts is kept, and none is added up" (seed: u64) {
  var rng = random.new(seed), free = Meter<wide>.new(24, fixed_secret)
  keys = List.filled_by(40, id => Key { reader: Reader(u64(id)), month: january })
  for key in keys { open_some(edit free, key.reader, 1 + rng.below(3)) }
  at_start = keys.map(key => count_of(free, key))

  // Every count that each reader has during the save. A 0 means that their record didn't last.
  var counts = at_start.map(count => Set.of([count]))
  var save = free.begin_save(january), restore = Restore<wide>.new(24)
  while free.next_piece(edit save) is some(piece) {
    restore.feed(piece)
    for _ in 0..rng.below(12) {
      open_some(edit free, keys[rng.below(keys.size)].reader, 1 + rng.below(5))
      for at, key in keys { counts[at].add(count_of(free, key)) }
    }
  }

  var new = restore.finish()
  expect new.left_out == 0 and new.kept == keys.count(key => count_of(new.meter, key) > 0)
  for at, key in keys {
    count = count_of(new.meter, key)
    expect count == 0 or counts[at].has(count)
    if not counts[at].has(0) { expect count >= at_start[at] }
    expect_free_rereads(edit new.meter, key, count)
  }
}

test "a reader who's saved in both buckets is restored with one record" {
  var free = Meter<wide>.new(8, fixed_secret)
  open_some(edit free, ann, 2)
  for id in 10..17 {
    open_some(edit free, Reader(u64(id)), if id == 10 { 3 } else { 4 })
  }

  var save = free.begin_save(january)
  left = free.next_piece(edit save) else panic("there are two buckets")

  // A newcomer takes Ann's slot on the left, and she then takes reader 10's on the right.
  open_some(edit free, Reader(99), 4)
  _ = free.open(ann, Article(7), january)
  right = free.next_piece(edit save) else panic("there are two buckets")
  expect right.load_le64(2) == u64(ann)

  var new = restored<5>(left + right, each(8, 1000))
  expect new.kept == 7 and new.left_out == 0
  expect_free_rereads(edit new.meter, Key { reader: ann, month: january }, 2)
}

// A restore into other slots, or with another allowance, keeps each record whole or leaves it out.
import meter { Article, Meter, Reader }
import random
import time { YearMonth }
import ./helpers { FewSlots, all_keys, allowed, ann, blocked, bob, count_of, cy }
import ./helpers { expect_free_rereads, fixed_secret, january, open_some, restored, saved, serve }
import ./plain { choices_in }

test "in fewer slots, those with the fewest articles are left out" (secret: u64) {
  var free = Meter<10>.new(1000, secret)
  for count in 1..=10 { open_some(edit free, Reader(u64(count)), count) }

  // The counts below assume that no fingerprints collide.
  if (any count in 1..=10 { free.remaining(Reader(u64(count)), january) != 10 - count }) { return }
  new = restored<10>(saved(free), 8)
  expect new.kept == 8 and new.left_out == 2
  left = List.filled_by(10, at => new.meter.remaining(Reader(u64(at + 1)), january))
  expect left == [10, 10, 7, 6, 5, 4, 3, 2, 1, 0]
}

test "with another allowance, a record is kept whole or left out whole" {
  var free = Meter<5>.new(1000, fixed_secret)
  for (reader, count) in [(ann, 2), (bob, 3), (cy, 5)] { open_some(edit free, reader, count) }
  more = restored<8>(saved(free))
  expect more.kept == 3 and more.left_out == 0
  expect [ann, bob, cy].map(reader => more.meter.remaining(reader, january)) == [6, 5, 3]

  var fewer = restored<3>(saved(free))
  expect fewer.kept == 2 and fewer.left_out == 1
  expect [ann, bob, cy].map(reader => fewer.meter.remaining(reader, january)) == [1, 0, 3]
  expect fewer.meter.open(bob, Article(each(101, 102, 103)), january) == allowed(0)
}

test "a reader who was blocked gets the extra credits of a larger allowance" {
  var free = Meter<3>.new(1000, 7)
  open_some(edit free, ann, 3)
  expect free.open(ann, Article(104), january) == blocked
  save = saved(free)
  expect save.size == 57

  var new = restored<5>(save)
  expect new.kept == 1 and new.left_out == 0 and new.meter.remaining(ann, january) == 2
  expect new.meter.open(ann, Article(104), january) == allowed(1)
  expect new.meter.open(ann, Article(101), january) == allowed(1)
  expect new.meter.open(ann, Article(105), january) == allowed(0)
  expect new.meter.open(ann, Article(106), january) == blocked
}

// Less gives way first: records from after next month, oldest first, and then by their articles.
fn worth(month: YearMonth, count: Int) -> (Int, Int, Int) {
  ahead = january.months_until(month)
  if ahead > 1 { (0, ahead, count) } else { (1, 0, count) }
}

// The slots in use, and what each record is worth. This reads them from a save, by the format's
// description, since nothing else says where a record is.
fn layout<allowance>(free: Meter<allowance>, slots: Size) -> Map<Int, (Int, Int, Int)> {
  save = saved(free)
  var taken = Map<Int, (Int, Int, Int)>(), at = 30
  while save.load_le16(at) > 0 {
    count = Int(save.load_le16(at))
    number = Int(save.load_le32(at + 10)) - 1
    place = choices_in(slots, fixed_secret, save.load_le64(at + 2))[save[at + 14]]
    taken[place] = worth(YearMonth { year: number / 12, month: 1 + number % 12 }, count)
    at += 15 + 2 * count
  }

  taken
}

fn expect_fair_restore<allowance>(free: Meter<5>, readers: Size, slots: Size) {
  var new = restored<allowance>(saved(free), slots), kept = 0, left_out = 0
  taken = layout(new.meter, slots)
  for key in all_keys(readers) {
    had = if key.month >= january { count_of(free, key) } else { 0 }
    if count_of(new.meter, key) > 0 {
      kept += 1
      expect count_of(new.meter, key) == had
      expect_free_rereads(edit new.meter, key, had)
    } else if had > 0 {
      left_out += 1
      if had > allowance { continue }
      for place in choices_in(slots, fixed_secret, u64(key.reader)) {
        expect taken.get(place) is some(other) and other >= worth(key.month, had)
      }
    }
  }

  expect new.kept == kept and new.left_out == left_out
}

test "a record is left out only if it's too long, or both its buckets are full of no lighter ones" (
  seed: u64,
  before: FewSlots,
  after: FewSlots,
) {
  var rng = random.new(seed), free = Meter<5>.new(before, fixed_secret)
  serve(edit free, edit rng, 2 * before, rng.below(4 * before))
  expect_fair_restore<2>(free, 2 * before, after)
  expect_fair_restore<5>(free, 2 * before, after)
  expect_fair_restore<8>(free, 2 * before, after)
}

// Requests may be served between a save's pieces, and a record that lasts through it is in it.
import meter { Article, Meter, Reader, Restore }
import random
import ./helpers { Key, allowed, ann, bob, count_of, expect_free_rereads, fixed_secret, january }
import ./helpers { open_some, restored }

test "a request is served between pieces" {
  var free = Meter<3>.new(1_000_000, fixed_secret), restore = Restore<3>.new(1_000_000)
  open_some(edit free, ann, 1)
  open_some(edit free, bob, 1)
  var save = free.begin_save(january)
  restore.feed(free.next_piece(edit save) else panic("every save has a piece"))
  expect free.open(ann, Article(102), january) == allowed(1)
  while free.next_piece(edit save) is some(piece) { restore.feed(piece) }

  var new = restore.finish()
  anns = new.meter.remaining(ann, january)
  expect new.meter.remaining(bob, january) == 2 and anns is 1 | 2
  expect new.meter.open(ann, Article(101), january) == allowed(anns)
  expect new.meter.open(bob, Article(101), january) == allowed(2)
}

// At this allowance a piece is a single bucket, so requests come between any two.
const wide = 8200

test "with requests between pieces, a record that lasts is kept, and none is added up" (seed: u64) {
  var rng = random.new(seed), free = Meter<wide>.new(24, fixed_secret)
  keys = List.filled_by(40, id => Key { reader: Reader(u64(id)), month: january })
  for key in keys { open_some(edit free, key.reader, 1 + rng.below(3)) }
  at_start = keys.map(key => count_of(free, key))

  // Every count that each reader has during the save. A 0 means that their record didn't last.
  var counts = at_start.map(count => Set.of([count]))
  var save = free.begin_save(january), restore = Restore<wide>.new(24)
  while free.next_piece(edit save) is some(piece) {
    restore.feed(piece)
    for _ in 0..rng.below(12) {
      open_some(edit free, keys[rng.below(keys.size)].reader, 1 + rng.below(5))
      for at, key in keys { counts[at].add(count_of(free, key)) }
    }
  }

  var new = restore.finish()
  expect new.left_out == 0 and new.kept == keys.count(key => count_of(new.meter, key) > 0)
  for at, key in keys {
    count = count_of(new.meter, key)
    expect count == 0 or counts[at].has(count)
    if not counts[at].has(0) { expect count >= at_start[at] }
    expect_free_rereads(edit new.meter, key, count)
  }
}

test "a reader who's saved in both buckets is restored with one record" {
  var free = Meter<wide>.new(8, fixed_secret)
  open_some(edit free, ann, 2)
  for id in 10..17 {
    open_some(edit free, Reader(u64(id)), if id == 10 { 3 } else { 4 })
  }

  var save = free.begin_save(january)
  left = free.next_piece(edit save) else panic("there are two buckets")

  // A newcomer takes Ann's slot on the left, and she then takes reader 10's on the right.
  open_some(edit free, Reader(99), 4)
  _ = free.open(ann, Article(7), january)
  right = free.next_piece(edit save) else panic("there are two buckets")
  expect right.load_le64(2) == u64(ann)

  var new = restored<5>(left + right, each(8, 1000))
  expect new.kept == 7 and new.left_out == 0
  expect_free_rereads(edit new.meter, Key { reader: ann, month: january }, 2)
}

import bytes
import ./tests/helpers { allowed, ann, blocked, bob, december, january, open_some }

const clock_reset = YearMonth { year: 1970, month: 1 }
const november = YearMonth { year: 2026, month: 11 }

// With only two buckets, all readers compete for the same eight slots.
fn tiny() -> Meter<3> { Meter<3>.new(8, 0) }

test "a reader gets three articles, and can reread them after being blocked" {
  var meter = tiny()
  expect meter.remaining(ann, january) == 3
  expect meter.open(ann, Article(1), january) == allowed(2)
  expect meter.open(ann, Article(1), january) == allowed(2)
  expect meter.open(ann, Article(2), january) == allowed(1)
  expect meter.open(ann, Article(3), january) == allowed(0)
  expect meter.open(ann, Article(4), january) == blocked
  expect meter.open(ann, Article(each(1, 2, 3)), january) == allowed(0)
  expect meter.remaining(ann, january) == 0
  expect meter.open(bob, Article(4), january) == allowed(2)
}

test "an allowance of one is spent by the first article" {
  var meter = Meter<1>.new(1, 0)
  expect meter.open(ann, Article(1), january) == allowed(0)
  expect meter.open(ann, Article(2), january) == blocked
  expect meter.open(ann, Article(1), january) == allowed(0)
}

test "ids of 0 in the first month aren't mistaken for an unused slot" {
  var meter = tiny()
  first = YearMonth { year: 0, month: 1 }
  expect meter.open(Reader(0), Article(0), first) == allowed(2)
  expect meter.open(Reader(0), Article(1), first) == allowed(1)
}

test "slots are rounded up to whole pairs of buckets" {
  (slots, buckets) = each((1, 2), (8, 2), (9, 4), (1000, 250))
  expect Meter<3>.new(slots, 0).table.size() == buckets
}

test "a new month brings a whole allowance, and last month's articles cost a credit again" {
  var meter = tiny()
  open_some(edit meter, ann, 3, december, first: 1)
  expect meter.remaining(ann, january) == 3
  expect meter.open(ann, Article(1), january) == allowed(2)
}

test "last month's slots are taken before anyone is evicted" {
  var meter = tiny()
  for id in 0..8 {
    open_some(edit meter, Reader(u64(id)), 3, december, first: 1)
  }

  for id in 10..18 { open_some(edit meter, Reader(u64(id)), 1, january, first: 1) }
  expect every id in 10..18 { meter.remaining(Reader(u64(id)), january) == 2 }
}

test "the reader with the fewest articles gives way, and starts again" {
  var meter = tiny()
  lightest = each(0..8)
  for id in 0..8 {
    open_some(edit meter, Reader(u64(id)), if id == lightest { 2 } else { 3 }, january, first: 1)
  }

  expect meter.open(Reader(99), Article(1), january) == allowed(2)
  expect meter.remaining(Reader(99), january) == 2
  for id in 0..8 {
    expect meter.remaining(Reader(u64(id)), january) == if id == lightest { 3 } else { 0 }
  }
}

test "a newcomer wipes one record, when all eight tie or are from another month" {
  month =
    each(january, december, YearMonth { year: 2027, month: 2 }, YearMonth { year: 9999, month: 1 })
  var meter = tiny()
  for id in 0..8 { open_some(edit meter, Reader(u64(id)), 1, month, first: 1) }
  expect meter.open(Reader(99), Article(1), january) == allowed(2)
  left = List.filled_by(8, id => meter.remaining(Reader(u64(id)), month))
  expect left.sorted() == [2, 2, 2, 2, 2, 2, 2, 3]
}

test "articles that collide share a credit" {
  var meter = tiny()
  var twin: u64 = 2
  while hashing.fingerprint(0, u64(ann), twin) != hashing.fingerprint(0, u64(ann), 1) { twin += 1 }
  open_some(edit meter, ann, 3, january, first: 1)
  expect meter.open(ann, Article(twin), january) == allowed(0)
}

test "a request that's late across midnight leaves the new month's counts alone" {
  var meter = tiny()
  open_some(edit meter, ann, 2, january, first: 1)
  expect meter.open(ann, Article(9), december) == allowed(2)
  expect meter.open(bob, Article(9), december) == allowed(2)
  expect meter.remaining(ann, january) == 1
}

test "in full buckets, a late request is a newcomer like any other" {
  var meter = tiny()
  open_some(edit meter, ann, 1, january, first: 1)
  for id in 10..17 { open_some(edit meter, Reader(u64(id)), 2, january, first: 1) }
  expect meter.open(ann, Article(9), december) == allowed(2)
  expect meter.remaining(ann, january) == 3
  expect every id in 10..17 { meter.remaining(Reader(u64(id)), january) == 1 }
}

test "a clock that was years ahead blocks nobody, and holds no slots" {
  var meter = tiny()
  for id in 0..8 {
    open_some(edit meter, Reader(u64(id)), 3, YearMonth { year: 9999, month: 12 }, first: 1)
  }

  for id in 0..8 { open_some(edit meter, Reader(u64(id)), 1, january, first: 1) }
  expect every id in 0..8 { meter.remaining(Reader(u64(id)), january) == 2 }
}

test "an evicted reader gets a whole allowance again, and loses their free rereads" {
  var meter = tiny()
  expect meter.open(ann, Article(9), january) == allowed(2)
  for id in 10..18 { open_some(edit meter, Reader(u64(id)), 2, january, first: 1) }
  open_some(edit meter, ann, 3, january, first: 1)
  expect meter.open(ann, Article(9), january) == blocked
}

test "a request from months ago takes a slot that was never used, and not a reader's" {
  var meter = tiny()
  open_some(edit meter, ann, 3, january, first: 1)
  expect meter.open(bob, Article(1), each(november, clock_reset)) == allowed(2)
  expect meter.open(ann, Article(1), january) == allowed(0)
}

test "a request from years ago takes an expired slot, and not a reader's" {
  var meter = tiny()
  for id in 10..18 {
    open_some(edit meter, Reader(u64(id)), 3, december, first: 1)
  }

  open_some(edit meter, ann, 1, january, first: 1)
  expect meter.open(bob, Article(1), clock_reset) == allowed(2)
  expect meter.remaining(ann, january) == 2
}

test "a request from months ago spares the reader with more articles" {
  var meter = tiny()
  lightest = each(0..8)
  for id in 0..8 {
    open_some(edit meter, Reader(u64(id)), if id == lightest { 2 } else { 3 }, january, first: 1)
  }

  expect meter.open(Reader(99), Article(1), november) == allowed(2)
  for id in 0..8 {
    expect meter.remaining(Reader(u64(id)), january) == if id == lightest { 3 } else { 0 }
  }
}

test "a request from a later month can take a reader's slot, though others were never used" {
  var meter = tiny()
  open_some(edit meter, ann, 3, january, first: 1)
  expect meter.open(bob, Article(1), YearMonth { year: 2027, month: 2 }) == allowed(2)
  expect meter.remaining(ann, january) == 3
}

test "a slot takes 12 bytes, and 2 for each article of the allowance" {
  expect bytes_per_slot<1>() == 14 and bytes_per_slot<3>() == 18
  expect bytes_per_slot<5>() == 22 and bytes_per_slot<16>() == 44
  expect bytes_per_bucket<1>() == slots_per_bucket * bytes_per_slot<1>()
  expect bytes_per_bucket<16>() == slots_per_bucket * bytes_per_slot<16>()
}

fn bytes_per_slot<allowance>() -> Int {
  size = bytes.memory_size(Meter<allowance>.new(8000, 0)) else panic("a meter holds only numbers")
  size / 8000
}

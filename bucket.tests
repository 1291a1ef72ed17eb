import ./tests/helpers { allowed, blocked }

const january: Month = 24_325

test "a slot charges each fingerprint once, until the allowance is spent" (slot: Slot) {
  var bucket = Bucket<3>.unused()
  expect bucket.start(slot, 7, january, 10) == allowed(2)
  expect bucket.open(slot, 10) == allowed(2)
  expect bucket.open(slot, 20) == allowed(1)
  expect bucket.open(slot, 30) == allowed(0)
  expect bucket.open(slot, 40) == blocked
  expect bucket.open(slot, 40) == blocked
  expect bucket.open(slot, each(10, 20, 30)) == allowed(0)
}

test "a fingerprint of 0 is charged like any other" {
  var bucket = Bucket<3>.unused()
  _ = bucket.start(0, 7, january, 10)
  expect bucket.open(0, 0) == allowed(1)
  expect bucket.open(0, 0) == allowed(1)
}

test "a slot's next reader inherits nothing" {
  var bucket = Bucket<2>.unused()
  _ = bucket.start(0, 7, january, 10)
  _ = bucket.open(0, 20)
  expect bucket.start(0, 8, january, 30) == allowed(1)
  expect bucket.open(0, each(10, 20)) == allowed(0)
}

test "a slot matches only its own reader and month" (slot: Slot, reader: u64, month: Month) {
  var bucket = Bucket<3>.unused()
  expect bucket.matches(reader, month) == 0
  _ = bucket.start(slot, reader, month, 10)
  expect bucket.matches(reader, month) == u32(1) << slot
  expect every bit in 0..64 { bucket.matches(reader ^ (u64(1) << bit), month) == 0 }
  expect bucket.matches(reader, month % 120_000 + 1) == 0
}

test "the first empty slot may be one that expired" (stale: Slot) {
  var bucket = Bucket<3>.unused()
  for slot in 0..slots_per_bucket {
    expect bucket.first_empty(january) == slot
    _ = bucket.start(slot, u64(slot), january, 10)
  }

  expect bucket.first_empty(january) >= slots_per_bucket
  _ = bucket.start(stale, 7, january - 1, 10)
  expect bucket.first_empty(january) == stale
}

// The first output of SplitMix64 for a seed of 0.
expect mix(0x9e37_79b9_7f4a_7c15) == 0xe220_a839_7b1d_cdaf

test "a reader has a bucket in each half" (secret: u64, reader: u64, extra: u32) {
  half = Int(extra) + 1
  buckets = home(secret, reader, 2 * half)
  expect buckets.left < half <= buckets.right < 2 * half
  expect side_of(buckets.left, 2 * half) == :left and side_of(buckets.right, 2 * half) == :right
}

test "ids in a pattern are spread evenly over every pair of buckets" {
  shift = each(0, 16, 32, 48)
  var pairs = [0; 64]
  for n in 0..25_600 {
    buckets = home(0, u64(n) << shift, 16)
    pairs[buckets.left * 8 + buckets.right - 8] += 1
  }

  // That's five standard deviations on either side of 400.
  expect pairs.all(count => 300 <= count <= 500)
}

test "two articles that collide for one reader don't for another, or under another secret" {
  var twin: u64 = 1
  while fingerprint(0, 7, twin) != fingerprint(0, 7, 0) { twin += 1 }
  expect fingerprint(0, 8, twin) != fingerprint(0, 8, 0)
  expect fingerprint(1, 7, twin) != fingerprint(1, 7, 0)
}

test "a new article is mistaken for a given one about once in 65,536 tries" {
  shift = each(0, 16, 32, 48)
  var collisions = 0
  for reader in 0..200 {
    var seen = Map<Fingerprint, Int>()
    for n in 0..256 {
      mark = fingerprint(2027, u64(reader), u64(n) << shift)
      collisions += seen.get(mark) else 0
      seen.increment(mark)
    }
  }

  // There are 200 * 256 * 255 / 2 pairs, so that's four standard deviations on either side of 100.
  expect 60 <= collisions <= 140
}

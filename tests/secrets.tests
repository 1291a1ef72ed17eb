// A save may leave out its secret, and its records are only ever restored under that secret.
import meter { Article, Meter, Reader }
import random
import ./helpers { Kind, allowed, ann, ann_and_bob, december, february, fixed_secret, january }
import ./helpers { open_some, pieces, restored, saved }

test "the secret isn't in the save, and is needed to restore it" {
  save = saved(ann_and_bob(), kind: :without_secret)
  expect not save.contains(fixed_secret.le_bytes()) and not save.contains(fixed_secret.be_bytes())
  expect restored<3>(save, chunk_size: each(4096, 1)) fails :secret_needed
}

// An allowance this large makes a piece of every two buckets.
fn crowded(seed: u64, secret: u64) -> Meter<5000> {
  var rng = random.new(seed), free = Meter<5000>.new(1 + rng.below(48), secret)
  for _ in 0..rng.below(80) {
    month = [december, january, february][rng.below(3)]
    open_some(edit free, Reader(rng.next()), 1 + rng.below(5), month)
  }

  free
}

test "the two kinds have the same pieces, but for the version, the secret and the checksum" (
  seed: u64,
  secret: u64,
) {
  free = crowded(seed, secret)
  expect pieces(free, kind: :without_secret).map(piece => piece.size)
    == pieces(free).map(piece => piece.size)

  ordinary = saved(free)
  save = saved(free, kind: :without_secret)
  expect save[18..save.size - 4] == ordinary[18..ordinary.size - 4]
  expect save.load_le64(10) != secret
}

// The secret is drawn at random, since any save has runs of zeros that would match a small one.
test "no save that leaves out its secret has it anywhere" (seed: u64) {
  var rng = random.new(seed)
  secret = rng.next()
  save = saved(crowded(rng.next(), secret), kind: :without_secret)
  expect not save.contains(secret.le_bytes()) and not save.contains(secret.be_bytes())
}

test "given its secret, either kind restores as an ordinary save does without it" (
  seed: u64,
  secret: u64,
  extra_slots: u8,
) {
  free = crowded(seed, secret)
  slots = 1 + Int(extra_slots) % 64
  expected = restored<3>(saved(free), slots)
  for kind in Kind.all {
    new = restored<3>(saved(free, kind: kind), slots, chunk_size: 7, secret: secret)
    expect new.kept == expected.kept and new.left_out == expected.left_out
    expect saved(new.meter) == saved(expected.meter)
  }
}

// Under another secret, Ann's 101 would cost her last credit, and 102 would then be blocked.
test "records are refused under any other secret" (secret: u64, other: u64) {
  save = saved(ann_and_bob(secret), kind: each(Kind.all))
  for wrong in [other, secret ^ 1, secret ^ (1 << 63)] {
    if wrong != secret { expect restored<3>(save, secret: wrong) fails :wrong_secret }
  }
}

test "a single record is enough for another secret to be refused" {
  kind = each(Kind.all)
  var free = Meter<3>.new(1000, 7)
  empty = restored<3>(saved(free, kind: kind), secret: 8)
  expect empty.kept == 0 and empty.left_out == 0

  open_some(edit free, ann, 1)
  save = saved(free, kind: kind)
  expect save.size == 53
  expect restored<3>(save, secret: 8) fails :wrong_secret
  var new = restored<3>(save, secret: 7)
  expect new.kept == 1 and new.left_out == 0
  expect new.meter.open(ann, Article(101), january) == allowed(2)
}

test "a record that's too long for the new allowance is enough for another secret to be refused" {
  var free = Meter<5>.new(1000, 7)
  open_some(edit free, ann, 4)
  save = saved(free, kind: each(Kind.all))
  expect restored<3>(save, secret: 8) fails :wrong_secret
  new = restored<3>(save, secret: 7)
  expect new.kept == 0 and new.left_out == 1 and new.meter.remaining(ann, january) == 3
}

// Some of these records are next month's, and some wouldn't be kept under their own secret either,
// for want of room or because they have more articles than the new allowance.
test "any number of any records is refused under another secret" (seed: u64, secret: u64) {
  var rng = random.new(seed), free = Meter<5>.new(1000, secret)
  other = secret ^ max(rng.next(), 1)
  for id in 0..12 {
    open_some(edit free, Reader(u64(id)), 1 + rng.below(5), [january, february][rng.below(2)])
    for kind in Kind.all {
      expect restored<3>(saved(free, kind: kind), slots: 8, secret: other) fails :wrong_secret
    }
  }
}

test "a save with no records takes any secret" (secret: u64, other: u64) {
  save = saved(Meter<3>.new(1000, secret), kind: each(Kind.all))
  new = restored<3>(save, secret: other)
  expect new.kept == 0 and new.left_out == 0
  expect saved(new.meter) == saved(Meter<3>.new(1000, other))
}

test "a save with no records still needs the secret that it left out" {
  empty = Meter<3>.new(1000, fixed_secret)
  expect restored<3>(saved(empty, kind: :without_secret)) fails :secret_needed
}

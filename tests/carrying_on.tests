// A restore with the same slots and allowance keeps everyone, and changes no answer.
import meter { Article, Meter, Reader }
import random
import ./helpers { FewSlots, Kind, all_keys, allowed, ann, ann_and_bob, blocked, bob, count_of, cy }
import ./helpers { december, february, fixed_secret, january, months, open_some, restored, saved }
import ./helpers { serve }

test "readers carry on from either kind of save, whether it's fed whole or a byte at a time" {
  (kind, secret) = each<(Kind, u64?)>(
    (:ordinary, none),
    (:ordinary, fixed_secret),
    (:without_secret, fixed_secret),
  )
  save = saved(ann_and_bob(), kind: kind)
  var new = restored<3>(save, chunk_size: each(4096, 1), secret: secret)
  expect new.kept == 2 and new.left_out == 0
  expect new.meter.open(ann, Article(101), january) == allowed(1)
  expect new.meter.open(ann, Article(103), january) == allowed(0)
  expect new.meter.open(ann, Article(104), january) == blocked
  expect new.meter.open(bob, Article(104), january) == blocked
  expect new.meter.open(bob, Article(102), january) == allowed(0)
  expect new.meter.remaining(each(ann, bob), february) == 3
}

test "a save holds its month and later ones" {
  var free = Meter<3>.new(1000, fixed_secret)
  open_some(edit free, cy, 1, february)
  open_some(edit free, bob, 1, january)
  open_some(edit free, ann, 2, december)
  (month, kept, anns) = each((january, 2, 3), (december, 3, 1))
  new = restored<3>(saved(free, month))
  expect new.kept == kept and new.left_out == 0
  expect new.meter.remaining(ann, december) == anns
  expect new.meter.remaining(bob, january) == 2 and new.meter.remaining(cy, february) == 2
}

test "an overfull table is restored whole, and gives the same answers" {
  (seed, kind, secret) =
    each<(u64, Kind, u64?)>((3, :ordinary, none), (6, :without_secret, fixed_secret))
  var rng = random.new(seed), free = Meter<3>.new(80_000, fixed_secret)
  for id in 0..100_000 { open_some(edit free, Reader(u64(id)), 1 + rng.below(3)) }
  var new = restored<3>(saved(free, kind: kind), 80_000, secret: secret)
  expect new.left_out == 0
  for at in 0..200_000 {
    reader = Reader(u64(rng.below(150_000)))
    article = Article(u64(101 + rng.below(6)))
    month = if at < 100_000 { january } else { february }
    expect new.meter.open(reader, article, month) == free.open(reader, article, month)
  }
}

test "with the same slots, later requests get the old meter's answers" (
  seed: u64,
  slots: FewSlots,
) {
  var rng = random.new(seed), free = Meter<5>.new(slots, rng.next())
  serve(edit free, edit rng, 2 * slots, rng.below(4 * slots))
  var new = restored<5>(saved(free), slots.round_up(8), chunk_size: 1 + rng.below(40))
  expect new.left_out == 0
  expect new.kept
    == all_keys(2 * slots).count(key => key.month >= january and count_of(free, key) > 0)
  for _ in 0..200 {
    reader = Reader(u64(rng.below(3 * slots)))
    article = Article(u64(101 + rng.below(8)))
    month = months[1 + rng.below(4)]
    expect new.meter.open(reader, article, month) == free.open(reader, article, month)
  }
}

// The numbered cases are those of the ticket "Keep the month's counts across a restart".
import meter { Article, Meter, Reader, Refusal, Restore }
import random
import ./helpers { allowed, ann, blocked, bob, cy, december, february, fixed_secret, january }
import ./helpers { Kind, ann_and_bob, open_some, restored, saved }
import ./samples { sample }

test "readers carry on from either kind of save, whether it's fed whole or a byte at a time" {
  (kind, secret) = each<(Kind, u64?)>(
    (:ordinary, none),
    (:ordinary, fixed_secret),
    (:without_secret, fixed_secret),
  )
  save = saved(ann_and_bob(), kind: kind)
  var new = restored<3>(save, chunk_size: each(4096, 1), secret: secret)
  expect new.kept == 2 and new.left_out == 0
  expect new.meter.open(ann, Article(101), january) == allowed(1)
  expect new.meter.open(ann, Article(103), january) == allowed(0)
  expect new.meter.open(ann, Article(104), january) == blocked
  expect new.meter.open(bob, Article(104), january) == blocked
  expect new.meter.open(bob, Article(102), january) == allowed(0)
  expect new.meter.remaining(each(ann, bob), february) == 3
}

test "case 2: a save holds its month and later ones" {
  var free = Meter<3>.new(1000, fixed_secret)
  open_some(edit free, cy, 1, february)
  open_some(edit free, bob, 1, january)
  open_some(edit free, ann, 2, december)
  (month, kept, anns) = each((january, 2, 3), (december, 3, 1))
  new = restored<3>(saved(free, month))
  expect new.kept == kept and new.left_out == 0
  expect new.meter.remaining(ann, december) == anns
  expect new.meter.remaining(bob, january) == 2 and new.meter.remaining(cy, february) == 2
}

test "an overfull table is restored whole, and gives the same answers" {
  (seed, kind, secret) =
    each<(u64, Kind, u64?)>((3, :ordinary, none), (6, :without_secret, fixed_secret))
  var rng = random.new(seed), free = Meter<3>.new(80_000, fixed_secret)
  for id in 0..100_000 { open_some(edit free, Reader(u64(id)), 1 + rng.below(3)) }
  var new = restored<3>(saved(free, kind: kind), 80_000, secret: secret)
  expect new.left_out == 0
  for at in 0..200_000 {
    reader = Reader(u64(rng.below(150_000)))
    article = Article(u64(101 + rng.below(6)))
    month = if at < 100_000 { january } else { february }
    expect new.meter.open(reader, article, month) == free.open(reader, article, month)
  }
}

test "case 4: in fewer slots, those with the fewest articles are left out" (secret: u64) {
  var free = Meter<10>.new(1000, secret)
  for count in 1..=10 { open_some(edit free, Reader(u64(count)), count) }

  // The case assumes that no fingerprints collide.
  if (any count in 1..=10 { free.remaining(Reader(u64(count)), january) != 10 - count }) { return }
  new = restored<10>(saved(free), 8)
  expect new.kept == 8 and new.left_out == 2
  left = List.filled_by(10, at => new.meter.remaining(Reader(u64(at + 1)), january))
  expect left == [10, 10, 7, 6, 5, 4, 3, 2, 1, 0]
}

test "case 5: with another allowance, a record is kept whole or left out whole" {
  var free = Meter<5>.new(1000, fixed_secret)
  for (reader, count) in [(ann, 2), (bob, 3), (cy, 5)] { open_some(edit free, reader, count) }
  more = restored<8>(saved(free))
  expect more.kept == 3 and more.left_out == 0
  expect [ann, bob, cy].map(reader => more.meter.remaining(reader, january)) == [6, 5, 3]

  var fewer = restored<3>(saved(free))
  expect fewer.kept == 2 and fewer.left_out == 1
  expect [ann, bob, cy].map(reader => fewer.meter.remaining(reader, january)) == [1, 0, 3]
  expect fewer.meter.open(bob, Article(each(101, 102, 103)), january) == allowed(0)
}

test "case 6: a request is served between pieces" {
  var free = Meter<3>.new(1_000_000, fixed_secret), restore = Restore<3>.new(1_000_000)
  open_some(edit free, ann, 1)
  open_some(edit free, bob, 1)
  var save = free.begin_save(january)
  restore.feed(free.next_piece(edit save) else panic("every save has a piece"))
  expect free.open(ann, Article(102), january) == allowed(1)
  while free.next_piece(edit save) is some(piece) { restore.feed(piece) }

  var new = restore.finish()
  anns = new.meter.remaining(ann, january)
  expect new.meter.remaining(bob, january) == 2 and anns is 1 | 2
  expect new.meter.open(ann, Article(101), january) == allowed(anns)
  expect new.meter.open(bob, Article(101), january) == allowed(2)
}

test "a refusal is final, even after the whole of a good save" {
  var restore = Restore<3>.new(1000)
  restore.feed(sample())
  restore.feed([])
  expect restore.feed([0]) fails :runs_on
  expect restore.feed([]) fails :runs_on
  expect restore.finish() fails :runs_on
}

test "a refusal says why" {
  reasons: List<Refusal> = [
    :not_a_save,
    :unknown_version(3),
    :cut_short,
    :runs_on,
    :damaged,
    :secret_needed,
    :wrong_secret,
  ]
  expect reasons.map(reason => "{reason}") == [
    "this isn't a meter's save",
    "the save is of version 3, which this release can't read",
    "the save is cut short",
    "there are more bytes after the end of the save",
    "the save is damaged",
    "the secret is needed, since the save leaves it out",
    "the save was made with another secret",
  ]
}

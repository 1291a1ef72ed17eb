// What a save holds, and how it comes in pieces.
import meter { Meter, OtherMeter, Reader }
import ./helpers { Kind, ann, begun, december, february, fixed_secret, january, open_some, pieces }
import ./helpers { saved }

test "positions alternate between the left bucket and the right" {
  var free = Meter<3>.new(8, fixed_secret)
  for id in 0..8 { open_some(edit free, Reader(u64(id)), 1) }
  entries = saved(free)[30..30 + 8 * 17].chunks(17).map(entry => (entry[2], entry[14]))
  expect entries == [(0, 0), (2, 2), (4, 4), (6, 6), (1, 1), (3, 3), (5, 5), (7, 7)]
}

test "a save leaves out earlier months" {
  var free = Meter<3>.new(1000, fixed_secret)
  open_some(edit free, ann, 2, december)
  expect saved(free, january) == saved(Meter<3>.new(1000, fixed_secret), january)
  expect saved(free, january).size == 36 and saved(free, december).size == 36 + 19
}

test "a save's size follows its records, and not the slots" {
  var free = Meter<5>.new(each(1000, 1_000_000), fixed_secret)
  for id in 0..10 { open_some(edit free, Reader(u64(id)), 5) }
  expect saved(free).size == 36 + 10 * 25
}

test "asking what remains and prefetching leave no trace in a save, even of a full table" {
  var free = Meter<3>.new(8, 7)
  for id in 1..=8 { open_some(edit free, Reader(u64(id)), 1) }
  before = saved(free)
  expect before.size == 172
  for id in 100..200 {
    reader = Reader(u64(id))
    expect free.remaining(reader, january) == 3 and free.remaining(reader, february) == 3
    free.prefetch(reader)
  }

  expect saved(free) == before
}

test "a piece covers a small part of the table, whatever the allowance" {
  var free = Meter<1>.new(40_000, fixed_secret)
  for id in 0..80_000 { open_some(edit free, Reader(u64(id)), 1) }
  expect pieces(free).all(piece => piece.size < 80_000)
  expect pieces(Meter<5>.new(1_000_000, fixed_secret)).size == 336
  expect pieces(Meter<32_767>.new(24, fixed_secret)).size == 6
}

test "a save that's complete has no more pieces" {
  free = Meter<3>.new(8, fixed_secret)
  var save = free.begin_save(january)
  expect free.next_piece(edit save) is not none
  expect free.next_piece(edit save) is none
  expect free.next_piece(edit save) is none
}

test "a save can't be continued on another meter" {
  free = Meter<3>.new(10_000, fixed_secret)
  var save = begun(free, each(Kind.all))
  _ = free.next_piece(edit save)
  (slots, secret) = each((8, fixed_secret), (20_000, fixed_secret), (10_000, u64(7)))
  expect Meter<3>.new(slots, secret).next_piece(edit save) fails OtherMeter {}
}

test "a save that another meter refused can still be finished on its own" {
  var free = Meter<3>.new(10_000, 7)
  for id in 1..=100 { open_some(edit free, Reader(u64(id)), 1) }
  var save = free.begin_save(january)
  var bytes = free.next_piece(edit save) else panic("every save has a piece")

  var message = ""
  _ = Meter<3>.new(10_000, 8).next_piece(edit save) catch reason { message = "{reason}" }
  expect message == "the save was begun on another meter"

  while free.next_piece(edit save) is some(piece) { bytes.extend(piece) }
  expect bytes.size == 1736 and bytes == saved(free)
}

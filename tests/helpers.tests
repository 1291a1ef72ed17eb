// What the other test files share. It has no tests of its own.
import meter { Article, Decision, Meter, Reader, Restore, Restored, Save }
import random { Rng }
import time { YearMonth }

pub const december = YearMonth { year: 2026, month: 12 }
pub const january = YearMonth { year: 2027, month: 1 }
pub const february = YearMonth { year: 2027, month: 2 }
pub const ann = Reader(1)
pub const bob = Reader(2)
pub const cy = Reader(3)
pub const blocked = Decision { is_allowed: false, remaining: 0 }

pub fn allowed(remaining: Size) -> Decision { Decision { is_allowed: true, remaining } }

// None of the tests' articles collide under this secret.
pub const fixed_secret: u64 = 0x0123_4567_89ab_cdef

// Opens `count` articles with consecutive ids.
pub fn open_some<allowance>(
  edit free: Meter<allowance>,
  reader: Reader,
  count: Size,
  month: YearMonth = january,
  first: Size = 101,
) {
  for id in first..first + count { expect free.open(reader, Article(u64(id)), month).is_allowed }
}

pub fn ann_and_bob(secret: u64 = fixed_secret) -> Meter<3> {
  var free = Meter<3>.new(1000, secret)
  open_some(edit free, ann, 2)
  open_some(edit free, bob, 3)
  free
}

pub type Kind = ordinary | without_secret

pub fn begun<allowance>(free: Meter<allowance>, kind: Kind, month: YearMonth = january) -> Save {
  match kind {
    :ordinary => free.begin_save(month)
    :without_secret => free.begin_save_without_secret(month)
  }
}

pub fn pieces<allowance>(
  free: Meter<allowance>,
  month: YearMonth = january,
  kind: Kind = :ordinary,
) -> List<List<u8>> {
  var save = begun(free, kind, month), made = List<List<u8>>()
  while free.next_piece(edit save) is some(piece) { made.push(piece) }
  made
}

pub fn saved<allowance>(
  free: Meter<allowance>,
  month: YearMonth = january,
  kind: Kind = :ordinary,
) -> List<u8> {
  pieces(free, month, kind).flat_map(piece => piece)
}

pub fn restored<allowance>(
  save: [u8],
  slots: Size = 1000,
  chunk_size: Int = 4096,
  secret: u64? = none,
) -> Restored<allowance> {
  var restore = Restore<allowance>.new(slots, secret)
  for chunk in save.chunks(chunk_size) { restore.feed(chunk) }
  restore.finish()
}

// Saves are for January, so these are the month before it, itself, the next, and two further ahead.
pub const months =
  List.filled_by(5, n => YearMonth { year: 2026 + (11 + n) / 12, month: 1 + (11 + n) % 12 })

// Whose record, and for which month.
pub data Key { reader: Reader, month: YearMonth }

pub fn all_keys(readers: Size) -> List<Key> {
  months.flat_map(month => List.filled_by(readers, id => Key { reader: Reader(u64(id)), month }))
}

pub fn count_of<allowance>(free: Meter<allowance>, key: Key) -> Int {
  allowance - free.remaining(key.reader, key.month)
}

// Readers open their articles in order, so a record of n articles has those from 101 to 100 + n.
pub fn serve(edit free: Meter<5>, edit rng: Rng, readers: Size, requests: Size) {
  for _ in 0..requests {
    month = if rng.chance(0.3) { months[rng.below(months.size)] } else { january }
    open_some(edit free, Reader(u64(rng.below(readers))), 1 + rng.below(5), month)
  }
}

pub fn expect_free_rereads<allowance>(edit free: Meter<allowance>, key: Key, count: Int) {
  for id in 101..101 + count {
    expect free.open(key.reader, Article(u64(id)), key.month) == allowed(allowance - count)
  }
}

pub type FewSlots = Int where 1 <= it <= 48

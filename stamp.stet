// A slot's month and its count of articles, packed into 32 bits.
import time { YearMonth }

// Consecutive months have consecutive numbers. None has 0, which marks a slot that was never used.
pub type Month = u32 where 1 <= it <= 120_000

// A month's number takes 17 bits, which leaves 15 for the count.
const count_bits = 15
pub const max_count = (1 << count_bits) - 1
pub type Count = Int where 0 <= it <= max_count

// This isn't a record, because the compiler loads an array of records one field at a time, and it
// loads an array of numbers as one vector.
pub type Stamp = distinct u32

pub fn month_number(month: YearMonth) -> Month {
  claim result == month.year * 12 + month.month

  u32(month.year * 12 + month.month)
}

pub fn Stamp.unused() -> Stamp { Stamp(0) }

pub fn Stamp.new(month: Month, count: Count) -> Stamp {
  claim result.month() == month and result.count() == count

  Stamp((month << count_bits) + u32(count))
}

pub fn Stamp.month(self) -> u32 { u32(self) >> count_bits }

pub fn Stamp.count(self) -> Count { Int(u32(self) & max_count) }

// Returns this stamp with one more article.
pub fn Stamp.charged(self) -> Stamp {
  require @count() < max_count
  claim result.month() == @month() and result.count() == @count() + 1

  Stamp(u32(self) + 1)
}

// Whether a request in this month has to count the slot as someone's.
//
// Next month's slots count, so that a request that's late across midnight doesn't take one for
// empty. Any later month came from a wrong clock, and mustn't hold its slot for years.
pub fn Stamp.is_occupied(self, month: Month) -> Bool {
  claim result == (month <= @month() <= month + 1)

  @month() -% month <= 1
}

// How many articles a request in this month would wipe out by taking the slot. 0 means it's empty.
pub fn Stamp.weight(self, month: Month) -> Count {
  claim result == if month <= @month() <= month + 1 { @count() } else { 0 }

  @count() * Int(@is_occupied(month))
}

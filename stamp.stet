// A slot's month and its count of articles, packed into 32 bits.
import time { YearMonth }

// Consecutive months have consecutive numbers. None has 0, which marks a slot that was never used.
pub type Month = u32 where 1 <= it <= 120_000

// A month's number takes 17 bits, which leaves 15 for the count.
const count_bits = 15
pub const max_count = (1 << count_bits) - 1
pub type Count = Int where 0 <= it <= max_count

// This isn't a record, because the compiler loads an array of records one field at a time, and it
// loads an array of numbers as one vector.
pub type Stamp = distinct u32

// Where the ranks of slots that are in use begin, which is above every stamp.
const in_use = 1 << 32

pub fn month_number(month: YearMonth) -> Month {
  claim result == month.year * 12 + month.month

  u32(month.year * 12 + month.month)
}

pub fn Stamp.unused() -> Stamp { Stamp(0) }

pub fn Stamp.new(month: Month, count: Count) -> Stamp {
  claim result.month() == month and result.count() == count

  Stamp((month << count_bits) + u32(count))
}

pub fn Stamp.month(self) -> u32 { u32(self) >> count_bits }

pub fn Stamp.count(self) -> Count { Int(u32(self) & max_count) }

// Returns this stamp with one more article.
pub fn Stamp.charged(self) -> Stamp {
  require @count() < max_count
  claim result.month() == @month() and result.count() == @count() + 1

  Stamp(u32(self) + 1)
}

// Whether the slot is empty in this month, because it was never used or its own month is over.
pub fn Stamp.is_empty(self, month: Month) -> Bool { @month() < month }

// Orders slots for a newcomer in this month, who takes the one with the lowest rank.
//
// This month's come last, by their count. So do next month's, which a request that's late across
// midnight has to respect. Any later month means that one of two clocks is wrong, and those go
// sooner, oldest first. If the slot's clock was ahead, it then can't keep out today's readers. If
// the request's is behind, it takes an expired slot before one of theirs.
pub fn Stamp.rank(self, month: Month) -> Int {
  if @month() -% month <= 1 { in_use + @count() } else { Int(u32(self)) }
}

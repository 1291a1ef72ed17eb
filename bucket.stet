// Four readers' slots, side by side in memory.
import ./stamp { Count, Month, Stamp, max_count }

pub const slots_per_bucket = 4
pub type Slot = Int where 0 <= it < slots_per_bucket
pub type SlotMask = u32 where it < 1 << slots_per_bucket
pub type Fingerprint = u16

// The answer to a request. `remaining` counts the credits that are left after it.
pub data Decision { is_allowed: Bool, remaining: Size }

// What a slot holds, in a form that doesn't depend on the allowance.
pub data Record { reader: u64, month: Month, articles: List<Fingerprint> }
  where 1 <= articles.size <= max_count

pub fn Record.stamp(self) -> Stamp { Stamp.new(@month, @articles.size) }

// Each field has one item for each slot, so that a search compares four readers at once.
pub type Bucket<allowance> {
  // These are whole ids. Two readers who shared a short tag would spend each other's credits.
  // In a large table, a bucket's position could stand for 20 of the bits. But a small one would
  // need another layout, and choosing between the two made each request 3 to 5% slower.
  readers: [u64; slots_per_bucket],
  stamps: [Stamp; slots_per_bucket],
  // A row's spare items repeat its first, so a search can read the whole row and ignore the count.
  fingerprints: [[Fingerprint; allowance]; slots_per_bucket],
}
  // This is a `where`, so that an importer's release rules out panics at its own allowance without
  // having to prove the claims again.
  where every slot in 0..slots_per_bucket { stamps[slot].count() <= allowance }
  claim every slot in 0..slots_per_bucket {
    (@stamps[slot].count() == 0) == (@stamps[slot].month() == 0)
  }
  claim every slot in 0..slots_per_bucket {
    every at in @stamps[slot].count()..allowance {
      @fingerprints[slot][at] == @fingerprints[slot][0]
    }
  }
  // No reader has two slots for one month.
  claim every a in 0..slots_per_bucket {
    every b in 0..a {
      @readers[a] != @readers[b]
        or @stamps[a].month() != @stamps[b].month()
        or @stamps[a].month() == 0
    }
  }

// The memory that those fields take. Each slot has a reader, a stamp and a row of fingerprints.
pub inline fn bytes_per_bucket<allowance>() -> Int { slots_per_bucket * (8 + 4 + 2 * allowance) }

pub fn Bucket.unused<allowance>() -> Bucket<allowance> {
  claim every reader: u64, month: Month { result.paid(reader, month).is_empty() }

  Bucket {
    readers: [0; slots_per_bucket],
    stamps: [Stamp.unused(); slots_per_bucket],
    fingerprints: [[0; allowance]; slots_per_bucket],
  }
}

// Returns a mask with a bit for each slot, which is set if it's this reader's for this month.
pub inline fn Bucket.matches<allowance>(self, reader: u64, month: Month) -> SlotMask {
  claim every slot in 0..slots_per_bucket {
    (((result >> slot) & 1) == 1) == @holds(slot, reader, month)
  }

  claim (result == 0) == @paid(reader, month).is_empty()

  var mask: u32 = 0
  for slot in 0..slots_per_bucket {
    is_match = (@readers[slot] == reader) & (@stamps[slot].month() == month)
    mask |= if is_match { u32(1) << slot } else { 0 }
  }

  mask
}

pub inline fn Bucket.find<allowance>(self, reader: u64, month: Month) -> Slot? {
  claim (result is none) == @paid(reader, month).is_empty()
  claim if result is some(slot) { @holds(slot, reader, month) }

  mask = @matches(reader, month)
  if mask == 0 { none } else { mask.trailing_zeros() }
}

// Returns the first slot that's empty in this month, or a number past the last if none is.
pub inline fn Bucket.first_empty<allowance>(self, month: Month) -> Size {
  claim if result < slots_per_bucket { @month_in(result) < month }

  var mask: u32 = 0
  for slot in 0..slots_per_bucket {
    mask |= if @stamps[slot].is_empty(month) { u32(1) << slot } else { 0 }
  }

  mask.trailing_zeros()
}

pub fn Bucket.rank<allowance>(self, slot: Slot, month: Month) -> Int { @stamps[slot].rank(month) }

pub fn Bucket.remaining<allowance>(self, slot: Slot) -> Size { allowance - @stamps[slot].count() }

// Returns a copy of a slot's record, unless the slot is empty in this month.
pub fn Bucket.record<allowance>(self, slot: Slot, month: Month) -> Record? {
  claim if result is some(record) {
    @holds(slot, record.reader, record.month)
      and record.month >= month
      and record.articles == @paid_in(slot)
  }

  claim every reader: u64, its_month: Month {
    if @holds(slot, reader, its_month) and its_month >= month { result is not none }
  }

  stamp = @stamps[slot]
  if stamp.count() == 0 or stamp.is_empty(month) { return none }
  Record {
    reader: @readers[slot],
    month: try Month.of(stamp.month()),
    articles: copy @fingerprints[slot][..stamp.count()],
  }
}

// Gives a slot to a record that's being restored.
pub fn Bucket.put<allowance>(edit self, slot: Slot, record: Record) {
  require record.articles.size <= allowance
  proved require @paid(record.reader, record.month).is_empty()
  claim @paid(record.reader, record.month) == record.articles
  claim every other: u64, its_month: Month {
    if other != record.reader or its_month != record.month {
      @paid(other, its_month)
        == if (old self).holds(slot, other, its_month) {
          []
        } else {
          (old self).paid(other, its_month)
        }
    }
  }

  @readers[slot] = record.reader
  @stamps[slot] = record.stamp()
  @fingerprints[slot] = [record.articles[0]; allowance]
  @fingerprints[slot][..record.articles.size].copy_from(record.articles)
}

// Gives a slot to a reader who's opening their first article of the month.
pub inline fn Bucket.start<allowance>(
  edit self,
  slot: Slot,
  reader: u64,
  month: Month,
  article: Fingerprint,
) -> Decision {
  require 1 <= allowance <= max_count
  proved require @paid(reader, month).is_empty()
  claim result == Decision { is_allowed: true, remaining: allowance - 1 }
  claim @paid(reader, month) == [article] and @slot_of(reader, month) == slot
  claim every other: u64, its_month: Month {
    if other != reader or its_month != month {
      @paid(other, its_month)
        == if (old self).slot_of(other, its_month) == slot {
          []
        } else {
          (old self).paid(other, its_month)
        }
    }
  }

  @readers[slot] = reader
  @stamps[slot] = Stamp.new(month, 1)
  @fingerprints[slot] = [article; allowance]
  Decision { is_allowed: true, remaining: allowance - 1 }
}

// Opens an article for the reader who has this slot. A reread, a refusal and a charge each have
// their own short path, and only a charge writes to memory.
pub inline fn Bucket.open<allowance>(edit self, slot: Slot, article: Fingerprint) -> Decision {
  require 1 <= allowance <= max_count
  proved require not @paid_in(slot).is_empty()
  spec before = (old self).paid_in(slot)
  claim result.is_allowed == (before.has(article) or before.size < allowance)
  claim @paid_in(slot)
    == if result.is_allowed and not before.has(article) { before + [article] } else { before }
  claim result.remaining == allowance - @paid_in(slot).size
  claim if before.has(article) or not result.is_allowed { self == old self }
  claim every reader: u64, month: Month {
    @paid(reader, month)
      == if (old self).holds(slot, reader, month) {
        @paid_in(slot)
      } else {
        (old self).paid(reader, month)
      }
  }

  count = @stamps[slot].count()
  if @fingerprints[slot].has(article) {
    return Decision { is_allowed: true, remaining: allowance - count }
  }

  if count >= allowance { return Decision { is_allowed: false, remaining: 0 } }
  @fingerprints[slot][count] = article
  @stamps[slot] = @stamps[slot].charged()
  Decision { is_allowed: true, remaining: allowance - count - 1 }
}

// The claims above are written in terms of these definitions, which are never compiled.

pub spec fn Bucket.holds<allowance>(self, slot: Slot, reader: u64, month: Month) -> Bool {
  @readers[slot] == reader and @stamps[slot].month() == month
}

pub spec fn Bucket.slot_of<allowance>(self, reader: u64, month: Month) -> Slot? {
  claim every slot in 0..slots_per_bucket { (result == slot) == @holds(slot, reader, month) }
  claim (result is none) == @paid(reader, month).is_empty()

  if @holds(0, reader, month) { return 0 }
  if @holds(1, reader, month) { return 1 }
  if @holds(2, reader, month) { return 2 }
  if @holds(3, reader, month) { return 3 }
  none
}

// The month of a slot's record, or 0 if it was never used.
pub spec fn Bucket.month_in<allowance>(self, slot: Slot) -> u32 { @stamps[slot].month() }

// How many articles a slot has, if they're from this month or the next. Otherwise it's 0.
pub spec fn Bucket.weight<allowance>(self, slot: Slot, month: Month) -> Int {
  if month <= @month_in(slot) <= month + 1 { @paid_in(slot).size } else { 0 }
}

// Whether a request in the month `now` may spare this slot, and wipe a record from `its_month` that
// has `lost` articles. The slot has to be from `now` or the month after, or else be newer than that
// record, or as new and with no fewer articles.
pub spec fn Bucket.may_outlast<allowance>(
  self,
  slot: Slot,
  now: Month,
  its_month: Month,
  lost: Size,
) -> Bool {
  month = @month_in(slot)
  now <= month <= now + 1
    or month > its_month
    or (month == its_month and @paid_in(slot).size >= lost)
}

// The same for a record of any month from `now` on. One from this month or the next only gives way
// to another such record, with no fewer articles.
pub spec fn Bucket.outweighs<allowance>(
  self,
  slot: Slot,
  now: Month,
  its_month: Month,
  lost: Size,
) -> Bool {
  if its_month <= now + 1 {
    @weight(slot, now) >= lost
  } else {
    @may_outlast(slot, now, its_month, lost)
  }
}

pub proof fn Bucket.rank_orders<allowance>(self, record: Record, now: Month) {
  require record.month >= now
  claim every slot in 0..slots_per_bucket {
    if @rank(slot, now) >= record.stamp().rank(now) {
      @outweighs(slot, now, record.month, record.articles.size)
    }
  }
}

// The fingerprints that a slot's reader was charged for, in order.
pub spec fn Bucket.paid_in<allowance>(self, slot: Slot) -> [Fingerprint] {
  @fingerprints[slot][..@stamps[slot].count()]
}

// The same for a reader and a month. It's empty if they have no slot here.
pub spec fn Bucket.paid<allowance>(self, reader: u64, month: Month) -> [Fingerprint] {
  claim result.size <= allowance
  claim every slot in 0..slots_per_bucket {
    if @holds(slot, reader, month) { result == @paid_in(slot) and result.size > 0 }
  }

  claim result.is_empty() or any slot in 0..slots_per_bucket { @holds(slot, reader, month) }

  if @holds(0, reader, month) { return @paid_in(0) }
  if @holds(1, reader, month) { return @paid_in(1) }
  if @holds(2, reader, month) { return @paid_in(2) }
  if @holds(3, reader, month) { return @paid_in(3) }
  []
}

// Four readers' slots, side by side in memory.
import ./stamp { Count, Month, Stamp, max_count }

pub const slots_per_bucket = 4
pub type Slot = Int where 0 <= it < slots_per_bucket
pub type Fingerprint = u16

// The answer to a request. `remaining` counts the credits that are left after it.
pub data Decision { is_allowed: Bool, remaining: Size }

// Each field has one item for each slot, so that a search compares four readers at once.
pub type Bucket<allowance> {
  // These are whole ids. Two readers who shared a short tag would spend each other's credits.
  readers: [u64; slots_per_bucket],
  stamps: [Stamp; slots_per_bucket],
  // A row's spare items repeat its first, so a search can read the whole row and ignore the count.
  fingerprints: [[Fingerprint; allowance]; slots_per_bucket],
}
  claim every slot in 0..slots_per_bucket { @stamps[slot].count() <= allowance }

pub fn Bucket.unused<allowance>() -> Bucket<allowance> {
  Bucket {
    readers: [0; slots_per_bucket],
    stamps: [Stamp.unused(); slots_per_bucket],
    fingerprints: [[0; allowance]; slots_per_bucket],
  }
}

// Returns a mask with a bit for each slot, which is set if it's this reader's for this month.
pub inline fn Bucket.matches<allowance>(self, reader: u64, month: Month) -> u32 {
  var mask: u32 = 0
  for slot in 0..slots_per_bucket {
    is_match = (@readers[slot] == reader) & (@stamps[slot].month() == month)
    mask |= if is_match { u32(1) << slot } else { 0 }
  }

  mask
}

pub fn Bucket.weight<allowance>(self, slot: Slot, month: Month) -> Count {
  @stamps[slot].weight(month)
}

pub fn Bucket.remaining<allowance>(self, slot: Slot) -> Size { allowance - @stamps[slot].count() }

// Gives a slot to a reader who's opening their first article of the month.
pub inline fn Bucket.start<allowance>(
  edit self,
  slot: Slot,
  reader: u64,
  month: Month,
  article: Fingerprint,
) -> Decision {
  require 1 <= allowance <= max_count

  @readers[slot] = reader
  @stamps[slot] = Stamp.new(month, 1)
  @fingerprints[slot] = [article; allowance]
  Decision { is_allowed: true, remaining: allowance - 1 }
}

// Opens an article for the reader who has this slot. A processor can't predict whether that will
// be a reread, a charge or a refusal, so all three run the same code, with no branch.
pub inline fn Bucket.open<allowance>(edit self, slot: Slot, article: Fingerprint) -> Decision {
  require 1 <= allowance <= max_count

  edit row = @fingerprints[slot]
  var is_reread = false
  for fingerprint in row { is_reread = is_reread | (fingerprint == article) }

  count = @stamps[slot].count()
  is_charged = (not is_reread) & (count < allowance)
  next = min(count, allowance - 1)
  row[next] = if is_charged { article } else { row[next] }
  @stamps[slot] = @stamps[slot].counting(is_charged)
  Decision { is_allowed: is_reread | is_charged, remaining: @remaining(slot) }
}

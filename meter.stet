// Meters the articles that anonymous readers may open for free each month, in fixed memory.
//
//     var free = Meter<3>.new(slots: 1_000_000, secret)
//     decision = free.open(Reader(cookie), Article(id), date.year_month())
//     if decision.is_allowed { show(decision.remaining) } else { ask_to_subscribe() }
//
// Neither a collision nor an eviction leaves a reader with fewer credits than an exact count would.
// An evicted reader starts the month again, so their earlier articles are no longer free to reread.
//
// To keep the counts across a restart, see `begin_save` and `Restore`.

pub module

must not panic

part saving, restoring, placing

import crc { crc32 }
import time { YearMonth }
import ./bucket { Fingerprint, Record, Slot, bytes_per_bucket, slots_per_bucket }
import ./hashing { Home }
import ./position { Place, place_at, position_count, position_of }
import ./save_format { Decoder, Entry, Header, Secret }
import ./stamp { Month, month_number }
import ./table { Table, touch }

// A visitor's id, such as a random number in a cookie. Visitors with one id share one allowance.
pub type Reader = distinct u64

// An article's id, which has to be the same however the reader reached it.
pub type Article = distinct u64

pub type Decision = bucket.Decision

// The most free articles a month that a slot can count.
pub const max_allowance = stamp.max_count

// A table of readers who each get `allowance` free articles a month. It's unique because a copy
// that was made by accident would be slow, and would lose what it counted.
pub unique type Meter<allowance> { table: Table<allowance>, internal readonly secret: u64 }
  where table.size() >= 2 and 1 <= allowance <= max_allowance
  // No reader has a slot in both of their buckets for one month.
  claim every reader: u64, month: Month {
    home = hashing.home(@secret, reader, @table.size())
    @table.bucket(home.left).paid(reader, month).is_empty()
      or @table.bucket(home.right).paid(reader, month).is_empty()
  }
  // Nor has anyone a slot outside their buckets.
  claim every reader: u64, month: Month {
    home = hashing.home(@secret, reader, @table.size())
    every at in 0..@table.size() {
      home.has(at) or @table.bucket(at).paid(reader, month).is_empty()
    }
  }

// Makes an empty meter, which is the only time that it allocates. `slots` is rounded up to a
// multiple of 8, and each takes 12 + 2 * allowance bytes. Twice a month's readers is plenty. Pick
// `secret` at random, so that readers can't predict which articles collide.
pub fn Meter.new<allowance>(slots: Size, secret: u64) -> Meter<allowance> {
  require slots >= 1, 1 <= allowance <= max_allowance
  claim every reader: Reader, month: YearMonth { result.paid(reader, month).is_empty() }
  claim slots <= result.table.size() * slots_per_bucket < slots + position_count

  Meter { table: Table<allowance>.new(2 * slots.ceil_div(position_count)), secret }
}

// Decides whether a reader may open an article, and charges a credit if it's new to them this
// month.
//
// In a large table, most of the time goes in waiting for memory. The processor meanwhile runs ahead
// into the caller's next requests and starts their loads, until it runs out of integer registers.
// So what counts is how few instructions the likely path has, and inlining saves those of a call.
pub inline fn Meter.open<allowance>(
  edit self,
  reader: Reader,
  article: Article,
  month: YearMonth,
) -> Decision {
  spec before = (old self).paid(reader, month)
  spec mark = (old self).fingerprint(reader, article)

  // A reread is free, and a new article takes one credit if there's one left.
  claim result.is_allowed == (before.has(mark) or before.size < allowance)
  claim @paid(reader, month)
    == if result.is_allowed and not before.has(mark) { before + [mark] } else { before }
  claim result.remaining == allowance - @paid(reader, month).size

  // A reread or a refusal changes nothing at all.
  claim if before.has(mark) or not result.is_allowed { identical(self, old self) }

  // Any other record stays as it was, unless it was in the very slot that a newcomer now has.
  claim every other: Reader, its_month: YearMonth {
    if other != reader or its_month != month {
      is_replaced =
        before.is_empty() and (old self).place(other, its_month) == @place(reader, month)
      @paid(other, its_month) == if is_replaced { [] } else { (old self).paid(other, its_month) }
    }
  }

  // Whoever is evicted had no more articles than anyone in either bucket, so neither had room.
  spec own = (old self).home(reader)
  claim every other: Reader, its_month: YearMonth {
    lost = (old self).paid(other, its_month).size
    if 0 <= month_number(its_month) - month_number(month) <= 1
        and @paid(other, its_month).size < lost {
      every slot in 0..slots_per_bucket {
        lost <= (old @table).bucket(own.left).weight(slot, month_number(month))
          and lost <= (old @table).bucket(own.right).weight(slot, month_number(month))
      }
    }
  }

  // A record from after next month is wiped only if there's no empty slot or staler record to take
  // instead. So a server whose clock is behind doesn't cost today's readers their slots.
  claim every other: Reader, its_month: YearMonth {
    lost = (old self).paid(other, its_month).size
    ours = month_number(month)
    theirs = month_number(its_month)
    if theirs > ours + 1 and @paid(other, its_month).size < lost {
      every slot in 0..slots_per_bucket {
        (old @table).bucket(own.left).may_outlast(slot, ours, theirs, lost)
          and (old @table).bucket(own.right).may_outlast(slot, ours, theirs, lost)
      }
    }
  }

  claim never allocates
  claim never frees
  claim terminates

  // No other bucket is read or changed.
  claim before touch(at) { own.has(at) }
  claim @secret == old @secret and @table.size() == (old @table).size()
  claim every at in 0..@table.size() { own.has(at) or @table.bucket(at) == (old @table).bucket(at) }

  now = month_number(month)
  home = @home(reader)
  @prefetch(reader)  // The buckets' cache misses overlap, though they're searched in turn.
  fingerprint = @fingerprint(reader, article)

  // A branch for each bucket has a shorter likely path than one search of both.
  if @table.bucket(home.left).find(u64(reader), now) is some(slot) {
    return @table.bucket(home.left).open(slot, fingerprint)
  }

  if @table.bucket(home.right).find(u64(reader), now) is some(slot) {
    return @table.bucket(home.right).open(slot, fingerprint)
  }

  place = @vacancy(home, now) else @lightest(home, now)
  @table.bucket(place.bucket).start(place.slot, u64(reader), now, fingerprint)
}

// How many credits a reader has left in a month. Asking doesn't take a slot or a credit.
pub inline fn Meter.remaining<allowance>(self, reader: Reader, month: YearMonth) -> Size {
  claim result == allowance - @paid(reader, month).size
  claim before touch(at) { @home(reader).has(at) }
  claim never allocates
  claim never frees
  claim terminates

  now = month_number(month)
  home = @home(reader)
  @table.prefetch(home.right)
  if @table.bucket(home.left).find(u64(reader), now) is some(slot) {
    return @table.bucket(home.left).remaining(slot)
  }

  slot = @table.bucket(home.right).find(u64(reader), now) else return allowance
  @table.bucket(home.right).remaining(slot)
}

// Starts loading a reader's buckets, and changes no answer. In a table that's larger than the
// cache, call it a little before `open`, such as for the request that's eight ahead in a queue.
pub inline fn Meter.prefetch<allowance>(self, reader: Reader) {
  claim before touch(at) { @home(reader).has(at) }
  claim never allocates
  claim never frees
  claim terminates

  home = @home(reader)
  @table.prefetch(home.left)
  @table.prefetch(home.right)
}

// For proved.stet, which can't reach the table.
internal fn Meter.bucket_count<allowance>(self) -> Size { @table.size() }

inline fn Meter.home<allowance>(self, reader: Reader) -> Home {
  hashing.home(@secret, u64(reader), @table.size())
}

internal inline fn Meter.fingerprint<allowance>(
  self,
  reader: Reader,
  article: Article,
) -> Fingerprint {
  hashing.fingerprint(@secret, u64(reader), u64(article))
}

// The empty slot with the lowest position in a reader's buckets. Positions alternate between the
// two, so this sends a newcomer to the emptier one.
inline fn Meter.vacancy<allowance>(self, home: Home, month: Month) -> Place? {
  proved require home.left < home.right < @table.size()
  claim if result is some(place) {
    (place.bucket == home.left or place.bucket == home.right)
      and @table.bucket(place.bucket).month_in(place.slot) < month
  }

  left = @table.bucket(home.left).first_empty(month)
  right = @table.bucket(home.right).first_empty(month)
  slot = try Slot.of(min(left, right))
  Place { bucket: if left <= right { home.left } else { home.right }, slot }
}

// The slot with the lowest rank, and among equals the lowest position. Each slot's position goes
// below its rank in one number, so a minimum picks it with no branch.
inline fn Meter.lightest<allowance>(self, home: Home, month: Month) -> Place {
  proved require home.left < home.right < @table.size()
  claim result.bucket == home.left or result.bucket == home.right
  claim every slot in 0..slots_per_bucket {
    rank = @table.bucket(result.bucket).rank(result.slot, month)
    rank <= @table.bucket(home.left).rank(slot, month)
      and rank <= @table.bucket(home.right).rank(slot, month)
  }

  var best = Int.max_value()
  for slot in 0..slots_per_bucket {
    left = @table.bucket(home.left).rank(slot, month) * position_count + position_of(slot, :left)
    right = @table.bucket(home.right).rank(slot, month) * position_count + position_of(slot, :right)
    best = min(best, min(left, right))
  }

  place_at(home, best % position_count)
}

// The claims above are written in terms of these definitions, which are never compiled.

// The fingerprints that the meter remembers charging a reader for in a month, in order.
pub spec fn Meter.paid<allowance>(self, reader: Reader, month: YearMonth) -> [Fingerprint] {
  @held(u64(reader), month_number(month))
}

// The same, for a reader and a month as a record has them.
internal spec fn Meter.held<allowance>(self, reader: u64, month: Month) -> [Fingerprint] {
  home = @home(Reader(reader))
  left = @table.bucket(home.left).paid(reader, month)
  if left.is_empty() { @table.bucket(home.right).paid(reader, month) } else { left }
}

// The slot that has a reader's record for a month.
internal spec fn Meter.place<allowance>(self, reader: Reader, month: YearMonth) -> Place? {
  home = @home(reader)
  if @table.bucket(home.left).slot_of(u64(reader), month_number(month)) is some(slot) {
    return Place { bucket: home.left, slot }
  }

  slot = @table.bucket(home.right).slot_of(u64(reader), month_number(month)) else return none
  Place { bucket: home.right, slot }
}

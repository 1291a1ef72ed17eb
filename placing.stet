// Finds a slot in the table for each record that's restored.
part of meter

// What one more record did to the table. The one that's left out may be another.
internal type Outcome = added | one_left_out | already_there

internal fn Meter.restore<allowance>(edit self, entry: Entry, header: Header) -> Outcome {
  proved require entry.record.month >= header.month

  // Under any other secret, the record's rereads would be charged.
  proved require header.secret.matches(@secret)
  claim @secret == old @secret
  claim (result is :already_there)
    == not (old self).held(entry.record.reader, entry.record.month).is_empty()
  claim if result is :already_there or entry.record.articles.size > allowance {
    identical(self, old self)
  } else {
    @took_in(old self, entry.record, header.month, result)
  }

  Entry { record, position } = entry
  home = @home(Reader(record.reader))

  // A reader who was evicted and came back during the save can be in it twice.
  if @table.bucket(home.left).find(record.reader, record.month) is not none
      or @table.bucket(home.right).find(record.reader, record.month) is not none {
    return :already_there
  }

  if record.articles.size > allowance { return :one_left_out }

  // In a table of the same size, each record's old slot is free. Any other choice could crowd out a
  // later record, or change who loses a tie.
  if header.buckets == @table.size() {
    own = place_at(home, position)
    if @record_at(own, header.month) is none {
      @put(own, record)
      return :added
    }
  }

  @find_room(record, header.month)
}

// Puts a record where a newcomer in this month would go, unless it ranks no higher than the one
// that's there. That one then looks for room in its turn, since its other bucket may have some.
fn Meter.find_room<allowance>(edit self, record: Record, month: Month) -> Outcome {
  require record.articles.size <= allowance
  proved require record.month >= month and @held(record.reader, record.month).is_empty()
  claim @secret == old @secret and result is not :already_there
  claim @took_in(old self, record, month, result)
  claim terminates

  var homeless = record
  loop {
    invariant homeless.month >= month and homeless.articles.size <= allowance
    invariant @secret == old @secret and @held(homeless.reader, homeless.month).is_empty()
    invariant every reader: u64, its_month: Month {
      now = @held_with(homeless, reader, its_month)
      now == (old self).held_with(record, reader, its_month)
        or (its_month < month and now.is_empty())
    }

    decreases homeless.stamp().rank(month)

    home = @home(Reader(homeless.reader))
    place = @vacancy(home, month) else @lightest(home, month)
    resident = @record_at(place, month)
    if resident is some(other) and other.stamp().rank(month) >= homeless.stamp().rank(month) {
      prove other.stamp().rank(month) == @table.bucket(place.bucket).rank(place.slot, month)
      prove every slot in 0..slots_per_bucket {
        homeless.stamp().rank(month) <= @table.bucket(home.left).rank(slot, month)
          and homeless.stamp().rank(month) <= @table.bucket(home.right).rank(slot, month)
      }

      proof @table.bucket(home.left).rank_orders(homeless, month)
      proof @table.bucket(home.right).rank_orders(homeless, month)
      prove @crowds_out(homeless.reader, month, homeless.month, homeless.articles.size)
      return :one_left_out
    }

    @put(place, homeless)
    homeless = resident else return :added
  }
}

fn Meter.put<allowance>(edit self, place: Place, record: Record) {
  require place.bucket < @table.size(), record.articles.size <= allowance
  proved require @home(Reader(record.reader)).has(place.bucket)
  proved require @held(record.reader, record.month).is_empty()
  claim @secret == old @secret and @table.size() == (old @table).size()
  claim @held(record.reader, record.month) == record.articles
  claim every other: u64, its_month: Month {
    if other != record.reader or its_month != record.month {
      was_there = (old @table).bucket(place.bucket).holds(place.slot, other, its_month)
      @held(other, its_month) == if was_there { [] } else { (old self).held(other, its_month) }
    }
  }

  @table.bucket(place.bucket).put(place.slot, record)
}

// The claims above are written in terms of these definitions, which are never compiled.

// What the meter would hold for a reader and a month if it had this record too.
spec fn Meter.held_with<allowance>(
  self,
  record: Record,
  reader: u64,
  month: Month,
) -> [Fingerprint] {
  if reader == record.reader and month == record.month {
    record.articles
  } else {
    @held(reader, month)
  }
}

// Whether this is the meter `before`, with one more record. Every record is whole or gone, and one
// from this month on is gone only if it was crowded out, and the outcome says that one was.
spec fn Meter.took_in<allowance>(
  self,
  before: Meter<allowance>,
  record: Record,
  month: Month,
  outcome: Outcome,
) -> Bool {
  every reader: u64, its_month: Month {
    due = before.held_with(record, reader, its_month)
    @held(reader, its_month) == due
      or (@held(reader, its_month).is_empty()
        and (its_month < month
          or (outcome is :one_left_out and @crowds_out(reader, month, its_month, due.size))))
  }
}

// Whether both of a reader's buckets are full, of records that may outlast this one of theirs.
spec fn Meter.crowds_out<allowance>(
  self,
  reader: u64,
  now: Month,
  its_month: Month,
  lost: Size,
) -> Bool {
  home = @home(Reader(reader))
  every slot in 0..slots_per_bucket {
    @table.bucket(home.left).outweighs(slot, now, its_month, lost)
      and @table.bucket(home.right).outweighs(slot, now, its_month, lost)
  }
}

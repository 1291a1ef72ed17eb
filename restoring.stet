// Makes a meter from a save's bytes, as they arrive.
part of meter

pub type Refusal = save_format.Refusal

// A new meter, and how many of the save's records it has and hasn't.
pub data Restored<allowance> { meter: Meter<allowance>, kept: Int, left_out: Int }

// A restore that's under way. Its meter can't be reached until the whole save has been checked.
pub unique type Restore<allowance> {
  slots: Size,
  secret: u64?,
  decoder: Decoder,
  state: State<allowance>,
} where slots >= 1 and 1 <= allowance <= max_allowance
  claim if @secret is some(given) and @state is :filling(filling) { filling.meter.secret == given }

type State<allowance> =
  | awaiting_header
  | lacking_secret
  | filling(Filling<allowance>)
  | refused(Refusal)

type Filling<allowance> {
  header: Header,
  meter: Meter<allowance>,
  has_wrong_secret: Bool,
  kept: Int = 0,
  left_out: Int = 0,
  has_records: ProofOnly<Bool> = proof_only(false),  // Whether the save has had any so far.
} where 0 <= kept and 0 <= left_out and kept <= header.slots() - left_out
  claim @has_wrong_secret == not @header.secret.matches(@meter.secret)
  claim if @has_wrong_secret { @kept == 0 and @has_records == (@left_out > 0) }

// What one more record did to the table. The one that's left out may be another.
internal type Outcome = added | one_left_out | already_there

// Begins a restore into a meter of this many slots, which is allocated once the save's header has
// been read. The slots and the allowance needn't be those that were saved.
//
// The meter has `secret` if one is given, and otherwise the save's own. A save's records only mean
// something under the secret that they were made with, so they're refused under any other.
pub fn Restore.new<allowance>(slots: Size, secret: u64? = none) -> Restore<allowance> {
  require slots >= 1, 1 <= allowance <= max_allowance

  Restore { slots, secret, decoder: Decoder.new(), state: :awaiting_header }
}

// Takes the save's next bytes, which may be cut anywhere. A refusal is final, and frees the table,
// so that the caller has room to make an empty one.
pub fn Restore.feed<allowance>(edit self, bytes: [u8]) fails Refusal {
  claim fails == @is_refused()
  claim if (old self).is_refused() { fails }
  claim terminates

  if @state is :refused(reason) { fail reason }
  var at: Size = 0
  while at < bytes.size {
    at += @read(bytes[at..]) catch reason {
      @state = :refused(reason)
      fail reason
    }
  }
}

// Returns the meter, once every byte has been fed in. The secret is judged only here, since until
// the checksum has been read, damage could pass for a wrong or missing one.
pub fn Restore.finish<allowance>(take self) -> Restored<allowance> fails Refusal {
  claim if (old self).is_refused() { fails }
  claim if succeeds and (old @secret) is some(given) { result.meter.secret == given }

  // A save that has any record gives a meter only under its own secret.
  claim if succeeds {
    (old @state) is :filling(filling)
      and (not filling.has_records or filling.header.secret.matches(result.meter.secret))
  }

  // A whole save is refused for nothing else.
  claim if fails and (old @state) is :filling(filling) and (old @decoder).is_finished() {
    filling.has_records and not filling.header.secret.matches(filling.meter.secret)
  }

  claim terminates

  is_whole = @decoder.is_finished()
  match take @state {
    :refused(reason) => fail reason
    :filling(Filling { meter, has_wrong_secret, kept, left_out, .. }) if is_whole => {
      if has_wrong_secret and left_out > 0 { fail :wrong_secret }
      Restored { meter, kept, left_out }
    }
    :lacking_secret if is_whole => fail :secret_needed
    else => fail :cut_short
  }
}

// Takes some of the bytes, and returns how many.
fn Restore.read<allowance>(edit self, bytes: [u8]) -> Size fails Refusal {
  require not bytes.is_empty()
  claim if succeeds { 1 <= result <= bytes.size }
  claim if @is_refused() { (old self).is_refused() }

  (taken, item) = @decoder.read(bytes)
  if item is some(:header(header)) {
    @state = if (@secret else header.secret.value()) is some(secret) {
      meter = Meter<allowance>.new(@slots, secret)
      :filling(Filling { header, meter, has_wrong_secret: not header.secret.matches(secret) })
    } else {
      :lacking_secret
    }
  } else if item is some(:entry(entry)) and edit @state is :filling(filling) {
    filling.add(entry)
  }

  taken
}

// A made-up save can have a right checksum, so this refuses what no meter could have saved.
fn Filling.add<allowance>(edit self, entry: Entry) fails Refusal {
  claim @meter.secret == old @meter.secret
  claim if succeeds { @has_records }

  if entry.record.month < @header.month or @kept + @left_out == @header.slots() { fail :damaged }

  // This comes after the test of its size, so it takes no longer than requests for those articles.
  if entry.record.articles.size <= allowance and has_repeat(entry.record.articles) { fail :damaged }
  @has_records = proof_only(true)
  outcome: Outcome = if @has_wrong_secret { :one_left_out } else { @meter.restore(entry, @header) }
  match outcome {
    :added => @kept += 1
    :one_left_out => @left_out += 1
    :already_there => {}
  }
}

fn has_repeat(articles: [Fingerprint]) -> Bool {
  for at, article in articles {
    if articles[..at].has(article) { return true }
  }

  false
}

internal fn Meter.restore<allowance>(edit self, entry: Entry, header: Header) -> Outcome {
  proved require entry.record.month >= header.month

  // Under any other secret, the record's rereads would be charged.
  proved require header.secret.matches(@secret)
  claim @secret == old @secret
  claim (result is :already_there)
    == not (old self).held(entry.record.reader, entry.record.month).is_empty()
  claim if result is :already_there or entry.record.articles.size > allowance {
    identical(self, old self)
  } else {
    @took_in(old self, entry.record, header.month, result)
  }

  Entry { record, position } = entry
  home = @home(Reader(record.reader))

  // A reader who was evicted and came back during the save can be in it twice.
  if @table.bucket(home.left).find(record.reader, record.month) is not none
      or @table.bucket(home.right).find(record.reader, record.month) is not none {
    return :already_there
  }

  if record.articles.size > allowance { return :one_left_out }

  // In a table of the same size, each record's old slot is free. Any other choice could crowd out a
  // later record, or change who loses a tie.
  if header.buckets == @table.size() {
    own = Place {
      bucket: if position % 2 == 0 { home.left } else { home.right },
      slot: position / 2,
    }

    if @record_at(own, header.month) is none {
      @put(own, record)
      return :added
    }
  }

  @find_room(record, header.month)
}

// Puts a record where a newcomer in this month would go, unless it ranks no higher than the one
// that's there. That one then looks for room in its turn, since its other bucket may have some.
fn Meter.find_room<allowance>(edit self, record: Record, month: Month) -> Outcome {
  require record.articles.size <= allowance
  proved require record.month >= month and @held(record.reader, record.month).is_empty()
  claim @secret == old @secret and result is not :already_there
  claim @took_in(old self, record, month, result)
  claim terminates

  var homeless = record
  loop {
    invariant homeless.month >= month and homeless.articles.size <= allowance
    invariant @secret == old @secret and @held(homeless.reader, homeless.month).is_empty()
    invariant every reader: u64, its_month: Month {
      now = @held_with(homeless, reader, its_month)
      now == (old self).held_with(record, reader, its_month)
        or (its_month < month and now.is_empty())
    }

    decreases homeless.stamp().rank(month)

    home = @home(Reader(homeless.reader))
    place = @vacancy(home, month) else @lightest(home, month)
    resident = @record_at(place, month)
    if resident is some(other) and other.stamp().rank(month) >= homeless.stamp().rank(month) {
      prove other.stamp().rank(month) == @table.bucket(place.bucket).rank(place.slot, month)
      prove every slot in 0..slots_per_bucket {
        homeless.stamp().rank(month) <= @table.bucket(home.left).rank(slot, month)
          and homeless.stamp().rank(month) <= @table.bucket(home.right).rank(slot, month)
      }

      proof @table.bucket(home.left).rank_orders(homeless, month)
      proof @table.bucket(home.right).rank_orders(homeless, month)
      prove @crowds_out(homeless.reader, month, homeless.month, homeless.articles.size)
      return :one_left_out
    }

    @put(place, homeless)
    homeless = resident else return :added
  }
}

fn Meter.put<allowance>(edit self, place: Place, record: Record) {
  require place.bucket < @table.size(), record.articles.size <= allowance
  proved require @home(Reader(record.reader)).has(place.bucket)
  proved require @held(record.reader, record.month).is_empty()
  claim @secret == old @secret and @table.size() == (old @table).size()
  claim @held(record.reader, record.month) == record.articles
  claim every other: u64, its_month: Month {
    if other != record.reader or its_month != record.month {
      was_there = (old @table).bucket(place.bucket).holds(place.slot, other, its_month)
      @held(other, its_month) == if was_there { [] } else { (old self).held(other, its_month) }
    }
  }

  @table.bucket(place.bucket).put(place.slot, record)
}

// The claims above are written in terms of these definitions, which are never compiled.

pub spec fn Restore.is_refused<allowance>(self) -> Bool { @state is :refused(_) }

// What the meter would hold for a reader and a month if it had this record too.
spec fn Meter.held_with<allowance>(
  self,
  record: Record,
  reader: u64,
  month: Month,
) -> [Fingerprint] {
  if reader == record.reader and month == record.month {
    record.articles
  } else {
    @held(reader, month)
  }
}

// Whether this is the meter `before`, with one more record. Every record is whole or gone, and one
// from this month on is gone only if it was crowded out, and the outcome says that one was.
spec fn Meter.took_in<allowance>(
  self,
  before: Meter<allowance>,
  record: Record,
  month: Month,
  outcome: Outcome,
) -> Bool {
  every reader: u64, its_month: Month {
    due = before.held_with(record, reader, its_month)
    @held(reader, its_month) == due
      or (@held(reader, its_month).is_empty()
        and (its_month < month
          or (outcome is :one_left_out and @crowds_out(reader, month, its_month, due.size))))
  }
}

// Whether both of a reader's buckets are full, of records that may outlast this one of theirs.
spec fn Meter.crowds_out<allowance>(
  self,
  reader: u64,
  now: Month,
  its_month: Month,
  lost: Size,
) -> Bool {
  home = @home(Reader(reader))
  every slot in 0..slots_per_bucket {
    @table.bucket(home.left).outweighs(slot, now, its_month, lost)
      and @table.bucket(home.right).outweighs(slot, now, its_month, lost)
  }
}

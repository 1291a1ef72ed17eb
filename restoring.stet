// Makes a meter from a save's bytes, as they arrive.
part of meter

pub type Refusal = save_format.Refusal

// A new meter, and how many of the save's records it has and hasn't.
pub data Restored<allowance> { meter: Meter<allowance>, kept: Int, left_out: Int }

// A restore that's under way. Its meter can't be reached until the whole save has been checked.
pub unique type Restore<allowance> { slots: Size, decoder: Decoder, state: State<allowance> }
  where slots >= 1 and 1 <= allowance <= max_allowance

type State<allowance> = awaiting_header | filling(Filling<allowance>) | refused(Refusal)

type Filling<allowance> { header: Header, meter: Meter<allowance>, kept: Int, left_out: Int }
  where 0 <= kept and 0 <= left_out and kept <= header.slots() - left_out

// What one more record did to the table. The one that's left out may be another.
type Outcome = added | one_left_out | already_there

// Begins a restore into a meter of this many slots, which is allocated once the save's header has
// been read. The slots and the allowance needn't be those that were saved.
pub fn Restore.new<allowance>(slots: Size) -> Restore<allowance> {
  require slots >= 1, 1 <= allowance <= max_allowance

  Restore { slots, decoder: Decoder.new(), state: :awaiting_header }
}

// Takes the save's next bytes, which may be cut anywhere. A refusal is final, and frees the table,
// so that the caller has room to make an empty one.
pub fn Restore.feed<allowance>(edit self, bytes: [u8]) fails Refusal {
  if @state is :refused(reason) { fail reason }
  var at: Size = 0
  while at < bytes.size {
    at += @read(bytes[at..]) catch reason {
      @state = :refused(reason)
      fail reason
    }
  }
}

// Returns the meter, once every byte has been fed in.
pub fn Restore.finish<allowance>(take self) -> Restored<allowance> fails Refusal {
  is_whole = @decoder.is_finished()
  match take @state {
    :refused(reason) => fail reason
    :filling(Filling { meter, kept, left_out, .. }) if is_whole => Restored {
      meter,
      kept,
      left_out,
    }
    else => fail :cut_short
  }
}

// Takes some of the bytes, and returns how many.
fn Restore.read<allowance>(edit self, bytes: [u8]) -> Size fails Refusal {
  require not bytes.is_empty()
  claim if succeeds { 1 <= result <= bytes.size }

  (taken, item) = @decoder.read(bytes)
  if item is some(:header(header)) {
    meter = Meter<allowance>.new(@slots, header.secret)
    @state = :filling(Filling { header, meter, kept: 0, left_out: 0 })
  } else if item is some(:entry(entry)) and edit @state is :filling(filling) {
    filling.add(entry)
  }

  taken
}

// A made-up save can have a right checksum, so this refuses what no meter could have saved.
fn Filling.add<allowance>(edit self, entry: Entry) fails Refusal {
  if entry.record.month < @header.month or @kept + @left_out == @header.slots() { fail :damaged }

  // This comes after the test of its size, so it takes no longer than requests for those articles.
  if entry.record.articles.size <= allowance and has_repeat(entry.record.articles) { fail :damaged }
  match @meter.restore(entry, @header) {
    :added => @kept += 1
    :one_left_out => @left_out += 1
    :already_there => {}
  }
}

fn has_repeat(articles: [Fingerprint]) -> Bool {
  for at, article in articles {
    if articles[..at].has(article) { return true }
  }

  false
}

fn Meter.restore<allowance>(edit self, entry: Entry, header: Header) -> Outcome {
  Entry { record, position } = entry
  home = @home(Reader(record.reader))

  // A reader who was evicted and came back during the save can be in it twice.
  if @table.bucket(home.left).find(record.reader, record.month) is not none
      or @table.bucket(home.right).find(record.reader, record.month) is not none {
    return :already_there
  }

  if record.articles.size > allowance { return :one_left_out }

  // In a table of the same size, each record's old slot is free. Any other choice could crowd out a
  // later record, or change who loses a tie.
  if header.buckets == @table.size() {
    edit own = @table.bucket(if position % 2 == 0 { home.left } else { home.right })
    if own.record(position / 2, header.month) is none {
      own.put(position / 2, record)
      return :added
    }
  }

  @find_room(record, header.month)
}

// Puts a record where a newcomer in this month would go, unless it ranks no higher than the one
// that's there. That one then looks for room in its turn, since its other bucket may have some.
fn Meter.find_room<allowance>(edit self, record: Record, month: Month) -> Outcome {
  require record.articles.size <= allowance

  var homeless = record
  loop {
    home = @home(Reader(homeless.reader))
    place = @vacancy(home, month) else @lightest(home, month)
    resident = @table.bucket(place.bucket).record(place.slot, month)
    if resident is some(other) and other.stamp().rank(month) >= homeless.stamp().rank(month) {
      return :one_left_out
    }

    @table.bucket(place.bucket).put(place.slot, homeless)
    homeless = resident else return :added
  }
}

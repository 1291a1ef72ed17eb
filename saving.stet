// Saves a meter as bytes, a piece at a time.
part of meter

// How far a save has got. It borrows nothing, so the meter can serve requests between pieces.
pub type Save { internal header: Header, next_bucket: Size = 0, checksum: u32 = 0 }

// A save was continued on a meter with another secret or size than the one that began it.
pub data OtherMeter {}

pub OtherMeter is Shown {
  fn text(self) -> LogLine { "the save was begun on another meter" }
}

// How much of the table's memory is read for one piece.
const bytes_per_piece = 64 * 1024

// Begins a save of the records of a month and all later ones. It will hold the secret and readers'
// ids, so keep it private.
pub fn Meter.begin_save<allowance>(self, month: YearMonth) -> Save {
  claim result.header.secret == :written(@secret)

  Save { header: @header(month_number(month)) }
}

// The same, but the secret is left out, so a restore has to be given it. The save still holds
// readers' ids and counts, unencrypted.
//
// Careful: the secret can be worked out from it. One such save can be enough if visitors can choose
// their ids, and two months' saves even if they can't. So it needs the same care as the secret, and
// a backup that mustn't give the secret away has to be encrypted.
pub fn Meter.begin_save_without_secret<allowance>(self, month: YearMonth) -> Save {
  claim result.header.secret is :left_out(check) and check == save_format.check_of(@secret)

  Save { header: Header { ..@header(month_number(month)), secret: Secret.hiding(@secret) } }
}

// Returns a save's next bytes, or none once it's complete. Each piece covers a small part of the
// table, and is empty if that part has no records.
//
// A record never moves, so one that lasts through the save is met exactly once.
pub fn Meter.next_piece<allowance>(self, edit save: Save) -> List<u8>? fails OtherMeter {
  claim save.header == (old save).header
  claim if succeeds and (old save).next_bucket == 0 {
    result is some(first) and save_format.starts_with_header(first, save.header)
  }

  claim terminates

  Header { secret, buckets, month } = save.header
  if not secret.matches(@secret) or buckets != @table.size() { fail OtherMeter {} }
  start = save.next_bucket
  if start >= @table.size() { return none }
  end = min(start + bytes_per_piece.ceil_div(bytes_per_bucket<allowance>()), @table.size())

  var piece = List<u8>()
  if start == 0 { save_format.put_header(edit piece, save.header) }
  for at in start..end {
    side = hashing.side_of(at, @table.size())
    for slot in 0..slots_per_bucket {
      record = @record_at(Place { bucket: at, slot }, month) else continue
      save_format.put_entry(edit piece, Entry { record, position: position_of(slot, side) })
    }
  }

  if end == @table.size() { save_format.put_end(edit piece, save.checksum) }
  save.checksum = crc32(save.checksum, piece)
  save.next_bucket = end
  piece
}

// Returns a copy of a slot's record, unless the slot is empty in this month.
internal fn Meter.record_at<allowance>(self, place: Place, month: Month) -> Record? {
  require place.bucket < @table.size()
  claim if result is some(record) {
    record.articles == @held(record.reader, record.month) and record.month >= month
  }

  claim every reader: u64, its_month: Month {
    (result is some(record) and record.reader == reader and record.month == its_month)
      == (@table.bucket(place.bucket).holds(place.slot, reader, its_month) and its_month >= month)
  }

  @table.bucket(place.bucket).record(place.slot, month)
}

fn Meter.header<allowance>(self, month: Month) -> Header {
  claim result.buckets == @table.size() and result.month == month

  Header { secret: :written(@secret), buckets: @table.size(), month }
}

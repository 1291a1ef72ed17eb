// Saves a meter as bytes, a piece at a time.
part of meter

// How far a save has got. It borrows nothing, so the meter can serve requests between pieces.
pub type Save { header: Header, next_bucket: Size = 0, checksum: u32 = 0 }

// A save was continued on a meter with another secret or size than the one that began it.
pub data OtherMeter {}

pub OtherMeter is Shown {
  fn text(self) -> LogLine { "the save was begun on another meter" }
}

// How much of the table's memory is read for one piece.
const bytes_per_piece = 64 * 1024

// Begins a save of the records of a month and all later ones. It will hold the secret and readers'
// ids, so keep it private.
pub fn Meter.begin_save<allowance>(self, month: YearMonth) -> Save {
  Save { header: @header(month_number(month)) }
}

// Returns a save's next bytes, or none once it's complete. Each piece covers a small part of the
// table, and is empty if that part has no records.
//
// A record never moves, so one that lasts through the save is met exactly once.
pub fn Meter.next_piece<allowance>(self, edit save: Save) -> List<u8>? fails OtherMeter {
  month = save.header.month
  if save.header != @header(month) { fail OtherMeter {} }
  start = save.next_bucket
  if start >= @table.size() { return none }
  bytes_per_bucket = slots_per_bucket * (12 + 2 * allowance)
  end = min(start + bytes_per_piece.ceil_div(bytes_per_bucket), @table.size())

  var piece = List<u8>()
  if start == 0 { save_format.put_header(edit piece, save.header) }
  for at in start..end {
    side = Int(at >= @table.size() / 2)
    for slot in 0..slots_per_bucket {
      record = @table.bucket(at).record(slot, month) else continue
      save_format.put_entry(edit piece, Entry { record, position: 2 * slot + side })
    }
  }

  if end == @table.size() { save_format.put_end(edit piece, save.checksum) }
  save.checksum = crc32(save.checksum, piece)
  save.next_bucket = end
  piece
}

fn Meter.header<allowance>(self, month: Month) -> Header {
  Header { secret: @secret, buckets: @table.size(), month }
}

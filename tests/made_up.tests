// Saves that no meter wrote, but whose checksums are right.
import crc { crc32 }
import meter { Article, Meter, Reader }
import ./helpers { Kind, ann, february, fixed_secret, january, open_some, restored, saved }
import ./samples { sample }

const january_number = 2027 * 12 + 1

// There are few values of each, so that entries clash. Month 0 is the December before the save.
type FewReaders = u64 where it < 12
type FewMonths = Int where 0 <= it <= 4
type Position = u8 where it < 8
type Marks = List<u16> where 1 <= it.size <= 4
data Forged { reader: FewReaders, month: FewMonths, position: Position, marks: Marks }

fn sealed(take body: List<u8>) -> List<u8> {
  body.put_le32(crc32(0, body))
  body
}

fn forge(buckets: u64, entries: [Forged]) -> List<u8> {
  var out = concat(["METERSAV", [1, 0], u64(7).le_bytes(), buckets.le_bytes()])
  out.put_le32(january_number)
  for entry in entries {
    out.put_le16(u16(entry.marks.size))
    out.put_le64(entry.reader)
    out.put_le32(u32(january_number - 1 + entry.month))
    out.push(entry.position)
    for mark in entry.marks { out.put_le16(mark) }
  }

  sealed(out + [0, 0])
}

fn in_january(reader: FewReaders, marks: Marks) -> Forged {
  Forged { reader, month: 1, position: 0, marks }
}

test "a record that's charged twice for one article is refused" {
  expect restored<3>(forge(2, [in_january(1, [10, 20, 10])])) fails :damaged
}

test "a record from before the save's month is refused" {
  expect restored<3>(forge(2, [Forged { ..in_january(1, [10]), month: 0 }])) fails :damaged
}

test "more records than the table had slots are refused" {
  entries = List.filled_by(9, id => in_january(u64(id), [10]))
  expect restored<3>(forge(2, entries[..8])).kept == 8
  expect restored<3>(forge(2, entries)) fails :damaged
}

test "under another secret, every record counts against the table's slots, even a reader's second" {
  entries = List.filled(9, in_january(1, [10]))
  expect restored<3>(forge(2, entries), secret: 7).kept == 1
  expect restored<3>(forge(2, entries[..8]), secret: 8) fails :wrong_secret
  expect restored<3>(forge(2, entries), secret: 8) fails :damaged
}

test "records that name one slot don't overwrite each other" {
  new = restored<3>(forge(2, [in_january(1, [10]), in_january(2, [10, 20])]), slots: 8)
  expect new.kept == 2 and new.left_out == 0
  expect new.meter.remaining(Reader(1), january) == 2
  expect new.meter.remaining(Reader(2), january) == 1
}

test "the save's own size doesn't decide what's allocated" {
  expect restored<3>(forge(1 << 56, [in_january(1, [10])]), slots: 8).kept == 1
}

test "a made-up save gives a meter that works, or none" (entries: [Forged]) {
  var new = restored<3>(forge(each(2, 100), entries), slots: each(8, 400)) catch reason {
    expect reason == :damaged
    expect entries.size > 8
      or entries.any(entry => entry.month == 0 or Set.of(entry.marks).size < entry.marks.size)
    return
  }

  for id in 0..12 {
    used = 3 - new.meter.remaining(Reader(u64(id)), january)
    expect used == 0
      or entries.any(entry => entry.reader == id and entry.month == 1 and entry.marks.size == used)
  }

  expect new.kept + new.left_out <= entries.size
  open_some(edit new.meter, Reader(99), 3)
  expect not new.meter.open(Reader(99), Article(1), january).is_allowed
}

test "a made-up record is refused in either kind of save, whatever secret is given" {
  whole = saved(restored<3>(sample()).meter, kind: each(Kind.all))
  var body = copy whole[..whole.size - 4]

  // The first record is made December's, or its second fingerprint is made its first.
  (at, number) = each((40, u16(january_number - 1)), (47, body.load_le16(45)))
  body.store_le16(at, number)
  expect restored<3>(sealed(body), secret: each(fixed_secret, 7)) fails :damaged
}

test "a made-up record is damage under any secret, and goes unnoticed if there's no secret at all" {
  var free = Meter<3>.new(1000, 7)
  open_some(edit free, ann, 2)
  kind = each(Kind.all)
  whole = saved(free, kind: kind)
  expect whole.size == 55

  // The second fingerprint is made the first.
  var body = copy whole[..whole.size - 4]
  body.store_le16(47, body.load_le16(45))
  save = sealed(body)
  expect restored<3>(save, secret: each(u64(7), 8)) fails :damaged
  match kind {
    :ordinary => expect restored<3>(save) fails :damaged
    :without_secret => expect restored<3>(save) fails :secret_needed
  }
}

test "any byte of a save can be made up" {
  without_secret = saved(restored<3>(sample()).meter, kind: :without_secret)
  (save, secret) = each<(List<u8>, u64?)>((sample(), none), (without_secret, fixed_secret))
  for at in 0..save.size - 4 {
    for byte in [u8(0), 1, 2, 7, 0x7f, 0x80, 0xff] {
      var body = copy save[..save.size - 4]
      body[at] = byte
      var new = restored<3>(sealed(body), secret: secret) catch _ { continue }
      expect new.kept + new.left_out <= 3
      open_some(edit new.meter, Reader(99), 3, february)
    }
  }
}

const january: Month = 24_325
const some_header = Header { secret: :written(7), buckets: 250, month: january }

fn written(header: Header, entries: [Entry]) -> List<u8> {
  var out = List<u8>()
  put_header(edit out, header)
  for entry in entries { put_entry(edit out, entry) }
  put_end(edit out, 0)
  out
}

fn items_in(save: [u8], chunk_size: Int = 1000) -> List<Item> {
  var decoder = Decoder.new(), items = List<Item>()
  for chunk in save.chunks(chunk_size) {
    var at = 0
    while at < chunk.size {
      (taken, item) = decoder.read(chunk[at..])
      at += taken
      if item is some(whole) { items.push(whole) }
    }
  }

  if not decoder.is_finished() { fail Refusal.cut_short }
  items
}

fn one_entry() -> List<u8> {
  record = Record { reader: 1, month: january, articles: [10, 20] }
  written(some_header, [Entry { record, position: 5 }])
}

test "what's written reads back, however it's cut" (header: Header, entries: [Entry], cut: u8) {
  expected = [Item.header(header)] + entries.map(entry => Item.entry(entry))
  expect items_in(written(header, entries), 1 + Int(cut)) == expected
}

test "the largest entry reads back" {
  record = Record {
    reader: u64.max_value(),
    month: 120_000,
    articles: List.filled_by(32_767, n => u16(n)),
  }

  entry = Entry { record, position: 7 }
  expect items_in(written(some_header, [entry])) == [:header(some_header), :entry(entry)]
}

test "other bytes are refused from the first one that differs" {
  expect items_in(each("?", "METERS!", "GIF89a and a picture")) fails :not_a_save
}

test "another version is refused without reading its header" {
  expect items_in(concat([magic, [3, 0]])) fails :unknown_version(3)
  expect items_in(concat([magic, [0, 0]])) fails :unknown_version(0)
}

test "a save has to end with its checksum, and nothing more" {
  save = one_entry()
  expect items_in(save[..each(0..save.size)]) fails :cut_short
  expect items_in(save + [0]) fails :runs_on
  expect items_in(save + save) fails :runs_on
}

test "a number that's out of range is refused, even under a right checksum" {
  // The buckets, the save's month, and then the entry's count, month and position.
  (at, bytes) = each(
    (25, concat([[0xff]])),
    (26, concat([[0, 0]])),
    (30, concat([[0, 0x80]])),
    (40, concat([[0, 0]])),
    (40, concat([u32(120_001).le_bytes()])),
    (44, concat([[8]])),
  )

  var save = one_entry()
  save[at..at + bytes.size].copy_from(bytes)
  save.store_le32(save.size - 4, crc32(0, save[..save.size - 4]))
  expect items_in(save) fails :damaged
}

// The bytes of a save. Later releases have to read them, so any change needs a new version, with a
// reader beside this one's. Numbers are little-endian.
//
//   The header   8 bytes   "METERSAV"
//                2         the version, which is 1
//                8         the secret
//                8         how many buckets the table had
//                4         the month that the save is for, as year * 12 + month
//
//   Each entry   2         how many articles it has, from 1 to 32,767
//                8         the reader
//                4         the month, which isn't before the save's
//                1         its position, from 0 to 7: twice its slot, plus 1 in the right bucket
//                2 each    the articles' fingerprints, in the order that they were opened
//
//   The end      2         zero
//                4         the CRC-32 of every byte before these four
//
// Fingerprints and positions only mean something under hashing.stet's hashes, so those are part of
// the format too.
import crc { crc32 }
import ./bucket { Record, slots_per_bucket }
import ./stamp { Month }

const magic = "METERSAV"
const version = 1

pub data Header { secret: u64, buckets: Size, month: Month }

// One of the eight slots that a reader can be in.
pub type Position = Int where 0 <= it < 2 * slots_per_bucket

pub data Entry { record: Record, position: Position }

pub fn put_header(edit out: List<u8>, header: Header) {
  out.extend(magic)
  out.put_le16(version)
  out.put_le64(header.secret)
  out.put_le64(u64(header.buckets))
  out.put_le32(header.month)
}

pub fn put_entry(edit out: List<u8>, entry: Entry) {
  Entry { record, position } = entry
  out.put_le16(u16(record.articles.size))
  out.put_le64(record.reader)
  out.put_le32(record.month)
  out.push(u8(position))
  for article in record.articles { out.put_le16(article) }
}

// `checksum` covers the bytes that came before `out`'s.
pub fn put_end(edit out: List<u8>, checksum: u32) {
  out.put_le16(0)
  out.put_le32(crc32(checksum, out))
}

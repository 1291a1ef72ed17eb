// The bytes of a save. Later releases have to read them, so any change needs a new version, with a
// reader beside this one's. Numbers are little-endian.
//
//   The header   8 bytes   "METERSAV"
//                2         the version, which is 1, or 2 if the secret is left out
//                8         the secret, or in version 2 its check
//                8         how many buckets the table had
//                4         the month that the save is for, as year * 12 + month
//
//   Each entry   2         how many articles it has, from 1 to 32,767
//                8         the reader
//                4         the month, which isn't before the save's
//                1         its position, from 0 to 7: twice its slot, plus 1 in the right bucket
//                2 each    the articles' fingerprints, in the order that they were opened
//
//   The end      2         zero
//                4         the CRC-32 of every byte before these four
//
// A secret's check is the SipHash-2-4 of "METERSAV", whose key is the secret and eight zero bytes.
//
// Fingerprints and positions only mean something under hashing.stet's hashes and position.stet's
// order, so those are part of the format too.
import crc { crc32 }
import siphash { siphash }
import ./bucket { Record, slots_per_bucket }
import ./position { Position }
import ./stamp { Count, Month }

const magic = "METERSAV"

internal type Version = u16 where 1 <= it <= 2

// What a save says about its meter's secret. One that leaves it out has its check, so that a
// restore can still tell whether it was given the right one.
pub type Secret = written(u64) | left_out(u64)

pub fn Secret.hiding(secret: u64) -> Secret { :left_out(check_of(secret)) }

pub fn Secret.value(self) -> u64? {
  if self is :written(secret) { secret } else { none }
}

pub fn Secret.matches(self, secret: u64) -> Bool {
  match self {
    :written(own) => own == secret
    :left_out(check) => check == check_of(secret)
  }
}

// hashing.stet's `mix` won't do here, since it can be run backwards to give the secret.
pub fn check_of(secret: u64) -> u64 {
  var key: [u8; 16] = [0; 16]
  key.store_le64(0, secret)
  siphash(key, magic)
}

pub data Header { secret: Secret, buckets: Size, month: Month }

pub fn Header.slots(self) -> Int { @buckets * slots_per_bucket }

pub data Entry { record: Record, position: Position }

const header_size = 30

// This gives every byte of a header, so there's nowhere in it for a secret that was left out.
pub spec fn starts_with_header(bytes: [u8], header: Header) -> Bool {
  bytes.size >= header_size
    and bytes[..8] == magic.bytes
    and match header.secret {
      :written(secret) => bytes.load_le16(8) == 1 and bytes.load_le64(10) == secret
      :left_out(check) => bytes.load_le16(8) == 2 and bytes.load_le64(10) == check
    }
    and bytes.load_le64(18) == header.buckets
    and bytes.load_le32(26) == header.month
}

pub fn put_header(edit out: List<u8>, header: Header) {
  require out.is_empty()
  claim out.size == header_size and starts_with_header(out, header)

  (version, secret_or_check): (Version, u64) = match header.secret {
    :written(secret) => (1, secret)
    :left_out(check) => (2, check)
  }

  out.extend(magic)
  out.put_le16(version)
  out.put_le64(secret_or_check)
  out.put_le64(u64(header.buckets))
  out.put_le32(header.month)
}

pub fn put_entry(edit out: List<u8>, entry: Entry) {
  spec start = (old out).size
  claim out.size == start + 15 + 2 * entry.record.articles.size and out[..start] == old out
  claim out.load_le16(start) == entry.record.articles.size
  claim out.load_le64(start + 2) == entry.record.reader
  claim out.load_le32(start + 10) == entry.record.month and out[start + 14] == entry.position
  claim every at in 0..entry.record.articles.size {
    out.load_le16(start + 15 + 2 * at) == entry.record.articles[at]
  }

  Entry { record, position } = entry
  out.put_le16(u16(record.articles.size))
  out.put_le64(record.reader)
  out.put_le32(record.month)
  out.push(u8(position))
  for article in record.articles { out.put_le16(article) }
}

// `checksum` covers the bytes that came before `out`'s.
pub fn put_end(edit out: List<u8>, checksum: u32) {
  out.put_le16(0)
  out.put_le32(crc32(checksum, out))
}

// Why some bytes can't be restored. Damage may also be reported as `not_a_save`, `unknown_version`,
// `cut_short` or `runs_on`, but never as a missing or wrong secret.
pub type Refusal =
  | not_a_save
  | unknown_version(u16)
  | cut_short
  | runs_on
  | damaged
  | secret_needed
  | wrong_secret

pub Refusal is Shown {
  fn text(self) -> LogLine {
    match self {
      :not_a_save => "this isn't a meter's save"
      :unknown_version(number) => "the save is of version {number}, which this release can't read"
      :cut_short => "the save is cut short"
      :runs_on => "there are more bytes after the end of the save"
      :damaged => "the save is damaged"
      :secret_needed => "the secret is needed, since the save leaves it out"
      :wrong_secret => "the save was made with another secret"
    }
  }
}

pub type Item = header(Header) | entry(Entry)

// What comes next in a save.
internal type Part =
  | magic
  | version
  | header(Version)
  | count
  | entry(ArticleCount)
  | checksum
  | nothing

internal type ArticleCount = Count where it >= 1

internal fn Part.size(self) -> Size {
  match self {
    :magic => magic.size
    :version | :count => 2
    :header(_) => 20
    :entry(count) => 13 + 2 * count
    :checksum => 4
    :nothing => 0
  }
}

// Reads a save from bytes that are cut anywhere. It holds only the part that it's in the middle of,
// and `checksum` covers those before that one.
pub type Decoder { part: Part = :magic, held: List<u8> = [], checksum: u32 = 0 }

pub fn Decoder.new() -> Decoder { Decoder {} }

// Takes bytes up to the end of the current part. Returns how many it took, and the item that they
// completed, if any. No item can be trusted until the decoder `is_finished`.
pub fn Decoder.read(edit self, bytes: [u8]) -> (Size, Item?) fails Refusal {
  require not bytes.is_empty()
  claim if succeeds { 1 <= result.0 <= bytes.size }

  wanted = @part.size() - @held.size
  if wanted <= 0 { fail :runs_on }
  taken = min(wanted, bytes.size)
  @held.extend(bytes[..taken])
  if @part is :magic and not magic.bytes.starts_with(@held) { fail :not_a_save }
  if taken < wanted { return (taken, none) }

  (next, item) = parse(@part, @held, @checksum)
  @part = next
  @checksum = crc32(@checksum, @held)
  @held.clear()
  (taken, item)
}

// Whether the whole save has been read, and its checksum was right.
pub fn Decoder.is_finished(self) -> Bool { @part is :nothing }

// Returns the part that follows this one, and the item that this one holds. proved.stet shows that
// it reads back what was written.
internal fn parse(part: Part, bytes: [u8], checksum: u32) -> (Part, Item?) fails Refusal {
  require bytes.size == part.size()

  match part {
    :magic => (:version, none)
    :version if Version.of(bytes.load_le16(0)) is some(version) => (:header(version), none)
    :version => fail :unknown_version(bytes.load_le16(0))
    :header(version) => (:count, :header(parse_header(bytes, version) else fail :damaged))
    :count if bytes.load_le16(0) == 0 => (:checksum, none)
    :count => (:entry(ArticleCount.of(bytes.load_le16(0)) else fail :damaged), none)
    :entry(count) => (:count, :entry(parse_entry(bytes, count) else fail :damaged))
    :checksum if bytes.load_le32(0) == checksum => (:nothing, none)
    :checksum => fail :damaged
    :nothing => fail :runs_on
  }
}

fn parse_header(bytes: [u8], version: Version) -> Header? {
  require bytes.size == Part.header(version).size()

  Header {
    secret: if version == 1 { :written(bytes.load_le64(0)) } else { :left_out(bytes.load_le64(0)) },
    buckets: try Size.of(bytes.load_le64(8)),
    month: try Month.of(bytes.load_le32(16)),
  }
}

fn parse_entry(bytes: [u8], count: ArticleCount) -> Entry? {
  require bytes.size == Part.entry(count).size()

  record = Record {
    reader: bytes.load_le64(0),
    month: try Month.of(bytes.load_le32(8)),
    articles: bytes[13..].load_le16s(article => article),
  }

  Entry { record, position: try Position.of(bytes[12]) }
}

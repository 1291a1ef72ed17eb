// Turns a reader into two buckets, and an article into a fingerprint.
//
// The hash is fast rather than cryptographic, and its secret can be worked out from a save. Whoever
// has the secret can win free articles, as they could by clearing a cookie. With a save, they can
// also tell which articles each reader opened. They can't slow a request down or get anyone
// blocked.
//
// Saves depend on these exact hashes, and later releases have to read them (save_format.stet).
import ./bucket { Fingerprint }

// Where a reader may be kept. One bucket is in each half of the table, so they always differ.
pub data Home { left: Size, right: Size }

pub type Side = left | right

pub spec fn Home.has(self, bucket: Size) -> Bool { bucket == @left or bucket == @right }

pub fn home(secret: u64, reader: u64, bucket_count: Size) -> Home {
  require bucket_count >= 2
  claim result.left < result.right < bucket_count

  hash = mix(secret ^ reader)
  half = bucket_count / 2
  Home { left: scale(hash, half), right: half + scale(hash.rotate_left(32), half) }
}

// Which of a reader's two buckets this one would be.
pub inline fn side_of(bucket: Size, bucket_count: Size) -> Side {
  if bucket >= bucket_count / 2 { :right } else { :left }
}

// The reader is mixed in, so two articles that collide for one reader don't for the others.
pub fn fingerprint(secret: u64, reader: u64, article: u64) -> Fingerprint {
  u16(mix(mix(secret ^ reader) ^ article) >> 48)
}

// Maps a hash evenly onto 0..size, by its high bits and without dividing.
fn scale(hash: u64, size: Size) -> Size {
  require size >= 1
  claim result < size

  Int(hash.mul_high(u64(size)))
}

// The finalizer of SplitMix64, in which every bit of the input affects every bit of the result.
fn mix(input: u64) -> u64 {
  var x = input
  x = (x ^ (x >> 30)) *% 0xbf58_476d_1ce4_e5b9
  x = (x ^ (x >> 27)) *% 0x94d0_49bb_1331_11eb
  x ^ (x >> 31)
}
